// What Week.handle claims about turning the page, and the wait at a side.

part of week

spec fn Call.reports_each_turn(self, after: Week) -> Bool {
  after.grid.view.days == if @outcome is :turned(days) { days } else { @before.grid.view.days }
}

// Keys aside, the page turns just when a drag has lingered.
spec fn Call.turns_just_when_due(self) -> Bool {
  if not (@event is :key(_) and @before.gesture is :carrying(_)) {
    match @due_turn() {
      some(pages) if has_page(@before.grid.view, pages) =>
        @outcome is :turned(days) and is_turned(@before.grid.view, pages, days)
      else => @outcome is not :turned(_)
    }
  }
}

// The wait runs only while the pointer stays at one side, and starts again after each turn.
spec fn Call.times_the_side_wait(self, after: Week) -> Bool {
  if after.gesture is :dragging(drag) {
    some(drag.point) == pointer_after(@event, @before.gesture)
      and if @event is :move(_) | :tick {
        side_wait_follows(drag, side_linger_in(@before.gesture), @due_turn(), @now, after.grid.view)
      } else {
        drag.side_linger == side_linger_in(@before.gesture)
      }
  }
}

// The pages to turn by, if this event finds the pointer still at its side after the whole wait.
spec fn Call.due_turn(self) -> Int? {
  linger = try side_linger_in(@before.gesture)
  point = try pointer_after(@event, @before.gesture)
  is_due = @event is :move(_) | :tick
    and is_at_side(@before.grid.view, point, linger.place)
    and @now >= linger.since + @before.rules.linger
  if not is_due { none } else if linger.place == :left { -1 } else { 1 }
}

// A wait runs whenever the pointer is at a side, other than the one where it was pressed. It
// carries on from before if the side is the same and no turn was due, and otherwise starts now.
spec fn side_wait_follows(
  drag: Drag,
  before: Linger<Side>?,
  turn: Int?,
  now: Duration,
  view: View,
) -> Bool {
  match drag.side_linger {
    some(linger) => is_at_side(view, drag.point, linger.place)
      and if before?.place == linger.place and turn is none {
        before == linger
      } else {
        linger.since == now
      }
    none => every side: Side {
      if is_at_side(view, drag.point, side) { drag.pressed_side == side }
    }
  }
}

spec fn pointer_after(event: Event, gesture: Gesture) -> Point? {
  if event is :move(point) { return point }
  if gesture is :dragging(drag) { drag.point } else { none }
}
