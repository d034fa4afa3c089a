// What Week.handle claims about a press, and the change that the pointer then asks for.

part of week

// A press takes hold of one of the caller's appointments, or of an empty place.
spec fn Call.takes_hold_at_a_press(self, after: Week) -> Bool {
  if after.gesture is :pressed(press) {
    if @event is :press(point) {
      press.point == point
        and press.grab.pressed == after.grid.spot_at(point)
        and press.grab.origin == press.grab.pressed
        and press.grab.last_opening is none
        and if press.grab.held is :appointment(held, _) { after.appointments.has(held) }
    } else {
      after.gesture == @before.gesture
    }
  }
}

// A drag keeps hold of what was pressed, and only an opening moves where it's measured from.
spec fn Call.keeps_hold(self, after: Week) -> Bool {
  if after.gesture is :dragging(drag) {
    grab_in(@before.gesture) is some(grab)
      and drag.grab.held == grab.held
      and drag.grab.pressed == grab.pressed
      and if @outcome is not :opened(_) { drag.grab == grab }
  }
}

// The ghost follows the pointer, unless the drag is paused. A move goes by the grid as it was, so
// the change is the same whether or not a fold then opens.
spec fn Call.follows_the_pointer(self, after: Week) -> Bool {
  if after.gesture is :dragging(drag) and grab_in(@before.gesture) is some(grab) {
    if @outcome is :turned(_) {
      if aimed_at(drag.point, grab, after) is some(change) { drag.change == change }
    } else if @event is :move(point) and not @is_paused() {
      drag.change == followed(point, @before)
    } else {
      drag.change == change_in(@before.gesture)
    }
  }
}

// Neither the ghost nor what's released goes against the pointer, or is a bar on other days.
spec fn Call.is_never_at_odds_with_the_pointer(self, after: Week) -> Bool {
  if @event is :move(point) | :release(point) and grab_in(@before.gesture) is some(grab) {
    if not @is_paused() and (change_of(@outcome) else change_in(after.gesture)) is some(change) {
      spot = if @outcome is :turned(_) {
        after.grid.spot_at(point)
      } else {
        @before.grid.spot_at(point)
      }

      grab.goes_with_pointer(change, spot) and grab.keeps_bar_under_pointer(change, spot)
    }
  }
}

// A page that turns under a resting pointer doesn't leave a timed appointment's bar behind.
spec fn Call.takes_a_bar_through_a_turn(self, after: Week) -> Bool {
  if @outcome is :turned(_) and after.gesture is :dragging(drag) and drag.change is some(change) {
    drag.grab.keeps_bar_under_pointer(change, after.grid.spot_at(drag.point))
  }
}

// The change that's in hand once the pointer has been followed to a point.
spec fn followed(point: Point, week: Week) -> Change? {
  match week.gesture {
    :dragging(drag) => aimed_at(point, drag.grab, week) else left_behind(point, drag, week)
    :pressed(press) if is_far(point, press.point.x, press.point.y, week) =>
      aimed_at(point, press.grab, week)
    else => none
  }
}

// The change that a pointer here asks for, unless that's outside the calendar.
spec fn aimed_at(point: Point, grab: Grab, week: Week) -> Change? {
  change = try grab.change_at(week.grid.spot_at(point), week.rules, week.grid)
  if change.is_in_calendar(week.grid.view.zone) { change } else { none }
}

// The change that stays in hand when the pointer has left the calendar.
spec fn left_behind(point: Point, drag: Drag, week: Week) -> Change? {
  last = try drag.change
  spot = week.grid.spot_at(point)
  if drag.grab.goes_with_pointer(last, spot) and drag.grab.keeps_bar_under_pointer(last, spot) {
    return last
  }

  Change.picking_up(try last.original)
}
