// What Week.handle claims about opening folds, the wait before that and the pause after it.

part of week

spec fn Call.starts_nothing_if_a_press_closes_a_fold(self, after: Week) -> Bool {
  if @event is :press(_) and @before.grid.axis != after.grid.axis {
    @outcome == :canceled and after.gesture is :idle
  }
}

// A fold opens just when a move or a tick finds the pointer still in it after the whole wait.
spec fn Call.opens_just_when_due(self, after: Week) -> Bool {
  (@outcome is :opened(_)) == has_waited_in(@awaited_fold(after), @now, @before)
}

// That wait carries on while the pointer stays in one fold, and otherwise starts now.
spec fn Call.times_the_fold_wait(self, after: Week) -> Bool {
  if after.gesture is :dragging(drag) {
    before = fold_linger_in(@before.gesture)
    if @event is not :move(_) | :tick or after.rules.fold_wait is none {
      drag.fold_linger == before
    } else if @outcome is not :opened(_) and @awaited_fold(after) is some(place) {
      drag.fold_linger
        == if before?.place == place { before } else { Linger { place, since: @now } }
    } else {
      drag.fold_linger is none
    }
  }
}

// A pause lasts from an opening until the pointer has moved on, or the page turns.
spec fn Call.pauses_after_an_opening(self, after: Week) -> Bool {
  if after.gesture is :dragging(drag) {
    if @outcome is :opened(y) {
      drag.paused_at == drag.point and drag.grab.last_opening?.y == y
    } else {
      drag.paused_at == if @is_paused() { pause_in(@before.gesture) } else { none }
    }
  }
}

// While a drag lasts its hours stay open, and only a wait or the key opens more.
spec fn Call.keeps_hours_open(self, after: Week) -> Bool {
  if after.gesture is :dragging(_) | :carrying(_) {
    every hours: Hours {
      after.grid.opened.has(hours)
        == (@before.grid.opened.has(hours)
          or (@outcome is :opened(_) and fold_linger_in(@before.gesture)?.place == hours)
          or (@event == :key(:open_folds)
            and after.gesture is :carrying(_)
            and hours.from == 0h
            and hours.to == 24h))
    }
  }
}

// The key leaves what's in hand, and the page, as they were.
spec fn Call.changes_nothing_else_by_the_open_key(self, after: Week) -> Bool {
  if @event == :key(:open_folds) {
    @outcome == :nothing and change_in(after.gesture) == change_in(@before.gesture)
  }
}

// The fold whose wait runs after a move or a tick, if there's one.
spec fn Call.awaited_fold(self, after: Week) -> Hours? {
  :dragging(drag) = after.gesture else return none
  may_wait = @event is :move(_) | :tick
    and drag.change?.when is some(:timed(_))
    and drag.side_linger is none
    and not keeps_pause(@event, @before)
  if may_wait { @before.grid.fold_at(drag.point) } else { none }
}

spec fn has_waited_in(fold: Hours?, now: Duration, week: Week) -> Bool {
  week.rules.fold_wait is some(wait)
    and fold_linger_in(week.gesture) is some(linger)
    and fold == linger.place
    and now >= linger.since + wait
}

// A pause has lasted through this call.
spec fn Call.is_paused(self) -> Bool { keeps_pause(@event, @before) and @outcome is not :turned(_) }

// The drag is paused, and this event doesn't take the pointer away from both of its points.
spec fn keeps_pause(event: Event, week: Week) -> Bool {
  paused_at = pause_in(week.gesture) else return false
  opening = grab_in(week.gesture)?.last_opening else return false
  (:move(point) | :release(point)) = event else return true
  not (is_far(point, paused_at.x, paused_at.y, week)
    and is_far(point, paused_at.x, opening.y, week))
}
