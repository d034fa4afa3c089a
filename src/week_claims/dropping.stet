// What Week.handle claims about the end of a drag.

part of week

// Nothing that's proposed takes up new forbidden time.
spec fn Call.proposes_nothing_forbidden(self, after: Week) -> Bool {
  if @outcome is :proposed(change) {
    every moment: NearMoment {
      not trespasses_at(moment, change, after.rules.forbidden, @before.grid.view.zone)
    }
  }
}

spec fn Call.refuses_only_what_is_forbidden(self, after: Week) -> Bool {
  if @outcome is :forbidden(change) {
    any moment: Moment {
      trespasses_at(moment, change, after.rules.forbidden, @before.grid.view.zone)
    }
  }
}

// A drop returns what was in hand, unless that changes nothing. No other event returns a change.
spec fn Call.returns_what_is_dropped(self) -> Bool {
  is_given_as(@returned(), change_of(@outcome), @before.is_copying)
}

spec fn Call.drops_what_the_press_allows(self, after: Week) -> Bool {
  if @returned() is some(change) and grab_in(@before.gesture) is some(grab) {
    grab.held.allows(change, after.rules.min_length)
  }
}

// No drop undoes an edit that's in the caller's latest list.
spec fn Call.undoes_no_edit(self, after: Week) -> Bool {
  not is_stale(change_of(@outcome)?.original, after.appointments)
}

// Once a drag has ended, nothing happens until the next press.
spec fn Call.does_nothing_while_idle(self, after: Week) -> Bool {
  if @before.gesture is :idle and @event is not :press(_) {
    @outcome == :nothing and after.gesture is :idle
  }
}

spec fn Call.returned(self) -> Change? {
  dropped = dropped_by(@event, @before)
  if dropped?.original?.when == dropped?.when { none } else { dropped }
}

// The change that an event lets go of, if any.
spec fn dropped_by(event: Event, week: Week) -> Change? {
  match event {
    :drop => change_in(week.gesture)
    :release(point) => if keeps_pause(event, week) {
      change_in(week.gesture)
    } else {
      followed(point, week)
    }
    else => none
  }
}
