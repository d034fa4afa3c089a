// The change that a drag would make. Only this module can build one, so its claim covers every
// drag.

import ./appointment { Appointment, When }

// A change that's both moved and stretched, as keys can do, counts as a stretch.
pub type Action = create | move | stretch

// original is the appointment as it was when the drag began, and is none for a new one.
pub type Change {
  pub readonly action: Action,
  pub readonly original: Appointment?,
  pub readonly when: When,
}
  claim (@action == :create) == (@original is none)

  // However far it's moved, and however often it visits the strip, it keeps its length.
  claim if @action == :move and @original is some(before) {
    if before.when is :timed(span) { has_length(@when, span.end - span.start) }
  }

  claim if @action == :move and @original is some(before) {
    if before.when is :all_day(dates) and dates.timed_length is some(length) {
      has_length(@when, length)
    }
  }

spec fn has_length(when: When, length: Duration) -> Bool {
  match when {
    :timed(span) => span.end - span.start == length
    :all_day(dates) => dates.timed_length == some(length)
  }
}

internal fn Change.picking_up(take appointment: Appointment) -> Change {
  Change { action: :move, when: appointment.when, original: appointment }
}

internal fn Change.creating(when: When) -> Change {
  Change { action: :create, original: none, when }
}

internal fn Change.changes_nothing(self) -> Bool { @original?.when == @when }

internal fn Change.moved_to_time(self, start: Moment, default_length: Duration) -> Change? {
  Change { ..self, when: try @when.moved_to_time(start, default_length) }
}

internal fn Change.moved_to_day(self, first: Int) -> Change? {
  // An all-day appointment that has only visited the grid gets all of its days back.
  if @action == :move and @original is some(before) and before.when is :all_day(_) {
    return Change { ..self, when: try before.when.moved_to_day(first) }
  }

  Change { ..self, when: try @when.moved_to_day(first) }
}
