// The change that a drag would make. Only this module can build one, so its claim covers every
// drag.

import zone { Zone }
import ./appointment { Appointment, When }
import ./days { date_of, day_at }
import ./hours { forbidden_parts }
import ./rules { Rules }
import ./span { Span }
import ./stretch { Edge, edge_of, is_fair_stretch, stretched, stretched_days }
import ./stretch { goes_as_far_as_allowed, stops_at_forbidden }

// Forbidden hours recur each week, and real clocks don't skip them twice running. So a stretch
// looks this far first, and a wild pointer doesn't make it list them for centuries.
const lookahead = 3 * 7 * 24h

// A change that's both moved and stretched, as keys can do, counts as a stretch. A copy is a move
// that leaves its original where it is.
pub type Action = create | move | stretch | copy

// original is the appointment as it was when the drag began, and is none for a new one.
pub type Change {
  pub readonly action: Action,
  pub readonly original: Appointment?,
  pub readonly when: When,
}
  claim (@action == :create) == (@original is none)

  // However far it's moved, and however often it visits the strip, it keeps its length.
  claim if @action is :move | :copy and @original is some(before) {
    if before.when is :timed(span) { has_length(@when, span.end - span.start) }
  }

  claim if @action is :move | :copy and @original is some(before) {
    if before.when is :all_day(dates) and dates.timed_length is some(length) {
      has_length(@when, length)
    }
  }

  // Whenever one that came from the strip is there, it has as many days as it had.
  claim if @action is :move | :copy and @original is some(before) {
    if before.when is :all_day(_) and @when is :all_day(_) { is_as_long(before.when, @when) }
  }

// Both are in the grid with the same length, or both are in the strip with as many days.
pub spec fn is_as_long(before: When, after: When) -> Bool {
  match before {
    :timed(span) => after is :timed(moved) and moved.end - moved.start == span.end - span.start
    :all_day(dates) => after is :all_day(moved)
      and moved.timed_length == dates.timed_length
      and moved.last.day_number() - moved.first.day_number()
        == dates.last.day_number() - dates.first.day_number()
  }
}

pub spec fn has_length(when: When, length: Duration) -> Bool {
  match when {
    :timed(span) => span.end - span.start == length
    :all_day(dates) => dates.timed_length == some(length)
  }
}

internal fn Change.picking_up(take appointment: Appointment) -> Change {
  Change { action: :move, when: appointment.when, original: appointment }
}

internal fn Change.creating(when: When) -> Change {
  Change { action: :create, original: none, when }
}

internal fn Change.as_copy(take self) -> Change {
  require @action == :move

  Change { ..self, action: :copy }
}

// Returns the appointment that it takes the place of. A copy has none, like one that's new.
internal fn Change.replaced(self) -> read Appointment? {
  if @action == :copy { none } else { @original }
}

internal fn Change.changes_nothing(self) -> Bool { @original?.when == @when }

// Says whether all of its days are in the years 0 to 9999, beyond which no caller could show them.
internal fn Change.is_in_calendar(self, zone: Zone) -> Bool {
  span = @when.span(zone)
  [span.start, span.last_moment()].all(moment => date_of(day_at(zone, moment)) is not none)
}

internal fn Change.moved_to_time(self, start: Moment, default_length: Duration) -> Change? {
  Change { ..self, when: try @when.moved_to_time(start, default_length) }
}

internal fn Change.moved_to_day(self, first: Int) -> Change? {
  // An all-day appointment that has only visited the grid gets all of its days back.
  if @action is :move | :copy and @original is some(before) and before.when is :all_day(_) {
    return Change { ..self, when: try before.when.moved_to_day(first) }
  }

  Change { ..self, when: try @when.moved_to_day(first) }
}

// Returns none if it's all-day.
internal fn Change.stretched_to_time(
  self,
  edge: Edge,
  target: Moment,
  rules: Rules,
  zone: Zone,
) -> Change? {
  claim if @when is :timed(before) {
    result is some(change)
      and change.when is :timed(after)
      and is_fair_stretch(before, after, edge, rules.min_length)
      and goes_as_far_as_allowed(before, after, edge, target, rules, zone)
  }

  claim if result is some(change) {
    stops_at_forbidden(@when, change.when, rules.forbidden, zone)
  }

  :timed(span) = @when else return none
  from = edge_of(span, edge)
  near = from + (target - from).clamp(-lookahead, lookahead)
  var forbidden = forbidden_parts(Span.between(from, near), rules.forbidden, zone)
  if forbidden.is_empty() and near != target {
    forbidden = forbidden_parts(Span.between(from, target), rules.forbidden, zone)
  }

  @resized(:timed(stretched(span, edge, target, rules.min_length, forbidden)))
}

// Returns none if it's timed, or the day is outside the years 0 to 9999.
internal fn Change.stretched_to_day(self, edge: Edge, target: Int) -> Change? {
  :all_day(dates) = @when else return none
  @resized(:all_day(try stretched_days(dates, edge, target)))
}

fn Change.resized(self, when: When) -> Change {
  if when == @when { return self }
  Change { action: if @action == :create { :create } else { :stretch }, original: @original, when }
}
