// Moves one edge of an appointment, and stops it where it has to.

import zone { Zone }
import ./appointment { AllDay, When, all_day }
import ./days { NearMoment, WallTime, day_at, moment_at, wall_time_at }
import ./days { first_calendar_day, last_calendar_day }
import ./hours { ForbiddenHours, is_forbidden }
import ./rules { Rules }
import ./span { Span, covers }

pub type Edge = start | end

pub fn edge_of(span: Span, edge: Edge) -> Moment {
  if edge == :start { span.start } else { span.end }
}

pub fn edge_day(dates: AllDay, edge: Edge) -> Int {
  if edge == :start { dates.first.day_number() } else { dates.last.day_number() }
}

// Returns the day in whose column an edge is drawn.
pub fn day_of_edge(when: When, edge: Edge, zone: Zone) -> Int {
  match when {
    :timed(span) => day_at(zone, if edge == :start { span.start } else { span.last_moment() })
    :all_day(dates) => edge_day(dates, edge)
  }
}

// Returns the moment that's meant when an edge is taken to a time on the clock. A repeated time
// means its second occurrence if that's where the edge or the span's start already is.
pub fn target_at(span: Span, edge: Edge, wall: WallTime, zone: Zone) -> Moment {
  for anchor in [edge_of(span, edge), span.start] {
    shown = wall_time_at(zone, anchor)
    is_second = moment_at(zone, shown) < anchor
    moment = anchor + (wall - shown)
    if is_second and wall_time_at(zone, moment) == wall { return moment }
  }

  moment_at(zone, wall)
}

// Moves an edge toward target. It stops at the minimum length, and before it would take in any
// forbidden time. A span that's already too short can only grow, and one whose edge is already in
// forbidden time can only shrink.
pub fn stretched(
  span: Span,
  edge: Edge,
  target: Moment,
  min_length: Duration,
  forbidden: [Span],
) -> Span {
  require min_length > 0s

  claim is_fair_stretch(span, result, edge, min_length)

  // Any forbidden moment that it covers was covered before.
  claim every part in forbidden {
    every moment: Moment {
      if covers(part, moment) and covers(result, moment) { covers(span, moment) }
    }
  }

  // The edge heads for the target, and stops short only for one of the two reasons.
  spec from = if edge == :start { span.start } else { span.end }
  spec to = if edge == :start { result.start } else { result.end }

  claim min(from, target) <= to <= max(from, target)
  claim if to != target {
    if (edge == :start) == (target < from) {
      any part in forbidden { part.start <= to <= part.end }
    } else {
      result.end - result.start <= min_length
    }
  }

  // If it stops short while it's growing, the very next moment is forbidden.
  claim if forbidden.all(part => part.start < part.end) {
    if edge == :start and target < to { forbidden.any(part => part.start < to <= part.end) }
      and if edge == :end and to < target { forbidden.any(part => covers(part, to)) }
  }

  shortest = min(min_length, span.length())
  match edge {
    :start => {
      var start = min(target, span.end - shortest)
      for part in forbidden {
        if part.start < span.start { start = max(start, min(part.end, span.start)) }
      }

      Span { start, end: span.end }
    }
    :end => {
      var end = max(target, span.start + shortest)
      for part in forbidden {
        if part.end > span.end { end = min(end, max(part.start, span.end)) }
      }

      Span { start: span.start, end }
    }
  }
}

// Moves an edge toward a day, and keeps at least one. Returns none if that's outside the years 0
// to 9999.
pub fn stretched_days(dates: AllDay, edge: Edge, target: Int) -> AllDay? {
  claim if result is some(after) { is_fair_day_stretch(dates, after, edge) }

  // Within the calendar, the edge gets to its target unless the other edge is in the way.
  claim if first_calendar_day <= target <= last_calendar_day {
    result is some(after) and match edge {
      :start => after.first.day_number() == min(target, dates.last.day_number())
      :end => after.last.day_number() == max(target, dates.first.day_number())
    }
  }

  first = dates.first.day_number()
  last = dates.last.day_number()
  match edge {
    :start => all_day(min(target, last), last, dates.timed_length)
    :end => all_day(first, max(target, first), dates.timed_length)
  }
}

// What a stretch may do to an appointment, in the grid or in the strip.
pub spec fn is_stretch_of(before: When, after: When, edge: Edge, min_length: Duration) -> Bool {
  match before {
    :timed(span) => after is :timed(next) and is_fair_stretch(span, next, edge, min_length)
    :all_day(dates) => after is :all_day(next) and is_fair_day_stretch(dates, next, edge)
  }
}

// The other edge stays put, and the span is at least the minimum length or else hasn't shrunk.
pub spec fn is_fair_stretch(before: Span, after: Span, edge: Edge, min_length: Duration) -> Bool {
  (if edge == :start { after.end == before.end } else { after.start == before.start })
    and (after.end - after.start >= min_length
      or after.end - after.start >= before.end - before.start)
}

spec fn is_fair_day_stretch(before: AllDay, after: AllDay, edge: Edge) -> Bool {
  (if edge == :start { after.last == before.last } else { after.first == before.first })
    and after.timed_length == before.timed_length
}

// None of the time that it gained is forbidden.
pub spec fn stops_at_forbidden(
  before: When,
  after: When,
  forbidden: [ForbiddenHours],
  zone: Zone,
) -> Bool {
  if before is :timed(span) and after is :timed(next) {
    every moment: NearMoment {
      if covers(next, moment) and is_forbidden(moment, forbidden, zone) { covers(span, moment) }
    }
  }
}

// The edge heads for the target, and stops short only at forbidden hours or the minimum length.
pub spec fn goes_as_far_as_allowed(
  before: Span,
  after: Span,
  edge: Edge,
  target: Moment,
  rules: Rules,
  zone: Zone,
) -> Bool {
  (from, to) = if edge == :start { (before.start, after.start) } else { (before.end, after.end) }
  min(from, target) <= to <= max(from, target)
    and if to != target {
      if (edge == :start) == (target < from) {
        is_forbidden(if edge == :start { to - 1us } else { to }, rules.forbidden, zone)
      } else {
        after.end - after.start <= rules.min_length
      }
    }
}
