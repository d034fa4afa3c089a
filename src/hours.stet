// Hours that recur each day, and the real time that forbidden ones cover.

part hours_proofs

import zone { Zone }
import ./days { NearMoment, day_at, midnight, moment_at, start_of_day }
import ./span { Span, covers }

// A time of day on the clock, such as 9h + 30m.
pub type ClockTime = Duration where 0s <= it <= 24h

// If to is before from, the hours run overnight. If they're equal there are none.
pub data Hours { from: ClockTime, to: ClockTime }

pub type Weekday = monday | tuesday | wednesday | thursday | friday | saturday | sunday

// Hours that run overnight belong to the weekday that they begin on.
pub data ForbiddenHours { hours: Hours, weekdays: List<Weekday> = Weekday.all }

internal fn Hours.includes(self, time: ClockTime) -> Bool {
  if @from <= @to { @from <= time < @to } else { time >= @from or time < @to }
}

// Day 0 was a Thursday.
fn weekday_of(day: Int) -> Weekday {
  claim falls_on(day, result)

  Weekday.all[(day.floor_mod(7) + 3) % 7]
}

fn Hours.span_on(self, day: Int, zone: Zone) -> Span? {
  last_day = if @to < @from { day + 1 } else { day }
  Span.of(moment_at(zone, midnight(day) + @from), moment_at(zone, midnight(last_day) + @to))
}

// Returns the forbidden parts of a span, in order. Parts that overlap or touch are joined.
pub fn forbidden_parts(span: Span, forbidden: [ForbiddenHours], zone: Zone) -> List<Span> {
  claim every part in result { span.start <= part.start < part.end <= span.end }

  // All that it finds is forbidden, and it misses nothing.
  claim every moment: Moment {
    if result.any(part => covers(part, moment)) { is_forbidden(moment, forbidden, zone) }
  }

  claim every moment: NearMoment {
    if covers(span, moment) and is_forbidden(moment, forbidden, zone) {
      result.any(part => covers(part, moment))
    }
  }

  var parts = List<Span>()
  for i, rule in forbidden {
    // Last night's hours may reach into the first day.
    for day in day_at(zone, span.start) - 1..day_at(zone, span.end) + 1 {
      invariant are_forbidden_in(span, parts, forbidden, zone)
      invariant every done in forbidden[..i] {
        is_found_before(day_at(zone, span.end) + 1, done, span, parts, zone)
      }

      invariant is_found_before(day, rule, span, parts, zone)

      if not rule.weekdays.has(weekday_of(day)) { continue }
      if rule.hours.span_on(day, zone)?.overlap(span) is some(part) { parts.push(part) }
    }
  }

  joined(parts)
}

fn joined(spans: [Span]) -> List<Span> {
  claim every moment: Moment {
    result.any(run => covers(run, moment)) == spans.any(span => covers(span, moment))
  }

  claim every run in result {
    (any span in spans { run.start == span.start and span.end <= run.end })
      and (any span in spans { run.end == span.end })
  }

  var runs = List<Span>()
  sorted = spans.sorted_by(each => each.start)
  for i, span in sorted {
    invariant every run in runs {
      every j in i..sorted.size { run.start <= sorted[j].start }
    }

    invariant every moment: Moment {
      runs.any(run => covers(run, moment)) == sorted[..i].any(done => covers(done, moment))
    }

    if runs.last() is some(run) and span.start <= run.end {
      runs[runs.size - 1] = Span { start: run.start, end: max(run.end, span.end) }
    } else {
      runs.push(span)
    }
  }

  runs
}

// What the rules forbid, with no limit on which days are looked at.
pub spec fn is_forbidden(moment: Moment, forbidden: [ForbiddenHours], zone: Zone) -> Bool {
  any rule in forbidden {
    any day: Int { forbids(rule, day, moment, zone) }
  }
}

// Says whether a rule's hours that begin on this day include the moment.
spec fn forbids(rule: ForbiddenHours, day: Int, moment: Moment, zone: Zone) -> Bool {
  Hours { from, to } = rule.hours
  rule.weekdays.any(weekday => falls_on(day, weekday))
    and moment_at(zone, 24h * day + from) <= moment
    and moment < moment_at(zone, 24h * day + to + if to < from { 24h } else { 0h })
}

// Day 4, which is 1970-01-05, was a Monday.
spec fn falls_on(day: Int, weekday: Weekday) -> Bool { (day - 4 - Int(weekday)) % 7 == 0 }
