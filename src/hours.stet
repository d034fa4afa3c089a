// Hours that recur each day, and the real time that forbidden ones cover.

import zone { Zone }
import ./days { day_at, midnight, moment_at }
import ./span { Span }

// A time of day on the clock, such as 9h + 30m.
pub type ClockTime = Duration where 0s <= it <= 24h

// If to is before from, the hours run overnight. If they're equal there are none.
pub data Hours { from: ClockTime, to: ClockTime }

pub type Weekday = monday | tuesday | wednesday | thursday | friday | saturday | sunday

// Hours that run overnight belong to the weekday that they begin on.
pub data ForbiddenHours { hours: Hours, weekdays: List<Weekday> = Weekday.all }

internal fn Hours.includes(self, time: ClockTime) -> Bool {
  if @from <= @to { @from <= time < @to } else { time >= @from or time < @to }
}

// Day 0 was a Thursday.
fn weekday_of(day: Int) -> Weekday { Weekday.all[(day.floor_mod(7) + 3) % 7] }

fn Hours.span_on(self, day: Int, zone: Zone) -> Span? {
  last_day = if @to < @from { day + 1 } else { day }
  Span.of(moment_at(zone, midnight(day) + @from), moment_at(zone, midnight(last_day) + @to))
}

// Returns the forbidden parts of a span, in order. Parts that overlap or touch are joined.
pub fn forbidden_parts(span: Span, forbidden: [ForbiddenHours], zone: Zone) -> List<Span> {
  var parts = List<Span>()
  for rule in forbidden {
    // Last night's hours may reach into the first day.
    for day in day_at(zone, span.start) - 1..=day_at(zone, span.end) {
      if not rule.weekdays.has(weekday_of(day)) { continue }
      if rule.hours.span_on(day, zone)?.overlap(span) is some(part) { parts.push(part) }
    }
  }

  joined(parts)
}

fn joined(spans: [Span]) -> List<Span> {
  var runs = List<Span>()
  for span in spans.sorted_by(each => each.start) {
    if runs.last() is some(run) and span.start <= run.end {
      runs[runs.size - 1] = Span { start: run.start, end: max(run.end, span.end) }
    } else {
      runs.push(span)
    }
  }

  runs
}
