// Converts between real time and the days and times that a zone's clocks show.

import time { Date, DayNumber }
import zone { Zone }
import ./span { Span }

// What a clock shows, counted from midnight on 1970-01-01 as if every day had 24 hours. The grid is
// ruled in wall time, while an appointment's length is in real time.
pub type WallTime = Duration

// No zone is this far from UTC, by the range of zone.OffsetSeconds.
const max_offset = 170h

// Arithmetic on Moments is clamped, so this is the last that there is.
const max_moment = Moment.epoch() + 1us * (1 << 60)

// The calendar is the days that a Date can hold. These are the numbers of its first and last.
pub const first_calendar_day = Date { year: 0, month: 1, day: 1 }.day_number()
pub const last_calendar_day = Date { year: 9999, month: 12, day: 31 }.day_number()

// A day is numbered as by Date.day_number, but may lie outside the calendar.
pub fn date_of(day: Int) -> Date? { Date.from_day_number(try DayNumber.of(day)) }

pub fn midnight(day: Int) -> WallTime { 24h * day }

pub fn wall_day(wall: WallTime) -> Int { wall.round_down(24h) / 24h }

pub fn wall_time_at(zone: Zone, moment: Moment) -> WallTime {
  moment - Moment.epoch() + 1s * zone.offset_at(moment).seconds
}

// Returns the time that a span is drawn to. If it ends just as the clocks change, that's the time
// that they were about to show.
pub fn drawn_end(span: Span, zone: Zone) -> WallTime {
  last = span.last_moment()
  wall_time_at(zone, last) + (span.end - last)
}

// Returns the first moment at which the clocks show this time or a later one. So a time that's
// repeated means its first occurrence, and one that's skipped means the moment of the jump.
pub fn moment_at(zone: Zone, wall: WallTime) -> Moment {
  claim every earlier: Moment {
    if earlier < result { wall_time_at(zone, earlier) < wall }
  }

  claim wall <= wall_time_at(zone, result) or result == max_moment

  // Each pass tries the time from one change of the clocks to the next.
  var from = Moment.epoch() + (wall - max_offset)
  loop {
    decreases (max_moment - from).micros()
    invariant every earlier: Moment {
      if earlier < from { wall_time_at(zone, earlier) < wall }
    }

    moment = max(from, Moment.epoch() + (wall - 1s * zone.offset_at(from).seconds))
    from = zone.next_change(from) else return moment
    if moment < from { return moment }
  }
}

pub fn start_of_day(zone: Zone, day: Int) -> Moment { moment_at(zone, midnight(day)) }

// Returns the same time on the clock, some days later.
pub fn days_later(zone: Zone, moment: Moment, count: Int) -> Moment {
  // With no days to add, the second occurrence of a repeated time has to stay the second.
  if count == 0 { moment } else { moment_at(zone, wall_time_at(zone, moment) + 24h * count) }
}

// Returns the day that a moment belongs to. Where the clocks go back across midnight, the new day
// has begun even though they show the old one again.
pub fn day_at(zone: Zone, moment: Moment) -> Int {
  claim every day in -6_000_000..6_000_000 {
    (start_of_day(zone, day) <= moment) == (day <= result)
  }

  var day = wall_day(wall_time_at(zone, moment))
  latest = wall_day(moment - Moment.epoch() + max_offset)
  while day < latest and start_of_day(zone, day + 1) <= moment { day += 1 }
  day
}

// Cuts a span at each midnight inside it, and returns the pieces in order.
pub fn daily_pieces(span: Span, zone: Zone) -> List<Span> {
  claim result.sum(piece => piece.length().micros()) == span.length().micros()
  claim result.size > 0
    and result[0].start == span.start
    and result[result.size - 1].end == span.end
  claim every i in 1..result.size { result[i - 1].end == result[i].start }
  claim if span.start < span.end {
    every piece in result { piece.start < piece.end }
  }

  // Every cut is at a midnight, and no piece has a midnight inside it.
  claim every i in 1..result.size {
    any day: Int { begins_day(zone, day, result[i].start) }
  }

  claim every piece in result { is_within_a_day(zone, piece) }

  var pieces = List<Span>(), start = span.start
  for day in day_at(zone, span.start)..day_at(zone, span.end) {
    invariant every piece in pieces { is_within_a_day(zone, piece) }

    invariant every earlier: NearDay {
      if earlier <= day { not (start < start_of_day(zone, earlier) < span.end) }
    }

    end = start_of_day(zone, day + 1)
    if start < end < span.end {
      pieces.push(Span { start, end })
      start = end
    }
  }

  pieces.push(Span { start, end: span.end })
  pieces
}

// The times that claims are about: the years 0 to 9999, and a century or more on each side.
type NearDay = Int where -1_000_000 <= it <= 3_000_000
pub type NearMoment = Moment where -1_000_000 * 86_400 <= it.seconds() <= 3_000_000 * 86_400

spec fn begins_day(zone: Zone, day: Int, moment: Moment) -> Bool {
  start_of_day(zone, day) == moment
}

spec fn is_within_a_day(zone: Zone, span: Span) -> Bool {
  every day: NearDay { not (span.start < start_of_day(zone, day) < span.end) }
}
