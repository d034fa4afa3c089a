// Converts between real time and the days and times that a zone's clocks show.

import time { Date, DayNumber, TimeOfDay }
import zone { LocalTime, Zone }
import ./span { Span }

// What a clock shows, counted from midnight on 1970-01-01 as if every day had 24 hours. The grid is
// ruled in wall time, while an appointment's length is in real time.
pub type WallTime = Duration

// A day is numbered as by Date.day_number, but may lie outside the years that a Date can hold.
pub fn date_of(day: Int) -> Date? { Date.from_day_number(try DayNumber.of(day)) }

pub fn midnight(day: Int) -> WallTime { 24h * day }

pub fn wall_day(wall: WallTime) -> Int { wall.round_down(24h) / 24h }

pub fn wall_time_at(zone: Zone, moment: Moment) -> WallTime {
  moment - Moment.epoch() + 1s * zone.offset_at(moment).seconds
}

// Returns the first moment at which the clocks show this time or a later one. So a time that's
// repeated means its first occurrence, and one that's skipped means the moment of the jump.
pub fn moment_at(zone: Zone, wall: WallTime) -> Moment {
  as_utc = Moment.epoch() + wall
  date = date_of(wall_day(wall)) else return as_utc - 1s * zone.offset_at(as_utc).seconds

  // A LocalTime stops at milliseconds.
  micros = wall - wall.round_down(1ms)
  match zone.to_moment(LocalTime { date, time: time.time_of_day(as_utc) }) {
    :unique(moment) | :ambiguous(moment, _) => moment + micros
    :skipped(before, _) => zone.next_change(before) else panic("a skipped time has a clock change")
  }
}

pub fn start_of_day(zone: Zone, day: Int) -> Moment { moment_at(zone, midnight(day)) }

// Returns the same time on the clock, some days later.
pub fn days_later(zone: Zone, moment: Moment, count: Int) -> Moment {
  // With no days to add, the second occurrence of a repeated time has to stay the second.
  if count == 0 { moment } else { moment_at(zone, wall_time_at(zone, moment) + 24h * count) }
}

// Returns the day that a moment belongs to. Where the clocks go back across midnight, the new day
// has begun even though they show the old one again.
pub fn day_at(zone: Zone, moment: Moment) -> Int {
  day = wall_day(wall_time_at(zone, moment))
  if moment >= start_of_day(zone, day + 1) { day + 1 } else { day }
}

// Cuts a span at each midnight inside it, and returns the pieces in order.
pub fn daily_pieces(span: Span, zone: Zone) -> List<Span> {
  claim result.sum(piece => piece.length().micros()) == span.length().micros()
  claim result.size > 0
    and result[0].start == span.start
    and result[result.size - 1].end == span.end
  claim every i in 1..result.size { result[i - 1].end == result[i].start }

  var pieces = List<Span>(), start = span.start
  for day in day_at(zone, span.start)..day_at(zone, span.end) {
    end = start_of_day(zone, day + 1)
    if start < end < span.end {
      pieces.push(Span { start, end })
      start = end
    }
  }

  pieces.push(Span { start, end: span.end })
  pieces
}
