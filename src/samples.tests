// Helpers that the tests share. Times are written as "2027-03-01 09:00", in UTC unless they end
// with an offset.
import time { Date }
import tzdata
import zone { Zone }
import ./appointment { AllDay, Appointment, When }
import ./hours { ForbiddenHours, Hours }
import ./span { Span }
import ./view { Layout, Point, Rect, View }

pub const night_fold = Hours { from: 22h, to: 7h }
pub const lunch_fold = Hours { from: 12h, to: 13h }
pub const forbidden_nights = ForbiddenHours { hours: Hours { from: 22h, to: 6h } }
pub const forbidden_lunch = ForbiddenHours { hours: Hours { from: 12h, to: 13h } }

pub fn date(text: Str) -> Date { Date.parse(text) else panic("not a date") }

pub fn at(text: Str) -> Moment {
  offset = if text.size > 16 { text[16..] } else { "Z" }
  time.parse("{text[..10]}T{text[11..16]}:00{offset}") else panic("not a time")
}

pub fn between(start: Str, end: Str) -> Span { Span { start: at(start), end: at(end) } }

pub fn zone_named(name: Str) -> Zone { tzdata.load(name) else panic("not a zone") }

// In 2027 its clocks skip 02:00 to 03:00 on March 14, and repeat 01:00 to 02:00 on November 7.
pub fn new_york() -> Zone { zone_named("America/New_York") }

pub fn day(text: Str) -> Int { date(text).day_number() }

pub fn timed(start: Str, end: Str) -> When { :timed(between(start, end)) }

pub fn whole_days(first: Str, last: Str, timed_length: Duration? = none) -> When {
  :all_day(AllDay { first: date(first), last: date(last), timed_length })
}

pub fn booked(id: Str, when: When) -> Appointment { Appointment { id, when } }

// Columns are 100 pixels wide and a minute is a pixel. The grid's top is at y = 0, so the strip is
// above that.
pub fn view_of(first: Str, last: Str, take zone: Zone = Zone.new_utc()) -> View {
  layout = Layout { top: -30, day_width: 100, strip_height: 30, hour_height: 60, fold_height: 10 }
  View { days: date(first).through(date(last)), zone, layout }
}

pub fn first_week() -> View { view_of("2027-03-01", "2027-03-07") }

// The middle of a column, at a time of day, in a view with no folds.
pub fn slot(column: Int, time: Duration) -> Point { Point { x: column * 100 + 50, y: time / 1m } }

pub fn strip(column: Int) -> Point { slot(column, -15m) }

pub fn rect(x: Int, y: Int, width: Int, height: Int) -> Rect { Rect { x, y, width, height } }
