import tzdata
import zone { Offset }
import ./samples { at, between, day, new_york, zone_named }

fn piece_lengths(span: Span, zone: Zone) -> List<Duration> {
  daily_pieces(span, zone).map(piece => piece.length())
}

test "an overnight span is cut at midnight" {
  expect daily_pieces(between("2027-03-01 22:00", "2027-03-02 06:00"), Zone.new_utc()) == [
    between("2027-03-01 22:00", "2027-03-02 00:00"),
    between("2027-03-02 00:00", "2027-03-02 06:00"),
  ]
}

test "a span that ends at midnight has no piece on the next day" {
  expect piece_lengths(between("2027-03-01 22:00", "2027-03-02 00:00"), Zone.new_utc()) == [2h]
}

test "an empty span has one piece" {
  expect piece_lengths(between("2027-03-01 00:00", "2027-03-01 00:00"), Zone.new_utc()) == [0s]
}

test "a day has 23 or 25 hours when the clocks change" {
  spring = between("2027-03-13 22:00-05:00", "2027-03-15 01:00-04:00")
  autumn = between("2027-11-06 22:00-04:00", "2027-11-08 01:00-05:00")
  expect piece_lengths(spring, new_york()) == [2h, 23h, 1h]
  expect piece_lengths(autumn, new_york()) == [2h, 25h, 1h]
}

test "a day that never happened has no piece" {
  span = between("2011-12-29 22:00-10:00", "2011-12-31 03:00+14:00")
  expect piece_lengths(span, zone_named("Pacific/Apia")) == [2h, 3h]
}

test "a day isn't left again when the clocks go back across midnight" {
  st_johns = zone_named("America/St_Johns")
  expect day_at(st_johns, at("2006-10-28 23:30-03:30")) == day("2006-10-29")
}

test "a skipped time means the jump, and a repeated one means its first occurrence" {
  spring = midnight(day("2027-03-14"))
  autumn = midnight(day("2027-11-07"))
  expect moment_at(new_york(), spring + 150m) == at("2027-03-14 03:00-04:00")
  expect moment_at(new_york(), autumn + 90m) == at("2027-11-07 01:30-04:00")
}

test "wall time converts back to the same moment, even outside the years 0 to 9999" (
  moment: Moment,
) {
  expect moment_at(Zone.new_utc(), wall_time_at(Zone.new_utc(), moment)) == moment
}

test "each piece is on one date, and the next is on a later one" (hours: u16, minutes: u16) {
  zone = zone_named(each("America/Sao_Paulo", "Australia/Lord_Howe", "Asia/Kathmandu"))
  start = at("2012-01-01 00:00") + 1h * Int(hours)
  pieces = daily_pieces(Span { start, end: start + 1m * Int(minutes) + 1s }, zone)
  dates = pieces.map(piece => zone.to_local(piece.start).date)
  expect dates == pieces.map(piece => zone.to_local(piece.end - 1ms).date)
  expect dates == dates[0].through(dates[dates.size - 1])
}

// A later time never means an earlier moment, and a moment belongs to the last day that has begun.
fn expect_orderly_around(zone: Zone, center: Moment) {
  before = wall_time_at(zone, center - 1us)
  after = wall_time_at(zone, center)
  days = List.filled_by(4, i => wall_day(min(before, after)) - 1 + i)
  walls = days.map(midnight) + [before, before + 1us, after - 1us, after]
  moments = walls.sorted().map(wall => moment_at(zone, wall))
  expect moments.is_sorted()

  for moment in moments + [center] {
    for near in [moment - 1us, moment] {
      day = day_at(zone, near)
      expect start_of_day(zone, day) <= near < start_of_day(zone, day + 1)
    }
  }
}

test "every zone is orderly at each change of its clocks until 2040, and at the calendar's ends" {
  set_time_limit(120s)
  until = at("2040-01-01 00:00")
  for name in tzdata.names() {
    zone = zone_named(name)
    var moment = at("0000-01-01 00:00")
    while moment < until {
      expect_orderly_around(zone, moment)
      moment = zone.next_change(moment) else until
    }

    expect_orderly_around(zone, at("9999-12-31 23:59"))
  }
}

test "so is any zone at any other time" (index: u16, hours: u32) {
  names = tzdata.names()
  zone = zone_named(names[Int(index) % names.size])
  moment = at("0000-01-02 00:00") + 1h * (Int(hours) % (24 * 365 * 10_000))
  expect_orderly_around(zone, moment)
  if zone.next_change(moment) is some(change) { expect_orderly_around(zone, change) }

  date = zone.to_local(moment).date
  expect start_of_day(zone, date.day_number()) == zone.start_of_day(date)
}

// Watches the clocks for a while, and keeps the latest time that they've shown. Each time is
// reached at the moment when that passes it, and each moment belongs to that time's day.
fn expect_follows_clocks(zone: Zone, from: Moment, step: Duration, count: Int) {
  var latest = wall_time_at(zone, from)
  for i in 1..=count {
    moment = from + step * i
    while latest < wall_time_at(zone, moment) {
      latest += step
      expect moment_at(zone, latest) == moment
    }

    expect day_at(zone, moment) == wall_day(latest)
  }
}

// These are all of the whole hours that an Offset can have.
type OffsetHours = Int where -169 <= it <= 169

test "times and days follow the clocks of any made-up zone" (changes: List<(u8, OffsetHours)>) {
  from = at("2027-03-01 00:00")
  offsets = changes.map(((hour, ahead)) => {
    (from + 1h * (Int(hour) + 1), Offset { seconds: 3600 * ahead, name: "X" })
  })

  expect_follows_clocks(Zone.from_changes(Offset { seconds: 0, name: "X" }, offsets), from, 1h, 600)
}

// Since 1980 every offset has been in whole minutes.
test "and those of a real zone, across a change" (index: u16, days: u16) {
  names = tzdata.names()
  zone = zone_named(names[Int(index) % names.size])
  moment = at("1980-01-01 00:00") + 24h * Int(days)
  expect_follows_clocks(zone, (zone.next_change(moment) else (moment + 24h)) - 1h, 1m, 300)
}
