// What keys do on their way over a time that the clocks skip.
import weekdrag { Direction, Event, ForbiddenHours, Grip, Hours, Key, Rules, Span, View, When }
import zone { Offset, Zone }
import ../src/samples { at, booked, date, new_york, night_fold, timed, view_of, whole_days }
import ../src/samples { zone_named }
import ./driver { OneToTen, dragged_edge, keyed, play, previewed, week_with }

const right = Key.move(:right)
const end_right = Key.stretch(:end, :right)

// The clocks skip 02:00 to 03:00 on its Sunday.
fn spring_week() -> View { view_of("2027-03-08", "2027-03-14", new_york()) }

fn saturday() -> When { timed("2027-03-13 02:30-05:00", "2027-03-13 03:30-05:00") }

fn saturday_night() -> When { timed("2027-03-13 00:30-05:00", "2027-03-13 02:30-05:00") }

test "a move shows the jump at a skipped time, and then goes on at the time that was meant" {
  expect keyed(saturday(), [right], spring_week())
    == timed("2027-03-14 03:00-04:00", "2027-03-14 04:00-04:00")
  expect keyed(saturday(), [right, right], spring_week())
    == timed("2027-03-15 02:30-04:00", "2027-03-15 03:30-04:00")
}

test "a step onto a skipped time and back changes nothing" {
  var week = week_with([booked("m", saturday())], view: spring_week())
  week.pick_up("m")
  expect play(edit week, [:key(right), :key(:move(:left)), :drop]) == :canceled
}

test "a stretch keeps its time of day too" {
  expect keyed(saturday_night(), [end_right, end_right], spring_week())
    == timed("2027-03-13 00:30-05:00", "2027-03-15 02:30-04:00")
}

test "a step down forgets the time that was meant" {
  expect keyed(saturday(), [right, :move(:down), right], spring_week())
    == timed("2027-03-15 03:15-04:00", "2027-03-15 04:15-04:00")
}

test "so does any other key, even one that changes nothing" {
  // The minimum length stops each of these stretches.
  others: List<Key> = each(
    [:stretch(:start, :right)],
    [:stretch(:start, :down)],
    [:stretch(:end, :left)],
    [:move(:down), :move(:up)],
    [:toggle_all_day, :toggle_all_day],
    [:open_folds],
  )

  expect keyed(saturday(), [right] + others + [right], spring_week(), Rules { min_length: 1h })
    == timed("2027-03-15 03:00-04:00", "2027-03-15 04:00-04:00")
}

test "and one that would leave the calendar" {
  offsets = [0, 1].map(hours => Offset { seconds: 3600 * hours, name: "X" })
  zone = Zone.from_changes(offsets[0], [(at("9999-12-31 02:00"), offsets[1])])
  view = view_of("9999-12-30", "9999-12-31", zone)
  keys: List<Key> = [right, end_right, :move(:left)]
  expect keyed(timed("9999-12-30 02:30", "9999-12-30 03:30"), keys, view)
    == timed("9999-12-30 03:00", "9999-12-30 04:00")
}

test "a move doesn't take up the time that a stretch meant" {
  night = timed("2027-03-13 02:30-05:00", "2027-03-15 09:00-04:00")
  expect keyed(night, [:stretch(:start, :right), :move(:left)], spring_week())
    == timed("2027-03-13 03:00-05:00", "2027-03-14 10:00-04:00")
}

fn forbidding_sunday(from: Duration) -> Rules {
  Rules { forbidden: [ForbiddenHours { hours: Hours { from, to: 24h }, weekdays: [:sunday] }] }
}

test "an edge that's stopped somewhere else steps on from there" {
  (from, rights, end) = each((1h, 1, "01:00"), (9h, 2, "09:00"))
  keys = List.filled(rights, end_right) + [:stretch(:end, :left)]
  expect keyed(saturday_night(), keys, spring_week(), forbidding_sunday(from))
    == timed("2027-03-13 00:30-05:00", "2027-03-13 {end}-05:00")
}

test "one that can't leave the jump still means its time" {
  keys: List<Key> = [end_right, end_right, :stretch(:end, :left)]
  expect keyed(saturday_night(), keys, spring_week(), forbidding_sunday(3h)) == saturday_night()
}

// Each zone's clocks jump on the date that's with it: at 02:00, at midnight, by half an hour, by a
// whole day and by two.
fn jumps() -> List<(Zone, Str)> {
  offsets = [0, 48].map(hours => Offset { seconds: 3600 * hours, name: "X" })
  [
    (new_york(), "2027-03-14"),
    (zone_named("America/Santiago"), "2027-09-05"),
    (zone_named("Australia/Lord_Howe"), "2027-10-03"),
    (zone_named("Pacific/Apia"), "2011-12-30"),
    (Zone.from_changes(offsets[0], [(at("2027-03-14 00:00"), offsets[1])]), "2027-03-14"),
  ]
}

// Asks the zone when its clocks show a time on the day that's some days after a date.
fn shown_at(zone: Zone, day: Str, days: Int, time: Duration) -> Moment {
  local = Zone.new_utc().to_local(at("{day} 00:00") + 24h * days + time)
  match zone.to_moment(local) {
    :unique(moment) | :ambiguous(moment, _) => moment
    :skipped(before, _) => zone.next_change(before) else panic("the clocks jump")
  }
}

type TenMinutes = Int where 1 <= it <= 20
type Walk = List<Bool> where it.size <= 8

test "left and right keep to one time of day, in whatever order they come" (
  tens: TenMinutes,
  grip: Grip,
  walk: Walk,
  skips_days: Bool,
) {
  (zone, day) = jumps()[each(0..5)]
  gap = if skips_days { 2 } else { 1 }
  view = View { days: [date(day)], zone, page_length: gap }
  time = 10m * tens
  from = shown_at(zone, day, -gap, time)
  length = if grip == :body { 1h } else { 24h * 30 }
  span = if grip == :edge(:end) {
    Span { start: from - length, end: from }
  } else {
    Span { start: from, end: from + length }
  }

  var week = week_with([booked("m", :timed(span))], view: view), days = -gap
  week.pick_up("m")
  for is_right in [true] + walk {
    direction = if is_right { Direction.right } else { :left }
    key: Key = if grip is :edge(edge) { :stretch(edge, direction) } else { :move(direction) }
    _ = play(edit week, [Event.key(key)])
    days += if is_right { gap } else { -gap }

    some(:timed(after)) = previewed(week) else panic("it's in the grid")
    expect dragged_edge(after, grip) == shown_at(zone, day, days, time)
  }
}

test "an end at a skipped midnight goes on to the next midnight" {
  view = view_of("2027-08-30", "2027-09-05", zone_named("America/Santiago"))
  expect keyed(
    timed("2027-09-03 23:00-04:00", "2027-09-04 00:00-04:00"),
    [end_right, end_right],
    view,
  ) == timed("2027-09-03 23:00-04:00", "2027-09-06 00:00-03:00")
}

test "a midnight takes no extra key to get past a day that the clocks skip" {
  view = view_of("2011-12-26", "2012-01-01", zone_named("Pacific/Apia"))
  expect keyed(timed("2011-12-29 00:00-10:00", "2011-12-29 01:00-10:00"), [right, right], view)
    == timed("2012-01-01 00:00+14:00", "2012-01-01 01:00+14:00")
}

test "an end at a jump over midnight still skips the days that no page shows" {
  // In Cairo the clocks skip 00:00 to 01:00 on Friday, which is the last day shown.
  view = view_of("2027-04-26", "2027-04-30", zone_named("Africa/Cairo"))
  night = timed("2027-04-28 23:00+02:00", "2027-04-29 01:00+02:00")
  expect keyed(night, [end_right, end_right], view)
    == timed("2027-04-28 23:00+02:00", "2027-05-03 01:00+03:00")
}

test "a step to the left gets past a day that the clocks skip" {
  view = view_of("2011-12-26", "2012-01-01", zone_named("Pacific/Apia"))
  expect keyed(timed("2011-12-31 00:00+14:00", "2011-12-31 01:00+14:00"), [:move(:left)], view)
    == timed("2011-12-29 00:00-10:00", "2011-12-29 01:00-10:00")
}

test "a step up from a skipped midnight crosses the evening's fold" {
  page = view_of("2027-08-30", "2027-09-05", zone_named("America/Santiago"))
  view = View { ..page, folds: [night_fold] }
  expect keyed(timed("2027-09-05 01:00-03:00", "2027-09-05 01:30-03:00"), [:move(:up)], view)
    == timed("2027-09-04 22:00-04:00", "2027-09-04 22:30-04:00")
}

test "steps up retrace steps down, where the clocks go forward" (slots: OneToTen, has_folds: Bool) {
  (zone_name, day) = each(
    ("America/New_York", "2027-03-13"),
    ("America/Santiago", "2027-09-04"),
    ("Australia/Lord_Howe", "2027-10-02"),
  )

  folds: List<Hours> = if has_folds { [Hours { from: 22h, to: 3h }] } else { [] }
  view = View { ..view_of(day, day, zone_named(zone_name)), folds }
  snap = 15m * slots
  var week = week_with([], Rules { snap }, view), stops = List<When?>()
  week.begin_new(view.days[0], 0h)
  for _ in 0..36h / snap {
    stops.push(previewed(week))
    _ = play(edit week, [:key(:move(:down))])
  }

  for stop in reverse stops {
    _ = play(edit week, [:key(:move(:up))])
    expect previewed(week) == stop
  }
}

test "keys stretch a bar past a day that the clocks skip" {
  view = view_of("2011-12-26", "2012-01-01", zone_named("Pacific/Apia"))
  keys = List.filled(3, Key.stretch(:end, :right))
  expect keyed(whole_days("2011-12-29", "2011-12-29"), keys, view)
    == whole_days("2011-12-29", "2012-01-01")
}

test "within the strip, keys do the same in every zone" (
  keys: List<Key>,
  first: OneToTen,
  last: OneToTen,
) {
  page = view_of("2011-12-25", "2012-01-04")
  bar = When.all_day(weekdrag.AllDay {
    first: page.days[min(first, last)],
    last: page.days[max(first, last)],
  })

  arrows = keys.filter(key => key != :toggle_all_day)
  zone = zone_named(each("Pacific/Apia", "Pacific/Kiritimati", "America/New_York"))
  expect keyed(bar, arrows, View { ..page, zone }) == keyed(bar, arrows, page)
}
