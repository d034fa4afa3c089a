// A drag by keys from its start to its end, and how the page follows it.
import weekdrag { Direction, Event, Key, Rules, Span, View, When }
import ../src/samples { at, booked, date, first_week, forbidden_nights, new_york, rect, slot }
import ../src/samples { timed, view_of, whole_days, zone_named }
import ./driver { keyed, meeting, play, previewed, proposal, week_with }

test "keys move an appointment, and the page follows it" {
  var week = week_with([meeting()])
  week.pick_up("meeting")
  expect play(edit week, [:key(:move(:down))]) == :nothing
  expect play(edit week, [:key(:move(:left))])
    == :turned(date("2027-02-22").through(date("2027-02-28")))
  expect week.preview()?.ghosts[0].rect == rect(600, 555, 100, 90)
  expect proposal(play(edit week, [:drop])) == timed("2027-02-28 09:15", "2027-02-28 10:45")
}

test "the page follows by the caller's page length" {
  view = View { ..view_of("2027-03-01", "2027-03-03"), page_length: 3 }
  var week = week_with([meeting()], view: view)
  week.pick_up("meeting")
  expect play(edit week, [:key(:move(:left))])
    == :turned(date("2027-02-26").through(date("2027-02-28")))
}

test "where pages overlap, it stays on one that shows the day" {
  var week =
    week_with([meeting()], view: View { ..view_of("2027-03-01", "2027-03-03"), page_length: 1 })
  week.pick_up("meeting")
  for _ in 0..2 { expect play(edit week, [:key(:move(:right))]) == :nothing }
  expect play(edit week, [:key(:move(:right))])
    == :turned(date("2027-03-02").through(date("2027-03-04")))
}

test "the page follows a stretched end once it's past the zone's midnight" {
  var week = week_with([], view: view_of("2027-03-01", "2027-03-07", new_york()))
  week.begin_new(date("2027-03-07"), 22h + 45m)
  expect play(edit week, [:key(:stretch(:end, :down))]) == :nothing
  expect previewed(week) == timed("2027-03-07 22:45-05:00", "2027-03-08 00:00-05:00")
  expect play(edit week, [:key(:stretch(:end, :down))])
    == :turned(date("2027-03-08").through(date("2027-03-14")))
}

test "the page stays put on a day that no page shows" {
  var week = week_with([], view: view_of("2027-03-01", "2027-03-05"))
  week.begin_new(date("2027-03-05"), 23h + 45m)
  expect play(edit week, [:key(:move(:down))]) == :nothing
  expect play(edit week, [:key(:move(:right))]) is :turned(_)
}

test "a move and a stretch together count as a stretch" {
  var week = week_with([meeting()])
  week.pick_up("meeting")
  outcome = play(edit week, [:key(:stretch(:end, :down)), :key(:move(:right)), :drop])
  expect outcome is :proposed(change) and change.action == :stretch
  expect proposal(outcome) == timed("2027-03-02 09:00", "2027-03-02 10:45")
}

test "a stretch that changes nothing leaves a move as a move" {
  var week = week_with([meeting()], Rules { min_length: 90m })
  week.pick_up("meeting")
  outcome = play(edit week, [:key(:stretch(:end, :up)), :key(:move(:right)), :drop])
  expect outcome is :proposed(change) and change.action == :move
}

test "a stretch in the strip doesn't lose the time of day that it left" {
  hour = booked("m", timed("2027-03-01 09:00", "2027-03-01 10:00"))
  var week = week_with([hour])
  week.pick_up("m")
  _ = play(edit week, [:key(:toggle_all_day), :key(:stretch(:end, :right)), :key(:toggle_all_day)])
  expect previewed(week) == hour.when
  expect play(edit week, [:drop]) == :canceled
}

test "nor does any other key there" (keys: List<Key>) {
  odd = timed("2027-03-01 09:07", "2027-03-01 09:59")
  visit = [Key.toggle_all_day] + keys.filter(key => key != :toggle_all_day)
  some(:all_day(dates)) = keyed(odd, visit, first_week()) else panic("it's in the strip")
  expect keyed(odd, visit + [:toggle_all_day], first_week())
    == timed("{dates.first} 09:07", "{dates.first} 09:59")
}

test "keys use the caller's slot and default length, but never less than the minimum" {
  (min_length, end) = each((5m, "10:10"), (50m, "10:20"))
  rules = Rules { snap: 30m, default_length: 40m, min_length }
  var week = week_with([booked("trip", whole_days("2027-03-02", "2027-03-02"))], rules)
  week.begin_new(date("2027-03-02"), each(9h + 15m, 9h + 44m))
  expect previewed(week) == timed("2027-03-02 09:30", "2027-03-02 {end}")

  // It enters the grid at midnight, which is 19 slots above 09:30.
  week.pick_up("trip")
  _ = play(edit week, [Event.key(:toggle_all_day)] + List.filled(19, Event.key(:move(:down))))
  expect previewed(week) == timed("2027-03-02 09:30", "2027-03-02 {end}")
}

test "a new appointment is snapped, and is at least the minimum length" {
  var week = week_with([], Rules { min_length: 2h })
  week.begin_new(date("2027-03-02"), 9h + 5m)
  outcome = play(edit week, [:key(:stretch(:end, :up)), :drop])
  expect outcome is :proposed(change) and change.action == :create
  expect proposal(outcome) == timed("2027-03-02 09:00", "2027-03-02 11:00")
}

test "a drop by keys in forbidden hours isn't proposed" {
  var week = week_with([], Rules { forbidden: [forbidden_nights] })
  week.begin_new(date("2027-03-02"), 6h)
  expect play(edit week, [:key(:move(:up)), :drop]) is :forbidden(_)
}

test "a hovering pointer leaves a drag by keys alone, and a press or Escape ends it" {
  var week = week_with([meeting()])
  week.pick_up("meeting")
  expect play(edit week, [:move(slot(9, 3h)), :release(slot(3, 3h))]) == :nothing
  expect previewed(week) == meeting().when
  expect play(edit week, [each(:press(slot(3, 3h)), :cancel)]) == :canceled
  expect play(edit week, [:key(:move(:down)), :drop]) == :nothing
}

test "what can't be picked up is refused" {
  var week = week_with([meeting()])
  expect week.pick_up("lunch") fails :unknown_id("lunch")
  expect week.begin_new(date("9999-12-31"), 23h + 30m) fails :off_calendar
  expect week.preview() is none
}

// Sends a key that would leave the calendar, and expects it to change nothing.
fn expect_ignored(when: When, day: Str, zone_name: Str, key: Key) {
  var week = week_with([booked("a", when)], view: view_of(day, day, zone_named(zone_name)))
  week.pick_up("a")
  expect play(edit week, [:key(key)]) == :nothing
  expect previewed(week) == when and week.view().days == [date(day)]
}

test "keys stop at both ends of the calendar, by the zone's own clock" {
  (zone_name, offset) = each(("UTC", 0h), ("Etc/GMT-9", 9h), ("Etc/GMT+9", -9h))
  is_stretch = each(false, true)

  start = at("0000-01-01 00:00") - offset
  back = each(Direction.up, :left)
  first = When.timed(Span { start, end: start + 1h })
  expect_ignored(
    first,
    "0000-01-01",
    zone_name,
    if is_stretch { :stretch(:start, back) } else { :move(back) },
  )

  end = at("9999-12-31 23:00") + 1h - offset
  on = if back == :up { Direction.down } else { :right }
  last = When.timed(Span { start: end - 1h, end })
  expect_ignored(
    last,
    "9999-12-31",
    zone_name,
    if is_stretch { :stretch(:end, on) } else { :move(on) },
  )
}

test "keys in the strip stop there too" {
  first = whole_days("0000-01-01", "0000-01-01")
  expect_ignored(first, "0000-01-01", "UTC", each(:move(:left), :stretch(:start, :left)))

  // In the grid it would run on into the year 10000.
  last = whole_days("9999-12-31", "9999-12-31", 25h)
  expect_ignored(
    last,
    "9999-12-31",
    "UTC",
    each(:move(:right), :stretch(:end, :right), :toggle_all_day),
  )
}

test "keys reach the calendar's first and last slots" {
  (day, start, direction) =
    each(("0000-01-01", 15m, Direction.up), ("9999-12-31", 22h + 45m, Direction.down))
  var week = week_with([], view: view_of(day, day))
  week.begin_new(date(day), start)
  reached = at("{day} 00:00") + if direction == :up { 0h } else { 23h }
  expect proposal(play(edit week, [:key(:move(direction)), :key(:move(direction)), :drop]))
    == :timed(Span { start: reached, end: reached + 1h })
}
