// Drags by pointer into the all-day strip, within it and out of it.
import weekdrag { Span, View }
import zone { Offset, Zone }
import ../src/samples { at, booked, date, first_week, slot, strip, timed, whole_days, zone_named }
import ./driver { dragged, meeting, plain_view, plain_week, play, point, previewed, proposal }
import ./driver { week_with }

test "a conference that's pulled straight up from its last day keeps its days" {
  conference = booked("m", timed("2027-03-01 09:00", "2027-03-03 17:00"))
  var week = week_with([conference], view: plain_week())
  expect proposal(play(edit week, [:press(point(300, 480)), :release(point(300, 10))]))
    == whole_days("2027-03-01", "2027-03-03", 56h)

  expect play(edit week, [:press(point(180, 480)), :copy(true), :release(point(420, 10))])
      is :proposed(change)
    and change.action == :copy
    and change.when == whole_days("2027-03-03", "2027-03-05", 56h)
}

test "so does one that began on the page before" {
  long = timed("2027-02-22 09:00", "2027-03-05 17:00")
  expect dragged(long, point(540, 480), point(540, 10), plain_week())
    == whole_days("2027-02-22", "2027-03-05", 272h)
}

test "a bar with too few days for the pressed one has its last under the pointer" {
  one_night = timed("2027-03-01 22:00", "2027-03-02 06:00")
  expect dragged(one_night, point(180, 120), point(180, 10), plain_week())
    == whole_days("2027-03-02", "2027-03-02", 8h)

  two_nights = timed("2027-03-01 22:00", "2027-03-03 04:00")
  expect dragged(two_nights, point(300, 120), point(300, 10), plain_week())
    == whole_days("2027-03-02", "2027-03-03", 30h)
}

test "a day of 25 hours becomes two in the strip" {
  sunday = booked("m", timed("2027-11-07 00:00-04:00", "2027-11-08 00:00-05:00"))
  var week = week_with([sunday], view: plain_view("2027-11-01", "2027-11-07", "America/New_York"))
  expect proposal(play(edit week, [:press(point(780, 480)), :release(point(780, 10))]))
    == whole_days("2027-11-07", "2027-11-08", 25h)
}

test "a bar that can't follow the pointer to the calendar's end doesn't stay on other days" {
  view = View { ..plain_week(), days: date("9999-12-25").through(date("9999-12-31")) }
  conference = booked("m", timed("9999-12-25 09:00", "9999-12-27 17:00"))
  var week = week_with([conference], view: view)
  _ = play(edit week, [:press(point(60, 480)), :move(point(540, 10)), :move(point(780, 10))])
  expect previewed(week) == whole_days("9999-12-29", "9999-12-31", 56h)
  expect play(edit week, [:move(point(180, 10)), :release(point(780, 10))]) == :canceled
}

type Hour = Int where 0 <= it < 10 * 24

test "from any tile to any column, the bar has the pressed day there, or else its last" (
  first_hour: Hour,
  hours: Hour,
  has_weekend: Bool,
  is_copy: Bool,
) {
  // The clocks change on the Sunday that's in the middle of each page.
  (zone_name, first, last) = each(
    ("America/New_York", "2027-03-10", "2027-03-18"),
    ("Europe/Berlin", "2027-10-27", "2027-11-04"),
  )

  zone = zone_named(zone_name)
  all_days = date(first).through(date(last))
  days = if has_weekend { all_days } else { all_days[..3] + all_days[5..] }
  start = zone.start_of_day(days[0]) + 1h * (first_hour - 72)
  span = Span { start, end: start + 1h * hours }
  count = max(hours.ceil_div(24), 1)

  var week = week_with([booked("m", :timed(span))], view: View { days, zone })
  for tile in week.tiles() {
    rect = tile.piece.rect
    days_in = days[rect.x / 120].day_number() - zone.to_local(start).date.day_number()
    _ = play(edit week, [:press(point(rect.x + 60, rect.y + rect.height / 2)), :copy(is_copy)])
    for column, day in days {
      _ = play(edit week, [:move(point(120 * column + 60, 10))])
      some(:all_day(bar)) = previewed(week) else panic("it's in the strip")
      bar_days = bar.first.through(bar.last)
      expect bar_days.size == count and bar.timed_length == 1h * hours
      expect (bar_days.get(days_in) else bar.last) == day
    }
  }
}

test "a drag into the strip and back restores the length" {
  var week = week_with([meeting()])
  _ = play(edit week, [:press(slot(0, 570m)), :move(strip(2))])
  expect previewed(week) == whole_days("2027-03-03", "2027-03-03", 90m)
  expect proposal(week.handle(:release(slot(2, 870m)), 0s))
    == timed("2027-03-03 14:00", "2027-03-03 15:30")
}

test "so does a drop in the strip, and a later drag back" {
  var week = week_with([meeting()])
  saved =
    proposal(play(edit week, [:press(slot(0, 570m)), :release(strip(2))])) else panic("proposed")
  week = week_with([booked("meeting", saved)])
  expect proposal(play(edit week, [:press(strip(2)), :release(slot(4, 8h))]))
    == timed("2027-03-05 08:00", "2027-03-05 09:30")
}

test "a bar enters the grid by its start, whichever day is held" {
  conference = booked("m", whole_days("2027-03-01", "2027-03-03", 56h))
  var week = week_with([conference], view: plain_week())
  expect proposal(play(edit week, [:press(point(300, 10)), :release(point(300, 456))]))
    == timed("2027-03-03 09:00", "2027-03-05 17:00")
}

test "a bar that remembers no length loses its days in the grid" {
  var week = week_with([booked("m", whole_days("2027-03-01", "2027-03-05"))], view: plain_week())
  expect proposal(play(edit week, [:press(point(300, 21)), :release(point(300, 25))]))
    == timed("2027-03-03 00:00", "2027-03-03 01:00")
}

test "with more bars on a day than the strip has pixels, some can't be pressed" {
  bars = List.filled_by(30, i => booked("{i}", whole_days("2027-03-01", "2027-03-01")))
  week = week_with(bars, view: plain_week())
  hits = List.filled_by(24, y => week.hit_at(point(60, y)))
  expect week.tiles().size == 30
  expect Set.of(hits.filter_map(hit => hit?.id)).size == 24
}

test "a bar can be dragged where the clocks jump ahead by days, and then back" {
  offsets = [0, 48, 0].map(hours => Offset { seconds: 3600 * hours, name: "X" })
  changes = [(at("2027-03-01 23:00"), offsets[1]), (at("2027-03-02 01:00"), offsets[2])]
  view = View { ..first_week(), zone: Zone.from_changes(offsets[0], changes) }
  var week = week_with([], view: view)
  expect proposal(play(edit week, [:press(strip(2)), :move(strip(3)), :release(strip(2))]))
    == whole_days("2027-03-03", "2027-03-03")
}
