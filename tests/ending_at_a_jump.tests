// Dragging an appointment that ends as the clocks change, so that its end isn't drawn at the time
// that they then show.
import weekdrag { Hours, Span, View }
import zone { Zone }
import ../src/samples { at, booked, night_fold, timed }
import ./driver { dragged, plain_view, play, point, presses, shifted, week_with }

test "an hour that ends as the clocks go back is moved or copied as on any other day" {
  hour = booked("m", timed("2027-11-07 05:00", "2027-11-07 06:00"))
  var week = week_with([hour], view: plain_view("2027-11-01", "2027-11-07", "America/New_York"))
  (to, expected) = each(
    (point(540, 540), timed("2027-11-05 10:00-04:00", "2027-11-05 11:00-04:00")),
    (point(780, 84), timed("2027-11-07 00:30-04:00", "2027-11-07 01:30-04:00")),
  )

  is_copy = each(false, true)
  expect play(edit week, [:press(point(780, 108)), :copy(is_copy), :release(to)])
      is :proposed(change)
    and change.when == expected
    and (change.action == :copy) == is_copy
}

test "so is a night shift" {
  view = plain_view("2027-10-25", "2027-10-31", "Europe/Berlin")
  shift = timed("2027-10-30 19:00+02:00", "2027-10-31 02:00+01:00")
  expect dragged(shift, point(780, 156), point(540, 204), view)
    == timed("2027-10-28 20:00+02:00", "2027-10-29 04:00+02:00")
}

test "so is an evening that ends after the clocks have gone back across midnight" {
  // They go from 00:01 to 23:01, and Saturday's tile is drawn to the bottom.
  view = plain_view("2010-11-01", "2010-11-07", "America/Goose_Bay")
  evening = timed("2010-11-06 22:00-03:00", "2010-11-06 23:15-04:00")
  expect dragged(evening, point(660, 1164), point(420, 588), view)
    == timed("2010-11-04 10:00-03:00", "2010-11-04 12:15-03:00")
}

test "but its end is stretched from what the clocks show, and not from where it's drawn" {
  early = booked("m", timed("2027-03-14 00:00-05:00", "2027-03-14 03:00-04:00"))
  var week = week_with([early], view: plain_view("2027-03-14", "2027-03-20", "America/New_York"))
  tile = week.tiles()[0].piece.rect
  expect tile.y + tile.height == week.y_of(2h)
  expect play(edit week, [:press(point(60, 119)), :release(point(180, 119))]) is :proposed(change)
    and change.action == :stretch
    and change.when == timed("2027-03-14 00:00-05:00", "2027-03-15 03:00-04:00")
}

type Slots = Int where 0 <= it <= 24

test "from each row, what ends by a change of the clocks moves as its tile would with no change" (
  length: Slots,
  has_folds: Bool,
) {
  // The clocks go back in the first four weeks, and forward in the others.
  (first, last, zone_name) = each(
    ("2027-11-01", "2027-11-07", "America/New_York"),
    ("2027-03-29", "2027-04-04", "America/Santiago"),
    ("2027-03-29", "2027-04-04", "Australia/Lord_Howe"),
    ("2027-10-25", "2027-10-31", "Antarctica/Troll"),
    ("2027-03-08", "2027-03-14", "America/New_York"),
    ("2027-08-30", "2027-09-05", "America/Santiago"),
  )

  folds: List<Hours> = if has_folds { [night_fold] } else { [] }
  view = View { ..plain_view(first, last, zone_name), folds }
  jump = view.zone.next_change(at("{first} 00:00")) else panic("the clocks change")
  end = jump - each(0m, 10m)
  span = Span { start: end - 10m * (length + 1), end }

  // In UTC, an appointment that's later by the week's offset has the same tile.
  offset = 1s * view.zone.offset_at(span.start).seconds
  steady = View { ..view, zone: Zone.new_utc() }
  points = presses(:timed(span), :body, view)
  expect points == presses(shifted(span, :body, offset), :body, steady)
  for press in points {
    to = point(300, 500)
    some(:timed(moved)) = dragged(:timed(span), press, to, view) else panic("it's in the grid")
    expect dragged(shifted(span, :body, offset), press, to, steady) == shifted(moved, :body, offset)
  }
}
