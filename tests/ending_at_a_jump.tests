// Moving an appointment that ends as the clocks change, so that its end isn't drawn at the time
// that they then show.
import weekdrag { Layout, View }
import ../src/samples { booked, timed, view_of, zone_named }
import ./driver { dragged, play, point, week_with }

fn plain_view(first: Str, last: Str, zone_name: Str) -> View {
  View { ..view_of(first, last, zone_named(zone_name)), layout: Layout {} }
}

test "an hour that ends as the clocks go back is moved or copied as on any other day" {
  hour = booked("m", timed("2027-11-07 05:00", "2027-11-07 06:00"))
  var week = week_with([hour], view: plain_view("2027-11-01", "2027-11-07", "America/New_York"))
  (to, expected) = each(
    (point(540, 540), timed("2027-11-05 10:00-04:00", "2027-11-05 11:00-04:00")),
    (point(780, 84), timed("2027-11-07 00:30-04:00", "2027-11-07 01:30-04:00")),
  )

  is_copy = each(false, true)
  expect play(edit week, [:press(point(780, 108)), :copy(is_copy), :release(to)])
      is :proposed(change)
    and change.when == expected
    and (change.action == :copy) == is_copy
}

test "so is a night shift" {
  view = plain_view("2027-10-25", "2027-10-31", "Europe/Berlin")
  shift = timed("2027-10-30 19:00+02:00", "2027-10-31 02:00+01:00")
  expect dragged(shift, point(780, 156), point(540, 204), view)
    == timed("2027-10-28 20:00+02:00", "2027-10-29 04:00+02:00")
}
