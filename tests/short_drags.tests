// Drags of a few pixels, where the nearest line may be on either side of an edge.
import weekdrag { Rules, View }
import ../src/samples { booked, date, timed }
import ./driver { dragged, plain_week, play, point, week_with }

test "an end that's pulled up doesn't grow, though its tile is taller than its times" {
  short = booked("m", timed("2027-03-01 09:00", "2027-03-01 09:05"))
  var week = week_with([short], Rules { snap: 5m, min_length: 5m }, plain_week())
  _ = play(edit week, [:press(point(60, 467)), :move(point(60, 471))])
  expect week.preview()?.change.when == timed("2027-03-01 09:00", "2027-03-01 09:20")
  expect week.handle(:release(point(60, 463)), 0s) == :canceled
}

test "a ghost that's left behind at the calendar's end doesn't stay against the pointer" {
  late = booked("m", timed("9999-12-31 22:00", "9999-12-31 23:00"))
  var week = week_with([late], view: View { ..plain_week(), days: [date("9999-12-31")] })
  _ = play(edit week, [:press(point(60, 1104)), :move(point(60, 1056)), :move(point(60, 1200))])
  expect week.preview()?.change.when == late.when
  expect week.handle(:release(point(60, 1200)), 0s) == :canceled
}
