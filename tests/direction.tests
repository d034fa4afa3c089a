// In the pressed day's column, the dragged edge never goes against the pointer.
import weekdrag { Grip, Hours, Rules, Span, View }
import ../src/samples { booked, date, new_york, night_fold, timed }
import ./driver { Minute, ShortMinutes, dragged_edge, plain_week, play, point, presses, previewed }
import ./driver { week_with }

test "an end that's pulled up doesn't grow, though its tile is taller than its times" {
  short = booked("m", timed("2027-03-01 09:00", "2027-03-01 09:05"))
  var week = week_with([short], Rules { snap: 5m, min_length: 5m }, plain_week())
  _ = play(edit week, [:press(point(60, 467)), :move(point(60, 471))])
  expect previewed(week) == timed("2027-03-01 09:00", "2027-03-01 09:20")
  expect week.handle(:release(point(60, 463)), 0s) == :canceled
}

test "a ghost that's left behind at the calendar's end doesn't stay against the pointer" {
  late = booked("m", timed("9999-12-31 22:00", "9999-12-31 23:00"))
  var week = week_with([late], view: View { ..plain_week(), days: [date("9999-12-31")] })
  _ = play(edit week, [:press(point(60, 1104)), :move(point(60, 1056)), :move(point(60, 1200))])
  expect previewed(week) == late.when
  expect week.handle(:release(point(60, 1200)), 0s) == :canceled
}

test "in its day's column, an edge never goes against the pointer" (
  minute: Minute,
  length: ShortMinutes,
  has_folds: Bool,
  grip: Grip,
) {
  // In New York the clocks go forward on the first of these days, and back on the second.
  day = date(each("2027-03-14", "2027-11-07"))
  folds: List<Hours> = if has_folds { [night_fold] } else { [] }
  view = View { days: [day], zone: new_york(), folds }
  rules = Rules { snap: each(5m, 1h), min_length: 5m }
  start = view.zone.start_of_day(day) + 1m * minute
  span = Span { start, end: start + 1m * length }
  before = dragged_edge(span, grip)

  var week = week_with([booked("m", :timed(span))], rules, view)
  for press in presses(:timed(span), grip, view) {
    _ = play(edit week, [:press(press), :move(point(press.x + 9, press.y))])
    for pull in -30..=30 {
      _ = play(edit week, [:move(point(press.x, press.y + pull))])
      some(:timed(after)) = previewed(week) else continue
      if pull <= 0 { expect dragged_edge(after, grip) <= before }
      if pull >= 0 { expect dragged_edge(after, grip) >= before }
    }
  }
}
