// Drags of a few pixels, where the nearest line may be on either side of an edge.
import weekdrag { Grip, Hours, Rules, Span, View }
import ../src/samples { booked, date, new_york, timed }
import ./driver { dragged, plain_week, play, point, presses, proposal, week_with }

test "an end that's pulled up doesn't grow, though its tile is taller than its times" {
  short = booked("m", timed("2027-03-01 09:00", "2027-03-01 09:05"))
  var week = week_with([short], Rules { snap: 5m, min_length: 5m }, plain_week())
  _ = play(edit week, [:press(point(60, 467)), :move(point(60, 471))])
  expect week.preview()?.change.when == timed("2027-03-01 09:00", "2027-03-01 09:20")
  expect week.handle(:release(point(60, 463)), 0s) == :canceled
}

test "a ghost that's left behind at the calendar's end doesn't stay against the pointer" {
  late = booked("m", timed("9999-12-31 22:00", "9999-12-31 23:00"))
  var week = week_with([late], view: View { ..plain_week(), days: [date("9999-12-31")] })
  _ = play(edit week, [:press(point(60, 1104)), :move(point(60, 1056)), :move(point(60, 1200))])
  expect week.preview()?.change.when == late.when
  expect week.handle(:release(point(60, 1200)), 0s) == :canceled
}

type Minute = Int where 0 <= it < 24 * 60
type Minutes = Int where 0 <= it <= 150

fn dragged_edge(span: Span, grip: Grip) -> Moment {
  if grip == :edge(:end) { span.end } else { span.start }
}

test "in its day's column, an edge never goes against the pointer" (
  minute: Minute,
  length: Minutes,
  has_folds: Bool,
  grip: Grip,
) {
  // In New York the clocks go forward on the first of these days, and back on the second.
  day = date(each("2027-03-14", "2027-11-07"))
  folds: List<Hours> = if has_folds { [Hours { from: 22h, to: 7h }] } else { [] }
  view = View { days: [day], zone: new_york(), folds }
  rules = Rules { snap: each(5m, 1h), min_length: 5m }
  start = view.zone.start_of_day(day) + 1m * minute
  span = Span { start, end: start + 1m * length }
  before = dragged_edge(span, grip)

  var week = week_with([booked("m", :timed(span))], rules, view)
  for press in presses(:timed(span), grip, view) {
    _ = play(edit week, [:press(press), :move(point(press.x + 9, press.y))])
    for pull in -30..=30 {
      _ = play(edit week, [:move(point(press.x, press.y + pull))])
      some(:timed(after)) = week.preview()?.change.when else continue
      if pull <= 0 { expect dragged_edge(after, grip) <= before }
      if pull >= 0 { expect dragged_edge(after, grip) >= before }
    }
  }
}

test "an odd end can be trimmed to the line beside it" {
  odd = timed("2027-03-01 09:00", "2027-03-01 10:07")
  var week = week_with([booked("m", odd)], view: plain_week())
  _ = play(edit week, [:press(point(60, 504))])
  for (to, end) in [
    (point(60, 500), "2027-03-01 10:00"),
    (point(60, 508), "2027-03-01 10:07"),
    (point(60, 510), "2027-03-01 10:15"),
    (point(60, 503), "2027-03-01 10:07"),
    (point(180, 500), "2027-03-02 10:07"),
  ] {
    _ = play(edit week, [:move(to)])
    expect week.preview()?.change.when == timed("2027-03-01 09:00", end)
  }
}

test "an odd start can be moved to the line beside it" {
  odd = timed("2027-03-01 09:20", "2027-03-01 10:20")
  (y, expected) = each(
    (492, timed("2027-03-01 09:00", "2027-03-01 10:00")),
    (500, odd),
    (504, timed("2027-03-01 10:00", "2027-03-01 11:00")),
  )

  expect dragged(odd, point(60, 496), point(60, y), plain_week(), Rules { snap: 1h }) == expected
}

test "an end that's grabbed in a fold can be dragged to that end of the fold" {
  view = View { ..plain_week(), folds: [Hours { from: 22h, to: 7h }] }
  var week = week_with([booked("m", timed("2027-03-01 21:00", "2027-03-01 23:30"))], view: view)
  expect proposal(play(edit week, [:press(point(60, 764)), :release(point(60, 768))]))
    == timed("2027-03-01 21:00", "2027-03-02 00:00")
}
