// Drags of a few pixels, where the nearest line may be on either side of an edge.
import weekdrag { Grip, Hours, Point, Rules, Span, View, When }
import ../src/samples { at, booked, date, new_york, night_fold, timed }
import ./driver { Minute, dragged, dragged_edge, plain_week, play, point, presses, previewed }
import ./driver { proposal, week_with }

test "an end that's pulled up doesn't grow, though its tile is taller than its times" {
  short = booked("m", timed("2027-03-01 09:00", "2027-03-01 09:05"))
  var week = week_with([short], Rules { snap: 5m, min_length: 5m }, plain_week())
  _ = play(edit week, [:press(point(60, 467)), :move(point(60, 471))])
  expect previewed(week) == timed("2027-03-01 09:00", "2027-03-01 09:20")
  expect week.handle(:release(point(60, 463)), 0s) == :canceled
}

test "a ghost that's left behind at the calendar's end doesn't stay against the pointer" {
  late = booked("m", timed("9999-12-31 22:00", "9999-12-31 23:00"))
  var week = week_with([late], view: View { ..plain_week(), days: [date("9999-12-31")] })
  _ = play(edit week, [:press(point(60, 1104)), :move(point(60, 1056)), :move(point(60, 1200))])
  expect previewed(week) == late.when
  expect week.handle(:release(point(60, 1200)), 0s) == :canceled
}

type Minutes = Int where 0 <= it <= 150

test "in its day's column, an edge never goes against the pointer" (
  minute: Minute,
  length: Minutes,
  has_folds: Bool,
  grip: Grip,
) {
  // In New York the clocks go forward on the first of these days, and back on the second.
  day = date(each("2027-03-14", "2027-11-07"))
  folds: List<Hours> = if has_folds { [night_fold] } else { [] }
  view = View { days: [day], zone: new_york(), folds }
  rules = Rules { snap: each(5m, 1h), min_length: 5m }
  start = view.zone.start_of_day(day) + 1m * minute
  span = Span { start, end: start + 1m * length }
  before = dragged_edge(span, grip)

  var week = week_with([booked("m", :timed(span))], rules, view)
  for press in presses(:timed(span), grip, view) {
    _ = play(edit week, [:press(press), :move(point(press.x + 9, press.y))])
    for pull in -30..=30 {
      _ = play(edit week, [:move(point(press.x, press.y + pull))])
      some(:timed(after)) = previewed(week) else continue
      if pull <= 0 { expect dragged_edge(after, grip) <= before }
      if pull >= 0 { expect dragged_edge(after, grip) >= before }
    }
  }
}

test "an odd end can be trimmed to the line beside it" {
  odd = timed("2027-03-01 09:00", "2027-03-01 10:07")
  var week = week_with([booked("m", odd)], view: plain_week())
  _ = play(edit week, [:press(point(60, 504))])
  for (to, end) in [
    (point(60, 500), "2027-03-01 10:00"),
    (point(60, 508), "2027-03-01 10:07"),
    (point(60, 510), "2027-03-01 10:15"),
    (point(60, 503), "2027-03-01 10:07"),
    (point(180, 500), "2027-03-02 10:07"),
  ] {
    _ = play(edit week, [:move(to)])
    expect previewed(week) == timed("2027-03-01 09:00", end)
  }
}

test "an odd start can be moved to the line beside it" {
  odd = timed("2027-03-01 09:20", "2027-03-01 10:20")
  (y, expected) = each(
    (492, timed("2027-03-01 09:00", "2027-03-01 10:00")),
    (500, odd),
    (504, timed("2027-03-01 10:00", "2027-03-01 11:00")),
  )

  expect dragged(odd, point(60, 496), point(60, y), plain_week(), Rules { snap: 1h }) == expected
}

test "an end that's grabbed in a fold can be dragged to that end of the fold" {
  view = View { ..plain_week(), folds: [night_fold] }
  var week = week_with([booked("m", timed("2027-03-01 21:00", "2027-03-01 23:30"))], view: view)
  expect proposal(play(edit week, [:press(point(60, 764)), :release(point(60, 768))]))
    == timed("2027-03-01 21:00", "2027-03-02 00:00")
}

// The time at a point of plain_week, in which 22:00 to 07:00 may be folded into 12 rows at each
// end.
fn time_at(place: Point, has_folds: Bool) -> Moment {
  height = if has_folds { 744 } else { 1152 }
  row = (place.y - 24).floor_mod(height)
  day = at("2027-03-01 00:00") + 24h * (place.x / 120 + (place.y - 24).floor_div(height))
  if not has_folds { return day + 75s * row }
  if row < 6 { return day }
  if row >= 738 { day + 24h } else { day + (7h + 75s * (row - 12)).clamp(7h, 22h) }
}

test "past the drag distance, an edge goes to the nearest line unless that's against the pointer" (
  minute: Minute,
  length: Minutes,
  has_folds: Bool,
  grip: Grip,
) {
  folds: List<Hours> = if has_folds { [night_fold] } else { [] }
  view = View { ..plain_week(), folds }
  snap = each(5m, 15m, 1h)
  start = at("2027-03-03 00:00") + 1m * minute
  span = Span { start, end: start + 1m * (length + 1) }
  before = dragged_edge(span, grip)

  var week = week_with([booked("m", :timed(span))], Rules { snap, min_length: 1m }, view)
  for press in presses(:timed(span), grip, view) {
    // A move holds the pressed time, or the nearer end if that's over a tile's height away.
    pressed = time_at(press, has_folds)
    inside = max(span.start, min(pressed, span.end))
    held = if (pressed - inside).abs() <= 15m { pressed } else { inside }

    _ = play(edit week, [:press(press)])
    for pull in -30..=30 {
      to = point(press.x, press.y + pull)
      if pull.abs() < 4 or (grip == :body and to.y < 24) { continue }

      wanted = time_at(to, has_folds) - if grip == :body { held - start } else { 0s }
      line = Moment.epoch() + (wanted - Moment.epoch() + snap / 2).round_down(snap)
      edge = if pull < 0 { min(line, before) } else { max(line, before) }
      expected = match grip {
        :body => Span { start: edge, end: edge + span.length() }
        :edge(:start) => Span { ..span, start: min(edge, span.end - 1m) }
        :edge(:end) => Span { ..span, end: max(edge, span.start + 1m) }
      }

      _ = play(edit week, [:move(to)])
      expect previewed(week) == When.timed(expected)
    }
  }
}

test "a drag to another day keeps its time of day until it has gone half a slot up or down" {
  odd = timed("2027-03-01 09:07", "2027-03-01 10:07")
  (pull, time) = each((-6, "09:00"), (-5, "09:07"), (5, "09:07"), (6, "09:15"))
  start = at("2027-03-02 {time}")

  // Tuesday is in the next column, and also below the grid.
  to = each(point(180, 480 + pull), point(60, 480 + 1152 + pull))
  expect dragged(odd, point(60, 480), to, plain_week()) == :timed(Span { start, end: start + 1h })
}
