// Which line a move or stretch goes to, even if it's short or its tile is taller than its times.
import weekdrag { Grip, Hours, Layout, Point, Rules, Span, View, When }
import ../src/samples { at, booked, first_week, night_fold, timed }
import ./driver { Minute, OneToTen, ShortMinutes, dragged, dragged_edge, folded_week, on_monday }
import ./driver { plain_week, play, point, presses, previewed, proposal, shifted, week_with }

test "an odd end can be trimmed to the line beside it" {
  odd = timed("2027-03-01 09:00", "2027-03-01 10:07")
  var week = week_with([booked("m", odd)], view: plain_week())
  _ = play(edit week, [:press(point(60, 504))])
  for (to, end) in [
    (point(60, 500), "2027-03-01 10:00"),
    (point(60, 508), "2027-03-01 10:07"),
    (point(60, 510), "2027-03-01 10:15"),
    (point(60, 503), "2027-03-01 10:07"),
    (point(180, 500), "2027-03-02 10:07"),
  ] {
    _ = play(edit week, [:move(to)])
    expect previewed(week) == timed("2027-03-01 09:00", end)
  }
}

test "an odd start can be moved to the line beside it" {
  odd = timed("2027-03-01 09:20", "2027-03-01 10:20")
  (y, expected) = each(
    (492, timed("2027-03-01 09:00", "2027-03-01 10:00")),
    (500, odd),
    (504, timed("2027-03-01 10:00", "2027-03-01 11:00")),
  )

  expect dragged(odd, point(60, 496), point(60, y), plain_week(), Rules { snap: 1h }) == expected
}

test "an end that's grabbed in a fold can be dragged to that end of the fold" {
  view = View { ..plain_week(), folds: [night_fold] }
  var week = week_with([booked("m", timed("2027-03-01 21:00", "2027-03-01 23:30"))], view: view)
  expect proposal(play(edit week, [:press(point(60, 764)), :release(point(60, 768))]))
    == timed("2027-03-01 21:00", "2027-03-02 00:00")
}

test "in a fold that isn't opened, a few pixels can be hours" {
  var week = week_with([on_monday("03:00", "04:00")], view: folded_week())
  expect proposal(play(edit week, [:press(point(60, 34)), :release(point(180, 29))]))
    == timed("2027-03-01 23:00", "2027-03-02 00:00")
}

// The time at a point of plain_week, in which 22:00 to 07:00 may be folded into 12 rows at each
// end.
fn time_at(place: Point, has_folds: Bool) -> Moment {
  height = if has_folds { 744 } else { 1152 }
  row = (place.y - 24).floor_mod(height)
  day = at("2027-03-01 00:00") + 24h * (place.x / 120 + (place.y - 24).floor_div(height))
  if not has_folds { return day + 75s * row }
  if row < 6 { return day }
  if row >= 738 { day + 24h } else { day + (7h + 75s * (row - 12)).clamp(7h, 22h) }
}

test "past the drag distance, an edge goes to the nearest line unless that's against the pointer" (
  minute: Minute,
  length: ShortMinutes,
  has_folds: Bool,
  grip: Grip,
) {
  folds: List<Hours> = if has_folds { [night_fold] } else { [] }
  view = View { ..plain_week(), folds }
  snap = each(5m, 15m, 1h)
  start = at("2027-03-03 00:00") + 1m * minute
  span = Span { start, end: start + 1m * (length + 1) }
  before = dragged_edge(span, grip)

  var week = week_with([booked("m", :timed(span))], Rules { snap, min_length: 1m }, view)
  for press in presses(:timed(span), grip, view) {
    // A move holds the pressed time, or the nearer end if that's over a tile's height away.
    pressed = time_at(press, has_folds)
    inside = max(span.start, min(pressed, span.end))
    held = if (pressed - inside).abs() <= 15m { pressed } else { inside }

    _ = play(edit week, [:press(press)])
    for pull in -30..=30 {
      to = point(press.x, press.y + pull)
      if pull.abs() < 4 or (grip == :body and to.y < 24) { continue }

      wanted = time_at(to, has_folds) - if grip == :body { held - start } else { 0s }
      line = Moment.epoch() + (wanted - Moment.epoch() + snap / 2).round_down(snap)
      edge = if pull < 0 { min(line, before) } else { max(line, before) }
      expected = match grip {
        :body => Span { start: edge, end: edge + span.length() }
        :edge(:start) => Span { ..span, start: min(edge, span.end - 1m) }
        :edge(:end) => Span { ..span, end: max(edge, span.start + 1m) }
      }

      _ = play(edit week, [:move(to)])
      expect previewed(week) == When.timed(expected)
    }
  }
}

test "a reminder that's dragged up gets earlier" {
  // It has no length, but its tile has the rows 432 to 443.
  view = View { ..first_week(), layout: Layout { top: -24 } }
  reminder = timed("2027-03-01 09:00", "2027-03-01 09:00")
  rules = Rules { snap: 5m }
  expect dragged(reminder, Point { x: 60, y: 439 }, Point { x: 60, y: 435 }, view, rules)
    == timed("2027-03-01 08:55", "2027-03-01 08:55")
}

test "a tile moves as far as the pointer, however tall it's drawn and wherever it's grabbed" (
  length: OneToTen,
  height: OneToTen,
  count: OneToTen,
) {
  view = View { ..first_week(), layout: Layout { min_tile_height: 4 * height } }

  // The last slot's tile is pushed up, to stay in the grid.
  start = at(each("2027-03-02 09:00", "2027-03-02 23:55"))
  span = Span { start, end: start + 5m * (length - 1) }
  steps = each(count, -count)
  for press in presses(:timed(span), :body, view) {
    to = Point { x: press.x, y: press.y + 4 * steps }
    if to.y < view.layout.strip_height { continue }
    expect dragged(:timed(span), press, to, view, Rules { snap: 5m })
      == shifted(span, :body, 5m * steps)
  }
}
