// Which drags are only sideways, and so keep their time of day. A wobble is one that strays up or
// down by less than the drag distance.
import weekdrag { Grip, Hours, Layout, Point, Rules, Span, View, Week, When }
import ../src/samples { at, booked, first_week, night_fold, timed }
import ./driver { Minute, OneToTen, dragged, folded_week, plain_week, play, point, presses }
import ./driver { previewed, shifted, week_with }

const fine = Rules { snap: 5m }

fn night_shift() -> When { timed("2027-03-01 20:00", "2027-03-02 09:00") }

fn next_night() -> When { timed("2027-03-02 20:00", "2027-03-03 09:00") }

test "a wobble in a fold keeps the time of day, even if it would be half a slot in open hours" {
  expect dragged(night_shift(), point(180, 29), point(300, 31), folded_week(), fine) == next_night()

  small = View { ..folded_week(), layout: Layout { hour_height: 24 } }
  expect dragged(night_shift(), point(180, 29), point(300, 32), small) == next_night()
}

test "so one that stays in its column is canceled" {
  var week = week_with([booked("m", night_shift())], fine, folded_week())
  expect play(edit week, [:press(point(180, 29)), :release(point(184, 31))]) == :canceled
}

test "a wobble that's wholly in open hours is snapped from half a slot on" {
  // 36 is the first row below the fold, and 755 is the last above the next.
  (from, to) = each(
    (point(180, 60), point(300, 62)),
    (point(180, 36), point(300, 38)),
    (point(60, 753), point(180, 755)),
  )
  expect dragged(night_shift(), from, to, folded_week(), fine)
    == timed("2027-03-02 20:05", "2027-03-03 09:05")
}

// The rows above and below the grid are those of yesterday and tomorrow.
fn is_folded(y: Int, week: Week) -> Bool {
  row = 24 + (y - 24).floor_mod(week.bounds().height - 24)
  week.fold_rects().any(fold => fold.y <= row < fold.y + fold.height)
}

type Small = Int where 1 <= it <= 8

test "a wobble that touches a fold keeps the time of day, whatever the slots and the layout" (
  minute: Minute,
  hours: Small,
  snap: Small,
  hour_height: Small,
  fold_height: Small,
  drag_distance: Small,
  grip: Grip,
) {
  // A wobble can cross a thin fold, or reach one over midnight.
  layout = Layout { hour_height: 3 * hour_height, fold_height, drag_distance }
  other = each(night_fold, Hours { from: 0h, to: 7h }, Hours { from: 20h, to: 24h })
  view = View { ..folded_week(), layout, folds: [other, Hours { from: 12h, to: 14h }] }
  start = at("2027-03-03 00:00") + 1m * minute
  span = Span { start, end: start + 1h * hours }
  (columns, expected) = match grip {
    :body => (1, Span { start: span.start + 24h, end: span.end + 24h })
    :edge(:start) => (-1, Span { ..span, start: span.start - 24h })
    :edge(:end) => (1, Span { ..span, end: span.end + 24h })
  }

  var week = week_with([booked("m", :timed(span))], Rules { snap: 1m * snap }, view)
  for press in presses(:timed(span), grip, view) {
    _ = play(edit week, [:press(press)])
    for y in press.y - drag_distance + 1..press.y + drag_distance {
      rows = List.filled_by((y - press.y).abs() + 1, i => min(y, press.y) + i)
      if (grip == :body and y < 24) or not rows.any(row => is_folded(row, week)) { continue }
      _ = play(edit week, [:move(point(press.x + 120 * columns, y))])
      expect previewed(week) == When.timed(expected)
    }
  }
}

test "a pixel's wobble in a fold doesn't change the time of day" {
  // The evening's fold has the rows 732 to 743, and the tile covers them all.
  view = View { ..first_week(), layout: Layout { top: -24 }, folds: [night_fold] }
  late = timed("2027-03-01 22:30", "2027-03-01 23:30")
  expect dragged(late, Point { x: 60, y: 737 }, Point { x: 180, y: 738 }, view)
    == timed("2027-03-02 22:30", "2027-03-02 23:30")
}

test "a sideways drag keeps the time of day, wherever the tile is grabbed" (
  minute: Minute,
  length: OneToTen,
  fold_height: OneToTen,
) {
  layout = Layout { fold_height: each(1, 4) * fold_height }
  folds = [night_fold, Hours { from: 12h, to: 14h }]
  view = View { ..first_week(), layout, folds }
  start = at("2027-03-02 00:00") + 1m * minute
  span = Span { start, end: start + 10m * length }
  for press in presses(:timed(span), :body, view) {
    for y in max(press.y - 3, layout.strip_height)..=press.y + 3 {
      expect dragged(:timed(span), press, Point { x: press.x + layout.day_width, y }, view)
        == shifted(span, :body, 24h)
    }
  }
}

test "a drag isn't a wobble once it has gone the drag distance, or half a slot" {
  view = View { ..first_week(), layout: Layout { top: -24 }, folds: [night_fold] }
  evening = timed("2027-03-01 21:00", "2027-03-01 22:00")
  end = Point { x: 60, y: 731 }
  expect dragged(evening, end, Point { x: 60, y: 740 }, view, Rules { snap: 1h })
    == timed("2027-03-01 21:00", "2027-03-02 00:00")
  expect dragged(evening, end, Point { x: 70, y: 728 }, view, Rules { snap: 5m })
    == timed("2027-03-01 21:00", "2027-03-01 21:55")
}

test "a drag to another day keeps its time of day until it has gone half a slot up or down" {
  odd = timed("2027-03-01 09:07", "2027-03-01 10:07")
  (pull, time) = each((-6, "09:00"), (-5, "09:07"), (5, "09:07"), (6, "09:15"))
  start = at("2027-03-02 {time}")

  // Tuesday is in the next column, and also below the grid.
  to = each(point(180, 480 + pull), point(60, 480 + 1152 + pull))
  expect dragged(odd, point(60, 480), to, plain_week()) == :timed(Span { start, end: start + 1h })
}
