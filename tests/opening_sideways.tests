// Folds that open under a move or stretch that's only sideways.
import random
import weekdrag { Event, Grip, Hours, Span, View }
import ../src/samples { at, booked, date, night_fold, timed, whole_days }
import ./driver { dragging, folded_week, move_to, on_monday, play, point, presses, proposal }
import ./driver { waiting, week_with }

test "a move is told where its held time is drawn, and goes on sideways from there" {
  var week = dragging([on_monday("03:00", "04:00")], point(60, 35), point(300, 35))
  expect week.handle(:tick, 600ms) == :opened(216)
  expect move_to(edit week, point(304, 216), 700ms) == timed("2027-03-03 03:00", "2027-03-03 04:00")
  expect proposal(week.handle(:release(point(304, 264)), 700ms))
    == timed("2027-03-03 04:00", "2027-03-03 05:00")
}

test "a stretch is told where its edge is drawn" {
  shift = booked("m", timed("2027-03-01 22:00", "2027-03-02 06:00"))
  var week = dragging([shift], point(180, 35), point(300, 35))
  expect week.handle(:tick, 600ms) == :opened(312)
  expect week.handle(:release(point(304, 312)), 700ms) is :proposed(change)
    and change.action == :stretch
    and change.when == timed("2027-03-01 22:00", "2027-03-03 06:00")
}

test "a drag that isn't only sideways is told where the pointer's time is drawn" {
  var week = dragging([on_monday("09:00", "10:00")], point(60, 156), point(300, 35))
  expect week.handle(:tick, 600ms) == :opened(360)
}

test "y goes with a drag that has gone a whole day down its column" {
  var week = dragging([on_monday("03:00", "04:00")], point(60, 35), point(60, 35 + 744))
  expect week.handle(:tick, 600ms) == :opened(216 + 1152)
  expect move_to(edit week, point(64, 216 + 1152), 700ms)
    == timed("2027-03-02 03:00", "2027-03-02 04:00")
}

test "a move that has gone a whole day up stays timed at its y, though that's in the strip" {
  // It's pressed at Monday's last midnight, which holds 23:30, and taken to Wednesday's first.
  var week = dragging([on_monday("22:30", "23:30")], point(60, 763), point(300, 25))
  expect week.handle(:tick, 600ms) == :opened(0)
  expect move_to(edit week, point(420, each(-3, 0, 3)), 700ms)
    == timed("2027-03-03 22:30", "2027-03-03 23:30")
  expect move_to(edit week, point(420, each(-4, 4)), 700ms)
    == whole_days("2027-03-04", "2027-03-04", 1h)
}

test "but where its y is the grid's first row, the strip begins just above that" {
  shift = booked("m", timed("2027-03-01 22:00", "2027-03-02 06:00"))
  var week = week_with([shift], waiting, folded_week())
  _ = play(edit week, [:press(point(180, 25)), :move(point(300, 25))])
  expect week.handle(:tick, 500ms) == :opened(24)
  expect move_to(edit week, point(304, 24), 500ms) == timed("2027-03-02 22:00", "2027-03-03 06:00")
  expect proposal(week.handle(:release(point(304, 22)), 500ms))
    == whole_days("2027-03-03", "2027-03-03", 8h)
}

test "back in the pressed column, a drag that would be snapped keeps its time after an opening" {
  var week = week_with([on_monday("01:00", "02:00")], waiting, folded_week())
  sideways: List<Event> = [:press(point(60, 31)), :move(point(300, 35))]
  _ = play(edit week, sideways)
  expect proposal(week.handle(:release(point(60, 35)), 0ms)) == on_monday("06:00", "07:00").when

  _ = play(edit week, sideways)
  expect week.handle(:tick, 500ms) == :opened(120)
  expect week.handle(:release(point(60, 120)), 500ms) == :canceled
}

type Slot = Int where 0 <= it < 24 * 4
type Slots = Int where 1 <= it <= 40

test "going on sideways at the reported y gives the times that it would with no opening" (
  slot: Slot,
  length: Slots,
  grip: Grip,
  seed: Int,
) {
  var rng = random.new(seed)
  days = date("2027-03-01").through(date("2027-03-14"))
  folds = [night_fold, Hours { from: 12h, to: 14h }, Hours { from: 14h + 5m, to: 17h }]
  view = View { ..folded_week(), days, folds }

  // Neither edge is on a line, so only a drag that isn't snapped keeps its time of day.
  start = at("2027-03-07 00:07") + 15m * slot
  span = Span { start, end: start + 15m * length }
  points = presses(:timed(span), grip, view)
  if points.is_empty() { return }

  closed = week_with([booked("m", :timed(span))], view: view)
  height = closed.bounds().height - 24
  step = if grip == :edge(:start) { -120 } else { 120 }
  for press in [points[0], points[rng.below(points.size)], points[points.size - 1]] {
    for fold in closed.fold_rects() {
      for days_down in -1..=1 {
        to = point(press.x + 3 * step, fold.y + rng.below(fold.height) + height * days_down)
        var plain = copy closed
        _ = play(edit plain, [:press(press)])
        some(:timed(ghost)) = move_to(edit plain, to, 700ms) else continue
        if (ghost.start - span.start) % 24h != 0s or (ghost.end - span.end) % 24h != 0s { continue }

        var week = dragging([booked("m", :timed(span))], press, to, view: view)
        :opened(y) = week.handle(:tick, 600ms) else panic("it has waited in a fold")
        for x in [to.x + 4, to.x + step, to.x, to.x - 5 * step] {
          expect move_to(edit week, point(x, y), 700ms)
            == move_to(edit plain, point(x, to.y), 700ms)
        }
      }
    }
  }
}
