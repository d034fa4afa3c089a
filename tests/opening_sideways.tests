// Folds that open under a move or stretch that's only sideways.
import weekdrag { Appointment, Point, Rules, View, Week, When }
import ../src/samples { booked, timed }
import ./driver { folded_week, on_monday, play, point, proposal, week_with }

const waiting = Rules { fold_wait: 500ms }

// A fold that the pointer is in is due at 500 ms.
fn dragging(appointment: Appointment, from: Point, to: Point, view: View = folded_week()) -> Week {
  var week = week_with([appointment], waiting, view)
  _ = play(edit week, [:press(from), :move(to)])
  week
}

fn ghost_at(edit week: Week, to: Point) -> When? {
  _ = week.handle(:move(to), 500ms)
  week.preview()?.change.when
}

test "a move is told where its held time is drawn, and goes on sideways from there" {
  var week = dragging(on_monday("03:00", "04:00"), point(60, 35), point(300, 35))
  expect week.handle(:tick, 500ms) == :opened(216)
  expect ghost_at(edit week, point(304, 216)) == timed("2027-03-03 03:00", "2027-03-03 04:00")
  expect proposal(week.handle(:release(point(304, 264)), 500ms))
    == timed("2027-03-03 04:00", "2027-03-03 05:00")
}

test "a stretch is told where its edge is drawn" {
  shift = booked("m", timed("2027-03-01 22:00", "2027-03-02 06:00"))
  var week = dragging(shift, point(180, 35), point(300, 35))
  expect week.handle(:tick, 500ms) == :opened(312)
  expect week.handle(:release(point(304, 312)), 500ms) is :proposed(change)
    and change.action == :stretch
    and change.when == timed("2027-03-01 22:00", "2027-03-03 06:00")
}

test "a drag that isn't only sideways is told where the pointer's time is drawn" {
  var week = dragging(on_monday("09:00", "10:00"), point(60, 156), point(300, 35))
  expect week.handle(:tick, 500ms) == :opened(360)
}

test "y goes with a drag that has gone a whole day down its column" {
  var week = dragging(on_monday("03:00", "04:00"), point(60, 35), point(60, 35 + 744))
  expect week.handle(:tick, 500ms) == :opened(216 + 1152)
  expect ghost_at(edit week, point(64, 216 + 1152)) == timed("2027-03-02 03:00", "2027-03-02 04:00")
}
