// Sideways drags that stray by less than the drag distance, in and beside a fold.
import weekdrag { Layout, Rules, View, When }
import ../src/samples { booked, timed }
import ./driver { dragged, folded_week, play, point, week_with }

const fine = Rules { snap: 5m }

fn night_shift() -> When { timed("2027-03-01 20:00", "2027-03-02 09:00") }

fn next_night() -> When { timed("2027-03-02 20:00", "2027-03-03 09:00") }

test "a wobble in a fold keeps the time of day, even if it would be half a slot in open hours" {
  expect dragged(night_shift(), point(180, 29), point(300, 31), folded_week(), fine) == next_night()

  small = View { ..folded_week(), layout: Layout { hour_height: 24 } }
  expect dragged(night_shift(), point(180, 29), point(300, 32), small) == next_night()
}

test "so one that stays in its column is canceled" {
  var week = week_with([booked("m", night_shift())], fine, folded_week())
  expect play(edit week, [:press(point(180, 29)), :release(point(184, 31))]) == :canceled
}

test "a wobble that's wholly in open hours is snapped from half a slot on" {
  // 36 is the first row below the fold, and 755 is the last above the next.
  (from, to) = each(
    (point(180, 60), point(300, 62)),
    (point(180, 36), point(300, 38)),
    (point(60, 753), point(180, 755)),
  )
  expect dragged(night_shift(), from, to, folded_week(), fine)
    == timed("2027-03-02 20:05", "2027-03-03 09:05")
}
