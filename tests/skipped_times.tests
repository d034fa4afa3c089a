// What left and right do on their way over a time that the clocks skip.
import weekdrag { Key, View, When }
import ../src/samples { booked, new_york, timed, view_of }
import ./driver { keyed, play, week_with }

const right = Key.move(:right)
const end_right = Key.stretch(:end, :right)

// The clocks skip 02:00 to 03:00 on its Sunday.
fn spring_week() -> View { view_of("2027-03-08", "2027-03-14", new_york()) }

fn saturday() -> When { timed("2027-03-13 02:30-05:00", "2027-03-13 03:30-05:00") }

fn saturday_night() -> When { timed("2027-03-13 00:30-05:00", "2027-03-13 02:30-05:00") }

test "a move shows the jump at a skipped time, and then goes on at the time that was meant" {
  expect keyed(saturday(), [right], spring_week())
    == timed("2027-03-14 03:00-04:00", "2027-03-14 04:00-04:00")
  expect keyed(saturday(), [right, right], spring_week())
    == timed("2027-03-15 02:30-04:00", "2027-03-15 03:30-04:00")
}

test "a step onto a skipped time and back changes nothing" {
  var week = week_with([booked("m", saturday())], view: spring_week())
  week.pick_up("m")
  expect play(edit week, [:key(right), :key(:move(:left)), :drop]) == :canceled
}

test "a stretch keeps its time of day too" {
  expect keyed(saturday_night(), [end_right, end_right], spring_week())
    == timed("2027-03-13 00:30-05:00", "2027-03-15 02:30-04:00")
}

test "a step down forgets the time that was meant" {
  expect keyed(saturday(), [right, :move(:down), right], spring_week())
    == timed("2027-03-15 03:15-04:00", "2027-03-15 04:15-04:00")
}
