// Where a drag or a key takes an appointment, when its tile isn't a plain picture of its times.
import weekdrag { Point, Rules, View, When }
import ../src/samples { booked, new_york, slot, timed, view_of }
import ./driver { play, week_with }

fn dragged(when: When, from: Point, to: Point, view: View, rules: Rules = Rules {}) -> When? {
  var week = week_with([booked("a", when)], rules, view)
  _ = play(edit week, [:press(from), :move(to)])
  week.preview()?.change.when
}

test "an end that's dragged down in the repeated hour makes the appointment longer" {
  view = view_of("2027-11-07", "2027-11-07", new_york())
  second = timed("2027-11-07 01:00-05:00", "2027-11-07 01:30-05:00")
  expect dragged(second, slot(0, 89m), slot(0, 105m), view)
    == timed("2027-11-07 01:00-05:00", "2027-11-07 01:45-05:00")
}
