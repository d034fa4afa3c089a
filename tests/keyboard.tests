import weekdrag { Rules }
import ../src/samples { date, rect, slot, timed, view_of }
import ./driver { meeting, nights, play, proposal, week_with }

test "keys move an appointment, and the page follows it" {
  var week = week_with([meeting()])
  week.pick_up("meeting")
  expect play(edit week, [:key(:move(:down))]) == :nothing
  expect play(edit week, [:key(:move(:left))])
    == :turned(date("2027-02-22").through(date("2027-02-28")))
  expect week.preview()?.ghosts[0].rect == rect(600, 555, 100, 90)
  expect proposal(play(edit week, [:drop])) == timed("2027-02-28 09:15", "2027-02-28 10:45")
}

test "the page stays put on a day that no page shows" {
  var week = week_with([], view: view_of("2027-03-01", "2027-03-05"))
  week.begin_new(date("2027-03-05"), 23h + 45m)
  expect play(edit week, [:key(:move(:down))]) == :nothing
  expect play(edit week, [:key(:move(:right))]) is :turned(_)
}

test "a move and a stretch together count as a stretch" {
  var week = week_with([meeting()])
  week.pick_up("meeting")
  outcome = play(edit week, [:key(:stretch(:end, :down)), :key(:move(:right)), :drop])
  expect outcome is :proposed(change) and change.action == :stretch
  expect proposal(outcome) == timed("2027-03-02 09:00", "2027-03-02 10:45")
}

test "a new appointment is snapped, and is at least the minimum length" {
  var week = week_with([], Rules { min_length: 2h })
  week.begin_new(date("2027-03-02"), 9h + 5m)
  outcome = play(edit week, [:key(:stretch(:end, :up)), :drop])
  expect outcome is :proposed(change) and change.action == :create
  expect proposal(outcome) == timed("2027-03-02 09:00", "2027-03-02 11:00")
}

test "a drop by keys in forbidden hours isn't proposed" {
  var week = week_with([], Rules { forbidden: [nights] })
  week.begin_new(date("2027-03-02"), 6h)
  expect play(edit week, [:key(:move(:up)), :drop]) is :forbidden(_)
}

test "a hovering pointer leaves a drag by keys alone, and a press or Escape ends it" {
  var week = week_with([meeting()])
  week.pick_up("meeting")
  expect play(edit week, [:move(slot(9, 3h)), :release(slot(3, 3h))]) == :nothing
  expect week.preview()?.change.when == meeting().when
  expect play(edit week, [each(:press(slot(3, 3h)), :cancel)]) == :canceled
  expect play(edit week, [:key(:move(:down)), :drop]) == :nothing
}

test "what can't be picked up is refused" {
  var week = week_with([meeting()])
  expect week.pick_up("lunch") fails :unknown_id("lunch")
  expect week.begin_new(date("9999-12-31"), 23h + 30m) fails :off_calendar
  expect week.preview() is none
}
