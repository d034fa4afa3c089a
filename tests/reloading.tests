// What happens to a drag when the caller sets the appointments or the view in the middle of it.
import weekdrag { Appointment, DuplicateId, Event, View, Week }
import ../src/samples { booked, new_york, timed }
import ./driver { plain_week, play, point, proposal, week_with }

fn one_hour() -> Appointment { booked("m", timed("2027-03-01 09:00", "2027-03-01 10:00")) }

fn three_hours() -> Appointment { booked("m", timed("2027-03-01 09:00", "2027-03-01 12:00")) }

fn dragged_to_tuesday() -> Week {
  var week = week_with([one_hour()], view: plain_week())
  _ = play(edit week, [:press(point(60, 480)), :move(point(180, 480))])
  week
}

test "a drag ends when its appointment is edited, and a fresh one has the edit" {
  var week = dragged_to_tuesday()
  week.set_appointments([three_hours()])
  expect week.preview() is none
  expect week.handle(:release(point(180, 480)), 0s) == :nothing

  afresh: List<Event> = [:press(point(60, 480)), :move(point(180, 480)), :release(point(180, 480))]
  expect proposal(play(edit week, afresh)) == timed("2027-03-02 09:00", "2027-03-02 12:00")
}

test "so does a drag by keys" {
  var week = week_with([one_hour()], view: plain_week())
  week.pick_up("m")
  week.set_appointments([three_hours()])
  expect week.handle(:key(:move(:right)), 0s) == :nothing
  expect week.handle(:drop, 0s) == :nothing
}

test "a drag goes on if its appointment is the same or missing, or the call is refused" {
  var week = dragged_to_tuesday()
  week.set_appointments([one_hour()])
  week.set_appointments([])
  expect week.set_appointments([three_hours(), three_hours()]) fails DuplicateId { id: "m" }
  week.set_view(plain_week())
  expect week.set_view(View { days: [], zone: new_york() }) fails :no_days
  expect proposal(week.handle(:release(point(180, 480)), 0s))
    == timed("2027-03-02 09:00", "2027-03-02 10:00")
}

test "a drag ends when the view gets another zone" {
  var week = dragged_to_tuesday()
  week.set_view(View { ..plain_week(), zone: new_york() })
  expect week.preview() is none
  expect week.handle(:release(point(180, 480)), 0s) == :nothing
}
