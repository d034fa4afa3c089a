// Pages that turn under a pointer that lingers at a side.
import weekdrag { Outcome, Point, Rules, View, Week }
import ../src/samples { booked, date, first_week, rect, slot, timed, view_of }
import ./driver { meeting, plain_week, play, point, proposal, week_with }

const left_side = Point { x: 15, y: 570 }
const right_side = Point { x: 684, y: 570 }

// The meeting has been grabbed, and reached a side at time 0.
fn lingering_at(side: Point, rules: Rules = Rules {}) -> Week {
  var week = week_with([meeting()], rules)
  _ = play(edit week, [:press(slot(0, 570m)), :move(side)])
  week
}

fn turned(first: Str, last: Str) -> Outcome { :turned(date(first).through(date(last))) }

test "lingering turns the page again and again, and the drag goes along" {
  var week = lingering_at(right_side)
  expect week.wake_at() == 600ms
  expect week.handle(:tick, 599ms) == :nothing
  expect week.handle(:tick, 600ms) == turned("2027-03-08", "2027-03-14")
  expect week.preview()?.ghosts[0].rect == rect(600, 540, 100, 90)

  // The caller loads the new page, which doesn't have the meeting.
  week.set_appointments([booked("gym", timed("2027-03-21 09:00", "2027-03-21 10:00"))])
  expect week.wake_at() == 1200ms
  expect week.handle(:move(Point { x: 900, y: 570 }), 1200ms) == turned("2027-03-15", "2027-03-21")
  expect week.preview()?.conflicts.size == 1
  expect proposal(week.handle(:release(right_side), 1300ms))
    == timed("2027-03-21 09:00", "2027-03-21 10:30")
  expect week.wake_at() is none
}

test "the wait is the caller's, whether it's shorter or longer than the default" {
  linger = each(250ms, 2s)
  var week = lingering_at(right_side, Rules { linger })
  expect week.wake_at() == linger
  expect week.handle(:tick, linger - 1us) == :nothing
  expect week.handle(:tick, linger) == turned("2027-03-08", "2027-03-14")
  expect week.wake_at() == linger * 2
}

test "leaving a side, or crossing to the other, starts the wait again" {
  var week = lingering_at(right_side)
  expect week.handle(:move(each(Point { x: 683, y: 570 }, left_side)), 700ms) == :nothing
  expect week.handle(:move(right_side), 800ms) == :nothing
  expect week.wake_at() == 1400ms
}

test "a late tick turns just one page" {
  var week = lingering_at(left_side)
  expect week.handle(:tick, 1h) == turned("2027-02-22", "2027-02-28")
  expect week.handle(:tick, 1h) == :nothing
}

test "a release drops on the page that was showing, however late it is" {
  var week = lingering_at(right_side)
  expect proposal(week.handle(:release(right_side), 1h))
    == timed("2027-03-07 09:00", "2027-03-07 10:30")
}

test "a pointer that isn't dragging turns nothing" {
  var week = week_with([])
  _ = play(edit week, [each(:move(right_side), :press(right_side)), :tick])
  expect week.wake_at() is none and week.handle(:tick, 1h) == :nothing
}

test "a drag that begins at a side turns nothing until it leaves" {
  var week = week_with([meeting()])
  _ = play(edit week, [:press(left_side), :move(Point { ..left_side, y: 800 })])
  expect week.handle(:tick, 1s) == :nothing
  _ = week.handle(:move(Point { x: -1, y: 800 }), 2s)
  expect week.handle(:tick, 3s) == turned("2027-02-22", "2027-02-28")
}

test "crossing straight to the other side counts as leaving" {
  var week = week_with([meeting()])
  _ = play(edit week, [:press(left_side), :move(right_side)])
  expect week.handle(:tick, 600ms) == turned("2027-03-08", "2027-03-14")
}

test "so does going straight below the grid" {
  late = booked("m", timed("2027-03-07 22:00", "2027-03-07 23:00"))
  var week = week_with([late], view: plain_week())
  _ = play(edit week, [:press(point(830, 1127)), :move(point(830, 1224))])
  expect week.handle(:tick, 600ms) == turned("2027-03-08", "2027-03-14")
  expect week.handle(:release(point(830, 1224)), 600ms) is :proposed(change)
    and change.action == :stretch
    and change.when == timed("2027-03-07 22:00", "2027-03-15 01:00")
}

test "a stretch can reach into the next page, which the caller's page length sets" {
  var week =
    week_with([meeting()], view: View { ..view_of("2027-03-01", "2027-03-03"), page_length: 3 })
  _ = play(edit week, [:press(slot(0, 628m)), :move(slot(3, 12h))])
  expect week.handle(:tick, 1s) == turned("2027-03-04", "2027-03-06")
  expect proposal(week.handle(:release(slot(0, 12h)), 1s))
    == timed("2027-03-01 09:00", "2027-03-04 12:00")
}

test "there's no page after the last" {
  var week = Week.new(View { ..first_week(), days: [date("9999-12-30")] })
  _ = play(edit week, [:press(slot(0, 9h)), :move(slot(1, 10h))])
  expect week.handle(:tick, 1s) == :nothing and week.view().days == [date("9999-12-30")]
}
