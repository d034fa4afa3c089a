// Dropping a copy in place of a move.
import weekdrag { Action, Appointment, Change, Event, Hit, Outcome, Rules, View, Week, When }
import ../src/samples { booked, date, forbidden_nights, new_york, rect, timed, view_of, whole_days }
import ./driver { dragged_to_tuesday, folded_week, nine_to_ten, on_monday, plain_week, play, point }
import ./driver { week_with }

const on = Event.copy(true)
const off = Event.copy(false)
const right = Event.key(:move(:right))
const end_down = Event.key(:stretch(:end, :down))

fn tuesday() -> When { timed("2027-03-02 09:00", "2027-03-02 10:00") }

fn week_of(appointment: Appointment = nine_to_ten(), rules: Rules = Rules {}) -> Week {
  week_with([appointment], rules, plain_week())
}

fn carrying(appointment: Appointment = nine_to_ten(), view: View = plain_week()) -> Week {
  var week = week_with([appointment], view: view)
  week.pick_up(appointment.id)
  week
}

fn summary(change: Change) -> (Action, When) { (change.action, change.when) }

fn shown(week: Week) -> (Action, When)? { week.preview().map(preview => summary(preview.change)) }

fn proposed(outcome: Outcome) -> (Action, When)? {
  if outcome is :proposed(change) { summary(change) } else { none }
}

test "a move becomes a copy of what was grabbed, with the same ghost" {
  var week = dragged_to_tuesday()
  expect week.handle(on, 0s) == :nothing
  preview = week.preview() else panic("it's being dragged")
  expect summary(preview.change) == (:copy, tuesday()) and preview.change.original == nine_to_ten()
  expect preview.ghosts.map(ghost => ghost.rect) == [rect(120, 456, 120, 48)]
  expect week.handle(:release(point(180, 480)), 0s) == :proposed(preview.change)
}

test "so does a press that hasn't moved yet" {
  var week = week_of()
  expect proposed(play(edit week, [:press(point(60, 480)), on, :release(point(180, 480))]))
    == (:copy, tuesday())
}

test "turning it off once makes a move again" {
  var week = dragged_to_tuesday()
  expect proposed(play(edit week, [on, on, off, :release(point(180, 480))])) == (:move, tuesday())
}

test "each drag begins with it off" {
  (press, there) = (Event.press(point(60, 480)), point(180, 480))
  earlier: List<Event> = each(
    [on],
    [press, on],
    [press, on, :release(point(60, 480))],
    [press, :move(there), on],
    [press, :move(there), on, :cancel],
    [press, :move(there), on, :release(there)],
  )

  var week = week_of()
  _ = play(edit week, earlier)
  if each(false, true) {
    week.pick_up("m")
    expect proposed(play(edit week, [right, :drop])) == (:move, tuesday())
  } else {
    expect proposed(play(edit week, [press, :release(there)])) == (:move, tuesday())
  }
}

test "a press that never moves is still a click" {
  var week = week_of()
  for event in [Event.press(point(60, 480)), on, :move(point(61, 481))] {
    expect week.handle(event, 0s) == :nothing and week.preview() is none
  }

  expect week.handle(:release(point(61, 481)), 0s) == :clicked(Hit { id: "m", grip: :body })
}

test "a copy in the strip remembers its length" {
  var week = week_of()
  expect proposed(play(edit week, [:press(point(60, 480)), on, :release(point(300, 10))]))
    == (:copy, whole_days("2027-03-03", "2027-03-03", 1h))
}

test "a copy of a bar has as many days, even after a visit to the grid" {
  trip = booked("m", whole_days("2027-03-01", "2027-03-02"))
  var week = week_of(trip)
  expect proposed(play(edit week, [:press(point(60, 10)), on, :release(point(420, 10))]))
    == (:copy, whole_days("2027-03-04", "2027-03-05"))

  week.pick_up("m")
  toggle = Event.key(:toggle_all_day)
  expect proposed(play(edit week, [toggle, on, right, toggle, :drop]))
    == (:copy, whole_days("2027-03-02", "2027-03-03"))
}

test "a drag of an edge ignores it, even while the edge is where it was" {
  var week = week_of()
  press = Event.press(point(60, 503))
  stretch = (Action.stretch, on_monday("09:00", "11:00").when)
  expect proposed(play(edit week, [press, on, :release(point(60, 552))])) == stretch

  _ = play(edit week, [press, :move(point(70, 503)), on])
  expect shown(week) == (:move, nine_to_ten().when)
  expect proposed(week.handle(:release(point(60, 552)), 0s)) == stretch
}

test "so does a new appointment" {
  var week = week_of()
  expect proposed(play(edit week, [:press(point(180, 457)), on, :release(point(180, 504))]))
    == (:create, tuesday())

  week.begin_new(date("2027-03-02"), 9h)
  expect proposed(play(edit week, [on, end_down, :drop]))
    == (:create, timed("2027-03-02 09:00", "2027-03-02 10:15"))
}

test "so does a drag by keys that has stretched, even there and back" {
  var week = carrying()
  _ = play(edit week, [right, end_down, on])
  expect proposed(week.handle(:drop, 0s))
    == (:stretch, timed("2027-03-02 09:00", "2027-03-02 10:15"))

  week.pick_up("m")
  expect proposed(play(edit week, [right, end_down, :key(:stretch(:end, :up)), on, :drop]))
    == (:stretch, tuesday())
}

test "but not one whose stretch key changed nothing" {
  var week = week_of(rules: Rules { min_length: 1h })
  week.pick_up("m")
  expect proposed(play(edit week, [right, :key(:stretch(:end, :up)), on, :drop]))
    == (:copy, tuesday())
}

test "the stretch keys do nothing while it's on" {
  var week = carrying()
  expect play(edit week, [right, on, end_down]) == :nothing and shown(week) == (:copy, tuesday())
  expect proposed(play(edit week, [:key(:move(:down)), :drop]))
    == (:copy, timed("2027-03-02 09:15", "2027-03-02 10:15"))
}

test "they turn no page either, and work again once it's off" {
  sunday = booked("m", timed("2027-03-07 09:00", "2027-03-07 10:00"))
  var week = carrying(sunday)
  end_right = Event.key(:stretch(:end, :right))
  expect play(edit week, [on, end_right]) == :nothing and week.view().days == plain_week().days
  expect play(edit week, [off, end_right]) is :turned(_)
  expect shown(week) == (:stretch, timed("2027-03-07 09:00", "2027-03-08 10:00"))
}

test "it keeps a skipped time that was meant, which a stretch key still forgets" {
  (between, start, end) =
    each(([on, off, on], "02:30", "03:30"), ([on, on, end_down], "03:00", "04:00"))
  saturday = booked("m", timed("2027-03-13 02:30-05:00", "2027-03-13 03:30-05:00"))
  var week = carrying(saturday, view_of("2027-03-08", "2027-03-14", new_york()))
  for events in [[right][..], between[..], [right][..]] { _ = play(edit week, events) }
  expect shown(week) == (:copy, timed("2027-03-15 {start}-04:00", "2027-03-15 {end}-04:00"))
}

test "it leaves a page's wait alone, and lasts through the turn, a list and a view" {
  var week = week_of()
  _ = week.handle(:press(point(60, 480)), 0ms)
  _ = week.handle(:move(point(835, 480)), 100ms)
  expect week.handle(on, 700ms) == :nothing and week.wake_at() == 700ms
  expect week.handle(:tick, 700ms) is :turned(_)
  week.set_appointments([])
  if each(false, true) { week.set_view(View { ..week.view(), page_length: 1 }) }
  :proposed(change) = week.handle(:release(point(300, 528)), 800ms) else panic("it has moved")
  expect summary(change) == (:copy, timed("2027-03-10 10:00", "2027-03-10 11:00"))
  expect change.original == nine_to_ten()
}

test "it leaves a fold's wait alone, and the change that stays once that has opened" {
  var week = week_with([nine_to_ten()], Rules { fold_wait: 500ms }, folded_week())
  _ = week.handle(:press(point(60, 156)), 0ms)
  _ = week.handle(:move(point(180, 33)), 100ms)
  expect week.handle(on, 600ms) == :nothing and week.wake_at() == 600ms
  expect week.handle(:tick, 600ms) == :opened(360)

  early = timed("2027-03-02 06:30", "2027-03-02 07:30")
  expect play(edit week, [off, :move(point(180, 34))]) == :nothing and shown(week) == (:move, early)
  expect proposed(play(edit week, [on, :release(point(180, 33))])) == (:copy, early)
}

test "an edit to the original or a new zone ends the drag, and its copying" {
  var week = dragged_to_tuesday()
  _ = week.handle(on, 0s)
  if each(false, true) {
    week.set_appointments([on_monday("09:00", "12:00")])
  } else {
    week.set_view(View { ..plain_week(), zone: new_york() })
  }

  expect play(edit week, [on, :release(point(180, 480))]) == :nothing
  week.pick_up("m")
  expect week.preview()?.change.action == :move
}

test "a copy at its original's own times is canceled, even in forbidden hours" {
  var week = week_of(on_monday("05:00", "10:00"), Rules { forbidden: [forbidden_nights] })
  there = point(60, 480)
  expect play(edit week, [:press(there), on, :move(point(180, 480)), :release(there)]) == :canceled
  week.pick_up("m")
  expect play(edit week, [on, :drop]) == :canceled
}

test "a copy is marked where it overlaps its original, and can still be dropped" {
  var week = week_of()
  _ = play(edit week, [:press(point(60, 480)), :move(point(60, 504))])
  expect week.preview()?.conflicts.size == 0
  _ = week.handle(on, 0s)
  preview = week.preview() else panic("it's being dragged")
  expect preview.conflicts.map(conflict => conflict.cause) == [:appointment("m")]
  expect week.handle(:drop, 0s) == :proposed(preview.change)
}

test "a move can ease out of forbidden hours, but a copy at those times is forbidden" {
  var week = week_of(on_monday("05:00", "10:00"), Rules { forbidden: [forbidden_nights] })
  (press, release) = (Event.press(point(60, 480)), Event.release(point(60, 504)))
  later = on_monday("05:30", "10:30").when
  expect proposed(play(edit week, [press, release])) == (:move, later)
  expect play(edit week, [press, on, release]) is :forbidden(change)
    and summary(change) == (:copy, later)
}
