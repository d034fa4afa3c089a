// A drag by pointer from its press to its end: clicks, previews, drops and the caller's layout.
import weekdrag { DuplicateId, Event, Hit, Layout, Point, Rules, View, Week }
import ../src/samples { at, between, booked, date, first_week, forbidden_nights, new_york }
import ../src/samples { night_fold, rect, slot, strip, timed, view_of, whole_days }
import ./driver { meeting, plain_view, play, point, previewed, proposal, week_with }

test "a drag shows ghosts and conflicts, and its release proposes the change" {
  var week = week_with([meeting(), booked("flight", timed("2027-03-03 00:00", "2027-03-03 04:00"))])
  expect play(edit week, [:press(slot(0, 9h + 30m)), :move(slot(1, 24h))]) == :nothing

  preview = week.preview() else panic("it's being dragged")
  expect preview.ghosts.map(ghost => ghost.rect)
    == [rect(100, 1410, 100, 30), rect(200, 0, 100, 60)]
  expect preview.conflicts.map(conflict => (conflict.cause, conflict.marks))
    == [(:appointment("flight"), [rect(200, 0, 100, 60)])]
  expect preview.change.action == :move and preview.change.original == meeting()
  expect preview.change.when == timed("2027-03-02 23:30", "2027-03-03 01:00")

  expect week.handle(:release(slot(1, 24h)), 0s) == :proposed(preview.change)
  expect week.preview() is none
}

test "a view beside a column of hour labels is drawn and dropped on where it is" {
  layout = Layout { ..first_week().layout, left: 60 }
  var week = week_with([meeting()], view: View { ..first_week(), layout })
  expect week.bounds() == rect(60, -30, 700, 1470)
  expect week.tiles().map(tile => tile.piece.rect) == [rect(60, 540, 100, 90)]
  expect play(edit week, [:press(Point { x: 59, y: 570 }), :release(slot(3, 9h))]) == :nothing

  wednesday = Point { x: each(260, 359), y: 570 }
  _ = play(edit week, [:press(Point { x: each(60, 159), y: 570 }), :move(wednesday)])
  expect week.preview()?.ghosts[0].rect == rect(260, 540, 100, 90)
  expect proposal(week.handle(:release(wednesday), 0s))
    == timed("2027-03-03 09:00", "2027-03-03 10:30")
}

test "a press that hardly moves is a click" {
  var week = week_with([meeting()])
  expect play(edit week, [:press(slot(0, 570m)), :move(slot(0, 573m))]) == :nothing
  expect week.preview() is none
  expect week.handle(:release(slot(0, 573m)), 0s) == :clicked(Hit { id: "meeting", grip: :body })
  expect play(edit week, [:press(slot(3, 9h)), :release(slot(3, 9h))]) == :clicked(none)
}

test "after a click, the pointer holds nothing" {
  var week = week_with([meeting()])
  _ = play(edit week, [:press(slot(0, 570m)), :release(slot(0, 570m))])
  expect play(edit week, [:move(slot(2, 14h)), :release(slot(2, 14h))]) == :nothing
}

test "keys leave a drag by the pointer alone" {
  var week = week_with([meeting()])
  _ = play(edit week, [:press(slot(0, 570m)), :move(slot(2, 570m))])
  expect week.handle(:key(:move(:down)), 0s) == :nothing
  expect previewed(week) == timed("2027-03-03 09:00", "2027-03-03 10:30")
}

test "the caller chooses how far a click may move, in any direction" {
  layout = Layout { ..first_week().layout, drag_distance: 10 }
  var week = week_with([meeting()], view: View { ..first_week(), layout })
  (x, y) = each((1, 0), (-1, 0), (0, 1), (0, -1))
  _ = play(edit week, [:press(slot(0, 570m)), :move(Point { x: 50 + 9 * x, y: 570 + 9 * y })])
  expect week.preview() is none
  _ = week.handle(:move(Point { x: 50 + 10 * x, y: 570 + 10 * y }), 0s)
  expect week.preview() is not none
}

test "the caller chooses how big a handle is" {
  layout = Layout { ..first_week().layout, handle_size: 20 }
  week = week_with([meeting()], view: View { ..first_week(), layout })
  expect [559m, 560m, 609m, 610m].filter_map(time => week.hit_at(slot(0, time))?.grip)
    == [:edge(:start), :body, :body, :edge(:end)]
}

test "a press outside the view starts nothing" {
  var week = week_with([])
  expect play(edit week, [:press(slot(7, 9h)), :move(slot(3, 9h)), :release(slot(3, 11h))])
    == :nothing
}

test "a drag proposes nothing if it's canceled, loses its release or ends where it began" {
  var week = week_with([meeting()])
  ending = each(Event.cancel, :press(slot(7, 9h)), :release(slot(0, 570m)))
  expect play(edit week, [:press(slot(0, 570m)), :move(slot(2, 14h)), ending]) == :canceled
  expect week.preview() is none and week.handle(:release(slot(2, 14h)), 0s) == :nothing
}

test "a drop is proposed on a day that no page shows, where it has no ghost" {
  evening = booked("m", timed("2027-03-05 20:00", "2027-03-05 21:00"))
  var week = week_with([evening], view: plain_view("2027-03-01", "2027-03-05", "UTC"))
  _ = play(edit week, [:press(point(540, 1008)), :move(point(540, 1300))])
  expect week.preview()?.ghosts.size == 0
  expect proposal(week.handle(:release(point(540, 1300)), 0s))
    == timed("2027-03-06 02:00", "2027-03-06 03:00")
}

test "a stretch stops at forbidden hours, while a move into them is marked and not proposed" {
  var week = week_with([meeting()], Rules { forbidden: [forbidden_nights] })
  expect proposal(play(edit week, [:press(slot(0, 628m)), :release(slot(1, 9h))]))
    == timed("2027-03-01 09:00", "2027-03-01 22:00")

  _ = play(edit week, [:press(slot(0, 570m)), :move(slot(0, 21h + 30m))])
  expect week.preview()?.conflicts.map(conflict => (conflict.cause, conflict.span))
    == some([(:forbidden_hours, between("2027-03-01 22:00", "2027-03-01 22:30"))])
  expect week.handle(:release(slot(0, 21h + 30m)), 0s) is :forbidden(_)
  expect play(edit week, [:press(slot(2, 2h)), :release(slot(2, 9h))]) is :forbidden(_)
}

test "the ghost stays behind when the pointer leaves the calendar" {
  var week = Week.new(View { ..first_week(), days: [date("9999-12-31")] })
  week.set_appointments([booked("last", whole_days("9999-12-30", "9999-12-31"))])
  _ = play(edit week, [:press(strip(0)), :move(slot(0, 9h)), :move(slot(0, 40h))])
  expect previewed(week) == timed("9999-12-31 09:00", "9999-12-31 10:00")
}

test "the calendar ends at the zone's own midnight" {
  var week = week_with([], view: view_of("9999-12-31", "9999-12-31", new_york()))
  _ = play(edit week, [:press(slot(0, 23h)), :move(slot(0, 24h)), :move(slot(0, 25h))])
  some(:timed(span)) = previewed(week) else panic("it's being dragged")
  expect span.start == at("9999-12-31 23:00") + 5h and span.length() == 1h
}

test "appointments that share an id are refused, and the old ones are kept" {
  var week = week_with([meeting()])
  expect week.set_appointments([meeting(), meeting()]) fails DuplicateId { id: "meeting" }
  expect week.tiles().size == 1
}

test "the caller is told where to draw the grid" {
  var week = week_with([])
  week.set_view(View { ..week.view(), folds: [night_fold] })
  expect week.bounds() == rect(0, -30, 700, 950)
  expect week.fold_rects() == [rect(0, 0, 700, 10), rect(0, 910, 700, 10)]
  expect week.y_of(9h) == 130
}

test "a pointer that's absurdly far away still stretches only to tonight" {
  var week = week_with([meeting()], Rules { forbidden: List.filled(100, forbidden_nights) })
  _ = play(edit week, [:press(slot(0, 628m)), :move(Point { x: 50, y: (1 << 31) - 1 })])
  expect previewed(week) == timed("2027-03-01 09:00", "2027-03-01 22:00")
}

test "a caller can cut a span at its zone's midnights" {
  night = between("2027-03-01 22:00-05:00", "2027-03-02 06:00-05:00")
  expect weekdrag.daily_pieces(night, new_york()).map(piece => piece.length()) == [2h, 6h]
}
