// Drawing a new appointment from a slot that's partly forbidden.
import weekdrag { ForbiddenHours, Hours, Outcome, Point, Rules, View }
import ./driver { on_monday, plain_week, play, point, proposal, week_with }

const closed = ForbiddenHours { hours: Hours { from: 17h + 30m, to: 8h + 30m } }
const office = Rules { snap: 1h, forbidden: [closed] }

fn drawn(from: Point, to: Point, rules: Rules = office, view: View = plain_week()) -> Outcome {
  var week = week_with([], rules, view)
  play(edit week, [:press(from), :release(to)])
}

fn is_refused(outcome: Outcome, start: Str, end: Str) -> Bool {
  outcome is :forbidden(change) and change.when == on_monday(start, end).when
}

test "drawn down, it starts at the top of the slot's free part" {
  expect proposal(drawn(point(60, 444), point(60, 552))) == on_monday("08:30", "11:00").when
}

test "drawn up, it ends at the bottom of that part" {
  expect proposal(drawn(point(60, 848), point(60, 744))) == on_monday("15:00", "17:30").when
}

test "a press in forbidden hours starts from the whole slot" {
  expect is_refused(drawn(point(60, 420), point(60, 552)), "08:00", "08:15")
}

test "so does one whose minimum length doesn't fit" {
  early_break = ForbiddenHours { hours: Hours { from: 8h + 40m, to: 9h } }
  rules = Rules { ..office, forbidden: [closed, early_break] }
  expect is_refused(drawn(point(60, 436), point(60, 552), rules), "08:00", "08:15")
}

test "a press in a fold starts from the nearest line" {
  // The fold's lower half means 08:45, and 11:00 is at y = 144.
  view = View { ..plain_week(), folds: [Hours { from: 0h, to: 8h + 45m }] }
  expect proposal(drawn(point(60, 35), point(60, 144), view: view))
    == on_monday("09:00", "11:00").when
}
