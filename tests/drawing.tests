// Drawing a new appointment from a slot that's partly forbidden.
import random
import weekdrag { ForbiddenHours, Hours, Outcome, Point, Rules, Span, View, When }
import ../src/samples { at, first_week, new_york, slot, timed, view_of }
import ./driver { on_monday, plain_week, play, point, proposal, week_with }

const closed = ForbiddenHours { hours: Hours { from: 17h + 30m, to: 8h + 30m } }
const office = Rules { snap: 1h, forbidden: [closed] }

fn drawn(from: Point, to: Point, rules: Rules = office, view: View = plain_week()) -> Outcome {
  var week = week_with([], rules, view)
  play(edit week, [:press(from), :release(to)])
}

fn is_refused(outcome: Outcome, start: Str, end: Str) -> Bool {
  outcome is :forbidden(change) and change.when == on_monday(start, end).when
}

test "drawn down, it starts at the top of the slot's free part" {
  expect proposal(drawn(point(60, 444), point(60, 552))) == on_monday("08:30", "11:00").when
}

test "drawn up, it ends at the bottom of that part" {
  expect proposal(drawn(point(60, 848), point(60, 744))) == on_monday("15:00", "17:30").when
}

test "a press in forbidden hours starts from the whole slot" {
  expect is_refused(drawn(point(60, 420), point(60, 552)), "08:00", "08:15")
}

test "so does one whose minimum length doesn't fit" {
  early_break = ForbiddenHours { hours: Hours { from: 8h + 40m, to: 9h } }
  rules = Rules { ..office, forbidden: [closed, early_break] }
  expect is_refused(drawn(point(60, 436), point(60, 552), rules), "08:00", "08:15")
}

test "a press in a fold starts from the nearest line" {
  // The fold's lower half means 08:45, and 11:00 is at y = 144.
  view = View { ..plain_week(), folds: [Hours { from: 0h, to: 8h + 45m }] }
  expect proposal(drawn(point(60, 35), point(60, 144), view: view))
    == on_monday("09:00", "11:00").when
}

test "the free part of a repeated hour runs on through its second occurrence" {
  view = view_of("2027-11-07", "2027-11-07", new_york())
  rules = Rules { snap: 1h, forbidden: [ForbiddenHours { hours: Hours { from: 0h, to: 90m } }] }
  expect proposal(drawn(slot(0, 105m), slot(0, 3h), rules, view))
    == timed("2027-11-07 01:30-04:00", "2027-11-07 03:00-05:00")
}

// The model lists Monday's minutes, and walks through them one by one.
fn is_free(first: Int, end: Int, forbidden: [Bool]) -> Bool { not forbidden[first..end].has(true) }

// Returns the first minute and the end of what's drawn from one minute to another.
fn modeled(pressed: Int, to: Int, snap: Int, shortest: Int, forbidden: [Bool]) -> (Int, Int) {
  slot_top = pressed / snap * snap
  line = (2 * to + snap) / (2 * snap) * snap
  var top = pressed, bottom = pressed
  while top > slot_top and not forbidden[top - 1] { top -= 1 }
  while bottom < slot_top + snap and not forbidden[bottom] { bottom += 1 }

  if to < slot_top {
    if forbidden[pressed] or not is_free(bottom - shortest, bottom, forbidden) {
      bottom = slot_top + snap
    }

    top = bottom - shortest
    while top > line and not forbidden[top - 1] { top -= 1 }
  } else {
    if forbidden[pressed] or not is_free(top, top + shortest, forbidden) { top = slot_top }
    bottom = top + shortest
    while bottom < line and not forbidden[bottom] { bottom += 1 }
  }

  (top, bottom)
}

test "what's drawn beside any forbidden hours is as the model says" (seed: Int) {
  var rng = random.new(seed)
  snap = each(15, 60, 90)
  shortest = 5 + 5 * rng.below(8)
  runs = List.filled_by(4, _ => {
    from = 9h + 5m * rng.below(48)
    ForbiddenHours { hours: Hours { from, to: from + 5m * rng.below(12) } }
  })

  forbidden = List.filled_by(24 * 60, i => runs.any(run => run.hours.from <= 1m * i < run.hours.to))
  rules = Rules { snap: 1m * snap, min_length: 1m * shortest, forbidden: runs }
  monday = at("2027-03-01 00:00")
  for _ in 0..40 {
    (pressed, to) = (9 * 60 + rng.below(5 * 60), 8 * 60 + rng.below(7 * 60))
    (top, bottom) = modeled(pressed, to, snap, shortest, forbidden)
    outcome = drawn(point(40, pressed), point(50, to), rules, first_week())
    (:proposed(change) | :forbidden(change)) = outcome else panic("it has been drawn")
    expect change.when == When.timed(Span { start: monday + 1m * top, end: monday + 1m * bottom })
    expect (outcome is :proposed(_)) == is_free(top, bottom, forbidden)
  }
}
