// Plays generated drags against a plain model of opening folds, written from README.md and
// NOTES.md. Its folds are whole hours, and it lists the day's rows of pixels one by one.
import random
import weekdrag { Event, Hours, Outcome, Point, Rules, View, Week, When }
import ./driver { on_monday, plain_week, play, point, previewed, week_with }

const wait = 500ms
const linger = 600ms

// The time that a row means, and one hour of its fold if it's in one.
data Row { time: Duration, folded_hour: Int? }

fn rows_of(folded: [Bool]) -> List<Row> {
  var rows = List<Row>()
  for hour in 0..24 {
    if not folded[hour] {
      for i in 0..48 {
        rows.push(Row { time: 1h * hour + 75s * i, folded_hour: none })
      }
    } else if hour == 0 or not folded[hour - 1] {
      var end = hour
      while end < 24 and folded[end] { end += 1 }
      for i in 0..12 {
        rows.push(Row { time: 1h * if i < 6 { hour } else { end }, folded_hour: hour })
      }
    }
  }

  rows
}

// The hours that touch this one, even around midnight, in order. Some hour has to be open.
fn fold_around(hour: Int, folded: [Bool]) -> List<Int> {
  var first = hour, hours = List<Int>()
  while folded[(first + 23) % 24] { first = (first + 23) % 24 }
  while folded[(first + hours.size) % 24] { hours.push((first + hours.size) % 24) }
  hours
}

// Each hour is given as a fold of its own, so that the package has to join them.
fn view_with(folded: [Bool]) -> View {
  var folds = List<Hours>()
  for hour, is_folded in folded {
    if is_folded { folds.push(Hours { from: 1h * hour, to: 1h * (hour + 1) }) }
  }

  View { ..plain_week(), folds }
}

// The appointment is Monday 09:00 to 10:07, and 09:00 to 12:00 is never folded. So a drag in a fold
// is only sideways if it holds 09:00 and the pointer means that too, and both give the same y.
table Pressed | time: Duration {
  start       | 9h
  body        | 9h + 20m
  empty_slot  | 11h + 5m
}

fn pressed_in(view: View, pressed: Pressed, rules: Rules) -> Week {
  var week = week_with([on_monday("09:00", "10:07")], rules, view)
  _ = week.handle(:press(point(60, week.y_of(pressed.time))), 0s)
  week
}

// What's in hand if the open hours were never folded, and the pointer goes straight to the point.
fn as_if_unfolded(folded: [Bool], pressed: Pressed, shown: View, to: Point) -> When? {
  view = view_with(folded)
  var week = pressed_in(view, pressed, Rules {})
  week.set_view(View { ..view, days: shown.days })
  _ = play(edit week, [:move(point(300, 0)), :move(to)])
  previewed(week)
}

// Most moves go into a fold, on this day or the one before or after, or stay close to a point.
fn some_point(edit rng: random.Rng, week: Week, recent: [Point]) -> Point {
  if rng.below(2) == 0 {
    near = recent[rng.below(recent.size)]
    return point(near.x + rng.below(9) - 4, near.y + rng.below(9) - 4)
  }

  folds = week.fold_rects()
  height = week.bounds().height - 24
  x = [60, 60, 180, 822, 826][rng.below(5)]
  if folds.is_empty() or rng.below(4) == 0 { return point(x, rng.below(height)) }
  point(x, folds[rng.below(folds.size)].y + rng.below(12) + height * (rng.below(3) - 1))
}

fn is_near(a: Point, b: Point) -> Bool { (a.x - b.x).abs() < 4 and (a.y - b.y).abs() < 4 }

test "folds open, and the change follows, just as the model says" (seed: Int, pressed: Pressed) {
  var rng = random.new(seed)
  given = List.filled_by(24, hour => hour is not 9..=11 and rng.below(3) != 0)
  var week = pressed_in(view_with(given), pressed, Rules { fold_wait: wait })
  var folded = copy given, pointer = point(300, week.y_of(11h)), now = 0s
  _ = week.handle(:move(pointer), now)

  var fold_wait: (List<Int>, Duration)? = none, page_wait: Duration? = none
  var pause_points = List<Point>(), expected = previewed(week)
  for _ in 0..40 {
    now += 100ms * rng.below(6)
    is_move = rng.below(3) != 0
    if is_move {
      pointer = some_point(edit rng, week, [pointer] + pause_points)
    }

    outcome = week.handle(if is_move { Event.move(pointer) } else { :tick }, now)

    turns = pointer.x >= 824 and page_wait is some(since) and now - since >= linger
    page_wait = if pointer.x < 824 { none } else if turns { now } else { page_wait else now }
    if turns or not pause_points.any(each => is_near(each, pointer)) { pause_points = [] }
    if pause_points.is_empty() {
      expected = as_if_unfolded(folded, pressed, week.view(), pointer)
    }

    expect previewed(week) == expected

    rows = rows_of(folded)
    row = rows[(pointer.y - 24).floor_mod(rows.size)]
    may_wait = expected is some(:timed(_)) and page_wait is none and pause_points.is_empty()
    fold = if may_wait { row.folded_hour.map(hour => fold_around(hour, folded)) } else { none }
    if fold != fold_wait?.0 { fold_wait = fold.map(hours => (hours, now)) }

    if fold_wait is some((hours, since)) and now - since >= wait {
      for hour in hours { folded[hour] = false }
      open = rows_of(folded)
      y = 24
        + (pointer.y - 24).floor_div(rows.size) * open.size
        + (open.find_where(each => each.time == row.time) else open.size)
      expect outcome == :opened(y)
      pause_points = [pointer, point(pointer.x, y)]
      fold_wait = none
    } else {
      expect outcome == if turns { Outcome.turned(week.view().days) } else { :nothing }
    }

    expect week.wake_at()
      == (page_wait.map(since => since + linger) else fold_wait.map(((_, since)) => since + wait))
    expect week.bounds().height == 24 + rows_of(folded).size
    expect week.view().folds == view_with(given).folds
  }

  _ = week.handle(each(Event.release(pointer), :drop, :cancel), now + 1h)
  expect week.fold_rects() == Week.new(view_with(given)).fold_rects()
}
