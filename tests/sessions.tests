// Plays generated sessions, and checks the rules in NOTES.md after each event. The checks are
// written from those rules, and use none of the package's own arithmetic.
import random
import time { Date }
import weekdrag { Appointment, Cause, Change, Direction, Edge, Event, ForbiddenHours, Hours, Key }
import weekdrag { Layout, Outcome, Point, Preview, Rect, Rules, Span, View, Week, When }
import zone { Offset, Zone }
import ../src/samples { at, date, zone_named }
import ./driver { play, week_with }

const minimum = 30m

// The clocks change on the Sunday of each of these weeks, and on Lord Howe by half an hour.
const weeks = [
  ("America/New_York", "2027-03-08"),
  ("America/New_York", "2027-11-01"),
  ("America/Sao_Paulo", "2017-10-09"),
  ("Australia/Lord_Howe", "2027-03-29"),
]

fn some_appointments(edit rng: random.Rng, view: View) -> List<Appointment> {
  List.filled_by(8, i => {
    first = view.days[rng.below(view.days.size)]
    start = view.zone.start_of_day(first) + 5m * rng.below(288)
    length = 5m * rng.below(if i < 5 { 40 } else { 500 })
    last = first.plus_days(rng.below(3)) else panic("in the calendar")
    when = if i == 0 {
      When.all_day(weekdrag.AllDay { first, last })
    } else {
      :timed(Span { start, end: start + length })
    }

    Appointment { id: "{i}", when, is_busy: i != 1 }
  })
}

fn some_point(edit rng: random.Rng, week: Week) -> Point {
  bounds = week.bounds()
  y = if rng.below(5) == 0 { 10 } else { rng.below(bounds.height * 5 / 4) }
  Point { x: rng.below(bounds.width + 100) - 50, y }
}

fn some_point_in_a_fold(edit rng: random.Rng, week: Week) -> Point {
  anywhere = some_point(edit rng, week)
  fold = rng.choice(week.fold_rects()) else return anywhere
  Point { ..anywhere, y: fold.y + rng.below(fold.height) }
}

// Most presses are on a tile, and many of those on its handles.
fn some_press(edit rng: random.Rng, week: Week) -> Point {
  tiles = week.tiles()
  if tiles.is_empty() or rng.below(4) == 0 { return some_point(edit rng, week) }

  rect = tiles[rng.below(tiles.size)].piece.rect
  match rng.below(4) {
    0 => Point { x: rect.x, y: rect.y }
    1 => Point { x: rect.x + rect.width - 1, y: rect.y + rect.height - 1 }
    else => Point { x: rect.x + rect.width / 2, y: rect.y + rect.height / 2 }
  }
}

fn some_key(edit rng: random.Rng) -> Key {
  direction = Direction.all[rng.below(4)]
  match rng.below(7) {
    0 => :toggle_all_day
    6 => :open_folds
    1 | 2 => :stretch(Edge.all[rng.below(2)], direction)
    else => :move(direction)
  }
}

fn bounds_of(when: When, zone: Zone) -> (Moment, Moment) {
  match when {
    :timed(span) => (span.start, span.end)
    :all_day(dates) => {
      next = dates.last.plus_days(1) else panic("in the calendar")
      (zone.start_of_day(dates.first), zone.start_of_day(next))
    }
  }
}

fn length_of(when: When) -> Duration? {
  match when {
    :timed(span) => span.end - span.start
    :all_day(dates) => dates.timed_length
  }
}

// Looks at the clock every five minutes, for any time from 04:00 to 05:00 that wasn't taken before.
fn enters_forbidden_hours(change: Change, zone: Zone) -> Bool {
  :timed(span) = change.when else return false
  for i in 0..(span.end - span.start) / 5m {
    moment = span.start + 5m * i
    was_taken = change.action != :copy
      and change.original?.when is some(:timed(before))
      and before.start <= moment < before.end
    if zone.to_local(moment).time.hour == 4 and not was_taken { return true }
  }

  false
}

fn encloses(outer: Rect, inner: Rect) -> Bool {
  outer.x <= inner.x <= outer.x + outer.width - inner.width
    and outer.y <= inner.y <= outer.y + outer.height - inner.height
}

fn check_preview(preview: Preview, appointments: [Appointment], week: Week) {
  change = preview.change
  zone = week.view().zone
  (start, end) = bounds_of(change.when, zone)
  clashes = appointments.filter(other => {
    (other_start, other_end) = bounds_of(other.when, zone)
    other.is_busy
      and (change.original?.is_busy else true)
      and (change.action == :copy or change.original?.id != other.id)
      and max(start, other_start) < min(end, other_end)
  })

  causes = preview.conflicts.map(conflict => conflict.cause)
  expect causes.filter(cause => cause != :forbidden_hours)
    == clashes.map(other => Cause.appointment(other.id))
  expect causes.has(:forbidden_hours) == enters_forbidden_hours(change, zone)

  bounds = week.bounds()
  for rect in preview.ghosts.map(ghost => ghost.rect)
      + preview.conflicts.flat_map(conflict => conflict.marks) {
    expect 0 <= rect.x < rect.x + rect.width <= bounds.width
    expect 0 <= rect.y < rect.y + rect.height <= bounds.height
  }

  for mark in preview.conflicts.flat_map(conflict => conflict.marks) {
    expect preview.ghosts.any(ghost => encloses(ghost.rect, mark))
  }

  if change.when is :timed(span) {
    // There's a ghost in the column of each day that it touches, and in no other.
    first = zone.to_local(start).date
    last = zone.to_local(max(end - 1ms, start)).date
    expect preview.ghosts.map(ghost => week.view().days[ghost.rect.x / 120])
      == week.view().days.filter(day => not day.is_before(first) and not day.is_after(last))
    expect weekdrag.daily_pieces(span, zone).sum(piece => piece.length().ms()) == (end - start).ms()
  }

  // One that was already too short may stay so.
  before = change.original.map(original => length_of(original.when)) else none
  if change.action is :move | :copy and before is some(length) {
    expect length_of(change.when) == length
  }

  if change.when is :timed(_) { expect end - start >= min(minimum, before else minimum) }
}

test "the rules hold through a session of drags" (
  seed: Int,
  has_folds: Bool,
  has_weekend: Bool,
  has_wait: Bool,
  has_copies: Bool,
) {
  var rng = random.new(seed)
  (zone_name, monday) = weeks[rng.below(weeks.size)]
  all_days = List.filled_by(7, i => date(monday).plus_days(i) else panic("in the calendar"))
  view = View {
    days: copy all_days[..if has_weekend { 7 } else { 5 }],
    zone: zone_named(zone_name),
    folds: if has_folds { [Hours { from: 23h, to: 3h }, Hours { from: 12h, to: 13h }] } else { [] },
  }

  rules = Rules {
    min_length: minimum,
    forbidden: [ForbiddenHours { hours: Hours { from: 4h, to: 5h } }],
    fold_wait: if has_wait { 200ms } else { none },
  }

  var appointments = some_appointments(edit rng, view), now = 0s
  var week = week_with(appointments, rules, view)
  given_folds = week.fold_rects()
  for drag in 0..12 {
    week.set_view(view)
    var events = List<Event>(), grip: weekdrag.Grip? = none
    if rng.below(3) == 0 {
      week.pick_up("{rng.below(8)}")
      events = List.filled_by(6, _ => Event.key(some_key(edit rng))) + [:drop]
    } else {
      press = some_press(edit rng, week)
      grip = week.hit_at(press)?.grip
      events.push(:press(press))
      if has_wait {
        events.extend([:move(some_point_in_a_fold(edit rng, week)), :tick])
      }

      for _ in 0..3 { events.extend([:move(some_point(edit rng, week)), :tick]) }
      events.push(:release(some_point(edit rng, week)))
    }

    if has_copies { events.insert(1 + rng.below(events.size - 1), :copy(true)) }

    for event in events {
      now += 1ms * rng.below(900)
      before = week.preview()?.change
      outcome = week.handle(event, now)
      if event == :key(:open_folds) or (event == :tick and outcome is :opened(_)) {
        expect week.preview()?.change == before
      }

      if week.preview() is some(preview) { check_preview(preview, appointments, week) }
      if outcome is :forbidden(change) {
        expect enters_forbidden_hours(change, view.zone) and grip is not some(:edge(_))
      }

      if outcome is :proposed(change) {
        expect not enters_forbidden_hours(change, view.zone)
        if grip == :body {
          expect change.action == if has_copies { :copy } else { :move }
        }

        id = if change.action == :copy {
          "copy {drag}"
        } else {
          change.original?.id else "new {drag}"
        }

        appointments.retain(other => other.id != id)
        appointments.push(Appointment { id, when: change.when })
        week.set_appointments(appointments)
      }
    }

    expect week.preview() is none and week.fold_rects() == given_folds
  }
}

fn some_event(edit rng: random.Rng, week: Week) -> Event {
  // A press is likelier when nothing is being dragged.
  if rng.below(if week.preview() is none { 3 } else { 20 }) == 0 {
    return :press(some_press(edit rng, week))
  }

  match rng.below(20) {
    0 | 1 => [Event.drop, :cancel, :release(some_point(edit rng, week))][rng.below(3)]
    2..=5 => :move(some_point(edit rng, week))
    6 | 7 => :move(some_point_in_a_fold(edit rng, week))
    8..=10 => :tick
    11..=14 => :copy(rng.below(3) > 0)
    else => :key(some_key(edit rng))
  }
}

fn expect_same_times(change: Change, plain: Change, is_copying: Bool) {
  expect change.when == plain.when and change.original == plain.original
  expect change.action == if is_copying { :copy } else { plain.action }
}

test "a copy has the times of the same move, in a week that's never told to copy" (seed: Int) {
  var rng = random.new(seed)
  (zone_name, monday) = weeks[rng.below(weeks.size)]
  days = List.filled_by(7, i => date(monday).plus_days(i) else panic("in the calendar"))
  view = View { days, zone: zone_named(zone_name), folds: [Hours { from: 23h, to: 3h }] }
  var week = week_with(some_appointments(edit rng, view), Rules { fold_wait: 200ms }, view)
  var plain = copy week, uses_keys = false, holds_body = false, is_copying = false, now = 0s
  for _ in 0..80 {
    now += 1ms * rng.below(400)
    if plain.preview() is none and rng.below(8) == 0 {
      id = "{rng.below(8)}"
      week.pick_up(id)
      plain.pick_up(id)
      uses_keys = true
      is_copying = false
    }

    var event = some_event(edit rng, plain)
    match event {
      :press(point) => {
        holds_body = plain.hit_at(point)?.grip == :body
        uses_keys = false
        is_copying = false
      }
      :copy(is_on) => {
        is_move = if uses_keys { plain.preview()?.change.action == :move } else { holds_body }
        is_copying = is_on and is_move
      }

      // Only the copy gets this key. Both then get one that forgets a skipped time, as it does.
      :key(:stretch(_, _)) if is_copying => {
        expect week.handle(event, now) == :nothing
        event = :key(:open_folds)
      }
      else => {}
    }

    outcome = week.handle(event, now)
    expected = if event is :copy(_) { Outcome.nothing } else { plain.handle(event, now) }
    if (outcome, expected) is (:proposed(change), :proposed(move)) {
      expect_same_times(change, move, is_copying)
    } else {
      expect outcome == expected
    }

    if (week.preview(), plain.preview()) is (some(preview), some(move)) {
      expect_same_times(preview.change, move.change, is_copying)
      expect preview.ghosts == move.ghosts
    }

    expect (week.preview() is none) == (plain.preview() is none)
    expect week.wake_at() == plain.wake_at() and week.view().days == plain.view().days
    expect week.fold_rects() == plain.fold_rects()
  }
}

// The claims would allow a drag that never gives a change.
test "every drag that begins in the view has a change" (seed: Int) {
  var rng = random.new(seed)
  (zone_name, monday) = weeks[rng.below(weeks.size)]
  days = List.filled_by(7, i => date(monday).plus_days(i) else panic("in the calendar"))
  view = View { days, zone: zone_named(zone_name), folds: [Hours { from: 23h, to: 3h }] }
  var week = week_with(some_appointments(edit rng, view), view: view)
  for _ in 0..12 {
    (press, point) = (some_press(edit rng, week), some_point(edit rng, week))
    _ = play(edit week, [:press(press), :move(point)])
    is_far = (point.x - press.x).abs() >= 4 or (point.y - press.y).abs() >= 4
    expect (week.preview() is not none) == (week.bounds().contains(press) and is_far)
  }
}

// The lists are short because a generated appointment can last for thousands of years.
type Days = List<Date> where it.size <= 8
type Forbidden = List<ForbiddenHours> where it.size <= 2
type Whens = List<When> where it.size <= 4
type Events = List<(Event, Duration)> where it.size <= 24

test "no view, appointment or event causes a panic" (
  days: Days,
  folds: List<Hours>,
  layout: Layout,
  rules: Rules,
  forbidden: Forbidden,
  whens: Whens,
  events: Events,
  uses_keys: Bool,
) {
  var in_order = days.sorted_by(day => day.day_number())
  in_order.dedup()
  if in_order.is_empty() { return }

  appointments = List.filled_by(whens.size, i => Appointment { id: "{i}", when: whens[i] })
  view = View { days: in_order, zone: Zone.new_utc(), folds, layout }
  var week = week_with(appointments, Rules { ..rules, forbidden }, view)
  if uses_keys and not whens.is_empty() { week.pick_up("0") }
  for (event, now) in events {
    _ = week.handle(event, now)
    expect (week.preview()?.ghosts.size else 0) <= in_order.size
  }
}

test "nor does a made-up zone whose clocks jump by days" (seed: Int) {
  var rng = random.new(seed)
  changes = List.filled_by(6, _ => {
    offset = Offset { seconds: 3600 * (rng.below(121) - 60), name: "X" }
    (at("2027-03-01 00:00") + 1h * rng.below(168), offset)
  })

  zone = Zone.from_changes(Offset { seconds: 0, name: "X" }, changes)
  view = View { days: date("2027-03-01").through(date("2027-03-07")), zone }
  var week = week_with(some_appointments(edit rng, view), view: view)
  for _ in 0..12 {
    week.pick_up("{rng.below(8)}")
    key = Event.key(some_key(edit rng))
    for event in [key, :press(some_press(edit rng, week)), :move(some_point(edit rng, week))] {
      _ = week.handle(event, 0s)
      _ = week.preview()
    }
  }
}
