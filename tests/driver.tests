// Helpers for the tests in this folder, which use the package as a caller would.
import weekdrag { Appointment, Event, Grip, Key, Layout, Outcome, Point, Rules, Span, View, Week }
import weekdrag { When }
import ../src/samples { booked, first_week, night_fold, timed, view_of, zone_named }

pub fn meeting() -> Appointment {
  booked("meeting", timed("2027-03-01 09:00", "2027-03-01 10:30"))
}

pub fn week_with(
  appointments: List<Appointment>,
  rules: Rules = Rules {},
  view: View = first_week(),
) -> Week {
  var week = Week.new(view, rules)
  week.set_appointments(appointments)
  week
}

// Sends the events with no time between them, and returns the outcome of the last.
pub fn play(edit week: Week, events: [Event]) -> Outcome {
  var outcome = Outcome.nothing
  for event in events { outcome = week.handle(event, 0s) }
  outcome
}

pub fn proposal(outcome: Outcome) -> When? {
  if outcome is :proposed(change) { change.when } else { none }
}

// The times of what's being dragged.
pub fn previewed(week: Week) -> When? { week.preview()?.change.when }

// Moves the pointer, and returns the times that are then previewed.
pub fn move_to(edit week: Week, to: Point, now: Duration) -> When? {
  _ = week.handle(:move(to), now)
  previewed(week)
}

// The week from Monday 2027-03-01 in UTC, with the default layout. A column is 120 pixels wide, an
// hour is 48 high, and midnight is at y = 24.
pub fn plain_week() -> View { View { ..first_week(), layout: Layout {} } }

// The same with the night folded, which makes it 768 high and not 1176. The night's bands have the
// rows 24 to 35 and 756 to 767.
pub fn folded_week() -> View { View { ..plain_week(), folds: [night_fold] } }

// Any days in any zone, with the default layout.
pub fn plain_view(first: Str, last: Str, zone_name: Str) -> View {
  View { ..view_of(first, last, zone_named(zone_name)), layout: Layout {} }
}

// The appointment m, on the first Monday.
pub fn on_monday(start: Str, end: Str) -> Appointment {
  booked("m", timed("2027-03-01 {start}", "2027-03-01 {end}"))
}

pub fn nine_to_ten() -> Appointment { on_monday("09:00", "10:00") }

pub fn point(x: Int, y: Int) -> Point { Point { x, y } }

pub fn dragged_to_tuesday() -> Week {
  var week = week_with([nine_to_ten()], view: plain_week())
  _ = play(edit week, [:press(point(60, 480)), :move(point(180, 480))])
  week
}

pub const waiting = Rules { fold_wait: 500ms }

// The press is at 0 ms and the move at 100 ms, so a fold that it's in is due at 600 ms.
pub fn dragging(
  appointments: List<Appointment>,
  from: Point,
  to: Point,
  rules: Rules = waiting,
  view: View = folded_week(),
) -> Week {
  var week = week_with(appointments, rules, view)
  _ = week.handle(:press(from), 0ms)
  expect week.handle(:move(to), 100ms) == :nothing
  week
}

pub fn dragged(when: When, from: Point, to: Point, view: View, rules: Rules = Rules {}) -> When? {
  var week = week_with([booked("a", when)], rules, view)
  _ = play(edit week, [:press(from), :move(to)])
  previewed(week)
}

pub fn keyed(when: When, keys: [Key], view: View, rules: Rules = Rules {}) -> When? {
  var week = week_with([booked("a", when)], rules, view)
  week.pick_up("a")
  _ = play(edit week, keys.map(key => Event.key(key)))
  previewed(week)
}

// Returns a point in each row of pixels where a press takes this grip.
pub fn presses(when: When, grip: Grip, view: View) -> List<Point> {
  week = week_with([booked("a", when)], view: view)
  rows = week.tiles().flat_map(tile => {
    rect = tile.piece.rect
    List.filled_by(rect.height, row => Point { x: rect.x + rect.width / 2, y: rect.y + row })
  })

  rows.filter(point => week.hit_at(point)?.grip == grip)
}

// Ranges for generated inputs.
pub type Minute = Int where 0 <= it < 24 * 60
pub type ShortMinutes = Int where 0 <= it <= 150
pub type OneToTen = Int where 1 <= it <= 10

pub fn dragged_edge(span: Span, grip: Grip) -> Moment {
  if grip == :edge(:end) { span.end } else { span.start }
}

// What a drag by this much does on an ordinary day.
pub fn shifted(span: Span, grip: Grip, by: Duration) -> When {
  :timed(match grip {
    :body => Span { start: span.start + by, end: span.end + by }
    :edge(:start) => Span { ..span, start: min(span.start + by, span.end - 15m) }
    :edge(:end) => Span { ..span, end: max(span.end + by, span.start + 15m) }
  })
}
