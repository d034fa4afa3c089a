// Helpers for the tests in this folder, which use the package as a caller would.
import weekdrag { Appointment, Event, ForbiddenHours, Hours, Outcome, Rules, View, Week, When }
import weekdrag { Grip, Key, Layout, Point }
import ../src/samples { booked, first_week, timed }

pub const nights = ForbiddenHours { hours: Hours { from: 22h, to: 6h } }

pub fn meeting() -> Appointment {
  booked("meeting", timed("2027-03-01 09:00", "2027-03-01 10:30"))
}

pub fn week_with(
  appointments: List<Appointment>,
  rules: Rules = Rules {},
  view: View = first_week(),
) -> Week {
  var week = Week.new(view, rules)
  week.set_appointments(appointments)
  week
}

// Sends the events with no time between them, and returns the outcome of the last.
pub fn play(edit week: Week, events: [Event]) -> Outcome {
  var outcome = Outcome.nothing
  for event in events { outcome = week.handle(event, 0s) }
  outcome
}

pub fn proposal(outcome: Outcome) -> When? {
  if outcome is :proposed(change) { change.when } else { none }
}

// The week from Monday 2027-03-01 in UTC, with the default layout. A column is 120 pixels wide, an
// hour is 48 high, and midnight is at y = 24.
pub fn plain_week() -> View { View { ..first_week(), layout: Layout {} } }

pub const night = Hours { from: 22h, to: 7h }

// The same with the night folded, which makes it 768 high and not 1176. The night's bands have the
// rows 24 to 35 and 756 to 767.
pub fn folded_week() -> View { View { ..plain_week(), folds: [night] } }

// The appointment m, on the first Monday.
pub fn on_monday(start: Str, end: Str) -> Appointment {
  booked("m", timed("2027-03-01 {start}", "2027-03-01 {end}"))
}

pub fn point(x: Int, y: Int) -> Point { Point { x, y } }

pub fn dragged(when: When, from: Point, to: Point, view: View, rules: Rules = Rules {}) -> When? {
  var week = week_with([booked("a", when)], rules, view)
  _ = play(edit week, [:press(from), :move(to)])
  week.preview()?.change.when
}

pub fn keyed(when: When, keys: [Key], view: View, rules: Rules = Rules {}) -> When? {
  var week = week_with([booked("a", when)], rules, view)
  week.pick_up("a")
  _ = play(edit week, keys.map(key => Event.key(key)))
  week.preview()?.change.when
}

// Returns a point in each row of pixels where a press takes this grip.
pub fn presses(when: When, grip: Grip, view: View) -> List<Point> {
  week = week_with([booked("a", when)], view: view)
  rows = week.tiles().flat_map(tile => {
    rect = tile.piece.rect
    List.filled_by(rect.height, row => Point { x: rect.x + rect.width / 2, y: rect.y + row })
  })

  rows.filter(point => week.hit_at(point)?.grip == grip)
}
