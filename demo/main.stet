// Plays a few drags on a week, and says what came of each. With the argument "picture" it prints an
// SVG of a drag in progress instead.
import time { Date }
import tzdata
import weekdrag { AllDay, Appointment, Event, ForbiddenHours, Hours, Layout, Outcome, Point, Rules }
import weekdrag { Span, View, Week, When }
import zone as zones { Zone }
import ./picture

const monday = Date { year: 2027, month: 3, day: 1 }
const layout = Layout { left: 50, top: 30, day_width: 110, hour_height: 32 }

fn date(column: Int) -> Date { monday.plus_days(column) else panic("a day in 2027") }

fn timed(zone: Zone, column: Int, start: Duration, length: Duration) -> When {
  moment = zone.start_of_day(date(column)) + start
  :timed(Span { start: moment, end: moment + length })
}

fn appointments(zone: Zone) -> List<Appointment> {
  [
    Appointment { id: "Standup", when: timed(zone, 0, 9h, 50m) },
    Appointment { id: "Review", when: timed(zone, 1, 14h, 2h) },
    Appointment { id: "Dentist", when: timed(zone, 1, 15h, 90m) },
    Appointment { id: "Night shift", when: timed(zone, 0, 21h, 10h) },
    Appointment { id: "Gym", when: timed(zone, 4, 7h, 2h) },
    Appointment {
      id: "Book fair",
      when: :all_day(AllDay { first: date(2), last: date(4) }),
      is_busy: false,
    },
  ]
}

// The small hours are folded, and lunch is forbidden.
fn sample_week() -> Week {
  zone = tzdata.load("Europe/Berlin") else panic("a known zone")
  view = View { days: monday.through(date(6)), zone, folds: [Hours { from: 0h, to: 6h }], layout }
  rules = Rules {
    min_length: 30m,
    forbidden: [ForbiddenHours { hours: Hours { from: 12h, to: 13h } }],
  }

  var week = Week.new(view, rules)
  week.set_appointments(appointments(zone))
  week
}

// Where a real caller's pointer would be, for a column and a time of day.
fn point(week: Week, column: Int, time: Duration) -> Point {
  Point { x: layout.left + column * layout.day_width + 30, y: week.y_of(time) }
}

fn describe(when: When, zone: Zone) -> Text {
  match when {
    :timed(span) => "{zone.format("%a %-d %b %R", span.start)} to {zone.format("%a %R", span.end)}"
    :all_day(dates) => "all day, {dates.first} to {dates.last}"
  }
}

// Sends an event every 400 ms. A real caller would redraw after each one, and save what's proposed.
fn show(title: Str, edit week: Week, events: [Event]) {
  Console.print(title)
  zone = week.view().zone
  for i, event in events {
    match week.handle(event, 400ms * i) {
      :turned(days) => Console.print("  turned to the week of {days[0]}")
      :proposed(change) => Console.print("  {change.action}: {describe(change.when, zone)}")
      :forbidden(change) => Console.print("  forbidden: {describe(change.when, zone)}")
      :nothing | :opened(_) | :clicked(_) | :canceled => {}
    }
  }
}

fn main() {
  var week = sample_week()
  if Env.args() is [word] and word == "picture" {
    _ = week.handle(:press(point(week, 0, 22h)), 0s)
    _ = week.handle(:move(point(week, 3, 23h)), 1s)
    Console.print(picture.draw(week).text())
    return
  }

  standup = point(week, 0, 9h + 20m)
  tomorrow = Point { ..point(week, 5, 24h), y: week.y_of(24h) + week.y_of(7h) - week.y_of(0h) }
  strip = Point { ..standup, y: layout.top }
  side = Point { ..standup, x: 900 }

  show("Drag past the bottom edge", edit week, [:press(point(week, 5, 22h)), :release(tomorrow)])
  show("Into the strip", edit week, [:press(standup), :release(strip)])
  show("Into the strip and back", edit week, [
    :press(standup),
    :move(strip),
    :release(point(week, 2, 10h + 20m)),
  ])
  show("Stretch toward lunch", edit week, [
    :press(point(week, 1, 14h)),
    :release(point(week, 1, 9h)),
  ])
  show("Move onto lunch", edit week, [:press(standup), :release(point(week, 0, 12h + 20m))])
  show("Drop a copy", edit week, [:press(standup), :copy(true), :release(point(week, 2, 9h + 20m))])
  show("Linger at the side", edit week, [
    :press(standup),
    :move(side),
    :tick,
    :tick,
    :release(side),
  ])

  week.pick_up("Gym")
  show("Use the keys", edit week, [:key(:move(:left)), :key(:stretch(:end, :down)), :drop])
}
