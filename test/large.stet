// Drags through a calendar that's far larger than a person's, and prints how long each part takes.
import time { Date }
import tzdata
import weekdrag {
  Appointment, ForbiddenHours, Hours, Point, PositiveDuration, Rules, Span, View, Week,
}
import zone { Zone }

const monday = Date { year: 2027, month: 3, day: 8 }

// One appointment begins every `gap` from Monday on.
fn crowd(count: Int, gap: Duration, length: Duration, zone: Zone) -> List<Appointment> {
  List.filled_by(count, i => {
    start = zone.start_of_day(monday) + gap * i
    Appointment { id: "{i}", when: :timed(Span { start, end: start + length }) }
  })
}

fn crowded_week(count: Int, gap: Duration, fold_wait: PositiveDuration? = none) -> Week {
  zone = tzdata.load("America/New_York") else panic("a known zone")
  sunday = monday.plus_days(6) else panic("a day in 2027")
  rules = Rules { forbidden: [ForbiddenHours { hours: Hours { from: 22h, to: 6h } }], fold_wait }
  var week = Week.new(View { days: monday.through(sunday), zone }, rules)
  week.set_appointments(crowd(count, gap, 1h, zone))
  week
}

fn run(count: Int, gap: Duration) {
  var week = crowded_week(count, gap)
  began = Clock.monotonic()
  _ = week.handle(:press(Point { x: 0, y: week.y_of(30m) }), 0s)
  pressed = Clock.monotonic()
  var conflicts = 0
  for step in 1..=20 {
    _ = week.handle(:move(Point { x: 60 + 30 * step, y: week.y_of(12h) }), 0s)
    conflicts += (week.preview() else panic("it's being dragged")).conflicts.size
  }

  each_move = (Clock.monotonic() - pressed) / 20
  if conflicts == 0 { panic("a full calendar has conflicts") }
  :proposed(change) = week.handle(:drop, 0s) else panic("noon isn't forbidden")
  if change.when.timed_length() != 1h { panic("a move keeps the length") }
  Console.print("{count} appointments, {gap} apart: press {pressed - began}, move {each_move}")
}

// The held appointment is the last in the list, so each reload has to look through them all.
fn reload(count: Int) {
  var week = crowded_week(count, 1h)
  week.pick_up("{count - 1}")
  same = crowd(count, 1h, 1h, week.view().zone)
  began = Clock.monotonic()
  week.set_appointments(same)
  Console.print("{count} appointments: reload during a drag {Clock.monotonic() - began}")
  if week.preview() is none { panic("a drag goes on if its appointment is the same") }

  week.set_appointments(crowd(count, 1h, 2h, week.view().zone))
  if week.preview() is not none { panic("a drag ends if its appointment is edited") }
}

// The copy stays over its original, which is the last in the list.
fn drop_copy(count: Int) {
  var week = crowded_week(count, 0s)
  week.pick_up("{count - 1}")
  _ = week.handle(:key(:move(:down)), 0s)
  began = Clock.monotonic()
  _ = week.handle(:copy(true), 0s)
  preview = week.preview() else panic("it's being dragged")
  Console.print("{count} appointments, all in a copy's way: preview {Clock.monotonic() - began}")

  clashes = preview.conflicts.count(conflict => conflict.cause is :appointment(_))
  if clashes != count { panic("a copy clashes with its original too") }
  if week.handle(:drop, 0s) != :forbidden(preview.change) { panic("the night is forbidden") }
}

// Every other minute of the morning is a fold of its own, and the drag opens them one by one.
fn open_folds(count: Int) {
  var week = crowded_week(count, 6s, fold_wait: 500ms)
  folds = List.filled_by(300, i => Hours { from: 2m * i, to: 2m * i + 1m })
  week.set_view(View { ..week.view(), folds })
  _ = week.handle(:press(Point { x: 60, y: week.y_of(12h) }), 0s)
  began = Clock.monotonic()
  for i, fold in folds {
    // It changes columns each time, so that no pause lasts.
    _ = week.handle(:move(Point { x: 60 + 120 * (i % 2), y: week.y_of(fold.from) }), 1s * i)
    if week.handle(:tick, 1s * i + 500ms) is not :opened(_) { panic("the wait is over") }
    if week.preview() is none { panic("it's being dragged") }
  }

  Console.print("{count} appointments, 300 folds: opening {(Clock.monotonic() - began) / 300}")
  if not week.fold_rects().is_empty() { panic("they've all opened") }
  _ = week.handle(:cancel, 1h)
  if week.fold_rects().size != folds.size { panic("they all close") }
}

// It takes the best of three tries, since the machine may be busy.
fn layout_time(week: Week) -> Duration {
  times = List.filled_by(3, _ => {
    began = Clock.monotonic()
    if week.tiles().is_empty() { panic("a full calendar has tiles") }
    Clock.monotonic() - began
  })

  times.sorted()[0]
}

fn main() {
  run(100_000, 1h)
  run(100_000, 6s)  // All of these are on the page.
  reload(100_000)
  drop_copy(100_000)
  open_folds(100_000)

  spread = layout_time(crowded_week(100_000, 6s))
  piled = layout_time(crowded_week(100_000, 0s))
  Console.print("100000 tiles: spread out {spread}, all at one time {piled}")
  if piled > spread * 8 { panic("tiles that all overlap take far longer to lay out") }
}
