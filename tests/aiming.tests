// Where a drag or a key takes an appointment, when its tile isn't a plain picture of its times.
import weekdrag { Direction, Grip, Hours, Key, Layout, Point, Rules, Span, View, When }
import ../src/samples { at, first_week, new_york, night_fold, slot, timed, view_of, whole_days }
import ../src/samples { zone_named }
import ./driver { Minute, dragged, keyed, play, presses, previewed, shifted, week_with }

type Slots = Int where 1 <= it <= 10

test "an end that's dragged down in the repeated hour makes the appointment longer" {
  view = view_of("2027-11-07", "2027-11-07", new_york())
  second = timed("2027-11-07 01:00-05:00", "2027-11-07 01:30-05:00")
  expect dragged(second, slot(0, 89m), slot(0, 105m), view)
    == timed("2027-11-07 01:00-05:00", "2027-11-07 01:45-05:00")
}

test "so it does if only the end is in the second occurrence" {
  view = view_of("2027-11-07", "2027-11-07", new_york())
  night = timed("2027-11-07 00:00-04:00", "2027-11-07 01:30-05:00")
  expect dragged(night, slot(0, 89m), slot(0, 105m), view)
    == timed("2027-11-07 00:00-04:00", "2027-11-07 01:45-05:00")
}

test "what comes from elsewhere lands in the first occurrence" {
  view = view_of("2027-11-07", "2027-11-07", new_york())
  later = timed("2027-11-07 09:00-05:00", "2027-11-07 09:30-05:00")
  expect dragged(later, slot(0, 9h + 15m), slot(0, 75m), view)
    == timed("2027-11-07 01:00-04:00", "2027-11-07 01:30-04:00")
}

test "what starts after the clocks have gone back is dragged as on any other day" (
  offset: Slots,
  length: Slots,
  count: Slots,
  grip: Grip,
) {
  (zone_name, first, last, repeated) = each(
    ("America/New_York", "2027-11-06", "2027-11-08", 1h),
    ("America/Santiago", "2027-04-03", "2027-04-05", 1h),
    ("Australia/Lord_Howe", "2027-04-03", "2027-04-05", 30m),
    ("Antarctica/Troll", "2027-10-30", "2027-11-01", 2h),
  )

  view = view_of(first, last, zone_named(zone_name))
  change = view.zone.next_change(at("{first} 00:00")) else panic("the clocks go back")
  start = change + 15m * (offset % (repeated / 15m))
  span = Span { start, end: start + 15m * length }

  // Upward, it goes no further than the top of the repeated time.
  room = ((if grip == :edge(:end) { span.end } else { start }) - change) / 15m
  (direction, steps) = each((Direction.down, count), (Direction.up, -min(count, room)))
  expected = shifted(span, grip, 15m * steps)
  key: Key = if grip is :edge(edge) { :stretch(edge, direction) } else { :move(direction) }
  expect keyed(:timed(span), List.filled(steps.abs(), key), view) == expected

  points = presses(:timed(span), grip, view)
  press = points[if grip == :edge(:end) { points.size - 1 } else { 0 }]
  expect dragged(:timed(span), press, Point { x: press.x + 9, y: press.y + 15 * steps }, view)
    == expected
}

test "a step up from a skipped midnight crosses the evening's fold" {
  page = view_of("2027-08-30", "2027-09-05", zone_named("America/Santiago"))
  view = View { ..page, folds: [night_fold] }
  expect keyed(timed("2027-09-05 01:00-03:00", "2027-09-05 01:30-03:00"), [:move(:up)], view)
    == timed("2027-09-04 22:00-04:00", "2027-09-04 22:30-04:00")
}

test "steps up retrace steps down, where the clocks go forward" (slots: Slots, has_folds: Bool) {
  (zone_name, day) = each(
    ("America/New_York", "2027-03-13"),
    ("America/Santiago", "2027-09-04"),
    ("Australia/Lord_Howe", "2027-10-02"),
  )

  folds: List<Hours> = if has_folds { [Hours { from: 22h, to: 3h }] } else { [] }
  view = View { ..view_of(day, day, zone_named(zone_name)), folds }
  snap = 15m * slots
  var week = week_with([], Rules { snap }, view), stops = List<When?>()
  week.begin_new(view.days[0], 0h)
  for _ in 0..36h / snap {
    stops.push(previewed(week))
    _ = play(edit week, [:key(:move(:down))])
  }

  for stop in reverse stops {
    _ = play(edit week, [:key(:move(:up))])
    expect previewed(week) == stop
  }
}

test "keys stretch a bar past a day that the clocks skip" {
  view = view_of("2011-12-26", "2012-01-01", zone_named("Pacific/Apia"))
  keys = List.filled(3, Key.stretch(:end, :right))
  expect keyed(whole_days("2011-12-29", "2011-12-29"), keys, view)
    == whole_days("2011-12-29", "2012-01-01")
}

test "within the strip, keys do the same in every zone" (
  keys: List<Key>,
  first: Slots,
  last: Slots,
) {
  page = view_of("2011-12-25", "2012-01-04")
  bar = When.all_day(weekdrag.AllDay {
    first: page.days[min(first, last)],
    last: page.days[max(first, last)],
  })

  arrows = keys.filter(key => key != :toggle_all_day)
  zone = zone_named(each("Pacific/Apia", "Pacific/Kiritimati", "America/New_York"))
  expect keyed(bar, arrows, View { ..page, zone }) == keyed(bar, arrows, page)
}

test "a pixel's wobble in a fold doesn't change the time of day" {
  // The evening's fold has the rows 732 to 743, and the tile covers them all.
  view = View { ..first_week(), layout: Layout { top: -24 }, folds: [night_fold] }
  late = timed("2027-03-01 22:30", "2027-03-01 23:30")
  expect dragged(late, Point { x: 60, y: 737 }, Point { x: 180, y: 738 }, view)
    == timed("2027-03-02 22:30", "2027-03-02 23:30")
}

test "a sideways drag keeps the time of day, wherever the tile is grabbed" (
  minute: Minute,
  length: Slots,
  fold_height: Slots,
) {
  layout = Layout { fold_height: each(1, 4) * fold_height }
  folds = [night_fold, Hours { from: 12h, to: 14h }]
  view = View { ..first_week(), layout, folds }
  start = at("2027-03-02 00:00") + 1m * minute
  span = Span { start, end: start + 10m * length }
  for press in presses(:timed(span), :body, view) {
    for y in max(press.y - 3, layout.strip_height)..=press.y + 3 {
      expect dragged(:timed(span), press, Point { x: press.x + layout.day_width, y }, view)
        == shifted(span, :body, 24h)
    }
  }
}

test "a reminder that's dragged up gets earlier" {
  // It has no length, but its tile has the rows 432 to 443.
  view = View { ..first_week(), layout: Layout { top: -24 } }
  reminder = timed("2027-03-01 09:00", "2027-03-01 09:00")
  rules = Rules { snap: 5m }
  expect dragged(reminder, Point { x: 60, y: 439 }, Point { x: 60, y: 435 }, view, rules)
    == timed("2027-03-01 08:55", "2027-03-01 08:55")
}

test "a tile moves as far as the pointer, however tall it's drawn and wherever it's grabbed" (
  length: Slots,
  height: Slots,
  count: Slots,
) {
  view = View { ..first_week(), layout: Layout { min_tile_height: 4 * height } }

  // The last slot's tile is pushed up, to stay in the grid.
  start = at(each("2027-03-02 09:00", "2027-03-02 23:55"))
  span = Span { start, end: start + 5m * (length - 1) }
  steps = each(count, -count)
  for press in presses(:timed(span), :body, view) {
    to = Point { x: press.x, y: press.y + 4 * steps }
    if to.y < view.layout.strip_height { continue }
    expect dragged(:timed(span), press, to, view, Rules { snap: 5m })
      == shifted(span, :body, 5m * steps)
  }
}

test "a drag isn't a wobble once it has gone the drag distance, or half a slot" {
  view = View { ..first_week(), layout: Layout { top: -24 }, folds: [night_fold] }
  evening = timed("2027-03-01 21:00", "2027-03-01 22:00")
  end = Point { x: 60, y: 731 }
  expect dragged(evening, end, Point { x: 60, y: 740 }, view, Rules { snap: 1h })
    == timed("2027-03-01 21:00", "2027-03-02 00:00")
  expect dragged(evening, end, Point { x: 70, y: 728 }, view, Rules { snap: 5m })
    == timed("2027-03-01 21:00", "2027-03-01 21:55")
}

test "a step to the left gets past a day that the clocks skip" {
  view = view_of("2011-12-26", "2012-01-01", zone_named("Pacific/Apia"))
  expect keyed(timed("2011-12-31 00:00+14:00", "2011-12-31 01:00+14:00"), [:move(:left)], view)
    == timed("2011-12-29 00:00-10:00", "2011-12-29 01:00-10:00")
}
