// Which occurrence a drag means, in an hour that the clocks repeat.
import weekdrag { Direction, Grip, Key, Point, Span }
import ../src/samples { at, new_york, slot, timed, view_of, zone_named }
import ./driver { OneToTen, dragged, keyed, presses, shifted }

test "an end that's dragged down in the repeated hour makes the appointment longer" {
  view = view_of("2027-11-07", "2027-11-07", new_york())
  second = timed("2027-11-07 01:00-05:00", "2027-11-07 01:30-05:00")
  expect dragged(second, slot(0, 89m), slot(0, 105m), view)
    == timed("2027-11-07 01:00-05:00", "2027-11-07 01:45-05:00")
}

test "so it does if only the end is in the second occurrence" {
  view = view_of("2027-11-07", "2027-11-07", new_york())
  night = timed("2027-11-07 00:00-04:00", "2027-11-07 01:30-05:00")
  expect dragged(night, slot(0, 89m), slot(0, 105m), view)
    == timed("2027-11-07 00:00-04:00", "2027-11-07 01:45-05:00")
}

test "what comes from elsewhere lands in the first occurrence" {
  view = view_of("2027-11-07", "2027-11-07", new_york())
  later = timed("2027-11-07 09:00-05:00", "2027-11-07 09:30-05:00")
  expect dragged(later, slot(0, 9h + 15m), slot(0, 75m), view)
    == timed("2027-11-07 01:00-04:00", "2027-11-07 01:30-04:00")
}

test "what starts after the clocks have gone back is dragged as on any other day" (
  offset: OneToTen,
  length: OneToTen,
  count: OneToTen,
  grip: Grip,
) {
  (zone_name, first, last, repeated) = each(
    ("America/New_York", "2027-11-06", "2027-11-08", 1h),
    ("America/Santiago", "2027-04-03", "2027-04-05", 1h),
    ("Australia/Lord_Howe", "2027-04-03", "2027-04-05", 30m),
    ("Antarctica/Troll", "2027-10-30", "2027-11-01", 2h),
  )

  view = view_of(first, last, zone_named(zone_name))
  change = view.zone.next_change(at("{first} 00:00")) else panic("the clocks go back")
  start = change + 15m * (offset % (repeated / 15m))
  span = Span { start, end: start + 15m * length }

  // Upward, it goes no further than the top of the repeated time.
  room = ((if grip == :edge(:end) { span.end } else { start }) - change) / 15m
  (direction, steps) = each((Direction.down, count), (Direction.up, -min(count, room)))
  expected = shifted(span, grip, 15m * steps)
  key: Key = if grip is :edge(edge) { :stretch(edge, direction) } else { :move(direction) }
  expect keyed(:timed(span), List.filled(steps.abs(), key), view) == expected

  points = presses(:timed(span), grip, view)
  press = points[if grip == :edge(:end) { points.size - 1 } else { 0 }]
  expect dragged(:timed(span), press, Point { x: press.x + 9, y: press.y + 15 * steps }, view)
    == expected
}
