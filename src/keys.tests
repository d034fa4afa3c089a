import ./hours { Hours }
import ./samples { booked, first_week, forbidden_lunch, new_york, timed, view_of, whole_days }
import ./view { View }
import ./appointment { When }

fn after(when: When, keys: [Key], view: View = first_week()) -> When? {
  grid = Grid.new(view)
  var carry = Carry { change: Change.picking_up(booked("a", when)) }
  for key in keys {
    carry = try carry.after(key, Rules { forbidden: [forbidden_lunch] }, grid)
  }

  carry.change.when
}

test "up and down go to the next line, even across midnight" {
  odd = timed("2027-03-01 23:50", "2027-03-01 23:57")
  expect after(odd, [:move(:up)]) == timed("2027-03-01 23:45", "2027-03-01 23:52")
  expect after(odd, [:move(:down)]) == timed("2027-03-02 00:00", "2027-03-02 00:07")
}

test "a fold is one step" {
  view = View { ..first_week(), folds: [Hours { from: 14h, to: 17h }] }
  before = timed("2027-03-01 14:00", "2027-03-01 15:00")
  beyond = timed("2027-03-01 17:00", "2027-03-01 18:00")
  expect after(before, [:move(:down)], view) == beyond
    and after(beyond, [:move(:up)], view) == before
}

test "a step stops at a fold's edge before it crosses" {
  view = View { ..first_week(), folds: [Hours { from: 14h, to: 17h }] }
  expect after(timed("2027-03-01 13:45", "2027-03-01 14:00"), [:move(:down)], view)
    == timed("2027-03-01 14:00", "2027-03-01 14:15")
  expect after(timed("2027-03-01 17:15", "2027-03-01 17:30"), [:move(:up)], view)
    == timed("2027-03-01 17:00", "2027-03-01 17:15")
}

test "left and right skip the days that no page shows" {
  view = view_of("2027-03-01", "2027-03-05")
  friday = timed("2027-03-05 23:07", "2027-03-06 00:00")
  monday = timed("2027-03-08 23:07", "2027-03-09 00:00")
  expect after(friday, [:move(:right)], view) == monday
    and after(monday, [:move(:left)], view) == friday
  expect after(whole_days("2027-03-05", "2027-03-05"), [:stretch(:end, :right)], view)
    == whole_days("2027-03-05", "2027-03-08")
}

test "they go by the zone's days, and the caller's page length" {
  // It's already Saturday in UTC.
  weekdays = view_of("2027-03-01", "2027-03-05", new_york())
  friday = timed("2027-03-05 21:00-05:00", "2027-03-05 22:00-05:00")
  expect after(friday, [:move(:right)], weekdays)
    == timed("2027-03-08 21:00-05:00", "2027-03-08 22:00-05:00")
  expect after(whole_days("2027-03-02", "2027-03-05"), [:stretch(:start, :left)], weekdays)
    == whole_days("2027-03-01", "2027-03-05")

  three_days = View { ..view_of("2027-03-01", "2027-03-03"), page_length: 3 }
  expect after(whole_days("2027-03-02", "2027-03-03"), [:stretch(:end, :right)], three_days)
    == whole_days("2027-03-02", "2027-03-04")
}

test "a stretch by keys goes by the zone's clock" {
  view = view_of("2027-03-01", "2027-03-07", new_york())
  late = timed("2027-03-01 11:00-05:00", "2027-03-01 11:30-05:00")
  expect after(late, [:stretch(:end, :right)], view)
    == timed("2027-03-01 11:00-05:00", "2027-03-01 12:00-05:00")
}

test "a bar in the strip moves by its first day" {
  expect after(whole_days("2027-03-02", "2027-03-04"), [:move(:right)])
    == whole_days("2027-03-03", "2027-03-05")
}

test "a stretch by keys stops at the minimum length and at forbidden hours" {
  late = timed("2027-03-01 11:00", "2027-03-01 11:30")
  expect after(late, [:stretch(:end, :right)]) == timed("2027-03-01 11:00", "2027-03-01 12:00")
  expect after(late, [:stretch(:start, :down), :stretch(:start, :down)])
    == timed("2027-03-01 11:15", "2027-03-01 11:30")
}

test "a visit to the strip keeps the length and the time of day" {
  odd = timed("2027-03-01 09:07", "2027-03-01 09:59")
  expect after(odd, [:toggle_all_day, :move(:right), :toggle_all_day])
    == timed("2027-03-02 09:07", "2027-03-02 09:59")
  expect after(odd, [:toggle_all_day, :move(:down)]) is none
}

test "a visit to the strip keeps the time of day across a change of the clocks" {
  view = view_of("2027-03-08", "2027-03-14", new_york())
  (saturday, sunday) = each(
    (
      timed("2027-03-13 09:07-05:00", "2027-03-13 09:59-05:00"),
      timed("2027-03-14 09:07-04:00", "2027-03-14 09:59-04:00"),
    ),
    (
      timed("2027-11-06 09:07-04:00", "2027-11-06 09:59-04:00"),
      timed("2027-11-07 09:07-05:00", "2027-11-07 09:59-05:00"),
    ),
  )

  expect after(saturday, [:toggle_all_day, :move(:right), :toggle_all_day], view) == sunday
  expect after(sunday, [:toggle_all_day, :move(:left), :toggle_all_day], view) == saturday

  // So does a step to the side within the grid.
  expect after(saturday, [:move(:right)], view) == sunday
  expect after(sunday, [:move(:left)], view) == saturday
}

test "an appointment in the repeated hour comes back to it from the strip" {
  view = view_of("2027-11-01", "2027-11-07", new_york())
  second = timed("2027-11-07 01:15-05:00", "2027-11-07 01:45-05:00")
  expect after(second, [:toggle_all_day, :toggle_all_day], view) == second
}

test "an all-day appointment enters the grid at the first open slot" {
  folds = [Hours { from: 22h, to: each(7h, 6h + 50m) }, Hours { from: 14h, to: 15h }]
  view = View { ..first_week(), folds }
  trip = whole_days("2027-03-01", "2027-03-03")
  expect after(trip, [:toggle_all_day], view) == timed("2027-03-01 07:00", "2027-03-01 08:00")
  expect after(trip, [:toggle_all_day, :toggle_all_day], view) == trip
}

test "a bar that has been stretched gets its days back after a visit to the grid" {
  trip = whole_days("2027-03-01", "2027-03-03")
  expect after(trip, [:stretch(:end, :right), :toggle_all_day, :toggle_all_day])
    == whole_days("2027-03-01", "2027-03-04")
}

test "after any keys, a visit to the strip or the grid leaves it as long as it was" (
  earlier: List<Key>,
  moves: List<Direction>,
) {
  when = each(
    whole_days("2027-03-01", "2027-03-03"),
    whole_days("2027-03-01", "2027-03-03", 90m),
    timed("2027-03-01 09:07", "2027-03-01 09:59"),
  )

  grid = Grid.new(first_week())
  var carry = Carry { change: each(Change.picking_up(booked("a", when)), Change.creating(when)) }
  for key in earlier { carry = carry.after(key, Rules {}, grid) else carry }

  before = extent(carry.change.when)
  for key in [Key.toggle_all_day] + moves.map(each => Key.move(each)) + [:toggle_all_day] {
    carry = carry.after(key, Rules {}, grid) else carry
  }

  expect extent(carry.change.when) == before
}

// Its days in the strip, and its length in the grid.
fn extent(when: When) -> (Int, Duration?) {
  (if when is :all_day(dates) { dates.day_count() } else { 0 }, when.timed_length())
}

test "a step gets past a change of the clocks" {
  view = view_of("2027-03-14", "2027-03-20", new_york())
  winter = timed("2027-03-14 01:45-05:00", "2027-03-14 04:00-04:00")
  summer = timed("2027-03-14 03:00-04:00", "2027-03-14 04:15-04:00")
  expect after(winter, [:move(:down)], view) == summer
    and after(summer, [:move(:up)], view) == winter
  expect after(timed("2027-11-07 01:30-05:00", "2027-11-07 02:00-05:00"), [:move(:down)], view)
    == timed("2027-11-07 01:45-05:00", "2027-11-07 02:15-05:00")
}
