import ../appointment { When }
import ../grid { Grid }
import ../hours { Hours }
import ../samples { booked, first_week, forbidden_lunch, new_york, night_fold, slot, strip, timed }
import ../samples { view_of, whole_days }
import ../stretch { Edge }
import ../view { Point, View }

const usual_rules = Rules { min_length: 30m, forbidden: [forbidden_lunch] }

fn drag(
  held: Held,
  from: Point,
  to: Point,
  view: View = first_week(),
  rules: Rules = usual_rules,
) -> When? {
  grid = Grid.new(view)
  Grab.new(held, grid.spot_at(from)).change_at(grid.spot_at(to), rules, grid)?.when
}

fn body(when: When) -> Held { :appointment(booked("a", when), :body) }

fn handle(when: When, edge: Edge) -> Held { :appointment(booked("a", when), :edge(edge)) }

// On Monday the 1st, 07:00 is at y = 10, 22:00 is at 910 and the bottom is at 920.
fn folded_nights() -> View { View { ..first_week(), folds: [night_fold] } }

test "a new appointment takes in the pressed slot, whichever way it's dragged" {
  press = slot(0, 9h + 10m)
  expect drag(:empty_slot, press, slot(0, 10h + 8m))
    == timed("2027-03-01 09:00", "2027-03-01 10:15")
  expect drag(:empty_slot, press, slot(0, 8h + 7m)) == timed("2027-03-01 08:00", "2027-03-01 09:15")
  expect drag(:empty_slot, press, slot(0, 9h + 2m)) == timed("2027-03-01 09:00", "2027-03-01 09:30")
}

test "a new appointment stops at forbidden hours" {
  expect drag(:empty_slot, slot(0, 11h), slot(0, 15h))
    == timed("2027-03-01 11:00", "2027-03-01 12:00")
  expect drag(:empty_slot, slot(0, 14h), slot(0, 9h))
    == timed("2027-03-01 13:00", "2027-03-01 14:15")
}

test "dragging past the bottom is the same as dragging into the next column" {
  expect drag(:empty_slot, slot(0, 22h), each(slot(0, 30h), slot(1, 6h)))
    == timed("2027-03-01 22:00", "2027-03-02 06:00")
}

test "a new appointment takes in the folded hours that it crosses" {
  expect drag(:empty_slot, Point { x: 50, y: 850 }, Point { x: 50, y: 990 }, folded_nights())
    == timed("2027-03-01 21:00", "2027-03-02 08:00")
  expect drag(:empty_slot, Point { x: 50, y: 911 }, Point { x: 50, y: 850 }, folded_nights())
    == timed("2027-03-01 21:00", "2027-03-01 22:00")
}

test "a press in a fold starts from the line that's nearest its end" {
  // The fold's lower half means 06:55, and 08:00 is at y = 75.
  view = View { ..first_week(), folds: [Hours { from: 0h, to: 6h + 55m }] }
  expect drag(:empty_slot, Point { x: 50, y: 9 }, Point { x: 50, y: 75 }, view)
    == timed("2027-03-01 07:00", "2027-03-01 08:00")
}

test "a new appointment grows downward until the pointer is above the pressed slot" {
  press = slot(0, 9h + 10m)
  expect drag(:empty_slot, press, slot(0, 9h)) == timed("2027-03-01 09:00", "2027-03-01 09:30")
  expect drag(:empty_slot, press, slot(0, 9h - 1m)) == timed("2027-03-01 08:45", "2027-03-01 09:15")
}

test "a drag that begins in the strip creates whole days" {
  expect drag(:empty_slot, strip(3), slot(1, 9h)) == whole_days("2027-03-02", "2027-03-04")
}

test "a move keeps the grabbed time under the pointer, even on the second day" {
  night = body(timed("2027-03-01 22:00", "2027-03-02 06:00"))
  expect drag(night, slot(1, 3h), slot(3, 5h + 5m)) == timed("2027-03-04 00:00", "2027-03-04 08:00")
  expect drag(night, slot(1, 3h), slot(0, 1h)) == timed("2027-02-28 20:00", "2027-03-01 04:00")
}

test "a move snaps, unless it's only sideways" {
  odd = body(timed("2027-03-01 09:07", "2027-03-01 09:59"))
  press = slot(0, 9h + 30m)
  expect drag(odd, press, slot(0, 10h + 30m)) == timed("2027-03-01 10:00", "2027-03-01 10:52")
  expect drag(odd, press, slot(2, 9h + 33m)) == timed("2027-03-03 09:07", "2027-03-03 09:59")
}

test "a move snaps to the caller's nearest line, once it has gone the drag distance" {
  rules = Rules { snap: 1h }
  odd = timed("2027-03-01 09:07", "2027-03-01 09:59")
  press = slot(0, 9h + 30m)
  expect drag(body(odd), press, slot(0, each(9h + 27m, 9h + 33m)), rules: rules) == odd
  expect drag(body(odd), press, slot(1, each(9h + 1m, 9h + 59m)), rules: rules)
    == timed("2027-03-02 09:07", "2027-03-02 09:59")
  expect drag(body(odd), press, slot(0, each(9h, 9h + 1m, 9h + 26m)), rules: rules)
    == timed("2027-03-01 09:00", "2027-03-01 09:52")
  expect drag(body(odd), press, slot(0, each(9h + 59m, 10h)), rules: rules)
    == timed("2027-03-01 10:00", "2027-03-01 10:52")
}

test "a bar lands on the nearest line, with the default length or else the minimum" {
  (min_length, end) = each((5m, "09:55"), (50m, "10:05"))
  trip = body(whole_days("2027-03-01", "2027-03-03"))
  expect drag(trip, strip(2), slot(4, 9h + 8m), rules: Rules { default_length: 40m, min_length })
    == timed("2027-03-05 09:15", "2027-03-05 {end}")
}

test "a bar's first day can be stretched" {
  trip = handle(whole_days("2027-03-03", "2027-03-05"), :start)
  expect drag(trip, strip(2), strip(1)) == whole_days("2027-03-02", "2027-03-05")
}

test "an appointment in a fold can be moved along it, or out of it to the pointer" {
  early = body(timed("2027-03-01 03:00", "2027-03-01 04:00"))
  press = Point { x: 50, y: 11 }
  expect drag(early, press, Point { x: 150, y: 11 }, folded_nights())
    == timed("2027-03-02 03:00", "2027-03-02 04:00")
  expect drag(early, press, Point { x: 50, y: 190 }, folded_nights())
    == timed("2027-03-01 09:00", "2027-03-01 10:00")
}

test "a bar moves by as many days as the pointer, and lands in the grid at the pointer" {
  trip = body(whole_days("2027-03-01", "2027-03-03"))
  expect drag(trip, strip(2), strip(1)) == whole_days("2027-02-28", "2027-03-02")
  expect drag(trip, strip(2), slot(4, 9h)) == timed("2027-03-05 09:00", "2027-03-05 10:00")
}

test "an edge can be stretched into another day" {
  late = timed("2027-03-02 20:00", "2027-03-02 21:00")
  early = timed("2027-03-02 01:00", "2027-03-02 02:00")
  trip = whole_days("2027-03-02", "2027-03-02")
  expect drag(handle(late, :end), slot(1, 21h - 2m), slot(1, 25h))
    == timed("2027-03-02 20:00", "2027-03-03 01:00")
  expect drag(handle(early, :start), slot(1, 1h), strip(1))
    == timed("2027-03-01 23:45", "2027-03-02 02:00")
  expect drag(handle(trip, :end), strip(1), slot(4, 9h)) == whole_days("2027-03-02", "2027-03-05")
}

test "an edge that's dragged only sideways keeps its time of day" {
  odd = timed("2027-03-01 09:07", "2027-03-01 09:59")
  expect drag(handle(odd, :end), slot(0, 9h + 57m), slot(2, 9h + 55m), rules: Rules {})
    == timed("2027-03-01 09:07", "2027-03-03 09:59")
}

test "a move onto the night that the clocks go forward keeps the time that passes" {
  view = view_of("2027-03-12", "2027-03-14", new_york())
  night = body(timed("2027-03-12 22:00-05:00", "2027-03-13 06:00-05:00"))
  expect drag(night, slot(0, 23h), slot(1, 23h), view)
    == timed("2027-03-13 22:00-05:00", "2027-03-14 07:00-04:00")
}

test "an appointment in the repeated hour stays there if it's dragged back" {
  view = view_of("2027-11-07", "2027-11-07", new_york())
  second = timed("2027-11-07 01:15-05:00", "2027-11-07 01:45-05:00")
  expect drag(body(second), slot(0, 90m), slot(0, 91m), view) == second
}

test "slots begin again at midnight if they don't divide the day" {
  rules = Rules { snap: 50m }
  expect rules.snapped(24h - 19m) == 24h and rules.snapped(24h - 21m) == 24h - 40m
  expect rules.snapped(-24h + 49m) == -24h + 50m
}

test "a time halfway between two lines snaps to the later one" {
  expect Rules { snap: 30m }.snapped(9h + 15m) == 9h + 30m
}
