// Decides whether a move or stretch is snapped to a line, or is only sideways and keeps its time.

import zone { Zone }
import ../days { WallTime, wall_time_at }
import ../grid { Grid, Spot }
import ../rules { Rules }
import ../span { Span }
import ../stretch { Edge, edge_of, target_at }

// Returns where a dragged edge lands, which is the line that's nearest to where it's wanted. But if
// it has only gone some days sideways, it keeps its time of day, so that 09:07 can stay 09:07.
pub fn landing(
  span: Span,
  edge: Edge,
  wanted: WallTime,
  sideways: Int?,
  rules: Rules,
  zone: Zone,
) -> Moment {
  wall = match sideways {
    some(days) => wall_time_at(zone, edge_of(span, edge)) + 24h * days
    none => rules.snapped(wanted)
  }

  target_at(span, edge, wall, zone)
}

// If a drag is only sideways, returns the days that it has gone, across the columns and along them.
pub fn sideways_days(origin: Spot, spot: Spot, rules: Rules, grid: Grid) -> Int? {
  if is_wobble(origin, spot, rules, grid) { return spot.day - origin.day }
  days = try whole_days_in(spot.wall - origin.wall, rules)

  // A short pull within the pressed day is how an odd time is taken to the line beside it.
  if days == 0 and is_pull_in_column(origin, spot, grid) { none } else { days }
}

// Says whether the pointer is too little above or below the origin for that to count. One pixel of
// a fold can be hours, so the slot's length doesn't matter there.
fn is_wobble(origin: Spot, spot: Spot, rules: Rules, grid: Grid) -> Bool {
  layout = grid.view.layout
  pixels = (spot.y - origin.y).abs()
  pixels < layout.drag_distance
    and (layout.duration_of(pixels) * 2 < rules.snap or grid.has_fold_between(origin, spot))
}

// Returns the nearest whole number of days, if that's less than half a slot away.
fn whole_days_in(travel: Duration, rules: Rules) -> Int? {
  nearest = (travel + 12h).round_down(24h)
  if (travel - nearest).abs() * 2 < rules.snap { nearest / 24h } else { none }
}

fn is_pull_in_column(origin: Spot, spot: Spot, grid: Grid) -> Bool {
  spot.day == origin.day and (spot.y - origin.y).abs() >= grid.view.layout.drag_distance
}
