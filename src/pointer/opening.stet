// Opens a fold under a drag, and works out where the drag carries on.

import ../days { drawn_end, wall_time_at }
import ../grid { Grid, Level, Spot, level_on }
import ../hours { Hours }
import ../rules { Rules }
import ../view { View }
import ./grab { Grab }
import ./moving { area_at, grabbed_time }
import ./snapping { sideways_days }

// The y that the caller was told of, and whether the drag was only sideways then.
pub data Opening { y: Int, is_sideways: Bool }

// Returns the y at which the time that the pointer meant is drawn now. In a drag that's only
// sideways, it meant the held time.
pub fn open_fold(fold: Hours, edit grab: Grab, spot: Spot, rules: Rules, edit grid: Grid) -> Int {
  held = held_level(grab, grid.view)
  sideways = if held is some(level) { sideways_level(level, grab, spot, rules, grid) } else { none }
  meant = sideways else grid.level_at(spot.y)

  // Every y is about to change, and only those levels carry over.
  grid.open(fold)
  if held is some(level) { grab.origin = grid.spot_of(grab.pressed.day, level) }
  y = grid.y_of(meant)
  grab.last_opening = Opening { y, is_sideways: sideways is not none }
  y
}

// Says whether the pointer is still at a y above the grid that it was sent to. That happens to a
// sideways drag that has gone a day up its column.
pub fn Opening.has_lifted(self, spot: Spot, grid: Grid) -> Bool {
  @is_sideways and @y < grid.top() and (spot.y - @y).abs() < grid.view.layout.drag_distance
}

// Returns where the held time is in the pressed day's column. Only a timed appointment has one.
fn held_level(grab: Grab, view: View) -> Level? {
  :appointment(appointment, grip) = grab.held else return none
  :timed(span) = appointment.when else return none
  held_time = match grip {
    :body => grabbed_time(span, grab.pressed, view)
    :edge(:start) => wall_time_at(view.zone, span.start)
    :edge(:end) => drawn_end(span, view.zone)
  }

  level_on(grab.pressed.day, held_time)
}

// If a move or stretch in the grid is only sideways, returns where it has taken the held time.
fn sideways_level(held: Level, grab: Grab, spot: Spot, rules: Rules, grid: Grid) -> Level? {
  if grab.held is :appointment(_, :body) and area_at(grab, spot, grid) == :strip { return none }
  days = try sideways_days(grab.origin, spot, rules, grid)
  days_across = spot.day - grab.origin.day
  Level { ..held, days_down: days - days_across }
}
