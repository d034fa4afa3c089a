// What left and right aim at in the grid. Where the clocks skip that time, the edge shows another,
// and only the aim still has the time of day.

import zone { Zone }
import ./appointment { When }
import ./days { WallTime, day_at, moment_at, wall_time_at }
import ./paging { Side }
import ./span { Span }
import ./steps { next_day, step }
import ./stretch { day_of_edge, edge_of, target_at }
import ./tiles { Grip }
import ./view { View }

// A column and a time on the clock, for the edge that a grip drags.
pub data Aim { grip: Grip, day: Int, wall: WallTime }

// An end is in the column of the day before only if it shows midnight. One at a jump over midnight
// shows a later time, and steps as that does on any other day.
pub fn Aim.at_edge(span: Span, grip: Grip, zone: Zone) -> Aim {
  edge = grip.dragged_edge()
  moment = edge_of(span, edge)
  wall = wall_time_at(zone, moment)
  day = if wall % 24h == 0s { day_of_edge(:timed(span), edge, zone) } else { day_at(zone, moment) }
  Aim { grip, day, wall }
}

// Returns the same time of day in the next column.
pub fn Aim.next(self, side: Side, view: View) -> Aim {
  day = next_day(@day, side, view)
  Aim { ..self, day, wall: @wall + 24h * (day - @day) }
}

// Returns the moment to take the edge to. One that's at a jump, and so shows another time of day,
// waits there until its aim is past it.
pub fn Aim.target(self, span: Span, zone: Zone) -> Moment {
  edge = @grip.dragged_edge()
  shown = wall_time_at(zone, edge_of(span, edge))
  if not @has_time_of_day(shown) { return target_at(span, edge, @wall, zone) }
  step(span, edge, shown, @wall, zone)
}

// Says whether the edge got to its aim, and yet shows another time of day.
pub fn Aim.is_at_jump(self, when: When, zone: Zone) -> Bool {
  :timed(span) = when else return false
  reached = edge_of(span, @grip.dragged_edge())
  reached == moment_at(zone, @wall) and not @has_time_of_day(wall_time_at(zone, reached))
}

fn Aim.has_time_of_day(self, wall: WallTime) -> Bool { (@wall - wall) % 24h == 0s }
