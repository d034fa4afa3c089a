// A drag of one of an appointment's edges.

import ../appointment { Appointment }
import ../change { Change }
import ../grid { Grid, Spot }
import ../rules { Rules }
import ../stretch { Edge, edge_day }
import ./snapping { landing, sideways_days }

pub fn stretch_edge(
  appointment: Appointment,
  edge: Edge,
  origin: Spot,
  spot: Spot,
  rules: Rules,
  grid: Grid,
) -> Change? {
  zone = grid.view.zone
  change = Change.picking_up(appointment)
  match appointment.when {
    :all_day(dates) => change.stretched_to_day(edge, edge_day(dates, edge) + spot.day - origin.day)
    :timed(span) => {
      sideways = sideways_days(origin, spot, rules, grid)
      target = landing(span, edge, spot.wall, sideways, rules, zone)
      change.stretched_to_time(edge, target, rules, zone)
    }
  }
}
