// A drag of an appointment's body, in the grid, in the strip or from one to the other.

import ../appointment { Appointment, days_in_strip }
import ../change { Change }
import ../days { WallTime, day_at, drawn_end, midnight, moment_at, wall_time_at }
import ../grid { Grid, Spot }
import ../rules { Rules }
import ../span { Span }
import ../view { View }
import ./grab { Grab }
import ./snapping { landing, sideways_days }

pub type Area = strip | grid

pub fn move_body(
  grab: Grab,
  appointment: Appointment,
  spot: Spot,
  rules: Rules,
  grid: Grid,
) -> Change? {
  // A new bar covers the pointer's day by itself, and never has to be put back.
  claim if appointment.when is :timed(_) and result?.when is some(:all_day(bar)) {
    bar.first.day_number() <= spot.day <= bar.last.day_number()
  }

  zone = grid.view.zone
  change = Change.picking_up(appointment)
  match (appointment.when, area_at(grab, spot, grid)) {
    (:timed(span), :strip) => {
      // The pressed day stays under the pointer, or the bar's last if it has too few.
      days_in = (grab.pressed.day - day_at(zone, span.start)).clamp(0, days_in_strip(span) - 1)
      change.moved_to_day(spot.day - days_in)
    }
    (:all_day(dates), :strip) => {
      change.moved_to_day(dates.first.day_number() + spot.day - grab.pressed.day)
    }
    (:all_day(_), :grid) =>
      change.moved_to_time(moment_at(zone, rules.snapped(spot.wall)), rules.starting_length())
    (:timed(span), :grid) => {
      wanted =
        spot.wall - (grabbed_time(span, grab.pressed, grid.view) - wall_time_at(zone, span.start))
      sideways = sideways_days(grab.origin, spot, rules, grid)
      start = landing(span, :start, wanted, sideways, rules, zone)
      change.moved_to_time(start, rules.starting_length())
    }
  }
}

// A move is in the strip when the user has taken it above the grid. An opening can put it there
// too, which doesn't count.
pub fn area_at(grab: Grab, spot: Spot, grid: Grid) -> Area {
  if not spot.is_above_grid { return :grid }
  is_lifted = grab.last_opening is some(opening) and opening.has_lifted(spot, grid)
  if is_lifted { :grid } else { :strip }
}

// Returns the time that stays under the pointer. A tile can be drawn taller than its times, so the
// press may be a little outside them. If a fold has put it far outside, it holds their nearer end.
pub fn grabbed_time(span: Span, pressed: Spot, view: View) -> WallTime {
  zone = view.zone
  is_cut = day_at(zone, span.last_moment()) > pressed.day
  end = if is_cut { midnight(pressed.day + 1) } else { drawn_end(span, zone) }
  inside = max(wall_time_at(zone, span.start), min(pressed.wall, end))
  overhang = view.layout.duration_of(view.layout.min_tile_height)
  if (pressed.wall - inside).abs() <= overhang { pressed.wall } else { inside }
}
