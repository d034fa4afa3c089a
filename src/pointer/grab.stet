// Works out the change that a pointer asks for, from where it was pressed and where it is now.
// Nothing in between matters but the folds that open, so dragging back undoes dragging away.

import zone { Zone }
import ../appointment { Appointment }
import ../change { Change }
import ../grid { Grid, Spot }
import ../rules { Rules }
import ../span { Span }
import ../stretch { edge_of, is_stretch_of, stops_at_forbidden }
import ../tiles { Grip, Hit }
import ./creating { create }
import ./moving { move_body }
import ./opening { Opening }
import ./stretching { stretch_edge }

pub type Held = empty_slot | appointment(Appointment, Grip)

pub fn Held.hit(self) -> Hit? {
  match self {
    :empty_slot => none
    :appointment(appointment, grip) => Hit { id: appointment.id, grip }
  }
}

pub fn Held.original(self) -> Appointment? {
  if self is :appointment(appointment, _) { appointment } else { none }
}

pub data Grab {
  held: Held,
  pressed: Spot,

  // Distance and direction are measured from here. It's the pressed spot, until a fold opens.
  origin: Spot,
  last_opening: Opening? = none,
}

pub fn Grab.new(take held: Held, pressed: Spot) -> Grab { Grab { held, pressed, origin: pressed } }

// Returns none if the change would run off the calendar.
pub fn Grab.change_at(self, spot: Spot, rules: Rules, grid: Grid) -> Change? {
  claim if result is some(change) { @held.allows(change, rules.min_length) }
  claim if result is some(change) { @held.stops_in_time(change, rules, grid.view.zone) }
  claim if result is some(change) { @goes_with_pointer(change, spot) }
  claim if result is some(change) { @keeps_bar_under_pointer(change, spot) }

  change = try match @held {
    :empty_slot => create(@pressed, spot, rules, grid.view.zone)
    :appointment(appointment, :body) => move_body(self, appointment, spot, rules, grid)
    :appointment(appointment, :edge(edge)) =>
      stretch_edge(appointment, edge, @origin, spot, rules, grid)
  }

  if @is_contrary(change, spot) { @put_back() } else { change }
}

// Returns the change that leaves the appointment as it was grabbed. A new one has none.
pub fn Grab.put_back(self) -> Change? { Change.picking_up(try @held.original()) }

// Says whether a change from an earlier spot has to be put back, now that the pointer is here.
pub fn Grab.is_at_odds(self, earlier: Change, spot: Spot) -> Bool {
  @is_contrary(earlier, spot) or @is_bar_on_other_days(earlier, spot)
}

// Says whether the change takes the dragged edge against the pointer, in the pressed day's column.
fn Grab.is_contrary(self, change: Change, spot: Spot) -> Bool {
  :appointment(appointment, grip) = @held else return false
  (:timed(before), :timed(after)) = (appointment.when, change.when) else return false
  edge = grip.dragged_edge()
  direction = (edge_of(after, edge) - edge_of(before, edge)).micros().sign()
  spot.day == @pressed.day and direction * (spot.y - @origin.y) < 0
}

fn Grab.is_bar_on_other_days(self, change: Change, spot: Spot) -> Bool {
  :appointment(appointment, :body) = @held else return false
  (:timed(_), :all_day(bar)) = (appointment.when, change.when) else return false
  spot.is_above_grid and not (bar.first.day_number() <= spot.day <= bar.last.day_number())
}

// The body is only moved, an edge is only stretched, and a new appointment is long enough.
pub spec fn Held.allows(self, change: Change, min_length: Duration) -> Bool {
  match self {
    :empty_slot => change.action == :create
      and if change.when is :timed(span) { span.end - span.start >= min_length }
    :appointment(appointment, grip) => change.original == some(appointment) and match grip {
      :body => change.action == :move
      :edge(edge) => is_stretch_of(appointment.when, change.when, edge, min_length)
    }
  }
}

// In the pressed day's column, pulling up never makes the dragged edge later, and pulling down
// never makes it earlier. A move drags the start.
pub spec fn Grab.goes_with_pointer(self, change: Change, spot: Spot) -> Bool {
  :appointment(appointment, grip) = @held else return true
  if spot.day == @pressed.day and appointment.when is :timed(span) and change.when is :timed(next) {
    (from, to) = if grip == :edge(:end) { (span.end, next.end) } else { (span.start, next.start) }
    (if spot.y < @origin.y { to <= from }) and (if spot.y > @origin.y { to >= from })
  }
}

// A timed appointment that's been moved into the strip covers the day that the pointer is on.
pub spec fn Grab.keeps_bar_under_pointer(self, change: Change, spot: Spot) -> Bool {
  :appointment(appointment, :body) = @held else return true
  if spot.is_above_grid and appointment.when is :timed(_) and change.when is :all_day(bar) {
    bar.first.day_number() <= spot.day <= bar.last.day_number()
  }
}

// An edge stops at forbidden hours. So does a new appointment, beyond the minimum length at one
// end.
pub spec fn Held.stops_in_time(self, change: Change, rules: Rules, zone: Zone) -> Bool {
  match self {
    :empty_slot => if change.when is :timed(span) {
      any seed: Span {
        seed.end - seed.start == rules.min_length
          and (seed.start == span.start or seed.end == span.end)
          and stops_at_forbidden(:timed(seed), change.when, rules.forbidden, zone)
      }
    }
    :appointment(_, :body) => true
    :appointment(appointment, :edge(_)) =>
      stops_at_forbidden(appointment.when, change.when, rules.forbidden, zone)
  }
}
