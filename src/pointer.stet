// Works out the change that a pointer asks for, from where it was pressed and where it is now.
// Nothing in between matters but the folds that open, so dragging back undoes dragging away.

import zone { Zone }
import ./appointment { Appointment, all_day, days_in_strip }
import ./change { Change }
import ./days { WallTime, day_at, drawn_end, midnight, moment_at, wall_time_at }
import ./grid { Grid, Spot }
import ./hours { forbidden_parts }
import ./rules { Rules }
import ./span { Span }
import ./stretch { Edge, edge_day, edge_of, is_stretch_of, stops_at_forbidden, target_at }
import ./tiles { Grip, Hit }
import ./view { View }

pub type Held = empty_slot | appointment(Appointment, Grip)

pub fn Held.hit(self) -> Hit? {
  match self {
    :empty_slot => none
    :appointment(appointment, grip) => Hit { id: appointment.id, grip }
  }
}

pub fn Held.original(self) -> Appointment? {
  if self is :appointment(appointment, _) { appointment } else { none }
}

// Distance and direction are measured from origin. That's the pressed spot, until a fold opens.
pub data Grab {
  held: Held,
  pressed: Spot,
  origin: Spot,

  // If the drag was only sideways when a fold last opened, this is where it carries on.
  sideways_y: Int? = none,
}

pub fn Grab.new(take held: Held, pressed: Spot) -> Grab { Grab { held, pressed, origin: pressed } }

// If a move or stretch in the grid is only sideways, returns the whole days that it has gone down
// its column.
pub fn Grab.days_down(self, spot: Spot, rules: Rules, grid: Grid) -> Int? {
  :appointment(appointment, grip) = @held else return none
  if appointment.when is :all_day(_) or (grip == :body and @is_in_strip(spot, grid)) { return none }
  (try sideways_days(@origin, spot, rules, grid)) - (spot.day - @origin.day)
}

// A sideways move that has gone a day up may have been told to carry on above the grid. There it
// has to keep its times.
fn Grab.is_in_strip(self, spot: Spot, grid: Grid) -> Bool {
  carries_on = @sideways_y is some(y)
    and y < grid.top()
    and (spot.y - y).abs() < grid.view.layout.drag_distance
  spot.is_above_grid and not carries_on
}

// Returns the grab as if the press had been where this grid draws the time that's held. days_down
// is from the grid as it was.
pub fn Grab.redrawn(self, grid: Grid, days_down: Int?) -> Grab {
  :appointment(appointment, grip) = @held else return self
  :timed(span) = appointment.when else return self
  zone = grid.view.zone
  held_time = match grip {
    :body => grabbed_time(span, @pressed, grid.view)
    :edge(:start) => wall_time_at(zone, span.start)
    :edge(:end) => drawn_end(span, zone)
  }

  origin = grid.spot_of(@pressed.day, held_time)
  Grab { ..self, origin, sideways_y: days_down.map(days => origin.y + days * grid.axis.height) }
}

// Returns none if the change would run off the calendar.
pub fn Grab.change_at(self, spot: Spot, rules: Rules, grid: Grid) -> Change? {
  claim if result is some(change) { @held.allows(change, rules.min_length) }
  claim if result is some(change) { @held.stops_in_time(change, rules, grid.view.zone) }
  claim if result is some(change) { @goes_with_pointer(change, spot) }
  claim if result is some(change) { @keeps_bar_under_pointer(change, spot) }

  change = try match @held {
    :empty_slot => create(@pressed, spot, rules, grid.view.zone)
    :appointment(appointment, :body) => @move(appointment, spot, rules, grid)
    :appointment(appointment, :edge(edge)) => stretch(appointment, edge, @origin, spot, rules, grid)
  }

  @unless_at_odds(change, spot)
}

// Returns the change, unless it's at odds with the pointer. Then the appointment goes back to how
// it was grabbed.
pub fn Grab.unless_at_odds(self, take change: Change, spot: Spot) -> Change {
  :appointment(appointment, grip) = @held else return change
  :timed(before) = appointment.when else return change
  is_at_odds = match change.when {
    // In the pressed day's column, the dragged edge has gone against the pointer.
    :timed(after) => {
      edge = grip.dragged_edge()
      direction = (edge_of(after, edge) - edge_of(before, edge)).micros().sign()
      spot.day == @pressed.day and direction * (spot.y - @origin.y) < 0
    }

    // The bar has been left on other days, since it couldn't follow at an end of the calendar.
    :all_day(bar) =>
      spot.is_above_grid and not (bar.first.day_number() <= spot.day <= bar.last.day_number())
  }

  if is_at_odds { Change.picking_up(appointment) } else { change }
}

fn create(pressed: Spot, spot: Spot, rules: Rules, zone: Zone) -> Change? {
  if pressed.is_above_grid {
    dates = try all_day(min(pressed.day, spot.day), max(pressed.day, spot.day))
    Change.creating(:all_day(dates))
  } else if pressed.is_in_fold {
    create_from_fold(pressed, spot, rules, zone)
  } else {
    create_from_slot(pressed, spot, rules, zone)
  }
}

// A press in a fold is at one end of it, and not in a slot. So it starts from the nearest line.
fn create_from_fold(pressed: Spot, spot: Spot, rules: Rules, zone: Zone) -> Change? {
  line = rules.snapped(pressed.wall)
  dragged: Edge = if spot.wall < line { :start } else { :end }
  seed = try seed_at(moment_at(zone, line), dragged, rules)
  grown(seed, dragged, spot, rules, zone)
}

fn create_from_slot(pressed: Spot, spot: Spot, rules: Rules, zone: Zone) -> Change? {
  top = rules.slot_start(pressed.wall)
  slot = Span.between(moment_at(zone, top), moment_at(zone, rules.slot_end(pressed.wall)))
  dragged: Edge = if spot.wall < top { :start } else { :end }
  seed = try (free_seed(slot, pressed, dragged, rules, zone) else seed_in(slot, dragged, rules))
  grown(seed, dragged, spot, rules, zone)
}

// A new timed appointment begins as a seed of the minimum length, which the pointer stretches.
fn grown(seed: Span, dragged: Edge, spot: Spot, rules: Rules, zone: Zone) -> Change? {
  target = moment_at(zone, rules.snapped(spot.wall))
  Change.creating(:timed(seed)).stretched_to_time(dragged, target, rules, zone)
}

// Returns the seed whose other edge is at this moment.
fn seed_at(moment: Moment, dragged: Edge, rules: Rules) -> Span? {
  start = if dragged == :start { moment - rules.min_length } else { moment }
  Span.lasting(start, rules.min_length)
}

// Returns the seed whose other edge is at that end of the span.
fn seed_in(span: Span, dragged: Edge, rules: Rules) -> Span? {
  seed_at(if dragged == :start { span.end } else { span.start }, dragged, rules)
}

// If a slot is partly forbidden, returns the seed in its free part around the press. Returns none
// if the pressed time is forbidden, or any of that seed would be.
fn free_seed(slot: Span, pressed: Spot, dragged: Edge, rules: Rules, zone: Zone) -> Span? {
  moment = moment_at(zone, pressed.wall)
  parts = forbidden_parts(slot, rules.forbidden, zone)
  if parts.is_empty() or parts.any(part => part.start <= moment < part.end) { return none }

  top = parts.last_where(part => part.end <= moment)?.end else slot.start
  bottom = parts.first_where(part => moment < part.start)?.start else slot.end
  seed = try seed_in(Span.between(top, bottom), dragged, rules)
  if forbidden_parts(seed, rules.forbidden, zone).is_empty() { seed } else { none }
}

fn Grab.move(self, appointment: Appointment, spot: Spot, rules: Rules, grid: Grid) -> Change? {
  // A new bar covers the pointer's day by itself, and never has to be put back.
  claim if appointment.when is :timed(_) and result?.when is some(:all_day(bar)) {
    bar.first.day_number() <= spot.day <= bar.last.day_number()
  }

  zone = grid.view.zone
  change = Change.picking_up(appointment)
  match appointment.when {
    :timed(span) if @is_in_strip(spot, grid) => {
      // The pressed day stays under the pointer, or the bar's last if it has too few.
      days_in = (@pressed.day - day_at(zone, span.start)).clamp(0, days_in_strip(span) - 1)
      change.moved_to_day(spot.day - days_in)
    }
    :all_day(dates) if spot.is_above_grid => {
      change.moved_to_day(dates.first.day_number() + spot.day - @pressed.day)
    }
    :all_day(_) =>
      change.moved_to_time(moment_at(zone, rules.snapped(spot.wall)), rules.starting_length())
    :timed(span) => {
      wanted =
        spot.wall - (grabbed_time(span, @pressed, grid.view) - wall_time_at(zone, span.start))
      sideways = sideways_days(@origin, spot, rules, grid)
      start = landing(span, :start, wanted, sideways, rules, zone)
      change.moved_to_time(start, rules.starting_length())
    }
  }
}

// Returns the time that stays under the pointer. A tile can be drawn taller than its times, so the
// press may be a little outside them. If a fold has put it far outside, it holds their nearer end.
fn grabbed_time(span: Span, pressed: Spot, view: View) -> WallTime {
  zone = view.zone
  is_cut = day_at(zone, span.last_moment()) > pressed.day
  end = if is_cut { midnight(pressed.day + 1) } else { drawn_end(span, zone) }
  inside = max(wall_time_at(zone, span.start), min(pressed.wall, end))
  overhang = view.layout.duration_of(view.layout.min_tile_height)
  if (pressed.wall - inside).abs() <= overhang { pressed.wall } else { inside }
}

fn stretch(
  appointment: Appointment,
  edge: Edge,
  origin: Spot,
  spot: Spot,
  rules: Rules,
  grid: Grid,
) -> Change? {
  zone = grid.view.zone
  change = Change.picking_up(appointment)
  match appointment.when {
    :all_day(dates) => change.stretched_to_day(edge, edge_day(dates, edge) + spot.day - origin.day)
    :timed(span) => {
      sideways = sideways_days(origin, spot, rules, grid)
      target = landing(span, edge, spot.wall, sideways, rules, zone)
      change.stretched_to_time(edge, target, rules, zone)
    }
  }
}

// If a drag is only sideways, returns the days that it has gone, across the columns and along them.
fn sideways_days(origin: Spot, spot: Spot, rules: Rules, grid: Grid) -> Int? {
  if is_wobble(origin, spot, rules, grid) { return spot.day - origin.day }
  days = try whole_days_in(spot.wall - origin.wall, rules)

  // A short pull within the pressed day is how an odd time is taken to the line beside it.
  if days == 0 and is_pull_in_column(origin, spot, grid) { none } else { days }
}

// Says whether the pointer is too little above or below the origin for that to count. One pixel of
// a fold can be hours, so the slot's length doesn't matter there.
fn is_wobble(origin: Spot, spot: Spot, rules: Rules, grid: Grid) -> Bool {
  layout = grid.view.layout
  pixels = (spot.y - origin.y).abs()
  pixels < layout.drag_distance
    and (layout.duration_of(pixels) * 2 < rules.snap or grid.has_fold_between(origin, spot))
}

// Returns the nearest whole number of days, if that's less than half a slot away.
fn whole_days_in(travel: Duration, rules: Rules) -> Int? {
  nearest = (travel + 12h).round_down(24h)
  if (travel - nearest).abs() * 2 < rules.snap { nearest / 24h } else { none }
}

fn is_pull_in_column(origin: Spot, spot: Spot, grid: Grid) -> Bool {
  spot.day == origin.day and (spot.y - origin.y).abs() >= grid.view.layout.drag_distance
}

// Returns where a dragged edge lands, which is the line that's nearest to where it's wanted. But if
// it has only gone some days sideways, it keeps its time of day, so that 09:07 can stay 09:07.
fn landing(
  span: Span,
  edge: Edge,
  wanted: WallTime,
  sideways: Int?,
  rules: Rules,
  zone: Zone,
) -> Moment {
  wall = match sideways {
    some(days) => wall_time_at(zone, edge_of(span, edge)) + 24h * days
    none => rules.snapped(wanted)
  }

  target_at(span, edge, wall, zone)
}

// The body is only moved, an edge is only stretched, and a new appointment is long enough.
pub spec fn Held.allows(self, change: Change, min_length: Duration) -> Bool {
  match self {
    :empty_slot => change.action == :create
      and if change.when is :timed(span) { span.end - span.start >= min_length }
    :appointment(appointment, grip) => change.original == some(appointment) and match grip {
      :body => change.action == :move
      :edge(edge) => is_stretch_of(appointment.when, change.when, edge, min_length)
    }
  }
}

// In the pressed day's column, pulling up never makes the dragged edge later, and pulling down
// never makes it earlier. A move drags the start.
pub spec fn Grab.goes_with_pointer(self, change: Change, spot: Spot) -> Bool {
  :appointment(appointment, grip) = @held else return true
  if spot.day == @pressed.day and appointment.when is :timed(span) and change.when is :timed(next) {
    (from, to) = if grip == :edge(:end) { (span.end, next.end) } else { (span.start, next.start) }
    (if spot.y < @origin.y { to <= from }) and (if spot.y > @origin.y { to >= from })
  }
}

// A timed appointment that's been moved into the strip covers the day that the pointer is on.
pub spec fn Grab.keeps_bar_under_pointer(self, change: Change, spot: Spot) -> Bool {
  :appointment(appointment, :body) = @held else return true
  if spot.is_above_grid and appointment.when is :timed(_) and change.when is :all_day(bar) {
    bar.first.day_number() <= spot.day <= bar.last.day_number()
  }
}

// An edge stops at forbidden hours. So does a new appointment, beyond the minimum length at one
// end.
pub spec fn Held.stops_in_time(self, change: Change, rules: Rules, zone: Zone) -> Bool {
  match self {
    :empty_slot => if change.when is :timed(span) {
      any seed: Span {
        seed.end - seed.start == rules.min_length
          and (seed.start == span.start or seed.end == span.end)
          and stops_at_forbidden(:timed(seed), change.when, rules.forbidden, zone)
      }
    }
    :appointment(_, :body) => true
    :appointment(appointment, :edge(_)) =>
      stops_at_forbidden(appointment.when, change.when, rules.forbidden, zone)
  }
}
