// A drag from an empty place, which draws a new appointment.

import zone { Zone }
import ../appointment { all_day }
import ../change { Change }
import ../days { moment_at }
import ../grid { Spot }
import ../hours { forbidden_parts }
import ../rules { Rules }
import ../span { Span }
import ../stretch { Edge }

pub fn create(pressed: Spot, spot: Spot, rules: Rules, zone: Zone) -> Change? {
  if pressed.is_above_grid {
    dates = try all_day(min(pressed.day, spot.day), max(pressed.day, spot.day))
    Change.creating(:all_day(dates))
  } else if pressed.is_in_fold {
    create_from_fold(pressed, spot, rules, zone)
  } else {
    create_from_slot(pressed, spot, rules, zone)
  }
}

// A press in a fold is at one end of it, and not in a slot. So it starts from the nearest line.
fn create_from_fold(pressed: Spot, spot: Spot, rules: Rules, zone: Zone) -> Change? {
  line = rules.snapped(pressed.wall)
  dragged: Edge = if spot.wall < line { :start } else { :end }
  seed = try seed_at(moment_at(zone, line), dragged, rules)
  grown(seed, dragged, spot, rules, zone)
}

fn create_from_slot(pressed: Spot, spot: Spot, rules: Rules, zone: Zone) -> Change? {
  top = rules.slot_start(pressed.wall)
  slot = Span.between(moment_at(zone, top), moment_at(zone, rules.slot_end(pressed.wall)))
  dragged: Edge = if spot.wall < top { :start } else { :end }
  seed = try (free_seed(slot, pressed, dragged, rules, zone) else seed_in(slot, dragged, rules))
  grown(seed, dragged, spot, rules, zone)
}

// A new timed appointment begins as a seed of the minimum length, which the pointer stretches.
fn grown(seed: Span, dragged: Edge, spot: Spot, rules: Rules, zone: Zone) -> Change? {
  target = moment_at(zone, rules.snapped(spot.wall))
  Change.creating(:timed(seed)).stretched_to_time(dragged, target, rules, zone)
}

// Returns the seed whose other edge is at this moment.
fn seed_at(moment: Moment, dragged: Edge, rules: Rules) -> Span? {
  start = if dragged == :start { moment - rules.min_length } else { moment }
  Span.lasting(start, rules.min_length)
}

// Returns the seed whose other edge is at that end of the span.
fn seed_in(span: Span, dragged: Edge, rules: Rules) -> Span? {
  seed_at(if dragged == :start { span.end } else { span.start }, dragged, rules)
}

// If a slot is partly forbidden, returns the seed in its free part around the press. Returns none
// if the pressed time is forbidden, or any of that seed would be.
fn free_seed(slot: Span, pressed: Spot, dragged: Edge, rules: Rules, zone: Zone) -> Span? {
  moment = moment_at(zone, pressed.wall)
  parts = forbidden_parts(slot, rules.forbidden, zone)
  if parts.is_empty() or parts.any(part => part.start <= moment < part.end) { return none }

  top = parts.last_where(part => part.end <= moment)?.end else slot.start
  bottom = parts.first_where(part => moment < part.start)?.start else slot.end
  seed = try seed_in(Span.between(top, bottom), dragged, rules)
  if forbidden_parts(seed, rules.forbidden, zone).is_empty() { seed } else { none }
}
