// Works out what each key does to an appointment that has been picked up.

import zone { Zone }
import ./appointment { When }
import ./change { Change, has_length, is_as_long }
import ./days { WallTime, day_at, days_later, midnight, moment_at, wall_day, wall_time_at }
import ./grid { Grid }
import ./rules { Rules }
import ./span { Span }
import ./stretch { Edge, edge_day, edge_of, is_stretch_of, stops_at_forbidden, target_at }

// Up and down go by one slot, or over a fold. Left and right go by one column.
pub type Direction = up | down | left | right

pub type Key = move(Direction) | stretch(Edge, Direction) | toggle_all_day

pub type Carry {
  pub readonly change: Change,

  // Where it was in the grid before it went to the strip.
  last_start: Moment? = none,

  // What it was in the strip before it went to the grid, unless it has been stretched since.
  last_bar: Change? = none,
}
  claim if @last_bar is some(bar) { is_visit(bar, @change) }

  // A bar that's only being moved is never forgotten.
  claim if @change.action == :move and @change.original?.when is some(:all_day(_)) {
    @change.when is :all_day(_) or @last_bar is not none
  }

pub fn Carry.new(take change: Change) -> Carry {
  require change.original is none or change.changes_nothing()

  Carry { change }
}

// Returns none if the key means nothing here, or would run off the calendar.
pub fn Carry.after(self, key: Key, rules: Rules, grid: Grid) -> Carry? {
  claim if result is some(next) { key.allows(self, next, rules, grid.view.zone) }

  match key {
    :move(direction) => Carry { ..self, change: try move(@change, direction, rules, grid) }
    :stretch(edge, direction) => {
      change = try stretch(@change, edge, direction, rules, grid)
      if change.when == @change.when { self } else { Carry { change, last_start: @last_start } }
    }
    :toggle_all_day => @toggled(rules, grid)
  }
}

// Returns the day of the edge that a key acts on, which the page should show.
pub fn focus_day(when: When, key: Key, zone: Zone) -> Int {
  day_of_edge(when, if key is :stretch(edge, _) { edge } else { :start }, zone)
}

fn move(change: Change, direction: Direction, rules: Rules, grid: Grid) -> Change? {
  match change.when {
    :timed(span) => {
      start = step(span, :start, direction, rules, grid)
      change.moved_to_time(start, rules.starting_length())
    }
    :all_day(dates) => change.moved_to_day(try next_day(edge_day(dates, :start), direction, grid))
  }
}

fn stretch(change: Change, edge: Edge, direction: Direction, rules: Rules, grid: Grid) -> Change? {
  match change.when {
    :timed(span) => {
      target = step(span, edge, direction, rules, grid)
      change.stretched_to_time(edge, target, rules, grid.view.zone)
    }
    :all_day(dates) =>
      change.stretched_to_day(edge, try next_day(edge_day(dates, edge), direction, grid))
  }
}

// It comes back to the time of day that it left, or else to the first one that isn't folded.
fn Carry.toggled(self, rules: Rules, grid: Grid) -> Carry? {
  zone = grid.view.zone
  day = day_of_edge(@change.when, :start, zone)
  if @change.when is :timed(span) {
    return Carry { change: try (@last_bar else @change).moved_to_day(day), last_start: span.start }
  }

  start = match @last_start {
    some(last) => days_later(zone, last, day - day_at(zone, last))
    none => {
      opening = grid.axis.bands.first_where(band => not band.is_folded)?.from else 0s
      moment_at(zone, rules.slot_end(midnight(day) + opening - 1us))
    }
  }

  Carry { change: try @change.moved_to_time(start, rules.starting_length()), last_bar: @change }
}

fn day_of_edge(when: When, edge: Edge, zone: Zone) -> Int {
  match when {
    :timed(span) => day_at(zone, if edge == :start { span.start } else { span.last_moment() })
    :all_day(dates) => edge_day(dates, edge)
  }
}

// Returns the moment that's one step from an edge.
fn step(span: Span, edge: Edge, direction: Direction, rules: Rules, grid: Grid) -> Moment {
  zone = grid.view.zone
  from = edge_of(span, edge)
  day = day_of_edge(:timed(span), edge, zone)
  wall = wall_time_at(zone, from)
  next = match next_day(day, direction, grid) {
    some(column_day) => wall + 24h * (column_day - day)
    none => if direction == :up {
      // At a jump forward, what's above is above the time that the clocks were about to show.
      line_above(min(wall, wall_time_at(zone, from - 1us) + 1us), rules, grid)
    } else {
      line_below(wall, rules, grid)
    }
  }

  // A step onto a day that the clocks skip may lead nowhere. Then it steps in real time.
  to = target_at(span, edge, next, zone)
  if to != from and (to > from) == (next > wall) { to } else { from + (next - wall) }
}

fn line_below(wall: WallTime, rules: Rules, grid: Grid) -> WallTime {
  line = rules.slot_end(wall)
  (_, fold_end) = fold_around(line, grid) else return line
  rules.slot_end(fold_end - 1us)
}

fn line_above(wall: WallTime, rules: Rules, grid: Grid) -> WallTime {
  line = rules.slot_start(wall - 1us)
  (fold_start, _) = fold_around(line, grid) else return line
  rules.slot_start(fold_start)
}

fn fold_around(wall: WallTime, grid: Grid) -> (WallTime, WallTime)? {
  day = midnight(wall_day(wall))
  fold =
    try grid.axis.bands.first_where(band => band.is_folded and band.from < wall - day < band.to)
  (day + fold.from, day + fold.to)
}

// Returns the day of the next column to that side, on this page or another.
fn next_day(day: Int, direction: Direction, grid: Grid) -> Int? {
  sign = match direction {
    :left => -1
    :right => 1
    :up | :down => return none
  }

  view = grid.view
  gaps =
    view.days.map(date => (sign * (date.day_number() - day) - 1).floor_mod(view.page_length) + 1)
  day + sign * (gaps.min() else panic("a grid has days"))
}

// What one press of a key may do to what's in hand.
spec fn Key.allows(self, carry: Carry, next: Carry, rules: Rules, zone: Zone) -> Bool {
  (before, after) = (carry.change, next.change)
  after.original == before.original and match self {
    :move(_) => after.action == before.action
      and is_as_long(before.when, after.when)
      and next.last_bar == carry.last_bar
    :toggle_all_day => after.action == before.action
      and (after.when is :timed(_)) != (before.when is :timed(_))
      and keeps_length(carry, next)
    :stretch(edge, _) => is_stretch_of(before.when, after.when, edge, rules.min_length)
      and stops_at_forbidden(before.when, after.when, rules.forbidden, zone)
      and next.last_bar == if after.when == before.when { carry.last_bar } else { none }
  }
}

// A bar that has only visited the grid gets its days back, and doesn't keep the default length.
spec fn keeps_length(carry: Carry, next: Carry) -> Bool {
  after = next.change.when
  match carry.change.when {
    :timed(span) => match carry.last_bar {
      some(bar) => is_as_long(bar.when, after)
      none => has_length(after, span.end - span.start)
    }
    :all_day(dates) => next.last_bar == some(carry.change)
      and if dates.timed_length is some(length) { has_length(after, length) }
  }
}

// The change is this bar in the grid, with any length that the bar remembers.
spec fn is_visit(bar: Change, change: Change) -> Bool {
  change.action == bar.action
    and change.original == bar.original
    and change.when is :timed(_)
    and bar.when is :all_day(dates)
    and if dates.timed_length is some(length) { has_length(change.when, length) }
}
