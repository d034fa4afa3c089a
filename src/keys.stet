// Works out what each key does to an appointment that has been picked up.

import zone { Zone }
import ./appointment { When }
import ./change { Change, has_length, is_as_long }
import ./days { WallTime, day_at, days_later, midnight, moment_at, wall_day, wall_time_at }
import ./grid { Grid }
import ./rules { Rules }
import ./span { Span }
import ./stretch { Edge, edge_day, edge_of, is_stretch_of, stops_at_forbidden, target_at }
import ./tiles { Grip }

// Up and down go by one slot, or over a fold. Left and right go by one column.
pub type Direction = up | down | left | right

pub type Key = move(Direction) | stretch(Edge, Direction) | toggle_all_day | open_folds

// The column and the time on the clock that left or right takes an edge to.
data Aim { grip: Grip, day: Int, wall: WallTime }

pub type Carry {
  pub readonly change: Change,

  // Where it was in the grid before it went to the strip.
  last_start: Moment? = none,

  // What it was in the strip before it went to the grid, unless it has been stretched since.
  last_bar: Change? = none,

  // What left or right meant, while the edge shows another time because the clocks skip that one.
  meant: Aim? = none,
}
  claim if @last_bar is some(bar) { is_visit(bar, @change) }

  // A bar that's only being moved is never forgotten.
  claim if @change.action is :move | :copy and @change.original?.when is some(:all_day(_)) {
    @change.when is :all_day(_) or @last_bar is not none
  }

pub fn Carry.new(take change: Change) -> Carry {
  require change.original is none or change.changes_nothing()

  Carry { change }
}

// Returns none if the key means nothing to the appointment here, or would run off the calendar.
pub fn Carry.after(self, key: Key, rules: Rules, grid: Grid) -> Carry? {
  claim if result is some(next) { key.allows(self, next, rules, grid.view.zone) }

  aim = @aim(key, grid)
  next = match key {
    :move(direction) => Carry { ..self, change: try move(@change, direction, aim, rules, grid) }
    :stretch(edge, direction) => {
      change = try stretch(@change, edge, direction, aim, rules, grid)
      if change.when == @change.when { self } else { Carry { change, last_start: @last_start } }
    }
    :toggle_all_day => try @toggled(rules, grid)
    :open_folds => return none
  }

  if aim is some(aimed) and aimed.is_at_jump(next.change.when, grid.view.zone) {
    return Carry { ..next, meant: aimed }
  }

  if next.change.when == @change.when { @ignoring(key) } else { Carry { ..next, meant: none } }
}

// Even a key that does nothing forgets the time that another kind of key meant.
pub fn Carry.ignoring(self, key: Key) -> Carry {
  claim result.change == @change

  Carry { ..self, meant: @meant_for(key) }
}

// Returns the day of the edge that a key acts on, which the page should show.
pub fn focus_day(when: When, key: Key, zone: Zone) -> Int {
  day_of_edge(when, if key is :stretch(edge, _) { edge } else { :start }, zone)
}

// Returns what an arrow key takes hold of, and which way it goes.
fn Key.arrow(self) -> (Grip, Direction)? {
  match self {
    :move(direction) => (Grip.body, direction)
    :stretch(edge, direction) => (Grip.edge(edge), direction)
    :toggle_all_day | :open_folds => none
  }
}

// Only left or right of the same kind takes up the time that was meant.
fn Carry.meant_for(self, key: Key) -> Aim? {
  (grip, direction) = try key.arrow()
  if direction is :left | :right and @meant?.grip == grip { @meant } else { none }
}

// Returns none unless the key is left or right, in the grid.
fn Carry.aim(self, key: Key, grid: Grid) -> Aim? {
  :timed(span) = @change.when else return none
  (grip, direction) = try key.arrow()
  from = @meant_for(key) else Aim.at_edge(span, grip, grid.view.zone)
  day = try next_day(from.day, direction, grid)
  Aim { grip, day, wall: from.wall + 24h * (day - from.day) }
}

// An end is in the column of the day before only if it shows midnight. One at a jump over midnight
// shows a later time, and steps as that does on any other day.
fn Aim.at_edge(span: Span, grip: Grip, zone: Zone) -> Aim {
  edge = grip.dragged_edge()
  moment = edge_of(span, edge)
  wall = wall_time_at(zone, moment)
  day = if wall % 24h == 0s { day_of_edge(:timed(span), edge, zone) } else { day_at(zone, moment) }
  Aim { grip, day, wall }
}

// Says whether the edge got to its aim, and yet shows another time of day.
fn Aim.is_at_jump(self, when: When, zone: Zone) -> Bool {
  :timed(span) = when else return false
  reached = edge_of(span, @grip.dragged_edge())
  reached == moment_at(zone, @wall) and not @has_time_of_day(wall_time_at(zone, reached))
}

fn Aim.has_time_of_day(self, wall: WallTime) -> Bool { (@wall - wall) % 24h == 0s }

fn move(change: Change, direction: Direction, aim: Aim?, rules: Rules, grid: Grid) -> Change? {
  match change.when {
    :timed(span) => {
      start = step(span, :start, direction, aim, rules, grid)
      change.moved_to_time(start, rules.starting_length())
    }
    :all_day(dates) => change.moved_to_day(try next_day(edge_day(dates, :start), direction, grid))
  }
}

fn stretch(
  change: Change,
  edge: Edge,
  direction: Direction,
  aim: Aim?,
  rules: Rules,
  grid: Grid,
) -> Change? {
  match change.when {
    :timed(span) => {
      target = step(span, edge, direction, aim, rules, grid)
      change.stretched_to_time(edge, target, rules, grid.view.zone)
    }
    :all_day(dates) =>
      change.stretched_to_day(edge, try next_day(edge_day(dates, edge), direction, grid))
  }
}

// It comes back to the time of day that it left, or else to the first that the view doesn't fold.
fn Carry.toggled(self, rules: Rules, grid: Grid) -> Carry? {
  zone = grid.view.zone
  day = day_of_edge(@change.when, :start, zone)
  if @change.when is :timed(span) {
    return Carry { change: try (@last_bar else @change).moved_to_day(day), last_start: span.start }
  }

  start = match @last_start {
    some(last) => days_later(zone, last, day - day_at(zone, last))
    none => {
      opening = grid.closed_axis().bands.first_where(band => not band.is_folded)?.from else 0s
      moment_at(zone, rules.slot_end(midnight(day) + opening - 1us))
    }
  }

  Carry { change: try @change.moved_to_time(start, rules.starting_length()), last_bar: @change }
}

fn day_of_edge(when: When, edge: Edge, zone: Zone) -> Int {
  match when {
    :timed(span) => day_at(zone, if edge == :start { span.start } else { span.last_moment() })
    :all_day(dates) => edge_day(dates, edge)
  }
}

// Returns the moment that's one step from an edge.
fn step(
  span: Span,
  edge: Edge,
  direction: Direction,
  aim: Aim?,
  rules: Rules,
  grid: Grid,
) -> Moment {
  zone = grid.view.zone
  from = edge_of(span, edge)
  wall = wall_time_at(zone, from)
  next = match aim {
    some(aimed) => aimed.wall
    none => if direction == :up {
      // At a jump forward, what's above is above the time that the clocks were about to show.
      line_above(min(wall, wall_time_at(zone, from - 1us) + 1us), rules, grid)
    } else {
      line_below(wall, rules, grid)
    }
  }

  // An edge that's at a jump, and means another time of day, waits there until its aim is past it.
  to = target_at(span, edge, next, zone)
  if aim is some(aimed) and not aimed.has_time_of_day(wall) { return to }

  // Any other step onto a day that the clocks skip may lead nowhere. Then it steps in real time.
  if to != from and (to > from) == (next > wall) { to } else { from + (next - wall) }
}

fn line_below(wall: WallTime, rules: Rules, grid: Grid) -> WallTime {
  line = rules.slot_end(wall)
  (_, fold_end) = fold_around(line, grid) else return line
  rules.slot_end(fold_end - 1us)
}

fn line_above(wall: WallTime, rules: Rules, grid: Grid) -> WallTime {
  line = rules.slot_start(wall - 1us)
  (fold_start, _) = fold_around(line, grid) else return line
  rules.slot_start(fold_start)
}

fn fold_around(wall: WallTime, grid: Grid) -> (WallTime, WallTime)? {
  day = midnight(wall_day(wall))
  fold =
    try grid.axis.bands.first_where(band => band.is_folded and band.from < wall - day < band.to)
  (day + fold.from, day + fold.to)
}

// Returns the day of the next column to that side, on this page or another.
fn next_day(day: Int, direction: Direction, grid: Grid) -> Int? {
  sign = match direction {
    :left => -1
    :right => 1
    :up | :down => return none
  }

  view = grid.view
  gaps =
    view.days.map(date => (sign * (date.day_number() - day) - 1).floor_mod(view.page_length) + 1)
  day + sign * (gaps.min() else panic("a grid has days"))
}

// What one press of a key may do to what's in hand.
spec fn Key.allows(self, carry: Carry, next: Carry, rules: Rules, zone: Zone) -> Bool {
  (before, after) = (carry.change, next.change)
  after.original == before.original and match self {
    :move(_) => after.action == before.action
      and is_as_long(before.when, after.when)
      and next.last_bar == carry.last_bar
      and next.last_start == carry.last_start
    :toggle_all_day => after.action == before.action
      and (after.when is :timed(_)) != (before.when is :timed(_))
      and keeps_length(carry, next)
      and if before.when is :timed(span) { next.last_start == span.start }
    :stretch(edge, _) => is_stretch_of(before.when, after.when, edge, rules.min_length)
      and stops_at_forbidden(before.when, after.when, rules.forbidden, zone)
      and next.last_bar == if after.when == before.when { carry.last_bar } else { none }
      and next.last_start == carry.last_start
    :open_folds => false
  }
}

// A bar that has only visited the grid gets its days back, and doesn't keep the default length.
spec fn keeps_length(carry: Carry, next: Carry) -> Bool {
  after = next.change.when
  match carry.change.when {
    :timed(span) => match carry.last_bar {
      some(bar) => is_as_long(bar.when, after)
      none => has_length(after, span.end - span.start)
    }
    :all_day(dates) => next.last_bar == some(carry.change)
      and if dates.timed_length is some(length) { has_length(after, length) }
  }
}

// The change is this bar in the grid, with any length that the bar remembers.
spec fn is_visit(bar: Change, change: Change) -> Bool {
  change.action == bar.action
    and change.original == bar.original
    and change.when is :timed(_)
    and bar.when is :all_day(dates)
    and if dates.timed_length is some(length) { has_length(change.when, length) }
}
