// Works out what each key does to an appointment that has been picked up.

import zone { Zone }
import ./aim { Aim }
import ./change { Change, has_length, is_as_long }
import ./days { day_at, days_later, midnight, moment_at }
import ./grid { Grid }
import ./paging { Side }
import ./rules { Rules }
import ./span { Span }
import ./steps { next_day, step_down, step_up }
import ./stretch { Edge, day_of_edge, edge_day, is_stretch_of, stops_at_forbidden }
import ./tiles { Grip }
import ./view { View }

// Up and down go by one slot, or over a fold. Left and right go by one column.
pub type Direction = up | down | left | right

pub type Key = move(Direction) | stretch(Edge, Direction) | toggle_all_day | open_folds

pub type Carry {
  pub readonly change: Change,

  // Where it was in the grid before it went to the strip.
  last_start: Moment? = none,

  // What it was in the strip before it went to the grid, unless it has been stretched since.
  last_bar: Change? = none,

  // What left or right meant, while the edge shows another time because the clocks skip that one.
  meant: Aim? = none,
}
  claim if @last_bar is some(bar) { is_visit(bar, @change) }

  // A bar that's only being moved is never forgotten.
  claim if @change.action is :move | :copy and @change.original?.when is some(:all_day(_)) {
    @change.when is :all_day(_) or @last_bar is not none
  }

pub fn Carry.new(take change: Change) -> Carry {
  require change.original is none or change.changes_nothing()

  Carry { change }
}

// Returns none if the key has nowhere to take the appointment. That's up or down in the strip, or
// off the calendar.
pub fn Carry.after(self, key: Key, rules: Rules, grid: Grid) -> Carry? {
  claim if result is some(next) { key.allows(self, next, rules, grid.view.zone) }
  claim if key == :open_folds {
    result is not none
  } else if result is some(next) {
    next.change.is_in_calendar(grid.view.zone)
  }

  next = try match key {
    :move(direction) => @stepped(:body, direction, rules, grid)
    :stretch(edge, direction) => @stepped(:edge(edge), direction, rules, grid)
    :toggle_all_day => @toggled(rules, grid)
    :open_folds => return Carry { ..self, meant: none }
  }

  if next.change.is_in_calendar(grid.view.zone) { next } else { none }
}

// Even a key that's ignored forgets the time that another kind of key meant.
pub fn Carry.ignoring(self, key: Key) -> Carry {
  claim result.change == @change

  meant = match key {
    :move(:left | :right) => @meant_for(:body)
    :stretch(edge, :left | :right) => @meant_for(:edge(edge))
    else => none
  }

  Carry { ..self, meant }
}

fn Carry.meant_for(self, grip: Grip) -> Aim? {
  if @meant?.grip == grip { @meant } else { none }
}

fn Carry.stepped(self, grip: Grip, direction: Direction, rules: Rules, grid: Grid) -> Carry? {
  edge = grip.dragged_edge()
  view = grid.view
  target: Target = match @change.when {
    :timed(span) => match direction {
      :up => :time(step_up(span, edge, rules, grid))
      :down => :time(step_down(span, edge, rules, grid))
      :left => return @aimed(span, grip, :left, rules, view)
      :right => return @aimed(span, grip, :right, rules, view)
    }
    :all_day(dates) => match direction {
      :up | :down => return none
      :left => :day(next_day(edge_day(dates, edge), :left, view))
      :right => :day(next_day(edge_day(dates, edge), :right, view))
    }
  }

  @taken_to(target, grip, rules, view.zone)
}

// Left or right in the grid is the only step that takes up a skipped time, or remembers one.
fn Carry.aimed(self, span: Span, grip: Grip, side: Side, rules: Rules, view: View) -> Carry? {
  proved require @change.when == :timed(span)

  zone = view.zone
  meant = @meant_for(grip)
  aim = (meant else Aim.at_edge(span, grip, zone)).next(side, view)
  var next = try @taken_to(:time(aim.target(span, zone)), grip, rules, zone)
  if aim.is_at_jump(next.change.when, zone) {
    next.meant = aim
  } else if next.change.when == @change.when {
    next.meant = meant
  }

  next
}

// Where a step takes an edge, in the grid or in the strip.
type Target = time(Moment) | day(Int)

fn Carry.taken_to(self, target: Target, grip: Grip, rules: Rules, zone: Zone) -> Carry? {
  proved require (target is :time(_)) == (@change.when is :timed(_))

  change = try match (grip, target) {
    (:body, :time(start)) => @change.moved_to_time(start, rules.starting_length())
    (:body, :day(first)) => @change.moved_to_day(first)
    (:edge(edge), :time(moment)) => @change.stretched_to_time(edge, moment, rules, zone)
    (:edge(edge), :day(day)) => @change.stretched_to_day(edge, day)
  }

  is_stretched = grip != :body and change.when != @change.when
  Carry { change, last_start: @last_start, last_bar: if is_stretched { none } else { @last_bar } }
}

// It comes back to the time of day that it left, or else to the first that the view doesn't fold.
fn Carry.toggled(self, rules: Rules, grid: Grid) -> Carry? {
  zone = grid.view.zone
  day = day_of_edge(@change.when, :start, zone)
  if @change.when is :timed(span) {
    return Carry { change: try (@last_bar else @change).moved_to_day(day), last_start: span.start }
  }

  start = match @last_start {
    some(last) => days_later(zone, last, day - day_at(zone, last))
    none => {
      opening = grid.closed_axis().bands.first_where(band => not band.is_folded)?.from else 0s
      moment_at(zone, rules.slot_end(midnight(day) + opening - 1us))
    }
  }

  Carry { change: try @change.moved_to_time(start, rules.starting_length()), last_bar: @change }
}

// What one press of a key may do to what's in hand.
spec fn Key.allows(self, carry: Carry, next: Carry, rules: Rules, zone: Zone) -> Bool {
  (before, after) = (carry.change, next.change)
  after.original == before.original and match self {
    :move(_) => after.action == before.action
      and is_as_long(before.when, after.when)
      and next.last_bar == carry.last_bar
      and next.last_start == carry.last_start
    :toggle_all_day => after.action == before.action
      and (after.when is :timed(_)) != (before.when is :timed(_))
      and keeps_length(carry, next)
      and if before.when is :timed(span) { next.last_start == span.start }
    :stretch(edge, _) => is_stretch_of(before.when, after.when, edge, rules.min_length)
      and stops_at_forbidden(before.when, after.when, rules.forbidden, zone)
      and next.last_bar == if after.when == before.when { carry.last_bar } else { none }
      and next.last_start == carry.last_start
    :open_folds =>
      after == before and next.last_bar == carry.last_bar and next.last_start == carry.last_start
  }
}

// A bar that has only visited the grid gets its days back, and doesn't keep the default length.
spec fn keeps_length(carry: Carry, next: Carry) -> Bool {
  after = next.change.when
  match carry.change.when {
    :timed(span) => match carry.last_bar {
      some(bar) => is_as_long(bar.when, after)
      none => has_length(after, span.end - span.start)
    }
    :all_day(dates) => next.last_bar == some(carry.change)
      and if dates.timed_length is some(length) { has_length(after, length) }
  }
}

// The change is this bar in the grid, with any length that the bar remembers.
spec fn is_visit(bar: Change, change: Change) -> Bool {
  change.action == bar.action
    and change.original == bar.original
    and change.when is :timed(_)
    and bar.when is :all_day(dates)
    and if dates.timed_length is some(length) { has_length(change.when, length) }
}
