// Works out where one step by an arrow key takes an edge.

import zone { Zone }
import ./days { WallTime, midnight, wall_day, wall_time_at }
import ./grid { Grid }
import ./paging { Side }
import ./rules { Rules }
import ./span { Span }
import ./stretch { Edge, edge_of, target_at }
import ./view { View }

pub fn step_up(span: Span, edge: Edge, rules: Rules, grid: Grid) -> Moment {
  zone = grid.view.zone
  shown = wall_time_at(zone, edge_of(span, edge))

  // At a jump forward, what's above is above the time that the clocks were about to show.
  about_to_show = wall_time_at(zone, edge_of(span, edge) - 1us) + 1us
  step(span, edge, shown, line_above(min(shown, about_to_show), rules, grid), zone)
}

pub fn step_down(span: Span, edge: Edge, rules: Rules, grid: Grid) -> Moment {
  zone = grid.view.zone
  shown = wall_time_at(zone, edge_of(span, edge))
  step(span, edge, shown, line_below(shown, rules, grid), zone)
}

// Takes an edge from the time that it shows to another. A step onto a day that the clocks skip may
// lead nowhere, and then it steps in real time.
pub fn step(span: Span, edge: Edge, shown: WallTime, next: WallTime, zone: Zone) -> Moment {
  from = edge_of(span, edge)
  to = target_at(span, edge, next, zone)
  if to != from and (to > from) == (next > shown) { to } else { from + (next - shown) }
}

fn line_below(wall: WallTime, rules: Rules, grid: Grid) -> WallTime {
  line = rules.slot_end(wall)
  (_, fold_end) = fold_around(line, grid) else return line
  rules.slot_end(fold_end - 1us)
}

fn line_above(wall: WallTime, rules: Rules, grid: Grid) -> WallTime {
  line = rules.slot_start(wall - 1us)
  (fold_start, _) = fold_around(line, grid) else return line
  rules.slot_start(fold_start)
}

fn fold_around(wall: WallTime, grid: Grid) -> (WallTime, WallTime)? {
  day = midnight(wall_day(wall))
  fold =
    try grid.axis.bands.first_where(band => band.is_folded and band.from < wall - day < band.to)
  (day + fold.from, day + fold.to)
}

// Returns the day of the next column to that side, on this page or another.
pub fn next_day(day: Int, side: Side, view: View) -> Int {
  sign = if side == :left { -1 } else { 1 }
  gaps =
    view.days.map(date => (sign * (date.day_number() - day) - 1).floor_mod(view.page_length) + 1)
  day + sign * (gaps.min() else panic("a grid has days"))
}
