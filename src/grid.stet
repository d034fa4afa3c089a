// Converts points on a view to times, and times to rectangles.

import ./appointment { When }
import ./axis { Axis }
import ./days { WallTime, daily_pieces, day_at, drawn_end, midnight, start_of_day, wall_time_at }
import ./hours { ClockTime, Hours }
import ./paging { Side, turned_days }
import ./span { Span }
import ./view { Layout, Point, Rect, View, ViewError }

pub type Grid {
  pub readonly view: View,
  pub readonly opened: List<Hours>,  // These have their full height, whatever the view folds.
  pub readonly axis: Axis,
} where view.days.size > 0
  claim @axis == axis_of(@view.folds, @view.layout, @opened)

// What a point means. day is its column's day, while wall runs on into tomorrow below the grid,
// and back into yesterday above it.
pub data Spot { day: Int, wall: WallTime, y: Int, is_above_grid: Bool, is_in_fold: Bool }

// A height in a column, as a time of day and the whole days below the column's own. Unlike a y, it
// stays the same when a fold opens.
pub data Level { time: ClockTime, days_down: Int = 0 }

// A rectangle for part of an appointment. has_start and has_end say which of the appointment's own
// edges it has, as opposed to cuts at midnight or at the side of the page.
pub data Piece { rect: Rect, has_start: Bool, has_end: Bool }

pub fn Grid.new(take view: View, take opened: List<Hours> = []) -> Grid fails ViewError {
  claim fails == not has_days_in_order(old view)
  claim if succeeds {
    identical(result.view, old view) and result.opened == old opened
  }

  if view.days.is_empty() { fail :no_days }
  for i in 1..view.days.size {
    if not view.days[i].is_after(view.days[i - 1]) { fail :out_of_order(view.days[i]) }
  }

  Grid { axis: axis_of(view.folds, view.layout, opened), view, opened }
}

fn axis_of(folds: [Hours], layout: Layout, opened: [Hours]) -> Axis {
  Axis.new(folds, layout.hour_height, layout.fold_height, opened)
}

// The axis with every fold as the view gives it.
pub fn Grid.closed_axis(self) -> Axis { axis_of(@view.folds, @view.layout, []) }

pub fn Grid.open(edit self, hours: Hours) {
  @opened.push_unique(hours)
  @axis = axis_of(@view.folds, @view.layout, @opened)
}

pub fn Grid.close_folds(edit self) {
  if @opened.is_empty() { return }
  @opened = []
  @axis = axis_of(@view.folds, @view.layout, @opened)
}

// Hours may have been opened that the view doesn't fold, and those don't count.
pub fn Grid.has_open_fold(self) -> Bool { not @opened.is_empty() and @axis != @closed_axis() }

pub fn Grid.day_of(self, column: Int) -> Int { @view.days[column].day_number() }

// The strip and the grid together.
pub fn Grid.bounds(self) -> Rect {
  layout = @view.layout
  width = layout.day_width * @view.days.size
  Rect { x: layout.left, y: layout.top, width, height: layout.strip_height + @axis.height }
}

// Where the strip ends and the timed slots begin.
pub fn Grid.top(self) -> Int { @view.layout.top + @view.layout.strip_height }

// A point beyond a side belongs to the column at that side.
pub fn Grid.spot_at(self, point: Point) -> Spot {
  claim every column in 0..@view.days.size {
    if is_in_column(@view, point.x, column) { result.day == @view.days[column].day_number() }
  }

  claim result.y == point.y
  claim result.is_above_grid == (point.y < @view.layout.top + @view.layout.strip_height)

  layout = @view.layout
  column = (point.x - layout.left).floor_div(layout.day_width).clamp(0, @view.days.size - 1)
  @spot_on(@day_of(column), point.y)
}

// The day needn't be on this page.
pub fn Grid.spot_of(self, day: Int, level: Level) -> Spot { @spot_on(day, @y_of(level)) }

fn Grid.spot_on(self, day: Int, y: Int) -> Spot {
  depth = y - @top()
  row = depth.floor_mod(@axis.height)
  Spot {
    day,
    wall: midnight(day + depth.floor_div(@axis.height)) + @axis.time_at(row),
    y,
    is_above_grid: depth < 0,
    is_in_fold: @axis.band_at(row).is_folded,
  }
}

pub fn Grid.level_at(self, y: Int) -> Level {
  depth = y - @top()
  time = @axis.time_at(depth.floor_mod(@axis.height))
  Level { time, days_down: depth.floor_div(@axis.height) }
}

pub fn Grid.y_of(self, level: Level) -> Int {
  @top() + level.days_down * @axis.height + @axis.y_of(level.time)
}

// Returns where a day's column draws a time. Clocks that go back across midnight show a time before
// their day's, which is drawn at the top.
pub fn level_on(day: Int, wall: WallTime) -> Level {
  Level { time: (wall - midnight(day)).clamp(0s, 24h) }
}

// Tomorrow's folds are below the grid, and yesterday's are above it.
pub fn Grid.fold_at(self, point: Point) -> Hours? {
  @axis.fold_at((point.y - @top()).floor_mod(@axis.height))
}

// Says whether either spot's row, or any between them, is in a fold.
pub fn Grid.has_fold_between(self, a: Spot, b: Spot) -> Bool {
  @axis.has_fold_in(min(a.y, b.y) - @top(), max(a.y, b.y) - @top())
}

// The middle third is never a side, however narrow the view is.
pub fn Grid.side_at(self, point: Point) -> Side? {
  claim (result == :left) == is_at_side(@view, point, :left)
  claim (result == :right) == is_at_side(@view, point, :right)

  bounds = @bounds()
  margin = min(@view.layout.side_width, bounds.width / 3)
  if point.x < bounds.x + margin { return :left }
  if point.x >= bounds.x + bounds.width - margin { :right } else { none }
}

// Returns false, and stays on this page, if the other is outside the years 0 to 9999.
pub fn Grid.turn(edit self, pages: Int) -> Bool {
  days = turned_days(@view, pages) else return false
  @view.days = days
  true
}

// Returns the pieces that are on this page, from left to right.
pub fn Grid.pieces(self, when: When) -> List<Piece> {
  match when {
    :timed(span) => @timed_pieces(span)
    :all_day(dates) => {
      bar = @strip_piece(dates.first.day_number(), dates.last.day_number()) else return []
      [bar]
    }
  }
}

// Returns the bar across the visible days from first to last, if there are any.
pub fn Grid.strip_piece(self, first: Int, last: Int) -> Piece? {
  left = try @view.days.find_where(date => first <= date.day_number() <= last)
  right = try @view.days.find_last_where(date => date.day_number() <= last)
  layout = @view.layout
  width = (right - left + 1) * layout.day_width
  Piece {
    rect: Rect { x: @x_of(left), y: layout.top, width, height: layout.strip_height },
    has_start: @day_of(left) == first,
    has_end: @day_of(right) == last,
  }
}

fn Grid.timed_pieces(self, span: Span) -> List<Piece> {
  zone = @view.zone

  // Only the part on this page is cut up, since a span may last for years.
  start = max(span.start, start_of_day(zone, @day_of(0)))
  end = min(span.end, start_of_day(zone, @day_of(@view.days.size - 1) + 1))
  shown = Span.of(start, end) else return []
  if shown.length() == 0s and span.length() > 0s { return [] }

  daily_pieces(shown, zone).filter_map(part => {
    day = day_at(zone, part.start)
    column = try @view.days.find_where(date => date.day_number() == day)
    Piece {
      rect: @timed_rect(column, part),
      has_start: part.start == span.start,
      has_end: part.end == span.end,
    }
  })
}

fn Grid.timed_rect(self, column: Int, part: Span) -> Rect {
  zone = @view.zone
  day = @day_of(column)
  top = @row_of(day, wall_time_at(zone, part.start))
  bottom = @row_of(day, drawn_end(part, zone))
  height = max(bottom - top, min(@view.layout.min_tile_height, @axis.height))
  y = @top() + min(top, @axis.height - height)
  Rect { x: @x_of(column), y, width: @view.layout.day_width, height }
}

fn Grid.row_of(self, day: Int, wall: WallTime) -> Int { @axis.y_of(level_on(day, wall).time) }

fn Grid.x_of(self, column: Int) -> Int { @view.layout.left + column * @view.layout.day_width }

pub spec fn has_days_in_order(view: View) -> Bool {
  view.days.size > 0
    and every i in 1..view.days.size { view.days[i - 1].day_number() < view.days[i].day_number() }
}

// The first and last columns reach outward without end.
spec fn is_in_column(view: View, x: Int, column: Int) -> Bool {
  left = view.layout.left + column * view.layout.day_width
  (column == 0 or left <= x) and (column == view.days.size - 1 or x < left + view.layout.day_width)
}

// Says whether a point is beyond that edge of the view, or else within both side_width and a third
// of the view from it. The outermost pixel has a depth of 1.
pub spec fn is_at_side(view: View, point: Point, side: Side) -> Bool {
  width = view.layout.day_width * view.days.size
  x = point.x - view.layout.left
  depth = if side == :left { x + 1 } else { width - x }
  depth <= view.layout.side_width and 3 * depth <= width
}
