// What the caller shows: the days, the folded hours, and where they are on the screen.

import time { Date }
import zone { Zone }
import ./axis { Extent }
import ./hours { Hours }

// A position in pixels. The limit is that of a 32-bit number, and keeps the arithmetic in range.
pub type Coordinate = Int where -(1 << 31) <= it < 1 << 31

pub data Point { x: Coordinate, y: Coordinate }
pub data Rect { x: Int, y: Int, width: Int, height: Int }

pub fn Rect.contains(self, point: Point) -> Bool {
  @x <= point.x < @x + @width and @y <= point.y < @y + @height
}

// Positions and sizes in pixels. The all-day strip is at the top, and the grid is right below it.
pub data Layout {
  left: Coordinate = 0,
  top: Coordinate = 0,
  day_width: Extent = 120,
  strip_height: Extent = 24,
  hour_height: Extent = 48,
  fold_height: Extent = 12,

  // A short appointment is drawn this tall, so that it can be seen and grabbed.
  min_tile_height: Extent = 12,

  // A press this close to an appointment's edge stretches it.
  handle_size: Extent = 6,

  // A press is a click until the pointer has gone this far from it. A drag that's this far up or
  // down its own column is snapped.
  drag_distance: Extent = 4,

  // A drag that lingers this close to a side, or beyond it, turns the page.
  side_width: Extent = 16,
}

// Returns the time that this many pixels stand for, outside the folds.
internal fn Layout.duration_of(self, pixels: Int) -> Duration { 1h * pixels / @hour_height }

// A number of days. The limit is all of those in the years 0 to 9999.
pub type PageLength = Int where 1 <= it <= 3_652_425

pub data View {
  // One for each column, in order. They may skip days, such as a weekend.
  days: List<Date>,
  zone: Zone,
  folds: List<Hours> = [],
  layout: Layout = Layout {},

  // How far a turn of the page moves each day. A view of three days would set it to 3.
  page_length: PageLength = 7,
}

pub type ViewError = no_days | out_of_order(Date)

ViewError is Shown {
  fn text(self) -> Text {
    match self {
      :no_days => "the view has no days"
      :out_of_order(date) => "the view's day {date} isn't after the one before it"
    }
  }
}
