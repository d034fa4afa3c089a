// Lays out the existing appointments, side by side where they overlap, and finds what a point
// grabs.

import ./appointment { Appointment }
import ./grid { Grid, Piece }
import ./stretch { Edge }
import ./view { Point, Rect }

// One piece of an existing appointment.
pub data Tile { id: Text, is_all_day: Bool, piece: Piece }

// Dragging the body moves an appointment, and dragging an edge stretches it.
pub type Grip = body | edge(Edge)

// A move goes by the start.
internal fn Grip.dragged_edge(self) -> Edge {
  if self is :edge(edge) { edge } else { :start }
}

pub data Hit { id: Text, grip: Grip }

// Tiles in the grid share their column's width, and those in the strip share its height.
pub fn lay_out(appointments: [Appointment], grid: Grid) -> List<Tile> {
  // The key is a column's x, or none for the strip.
  var groups = Map<Int?, List<Tile>>()
  for appointment in appointments {
    is_all_day = appointment.when is :all_day(_)
    for piece in grid.pieces(appointment.when) {
      key = if is_all_day { none } else { some(piece.rect.x) }
      groups.get_or_insert(key, []).push(Tile { id: appointment.id, is_all_day, piece })
    }
  }

  var tiles = List<Tile>()
  for group in take groups.values() { tiles.append(in_lanes(group)) }
  tiles
}

// Gives each tile the first lane that's free. A cluster is a run of tiles that overlap in a chain,
// and they all get the same share of the room.
fn in_lanes(take tiles: List<Tile>) -> List<Tile> {
  tiles.sort_by(tile => (tile.reach().0, -tile.reach().1))

  var next = 0
  while next < tiles.size {
    decreases tiles.size - next

    var cluster_end = tiles[next].reach().1, pool = Lanes {}
    var lanes: List<Int> = [pool.occupy(tiles[next].reach().0, cluster_end)]
    for tile in tiles[next + 1..] {
      (from, to) = tile.reach()
      if from >= cluster_end { break }

      lanes.push(pool.occupy(from, to))
      cluster_end = max(cluster_end, to)
    }

    for i, lane in lanes { tiles[next + i].narrow(lane, pool.count()) }
    next += lanes.size
  }

  tiles
}

// The lanes of one cluster. A busy one is kept as (where its tile ends, lane).
type Lanes { busy: Heap<(Int, Int)> = Heap(), free: Heap<Int> = Heap() }

fn Lanes.count(self) -> Int { @busy.size + @free.size }

// Returns the first lane that's free, or else a new one. Tiles have to come in order of `from`.
fn Lanes.occupy(edit self, from: Int, to: Int) -> Int {
  while @busy.peek() is some((end, freed)) and end <= from {
    @free.push(freed, is_less)
    @busy.pop(is_less)
  }

  lane = @free.pop(is_less) else @count()
  @busy.push((to, lane), is_less)
  lane
}

fn is_less<T: Ordered>(a: T, b: T) -> Bool { a < b }

// The pixels that a tile covers in the direction that its time runs.
fn Tile.reach(self) -> (Int, Int) {
  rect = @piece.rect
  if @is_all_day { (rect.x, rect.x + rect.width) } else { (rect.y, rect.y + rect.height) }
}

// With more lanes than pixels, each still gets one, and so some tiles cover others.
fn Tile.narrow(edit self, lane: Int, lane_count: Int) {
  rect = @piece.rect
  room = if @is_all_day { rect.height } else { rect.width }
  offset = room * lane / lane_count
  size = max(room * (lane + 1) / lane_count - offset, 1)
  @piece.rect = if @is_all_day {
    Rect { ..rect, y: rect.y + offset, height: size }
  } else {
    Rect { ..rect, x: rect.x + offset, width: size }
  }
}

// A later tile is drawn over an earlier one, so it's the one that's grabbed.
pub fn hit_at(tiles: [Tile], point: Point, handle_size: Int) -> Hit? {
  tile = try tiles.last_where(tile => tile.piece.rect.contains(point))
  Hit { id: tile.id, grip: tile.grip_at(point, handle_size) }
}

// A handle takes at most a third of a tile, so that even a small one can be moved.
fn Tile.grip_at(self, point: Point, handle_size: Int) -> Grip {
  (from, to) = @reach()
  position = if @is_all_day { point.x } else { point.y }
  handle = min(handle_size, (to - from) / 3)
  if @piece.has_start and position < from + handle { return :edge(:start) }
  if @piece.has_end and position >= to - handle { return :edge(:end) }
  :body
}
