import ./appointment { When }
import ./samples { at, booked, first_week, rect, slot, strip, timed, whole_days }
import ./span { Span }

fn tiles_of(whens: [When]) -> List<Tile> {
  lay_out(List.filled_by(whens.size, i => booked("{i}", whens[i])), Grid.new(first_week()))
}

test "overlapping appointments share their column, and others keep all of it" {
  tiles = tiles_of([
    timed("2027-03-01 10:00", "2027-03-01 11:00"),
    timed("2027-03-01 09:00", "2027-03-01 10:00"),
    timed("2027-03-01 09:00", "2027-03-01 12:00"),
    timed("2027-03-01 12:00", "2027-03-01 13:00"),
  ])

  expect tiles.sorted_by(tile => tile.id[..]).map(tile => tile.piece.rect)
    == [rect(50, 600, 50, 60), rect(50, 540, 50, 60), rect(0, 540, 50, 180), rect(0, 720, 100, 60)]
}

test "overlapping all-day appointments share the strip" {
  tiles = tiles_of([whole_days("2027-03-01", "2027-03-03"), whole_days("2027-03-03", "2027-03-03")])
  expect tiles.map(tile => tile.piece.rect) == [rect(0, -30, 300, 15), rect(200, -15, 100, 15)]
}

test "a cut at midnight isn't a handle" {
  tiles = tiles_of([timed("2027-03-01 22:00", "2027-03-02 06:00")])
  points = [slot(0, 22h + 5m), slot(0, 22h + 6m), slot(0, 24h - 1m), slot(1, 0h), slot(1, 6h - 6m)]
  expect points.filter_map(point => hit_at(tiles, point, 6)?.grip)
    == [:edge(:start), :body, :body, :body, :edge(:end)]
  expect hit_at(tiles, slot(1, 6h), 6) is none
}

test "a bar's handles are at its sides" {
  tiles = tiles_of([whole_days("2027-03-01", "2027-03-02")])
  points = [Point { x: 0, y: -1 }, strip(0), Point { x: 199, y: -30 }]
  expect points.filter_map(point => hit_at(tiles, point, 6)?.grip)
    == [:edge(:start), :body, :edge(:end)]
}

test "the smallest tile still has a body" {
  tiles = tiles_of([timed("2027-03-01 09:00", "2027-03-01 09:01")])
  expect hit_at(tiles, slot(0, 9h + 6m), 6) == Hit { id: "0", grip: :body }
}

test "where lanes share a pixel, the tile that's drawn last is grabbed" {
  tiles = tiles_of(List.filled(200, timed("2027-03-01 09:00", "2027-03-01 10:00")))
  expect hit_at(tiles, Point { x: 0, y: 570 }, 6)?.id == "1"
}

// A column has room for 100 lanes.
type Crowd = List<(u8, u8)> where it.size <= 100

test "no tile covers another" (crowd: Crowd) {
  tiles = tiles_of(crowd.map(((offset, length)) => {
    start = at("2027-03-01 00:00") + 10m * Int(offset)
    When.timed(Span { start, end: start + 5m * Int(length) })
  }))

  expect tiles.size >= crowd.size
  rects = tiles.map(tile => tile.piece.rect)
  for i, a in rects {
    expect rects[..i].all(b => {
      a.x >= b.x + b.width or b.x >= a.x + a.width or a.y >= b.y + b.height or b.y >= a.y + a.height
    })
  }
}

test "each tile is in the first lane that's free at its top" (crowd: Crowd) {
  tiles = tiles_of(crowd.map(((offset, length)) => {
    start = at("2027-03-01 00:00") + 4m * Int(offset)
    When.timed(Span { start, end: start + 1m * Int(length) })
  }))

  rects = tiles.map(tile => tile.piece.rect)
  for rect in rects {
    for x in 0..rect.x {
      expect rects.any(other => other.contains(Point { x, y: rect.y }))
    }
  }
}
