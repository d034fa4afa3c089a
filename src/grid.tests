import ./hours { Hours }
import ./samples { date, day, first_week, lunch_fold, new_york, night_fold, rect, slot, strip }
import ./samples { timed, view_of, whole_days }
import ./view { Layout }

fn rects(view: View, when: When) -> List<Rect> {
  Grid.new(view).pieces(when).map(piece => piece.rect)
}

test "a view needs days, in order" {
  expect Grid.new(View { ..first_week(), days: [] }) fails :no_days
  twice = date("2027-03-01")
  expect Grid.new(View { ..first_week(), days: [twice, twice] }) fails :out_of_order(_)
}

test "below the grid is tomorrow, and above it is yesterday" {
  grid = Grid.new(first_week())
  tuesday = midnight(day("2027-03-02"))
  expect grid.spot_at(slot(1, 9h)).wall == tuesday + 9h
  expect grid.spot_at(slot(1, 26h)).wall == tuesday + 26h
  expect grid.spot_at(strip(1)).wall == tuesday - 15m
  expect grid.spot_at(strip(1)).is_above_grid and not grid.spot_at(slot(1, 0h)).is_above_grid
}

test "tomorrow's hours are folded like today's" {
  grid = Grid.new(View { ..first_week(), folds: [night_fold] })
  bottom = 10 + 15 * 60 + 10
  expect grid.spot_at(Point { x: 50, y: bottom + 10 + 60 }).wall == midnight(day("2027-03-02")) + 8h
}

test "beyond a side is the column at that side" {
  grid = Grid.new(first_week())
  expect grid.spot_at(slot(-3, 9h)).day == day("2027-03-01")
  expect grid.spot_at(slot(9, 9h)).day == day("2027-03-07")
}

test "columns are counted from the view's left edge" {
  left = each(60, 250, -130)
  grid = Grid.new(View { ..first_week(), layout: Layout { left, day_width: 100 } })
  days = [-1, 0, 99, 100, 599, 600, 700].map(x => grid.spot_at(Point { x: left + x, y: 99 }).day)
  expect days == [0, 0, 0, 1, 5, 6, 6].map(column => day("2027-03-01") + column)
}

// Each x is counted from the view's left edge.
fn sides(view: View, xs: [Int]) -> List<Side?> {
  xs.map(x => Grid.new(view).side_at(Point { x: view.layout.left + x, y: 99 }))
}

test "the sides are at the view's own edges" {
  layout = Layout { left: each(0, 60, -130), day_width: 100, side_width: 20 }
  expect sides(View { ..first_week(), layout }, [-1, 19, 20, 679, 680, 700])
    == [some(:left), some(:left), none, none, some(:right), some(:right)]
}

test "the middle third of a narrow view isn't a side" {
  layout = Layout { left: each(0, 60), day_width: 30, side_width: each(11, 500) }
  expect sides(View { ..view_of("2027-03-01", "2027-03-01"), layout }, [9, 10, 19, 20])
    == [some(:left), none, none, some(:right)]
}

test "an overnight span has a piece in each column" {
  expect Grid.new(first_week()).pieces(timed("2027-03-01 22:00", "2027-03-02 06:00")) == [
    Piece { rect: rect(0, 1320, 100, 120), has_start: true, has_end: false },
    Piece { rect: rect(100, 0, 100, 360), has_start: false, has_end: true },
  ]
}

test "only the visible days have pieces" {
  view = View { ..first_week(), days: [date("2027-03-05"), date("2027-03-08")] }
  expect rects(view, timed("2027-03-05 23:00", "2027-03-08 01:00"))
    == [rect(0, 1380, 100, 60), rect(100, 0, 100, 60)]
  expect rects(view, timed("2027-03-04 23:00", "2027-03-05 00:00")) == []
  expect rects(view, timed("2027-03-09 00:00", "2027-03-09 00:00")) == []
  expect rects(view, whole_days("2027-03-06", "2027-03-07")) == []
  expect Grid.new(view).pieces(whole_days("2027-03-01", "2027-03-08"))
    == [Piece { rect: rect(0, -30, 200, 30), has_start: false, has_end: true }]
}

test "a short or folded appointment is still tall enough to grab, and stays in the grid" {
  expect rects(first_week(), timed("2027-03-01 00:00", "2027-03-01 00:00")) == [rect(0, 0, 100, 12)]
  expect rects(first_week(), timed("2027-03-01 23:59", "2027-03-02 00:00"))
    == [rect(0, 1428, 100, 12)]
  folded = View { ..first_week(), folds: [Hours { from: 0h, to: 10h }] }
  expect rects(folded, timed("2027-03-01 03:00", "2027-03-01 04:00")) == [rect(0, 3, 100, 12)]
}

test "the caller chooses how tall that is" {
  view = View { ..first_week(), layout: Layout { ..first_week().layout, min_tile_height: 20 } }
  expect rects(view, timed("2027-03-01 09:00", "2027-03-01 09:01")) == [rect(0, 540, 100, 20)]
}

test "pieces are drawn by the clock when it changes" {
  spring = view_of("2027-03-14", "2027-03-14", new_york())
  expect rects(spring, timed("2027-03-14 01:00-05:00", "2027-03-14 03:00-04:00"))
    == [rect(0, 60, 100, 60)]
  expect rects(spring, timed("2027-03-14 01:00-05:00", "2027-03-14 04:00-04:00"))
    == [rect(0, 60, 100, 180)]
  autumn = view_of("2027-11-07", "2027-11-07", new_york())
  expect rects(autumn, timed("2027-11-07 01:00-04:00", "2027-11-07 01:00-05:00"))
    == [rect(0, 60, 100, 60)]
  expect rects(autumn, timed("2027-11-07 01:40-04:00", "2027-11-07 01:10-05:00"))
    == [rect(0, 100, 100, 12)]
}

test "a fold opens and closes, and the view keeps it all the while" {
  var grid = Grid.new(View { ..first_week(), folds: [night_fold, lunch_fold] })
  closed = grid.axis
  grid.open(night_fold)
  expect grid.axis == Grid.new(View { ..first_week(), folds: [lunch_fold] }).axis
  expect grid.has_open_fold() and grid.view.folds == [night_fold, lunch_fold]

  grid.close_folds()
  expect grid.axis == closed and not grid.has_open_fold()
}

test "opening hours that aren't folded opens no fold" {
  var grid = Grid.new(View { ..first_week(), folds: [night_fold] })
  grid.open(Hours { from: 7h, to: 22h })
  expect not grid.has_open_fold()
}
