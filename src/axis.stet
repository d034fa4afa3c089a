// The vertical scale of a day, in which each run of folded hours shrinks to one thin band.

import ./hours { ClockTime, Hours }

// A size in pixels. The limit is more than any screen has, and keeps the arithmetic in range.
pub type Extent = Int where 1 <= it <= 100_000

// A run of hours that are all open or all folded. top is counted from the top of the grid.
pub data Band { from: ClockTime, to: ClockTime, is_folded: Bool, top: Int, height: Int }
  where from < to and height > 0

// The bands cover the day in order, with no gaps.
pub type Axis { pub readonly bands: List<Band>, pub readonly height: Int } where height > 0

// The folds may be in any order. Those that overlap or touch share a band. Opened hours have their
// full height, even if they're in a fold.
pub fn Axis.new(
  folds: [Hours],
  hour_height: Extent,
  fold_height: Extent,
  opened: [Hours] = [],
) -> Axis {
  var edges: List<ClockTime> = [24h]
  for hours in folds + opened { edges.extend([hours.from, hours.to]) }

  var bands = List<Band>(), from: ClockTime = 0s, top = 0
  for to in edges.sorted() {
    is_folded = is_folded_at(from, folds, opened)
    continues = to < 24h and is_folded_at(to, folds, opened) == is_folded
    if to <= from or continues { continue }

    height = if is_folded { fold_height } else { ((to - from) * hour_height).round_up(1h) / 1h }
    bands.push(Band { from, to, is_folded, top, height })
    from = to
    top += height
  }

  Axis { bands, height: top }
}

fn is_folded_at(time: ClockTime, folds: [Hours], opened: [Hours]) -> Bool {
  folds.any(fold => fold.includes(time)) and not opened.any(hours => hours.includes(time))
}

// Returns the first row of pixels that's at or after a time.
pub fn Axis.y_of(self, time: ClockTime) -> Int {
  band = @bands.first_where(band => time <= band.to) else panic("the bands cover the day")
  band.top + ((time - band.from) * band.height).micros().ceil_div((band.to - band.from).micros())
}

// Returns the time at the top of a row of pixels. A fold is too thin to aim in, so there it's the
// nearer end of the fold.
pub fn Axis.time_at(self, y: Int) -> Duration {
  require 0 <= y < @height

  band = @band_at(y)
  depth = y - band.top
  if not band.is_folded {
    return band.from + (band.to - band.from) * depth / band.height
  }

  if depth * 2 < band.height { band.from } else { band.to }
}

// Returns the folded hours that a row is in. A fold that crosses midnight has a band at each end of
// the day, and both give all of it.
pub fn Axis.fold_at(self, y: Int) -> Hours? {
  require 0 <= y < @height

  band = @band_at(y)
  if not band.is_folded { return none }
  (first, last) = (@band_at(0), @band_at(@height - 1))
  if first != last and first.is_folded and last.is_folded and (band == first or band == last) {
    return Hours { from: last.from, to: first.to }
  }

  Hours { from: band.from, to: band.to }
}

// Says whether a fold has any of the rows from first to last, which may run on into other days.
pub fn Axis.has_fold_in(self, first: Int, last: Int) -> Bool {
  @bands.filter(band => band.is_folded).any(band => {
    starts_inside = (first - band.top).floor_mod(@height) < band.height
    starts_inside or (band.top - first).floor_mod(@height) <= last - first
  })
}

pub fn Axis.band_at(self, y: Int) -> Band {
  require 0 <= y < @height

  @bands.last_where(band => band.top <= y) else panic("the first band is at the top")
}
