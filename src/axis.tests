const night_and_lunch = [Hours { from: 12h, to: 13h }, Hours { from: 22h, to: 7h }]

test "folded hours take one band's height, however long they are" {
  axis = Axis.new(night_and_lunch, 60, 10)
  expect axis.height == 14 * 60 + 3 * 10
  expect [0h, 7h, 12h, 13h, 22h, 24h].map(time => axis.y_of(time)) == [0, 10, 310, 320, 860, 870]
}

test "a pointer in a fold gets its nearer end" {
  axis = Axis.new(night_and_lunch, 60, 10)
  expect [309, 310, 314, 315, 319, 321].map(y => axis.time_at(y))
    == [11h + 59m, 12h, 12h, 13h, 13h, 13h + 1m]
}

test "folds that overlap or touch share a band, and empty ones have none" {
  folds = [(5h, 7h), (0h, 3h), (9h, 9h), (2h, 5h)].map(((from, to)) => Hours { from, to })
  expect Axis.new(folds, 60, 10).bands.map(band => (band.from, band.to, band.is_folded))
    == [(0h, 7h, true), (7h, 24h, false)]
}

test "a whole day can be folded" {
  expect Axis.new([Hours { from: 0h, to: 24h }], 60, 10).height == 10
}

test "later times are never higher up" (
  folds: List<Hours>,
  hour_height: Extent,
  fold_height: Extent,
  a: ClockTime,
  b: ClockTime,
) {
  axis = Axis.new(folds, hour_height, fold_height)
  expect 0 == axis.y_of(0s) <= axis.y_of(min(a, b)) <= axis.y_of(max(a, b)) <= axis.y_of(24h)
  expect axis.y_of(24h) == axis.height
}

test "a row's time is drawn on that row" (folds: List<Hours>, hour_height: Extent, row: u32) {
  axis = Axis.new(folds, hour_height, 10)
  y = Int(row) % axis.height
  if not axis.band_at(y).is_folded { expect axis.y_of(axis.time_at(y)) == y }
}

test "opened hours are cut out of the folds" {
  axis = Axis.new([Hours { from: 20h, to: 8h }], 60, 10, [Hours { from: 22h, to: 7h }])
  expect axis.bands.filter(band => band.is_folded).map(band => (band.from, band.to))
    == [(7h, 8h), (20h, 22h)]
  expect axis.height == 21 * 60 + 2 * 10
}

test "with all of its folds opened, a day is as if it had none" (
  folds: List<Hours>,
  hour_height: Extent,
) {
  expect Axis.new(folds, hour_height, 10, folds) == Axis.new([], hour_height, 10)
}

test "a row gives its whole fold, even across midnight" {
  halves = [Hours { from: 0h, to: 7h }, Hours { from: 22h, to: 24h }, Hours { from: 12h, to: 13h }]
  axis = Axis.new(halves, 60, 10)
  expect axis.fold_at(each(0, 9, 860, 869)) == Hours { from: 22h, to: 7h }
  expect axis.fold_at(each(310, 319)) == Hours { from: 12h, to: 13h }
  expect axis.fold_at(each(10, 309, 320, 859)) is none
}

test "so it does if the fold only reaches midnight, or is the whole day" {
  (from, to, y) = each((0h, 7h, 0), (22h, 24h, 22 * 60), (0h, 24h, 0))
  expect Axis.new([Hours { from, to }], 60, 10).fold_at(y) == Hours { from, to }
}
