// Folds that open under a pointer that stays in them.
import weekdrag { Event, ForbiddenHours, Hours, Layout, Rules, View, Week }
import ../src/samples { booked, date, lunch_fold, new_york, night_fold, timed, whole_days }
import ./driver { dragging, folded_week, move_to, nine_to_ten, on_monday, plain_week, play, point }
import ./driver { previewed, proposal, waiting }

// The start of 09:00 to 10:00 has been pulled up to 07:00, which was at y = 33 and is now at 360.
fn with_night_open() -> Week {
  var week = dragging([nine_to_ten()], point(60, 133), point(60, 33))
  expect week.handle(:tick, 600ms) == :opened(360)
  week
}

test "a shift can be drawn into tomorrow's fold, which closes at the release" {
  var week = dragging([], point(60, 757), point(60, 777))
  whole_night = timed("2027-03-01 22:00", "2027-03-02 07:00")
  expect previewed(week) == whole_night and week.wake_at() == 600ms
  expect week.handle(:tick, 599ms) == :nothing
  expect week.handle(:tick, 600ms) == :opened(1512)
  expect previewed(week) == whole_night and week.wake_at() is none
  expect week.bounds().height == 1176 and week.fold_rects().is_empty()
  expect proposal(week.handle(:release(point(60, 1464)), 700ms))
    == timed("2027-03-01 22:00", "2027-03-02 06:00")
  expect week.bounds().height == 768
}

test "with no wait set, the pointer opens nothing" {
  var week = dragging([], point(60, 757), point(60, 777), Rules {})
  expect week.wake_at() is none and week.handle(:tick, 600ms) == :nothing
  expect proposal(week.handle(:release(point(60, 777)), 700ms))
    == timed("2027-03-01 22:00", "2027-03-02 07:00")
}

test "nor does a release, however late" {
  var week = dragging([nine_to_ten()], point(60, 133), point(60, 33))
  expect proposal(week.handle(:release(point(60, 33)), 900ms)) == on_monday("07:00", "10:00").when
  expect week.bounds().height == 768
}

test "nor a press that hasn't moved" {
  var week = dragging([], point(60, 757), point(60, 760))
  expect week.wake_at() is none and week.handle(:tick, 600ms) == :nothing
}

test "yesterday's fold opens above the grid" {
  var week = dragging([nine_to_ten()], point(60, 133), point(60, 14))
  expect week.handle(:tick, 600ms) == :opened(-72)
  expect previewed(week) == timed("2027-02-28 22:00", "2027-03-01 10:00")
}

test "the wait goes on between a night's two bands, and a move is followed before it opens" {
  var week = dragging([nine_to_ten()], point(60, 156), point(60, 758))
  expect week.handle(:move(point(180, 33)), 600ms) == :opened(360)
  expect previewed(week) == timed("2027-03-02 06:30", "2027-03-02 07:30")
}

test "the wait stops outside the fold and at a side, and one fold opens alone" {
  view = View { ..plain_week(), folds: [night_fold, lunch_fold] }
  var week = dragging([nine_to_ten()], point(60, 156), point(180, 278), view: view)
  expect week.bounds().height == 732 and week.wake_at() == 600ms
  _ = week.handle(:move(point(300, 280)), 300ms)
  expect week.wake_at() == 600ms
  _ = week.handle(:move(point(300, 300)), 400ms)
  expect week.wake_at() is none
  _ = week.handle(:move(point(835, 280)), 500ms)
  expect week.wake_at() == 1100ms
  expect week.handle(:tick, 1000ms) == :nothing
  expect week.handle(:tick, 1100ms) is :turned(_)
  _ = week.handle(:move(point(300, 280)), 1200ms)
  expect week.wake_at() == 1700ms
  expect week.handle(:tick, 1700ms) == :opened(276)
  expect week.bounds().height == 768
  expect previewed(week) == timed("2027-03-10 11:30", "2027-03-10 12:30")
}

test "a bar opens a fold only once its ghost is timed" {
  bar = booked("m", whole_days("2027-03-01", "2027-03-01"))
  var stretching = dragging([bar], point(119, 10), point(180, 30))
  expect stretching.wake_at() is none and stretching.handle(:tick, 600ms) == :nothing

  var moving = dragging([bar], point(60, 10), point(180, 33))
  expect previewed(moving) == timed("2027-03-02 07:00", "2027-03-02 08:00")
  expect moving.handle(:tick, 600ms) == :opened(360)
}

test "open hours are drawn and hit as if they had never been folded" {
  booking = [nine_to_ten(), booked("call", timed("2027-03-01 05:00", "2027-03-01 06:30"))]
  var week = with_night_open()
  week.set_appointments(booking)
  _ = week.handle(:move(point(60, 120)), 700ms)

  plain = dragging(booking, point(60, 457), point(60, 120), view: plain_week())
  expect week.preview() == plain.preview() and week.preview()?.conflicts.size == 1
  expect week.tiles() == plain.tiles() and week.y_of(6h) == 312
  expect week.hit_at(point(60, 290))?.id == "call"
}

test "the night stays open through a turn, a view and a list" {
  var week = with_night_open()
  _ = week.handle(:move(point(835, 312)), 700ms)
  expect week.handle(:tick, 1300ms) is :turned(_)
  expect week.bounds().height == 1176
  week.set_view(folded_week())
  week.set_appointments([nine_to_ten()])
  expect week.bounds().height == 1176 and week.view().folds == [night_fold]
}

test "it closes however the drag ends" {
  var week = with_night_open()
  match each(0..4) {
    0 => _ = week.handle(:cancel, 700ms)
    1 => week.set_appointments([on_monday("09:00", "12:00")])
    2 => week.set_view(View { ..folded_week(), zone: new_york() })
    else => week.pick_up("m")
  }

  expect week.bounds().height == 768
}

test "a press that closes it cancels the drag and starts nothing" {
  var week = with_night_open()
  expect week.handle(:press(point(60, 480)), 700ms) == :canceled
  expect week.bounds().height == 768
  expect week.handle(:release(point(60, 480)), 700ms) == :nothing
}

test "a new view keeps its other hours folded, and each run of them has its own wait" {
  var week = with_night_open()
  week.set_view(View { ..plain_week(), folds: [Hours { from: 20h, to: 8h }] })
  expect week.fold_rects().map(fold => fold.y) == [360, 948]
  _ = week.handle(:move(point(60, 370)), 700ms)
  expect week.handle(:tick, 1200ms) == :opened(408)
  expect week.fold_rects().map(fold => fold.y) == [984]
}

test "a fold that a new view has taken from under the pointer doesn't open" {
  var week = dragging([nine_to_ten()], point(60, 133), point(60, 33))
  week.set_view(View { ..plain_week(), folds: [lunch_fold] })
  expect week.handle(:tick, 600ms) == :nothing and week.wake_at() is none
}

test "the change stays as it was near the old point or the new one, even for a release" {
  var week = with_night_open()
  near = each(point(61, 35), point(60, 357), point(57, 30), point(63, 363))
  expect proposal(week.handle(:release(near), 700ms)) == on_monday("07:00", "10:00").when
}

test "it follows the pointer again from the drag distance on" {
  (far, start) = each((point(60, 37), "00:15"), (point(64, 33), "00:15"), (point(60, 29), "00:00"))
  var week = with_night_open()
  expect proposal(week.handle(:release(far), 700ms)) == on_monday(start, "10:00").when
}

test "the pointer can go between the two points, but once it has left them they're like any other" {
  var week = with_night_open()
  _ = play(edit week, [:move(point(60, 360)), :move(point(60, 33))])
  expect previewed(week) == on_monday("07:00", "10:00").when
  _ = play(edit week, [:move(point(60, 100)), :move(point(60, 33))])
  expect previewed(week) == on_monday("00:15", "10:00").when
}

test "a fold that has shifted under the pointer has no wait until the pointer moves on" {
  // The rows 744 to 755 have the evening's band, and then this fold.
  view = View { ..plain_week(), folds: [night_fold, Hours { from: 15h, to: 15h + 30m }] }
  var week = dragging([], point(60, 200), point(60, 746), view: view)
  expect week.handle(:tick, 600ms) == :opened(1068)
  for event in [Event.tick, :move(point(60, 749))] {
    expect week.handle(event, 700ms) == :nothing and week.wake_at() is none
  }

  _ = week.handle(:move(point(60, 750)), 800ms)
  expect week.handle(:tick, 1300ms) == :opened(768)
}

test "a turn of the page takes the change along, though the pointer has hardly moved" {
  var week = dragging([nine_to_ten()], point(60, 156), point(823, 33))
  expect week.handle(:tick, 600ms) == :opened(360)
  _ = week.handle(:move(point(824, 360)), 700ms)
  expect week.handle(:tick, 1300ms) is :turned(_)
  expect previewed(week) == timed("2027-03-14 06:30", "2027-03-14 07:30")
}

test "a start is measured from where it's now drawn" {
  var week = with_night_open()
  expect proposal(week.handle(:release(point(60, 312)), 700ms)) == on_monday("06:00", "10:00").when
}

test "so is an end, which still stops at forbidden hours" {
  late = [ForbiddenHours { hours: Hours { from: 23h, to: 6h } }]
  (rules, end) = each((waiting, "23:30"), (Rules { ..waiting, forbidden: late }, "23:00"))
  var week = dragging([on_monday("20:00", "21:00")], point(60, 707), point(60, 758), rules)
  expect week.handle(:tick, 600ms) == :opened(1080)
  expect move_to(edit week, point(60, 1152), 700ms) == on_monday("20:00", end).when
  expect move_to(edit week, point(60, 1008), 700ms) == on_monday("20:00", "20:30").when
}

test "an end that was grabbed in the fold goes both ways once it's open" {
  early = on_monday("03:00", "04:00")
  var week = dragging([early], point(60, 40), point(60, 32))
  expect week.handle(:tick, 600ms) == :opened(360) and previewed(week) == early.when
  expect move_to(edit week, point(60, 264), 700ms) == on_monday("03:00", "05:00").when
  expect move_to(edit week, point(60, 192), 700ms) == on_monday("03:00", "03:30").when
}

test "a body that was grabbed in the fold keeps the same time under the pointer" {
  var week = dragging([on_monday("03:00", "04:00")], point(60, 35), point(180, 35))
  expect week.handle(:tick, 600ms) == :opened(216)
  expect previewed(week) == timed("2027-03-02 03:00", "2027-03-02 04:00")
  expect move_to(edit week, point(180, 264), 700ms) == timed("2027-03-02 04:00", "2027-03-02 05:00")
  expect move_to(edit week, point(180, 360), 700ms) == timed("2027-03-02 06:00", "2027-03-02 07:00")
}

test "an odd time is kept where it's now drawn, even after a second fold and a turn" {
  view = View { ..plain_week(), folds: [night_fold, lunch_fold] }
  odd = on_monday("14:07", "15:07")
  var week = dragging([odd], point(60, 360), point(60, 33), view: view)
  expect week.handle(:tick, 600ms) == :opened(360)
  _ = week.handle(:move(point(839, 602)), 700ms)
  expect week.handle(:tick, 1300ms) is :turned(_)
  _ = week.handle(:move(point(60, 602)), 1400ms)
  expect week.handle(:tick, 1900ms) == :opened(600)

  // The press was at 14:30.
  expect move_to(edit week, point(60, 720), 700ms) == timed("2027-03-08 14:07", "2027-03-08 15:07")
}

test "an end at a change of the clocks is measured from its tile's edge" {
  // The tile ends at 02:00 and y = 120, though the clocks then show 01:00.
  view = View { ..folded_week(), days: [date("2027-11-07")], zone: new_york() }
  first = booked("m", timed("2027-11-07 00:00-04:00", "2027-11-07 01:00-05:00"))
  var week = dragging([first], point(60, 35), point(60, 25), view: view)
  expect week.handle(:tick, 600ms) == :opened(24)
  expect move_to(edit week, point(60, 96), 700ms) == first.when
}

test "a new appointment keeps its pressed slot" {
  var week = dragging([], point(60, 140), point(60, 33))
  expect week.handle(:tick, 600ms) == :opened(360)
  expect move_to(edit week, point(60, 288), 700ms) == on_monday("05:30", "09:15").when
  expect move_to(edit week, point(60, 504), 700ms) == on_monday("09:00", "10:00").when
}

test "a fold opens at the furthest point, where each row is a day and the ghost is left behind" {
  layout = Layout { hour_height: 100_000, fold_height: 1 }
  view = View { ..plain_week(), layout, folds: [Hours { from: 0h, to: 24h }] }
  y = each((1 << 31) - 1, -(1 << 31))
  var week = dragging([], point(60, 24), point(180, 24), view: view)
  _ = week.handle(:move(point(180, y)), 200ms)
  expect week.handle(:tick, 600ms) == :opened(24 + (y - 24) * 2_400_000)
  expect previewed(week) == timed("2027-03-01 00:00", "2027-03-02 00:00")
}
