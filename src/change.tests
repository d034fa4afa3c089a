import tzdata
import zone { Offset }
import ./hours { ForbiddenHours, Hours, Weekday }
import ./samples { at, booked, day, forbidden_lunch, new_york, timed, whole_days, zone_named }

fn holding(when: When) -> Change { Change.picking_up(booked("a", when)) }

test "a move keeps an odd length" {
  change = holding(timed("2027-03-01 09:07", "2027-03-01 09:59"))
  expect change.changes_nothing()
  expect change.moved_to_time(at("2027-03-02 23:30"), 1h)?.when
    == timed("2027-03-02 23:30", "2027-03-03 00:22")
}

test "the strip remembers a length, even from one drag to the next" {
  night = holding(timed("2027-03-01 22:00", "2027-03-02 06:10"))
  dropped = night.moved_to_day(day("2027-03-03"))?.when else panic("in the calendar")
  expect dropped == whole_days("2027-03-03", "2027-03-03", 8h + 10m)
  expect holding(dropped).moved_to_time(at("2027-03-04 08:00"), 1h)?.when
    == timed("2027-03-04 08:00", "2027-03-04 16:10")
}

test "a timed appointment gets a day in the strip for each 24 hours or part of them" {
  (end, last, length) = each(
    ("2027-03-01 09:00", "2027-03-01", 0h),
    ("2027-03-02 09:00", "2027-03-01", 24h),
    ("2027-03-02 10:00", "2027-03-02", 25h),
  )

  expect holding(timed("2027-03-01 09:00", end)).moved_to_day(day("2027-03-01"))?.when
    == whole_days("2027-03-01", last, length)
}

test "an all-day appointment gets the default length in the grid, and its days back in the strip" {
  trip = holding(whole_days("2027-03-01", "2027-03-03"))
  visiting = trip.moved_to_time(at("2027-03-04 08:00"), 1h) else panic("in the calendar")
  expect visiting.when == timed("2027-03-04 08:00", "2027-03-04 09:00")
  expect visiting.moved_to_day(day("2027-03-04"))?.when == whole_days("2027-03-04", "2027-03-06")
}

test "nothing is moved off the end of the calendar" {
  expect holding(whole_days("2027-03-01", "2027-03-02")).moved_to_day(day("9999-12-31")) is none
}

// Stretches an appointment within one day, and returns its times as "09:00-10:00".
fn stretch(from: Str, to: Str, edge: Edge, target: Str) -> Text {
  rules = Rules { min_length: 30m, forbidden: [forbidden_lunch] }
  change = holding(timed("2027-03-01 {from}", "2027-03-01 {to}"))
  result = change.stretched_to_time(edge, at("2027-03-01 {target}"), rules, Zone.new_utc())
  some(:timed(span)) = result?.when else panic("it's timed")
  "{zone.format("%R", span.start)}-{zone.format("%R", span.end)}"
}

test stretch {
  "09:00", "10:00", :end, "11:00"   => "09:00-11:00"
  "09:00", "10:00", :start, "08:00" => "08:00-10:00"

  // It stops at the minimum length, and doesn't flip over.
  "09:00", "10:00", :end, "07:00"   => "09:00-09:30"
  "09:00", "10:00", :start, "11:00" => "09:30-10:00"

  // It stops at lunch, even if the target is beyond it.
  "09:00", "10:00", :end, "15:00"   => "09:00-12:00"
  "14:00", "15:00", :start, "09:00" => "13:00-15:00"

  // One that's already too short can only grow.
  "09:00", "09:10", :end, "09:05"   => "09:00-09:10"
  "09:00", "09:10", :end, "09:15"   => "09:00-09:15"

  // An edge that's already in forbidden hours can only retreat, but one that's past them is free.
  "11:00", "12:30", :end, "14:00"   => "11:00-12:30"
  "11:00", "12:30", :end, "12:15"   => "11:00-12:15"
  "11:00", "13:00", :end, "14:00"   => "11:00-14:00"
  "12:00", "14:00", :start, "11:00" => "11:00-14:00"
}

test "an all-day stretch keeps at least one day, and the length that it remembers" {
  trip = holding(whole_days("2027-03-02", "2027-03-04", 2h))
  expect trip.stretched_to_day(:end, day("2027-03-06"))?.when
    == whole_days("2027-03-02", "2027-03-06", 2h)
  expect trip.stretched_to_day(:end, day("2027-03-01"))?.when
    == whole_days("2027-03-02", "2027-03-02", 2h)
  expect trip.stretched_to_day(:start, day("2027-03-06"))?.when
    == whole_days("2027-03-04", "2027-03-04", 2h)
}

test "a stretch stops at weekly hours even if the clocks skip their next occurrence" {
  weekly = ForbiddenHours { hours: Hours { from: 2h, to: 3h }, weekdays: [:sunday] }
  change = holding(timed("2027-03-07 03:00-05:00", "2027-03-07 04:00-05:00"))
  far = at("9000-01-01 00:00")
  expect change.stretched_to_time(:end, far, Rules { forbidden: [weekly] }, new_york())?.when
    == timed("2027-03-07 03:00-05:00", "2027-03-21 02:00-04:00")
}

test "or skip them for five weeks running" {
  winter = Offset { seconds: 0, name: "W" }
  summer = Offset { seconds: 3600, name: "S" }
  sundays = List.filled_by(5, week => at("2027-03-07 02:00") + 7 * 24h * week)
  zone = Zone.from_changes(winter, sundays.flat_map(jump => [(jump, summer), (jump + 72h, winter)]))

  weekly = ForbiddenHours { hours: Hours { from: 2h, to: 3h }, weekdays: [:sunday] }
  change = holding(timed("2027-03-01 09:00", "2027-03-01 10:00"))
  far = at("2027-05-01 00:00")
  expect change.stretched_to_time(:end, far, Rules { forbidden: [weekly] }, zone)?.when
    == timed("2027-03-01 09:00", "2027-04-11 02:00")
}

type Hour = Int where 0 <= it < 24

test "no stretch gets past weekly hours, in any zone and near any change of its clocks" (
  index: u16,
  days: u16,
  weekday: Weekday,
  hour: Hour,
  edge: Edge,
) {
  names = tzdata.names()
  zone = zone_named(names[Int(index) % names.size])
  earlier = at("1900-01-01 00:00") + 24h * Int(days)
  sign = if edge == :start { -1 } else { 1 }
  start = (zone.next_change(earlier) else earlier) - 24h * 6 * sign
  before = Span { start, end: start + 1h }
  hours = Hours { from: 1h * hour, to: 1h * hour + 15m }
  rules = Rules { forbidden: [ForbiddenHours { hours, weekdays: [weekday] }] }

  change = holding(:timed(before)).stretched_to_time(edge, start + 24h * 100 * sign, rules, zone)
  some(:timed(after)) = change?.when else panic("it's timed")
  expect after.length() < 21 * 24h
  expect forbidden_parts(after, rules.forbidden, zone)
    == forbidden_parts(before, rules.forbidden, zone)
}
