import ./samples { at, booked, day, timed, whole_days }

fn holding(when: When) -> Change { Change.picking_up(booked("a", when)) }

test "a move keeps an odd length" {
  change = holding(timed("2027-03-01 09:07", "2027-03-01 09:59"))
  expect change.changes_nothing()
  expect change.moved_to_time(at("2027-03-02 23:30"), 1h)?.when
    == timed("2027-03-02 23:30", "2027-03-03 00:22")
}

test "the strip remembers a length, even from one drag to the next" {
  night = holding(timed("2027-03-01 22:00", "2027-03-02 06:10"))
  dropped = night.moved_to_day(day("2027-03-03"))?.when else panic("in the calendar")
  expect dropped == whole_days("2027-03-03", "2027-03-03", 8h + 10m)
  expect holding(dropped).moved_to_time(at("2027-03-04 08:00"), 1h)?.when
    == timed("2027-03-04 08:00", "2027-03-04 16:10")
}

test "a timed appointment gets a day in the strip for each 24 hours or part of them" {
  (end, last, length) = each(
    ("2027-03-01 09:00", "2027-03-01", 0h),
    ("2027-03-02 09:00", "2027-03-01", 24h),
    ("2027-03-02 10:00", "2027-03-02", 25h),
  )

  expect holding(timed("2027-03-01 09:00", end)).moved_to_day(day("2027-03-01"))?.when
    == whole_days("2027-03-01", last, length)
}

test "an all-day appointment gets the default length in the grid, and its days back in the strip" {
  trip = holding(whole_days("2027-03-01", "2027-03-03"))
  visiting = trip.moved_to_time(at("2027-03-04 08:00"), 1h) else panic("in the calendar")
  expect visiting.when == timed("2027-03-04 08:00", "2027-03-04 09:00")
  expect visiting.moved_to_day(day("2027-03-04"))?.when == whole_days("2027-03-04", "2027-03-06")
}

test "nothing is moved off the end of the calendar" {
  expect holding(whole_days("2027-03-01", "2027-03-02")).moved_to_day(day("9999-12-31")) is none
}
