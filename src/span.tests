import ./samples { at, between }

test "spans that only touch don't overlap" {
  morning = between("2027-03-01 09:00", "2027-03-01 12:00")
  expect morning.overlap(between("2027-03-01 12:00", "2027-03-01 13:00")) is none
  expect morning.overlap(between("2027-03-01 11:00", "2027-03-01 13:00"))
    == between("2027-03-01 11:00", "2027-03-01 12:00")
}

test "a span can be empty, but can't run backward or off the end of time" {
  start = at("2027-03-01 09:00")
  expect Span.lasting(start, 0s) == Span { start, end: start }
  expect Span.lasting(start, -1us) is none
  expect Span.lasting(start, 24h * 365 * 30_000) is none
}
