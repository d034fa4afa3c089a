import ./samples { at, between, forbidden_nights, new_york }

test "overnight hours are found from either side of midnight" {
  span = between("2027-03-01 05:00", "2027-03-02 01:00")
  expect forbidden_parts(span, [forbidden_nights], Zone.new_utc()) == [
    between("2027-03-01 05:00", "2027-03-01 06:00"),
    between("2027-03-01 22:00", "2027-03-02 01:00"),
  ]
}

test "a weekend and the nights around it are one part" {
  weekend = ForbiddenHours { hours: Hours { from: 0h, to: 24h }, weekdays: [:sunday, :saturday] }
  span = between("2027-03-05 12:00", "2027-03-08 12:00")
  expect forbidden_parts(span, [weekend, forbidden_nights], Zone.new_utc())
    == [between("2027-03-05 22:00", "2027-03-08 06:00")]
}

test "hours that only touch are one part, in whichever order they're given" {
  evenings = ForbiddenHours { hours: Hours { from: 18h, to: 22h } }
  span = between("2027-03-01 12:00", "2027-03-02 12:00")
  expect forbidden_parts(span, [forbidden_nights, evenings], Zone.new_utc())
    == [between("2027-03-01 18:00", "2027-03-02 06:00")]
}

test "forbidden hours follow the clock when it changes" {
  span = between("2027-03-13 12:00-05:00", "2027-03-14 12:00-04:00")
  expect forbidden_parts(span, [forbidden_nights], new_york())
    == [between("2027-03-13 22:00-05:00", "2027-03-14 06:00-04:00")]
}

type Hour = Int where 0 <= it <= 24
type HourOfFortnight = Int where 0 <= it <= 336

test "the parts agree with asking about each hour" (
  rules: List<(Hour, Hour, List<Weekday>)>,
  a: HourOfFortnight,
  b: HourOfFortnight,
) {
  monday = at(each("2027-03-01 00:00", "1969-12-22 00:00"))
  span = Span { start: monday + 1h * min(a, b), end: monday + 1h * max(a, b) }
  forbidden = rules.map(((from, to, weekdays)) => {
    ForbiddenHours { hours: Hours { from: 1h * from, to: 1h * to }, weekdays }
  })

  parts = forbidden_parts(span, forbidden, Zone.new_utc())
  for n in 0..336 {
    hour = n % 24
    today = Weekday.all[n / 24 % 7]
    yesterday = Weekday.all[(n / 24 + 6) % 7]
    is_forbidden = rules.any(((from, to, weekdays)) => {
      if from <= to { return weekdays.has(today) and from <= hour < to }
      (weekdays.has(today) and hour >= from) or (weekdays.has(yesterday) and hour < to)
    })

    moment = monday + 1h * n
    expect parts.any(part => part.start <= moment < part.end)
      == (is_forbidden and min(a, b) <= n < max(a, b))
  }
}
