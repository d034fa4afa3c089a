import ./hours { Hours }
import ./samples { at, between, booked, first_week, new_york, rect, timed, view_of, whole_days }

const evenings = [ForbiddenHours { hours: Hours { from: 18h, to: 24h } }]

fn conflicts(change: Change, others: [Appointment] = []) -> List<Conflict> {
  conflicts_of(change, others, evenings, Grid.new(first_week()))
}

fn moved(appointment: Appointment, start: Str) -> Change {
  Change.picking_up(appointment).moved_to_time(at(start), 1h) else panic("in the calendar")
}

test "only the shared time is marked, and not that of a neighbor or of its own old place" {
  mine = booked("mine", timed("2027-03-01 09:00", "2027-03-01 11:00"))
  before = booked("before", timed("2027-03-01 09:00", "2027-03-01 10:00"))
  during = booked("during", timed("2027-03-01 11:30", "2027-03-01 13:00"))
  expect conflicts(moved(mine, "2027-03-01 10:00"), [mine, before, during]) == [
    Conflict {
      cause: :appointment("during"),
      span: between("2027-03-01 11:30", "2027-03-01 12:00"),
      marks: [rect(0, 690, 100, 30)],
    },
  ]
}

test "the mark of a short clash at the end stays on the ghost" {
  next = booked("next", timed("2027-03-01 09:55", "2027-03-01 11:00"))
  found = conflicts(Change.creating(timed("2027-03-01 09:00", "2027-03-01 10:00")), [next])
  expect found.map(conflict => conflict.marks) == [[rect(0, 588, 100, 12)]]
}

test "an appointment that isn't busy conflicts with nothing" {
  meeting = booked("meeting", timed("2027-03-01 09:00", "2027-03-01 10:00"))
  birthday = Appointment {
    id: "birthday",
    when: whole_days("2027-03-01", "2027-03-01"),
    is_busy: false,
  }

  expect conflicts(Change.picking_up(meeting), [birthday]) == []
  expect conflicts(Change.picking_up(birthday), [meeting]) == []
  expect conflicts(Change.picking_up(meeting), [Appointment { ..birthday, is_busy: true }]).size
    == 1
}

test "an all-day ghost is marked in the strip, and has no forbidden hours" {
  late = booked("late", timed("2027-03-02 23:00", "2027-03-03 00:00"))
  found = conflicts(Change.creating(whole_days("2027-03-01", "2027-03-04")), [late])
  expect found.map(conflict => conflict.marks) == [[rect(100, -30, 100, 30)]]
}

test "a mark in the strip is on the zone's day" {
  late = booked("late", timed("2027-03-02 22:00-05:00", "2027-03-02 23:00-05:00"))
  grid = Grid.new(view_of("2027-03-01", "2027-03-07", new_york()))
  found = conflicts_of(Change.creating(whole_days("2027-03-02", "2027-03-04")), [late], [], grid)
  expect found.map(conflict => conflict.marks) == [[rect(100, -30, 100, 30)]]
}

test "a conflict on another page is listed with no marks" {
  change = Change.creating(timed("2027-03-08 09:00", "2027-03-08 10:00"))
  found = conflicts(change, [booked("next week", change.when)])
  expect found.size == 1 and found[0].marks == []
}

test "forbidden hours count only where the appointment wasn't already" {
  late = booked("late", timed("2027-03-01 17:00", "2027-03-01 19:00"))
  expect conflicts(moved(late, "2027-03-01 16:30")) == []
  expect conflicts(moved(late, "2027-03-01 17:30")) == [
    Conflict {
      cause: :forbidden_hours,
      span: between("2027-03-01 19:00", "2027-03-01 19:30"),
      marks: [rect(0, 1140, 100, 30)],
    },
  ]

  expect conflicts(moved(late, "2027-03-02 17:00")).map(conflict => conflict.span)
    == [between("2027-03-02 18:00", "2027-03-02 19:00")]
}

test "a copy clashes with its original, unless that isn't busy or isn't listed" {
  mine = booked("mine", timed("2027-03-01 09:00", "2027-03-01 11:00"))
  expect conflicts(moved(mine, "2027-03-01 10:00").as_copy(), [mine]) == [
    Conflict {
      cause: :appointment("mine"),
      span: between("2027-03-01 10:00", "2027-03-01 11:00"),
      marks: [rect(0, 600, 100, 60)],
    },
  ]

  expect conflicts(moved(mine, "2027-03-01 11:00").as_copy(), [mine]) == []
  expect conflicts(moved(mine, "2027-03-01 10:00").as_copy(), []) == []

  free = Appointment { ..mine, is_busy: false }
  expect conflicts(moved(free, "2027-03-01 10:00").as_copy(), [free, booked("busy", mine.when)])
    == []
}

test "forbidden hours count for a copy even where its original is" {
  late = booked("late", timed("2027-03-01 17:00", "2027-03-01 19:00"))
  expect conflicts(moved(late, "2027-03-01 16:30").as_copy()) == [
    Conflict {
      cause: :forbidden_hours,
      span: between("2027-03-01 18:00", "2027-03-01 18:30"),
      marks: [rect(0, 1080, 100, 30)],
    },
  ]
}
