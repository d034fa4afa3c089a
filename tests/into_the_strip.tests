// Which days a timed appointment gets when the pointer takes it into the strip.
import ../src/samples { booked, timed, whole_days }
import ./driver { dragged, plain_week, play, point, proposal, week_with }

test "a conference that's pulled straight up from its last day keeps its days" {
  conference = booked("m", timed("2027-03-01 09:00", "2027-03-03 17:00"))
  var week = week_with([conference], view: plain_week())
  expect proposal(play(edit week, [:press(point(300, 480)), :release(point(300, 10))]))
    == whole_days("2027-03-01", "2027-03-03", 56h)

  expect play(edit week, [:press(point(180, 480)), :copy(true), :release(point(420, 10))])
      is :proposed(change)
    and change.action == :copy
    and change.when == whole_days("2027-03-03", "2027-03-05", 56h)
}

test "so does one that began on the page before" {
  long = timed("2027-02-22 09:00", "2027-03-05 17:00")
  expect dragged(long, point(540, 480), point(540, 10), plain_week())
    == whole_days("2027-02-22", "2027-03-05", 272h)
}

test "a bar with too few days for the pressed one has its last under the pointer" {
  one_night = timed("2027-03-01 22:00", "2027-03-02 06:00")
  expect dragged(one_night, point(180, 120), point(180, 10), plain_week())
    == whole_days("2027-03-02", "2027-03-02", 8h)

  two_nights = timed("2027-03-01 22:00", "2027-03-03 04:00")
  expect dragged(two_nights, point(300, 120), point(300, 10), plain_week())
    == whole_days("2027-03-02", "2027-03-03", 30h)
}
