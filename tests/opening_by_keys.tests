// The key that opens every fold for the rest of a drag.
import weekdrag { Appointment, Event, Hours, Key, View, Week }
import ../src/samples { booked, date, lunch_fold, new_york, night_fold, timed, whole_days }
import ./driver { folded_week, keyed, on_monday, plain_week, play, point, previewed, proposal }
import ./driver { week_with }

fn early() -> Appointment { on_monday("07:00", "08:00") }

fn carried_with_folds_open(view: View = folded_week()) -> Week {
  var week = week_with([early()], view: view)
  week.pick_up("m")
  expect week.handle(:key(:open_folds), 0s) == :nothing
  week
}

test "up steps through the night by slots once it's open, and a drop closes it" {
  expect keyed(early().when, [:move(:up)], folded_week()) == on_monday("00:00", "01:00").when

  var week = carried_with_folds_open()
  expect week.bounds().height == 1176 and previewed(week) == early().when
  _ = play(edit week, [:key(:move(:up))])
  expect previewed(week) == on_monday("06:45", "07:45").when
  expect proposal(play(edit week, [:drop])) == on_monday("06:45", "07:45").when
  expect week.bounds().height == 768
}

test "leaving the strip still goes to the first slot that the view doesn't fold" {
  expect keyed(
    whole_days("2027-03-01", "2027-03-01"),
    [:open_folds, :toggle_all_day],
    folded_week(),
  ) == early().when
}

test "after the key, a timed appointment goes as it would with no folds" (
  folds: List<Hours>,
  keys: List<Key>,
) {
  expect keyed(early().when, [Key.open_folds] + keys, View { ..plain_week(), folds })
    == keyed(early().when, keys, plain_week())
}

test "the key turns no page, even if the appointment is on another" {
  far = booked("m", timed("2027-04-01 09:00", "2027-04-01 10:00"))
  var week = week_with([far], view: folded_week())
  week.pick_up("m")
  expect week.handle(:key(:open_folds), 0s) == :nothing
  expect week.view().days == folded_week().days
}

test "the key opens nothing unless a drag by keys is under way" {
  var week = week_with([early()], view: folded_week())
  for event in [Event.tick, :press(point(60, 60)), :move(point(180, 300))] {
    expect play(edit week, [event, :key(:open_folds)]) == :nothing
    expect week.bounds().height == 768
  }
}

test "folds stay open through a turn, a list, refused calls and a view that adds one" {
  var week = carried_with_folds_open()
  expect play(edit week, [:key(:move(:left))]) is :turned(_)
  week.set_appointments([early()])
  expect week.pick_up("nobody") fails :unknown_id(_)
  expect week.begin_new(date("9999-12-31"), 24h) fails :off_calendar
  expect week.set_view(View { days: [], zone: new_york() }) fails :no_days

  folds = [night_fold, lunch_fold]
  week.set_view(View { ..folded_week(), folds })
  expect week.bounds().height == 1176 and week.view().folds == folds
}

test "they close however the drag ends" {
  var week = carried_with_folds_open()
  match each(0..6) {
    0 => _ = play(edit week, [:drop])
    1 => _ = play(edit week, [:cancel])
    2 => week.set_appointments([on_monday("09:00", "12:00")])
    3 => week.set_view(View { ..folded_week(), zone: new_york() })
    4 => week.pick_up("m")
    else => week.begin_new(date("2027-03-02"), 9h)
  }

  expect week.bounds().height == 768
}

test "a press starts nothing if it closes a fold, and otherwise does" {
  has_folds = each(true, false)
  var week = carried_with_folds_open(if has_folds { folded_week() } else { plain_week() })
  expect play(edit week, [:press(point(300, 480))]) == :canceled
  expect play(edit week, [:release(point(300, 480))])
    == if has_folds { :nothing } else { :clicked(none) }
}
