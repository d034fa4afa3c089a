// What happens to a drag when the caller sets the appointments or the view in the middle of it.
import weekdrag { Appointment, DuplicateId, Event, View, Week }
import zone { Offset, Zone }
import ../src/samples { booked, date, new_york, timed, whole_days, zone_named }
import ./driver { dragged_to_tuesday, nine_to_ten, plain_week, play, point, proposal, week_with }

fn three_hours() -> Appointment { booked("m", timed("2027-03-01 09:00", "2027-03-01 12:00")) }

test "a drag ends when its appointment is edited, and a fresh one has the edit" {
  var week = dragged_to_tuesday()
  week.set_appointments([three_hours()])
  expect week.preview() is none
  expect week.handle(:release(point(180, 480)), 0s) == :nothing

  afresh: List<Event> = [:press(point(60, 480)), :move(point(180, 480)), :release(point(180, 480))]
  expect proposal(play(edit week, afresh)) == timed("2027-03-02 09:00", "2027-03-02 12:00")
}

test "so does a drag by keys" {
  var week = week_with([nine_to_ten()], view: plain_week())
  week.pick_up("m")
  week.set_appointments([three_hours()])
  expect week.handle(:key(:move(:right)), 0s) == :nothing
  expect week.handle(:drop, 0s) == :nothing
}

test "a drag goes on if its appointment is the same or missing, or the call is refused" {
  var week = dragged_to_tuesday()
  week.set_appointments([nine_to_ten()])
  week.set_appointments([])
  expect week.set_appointments([three_hours(), three_hours()]) fails DuplicateId { id: "m" }
  week.set_view(plain_week())
  expect week.set_view(View { days: [], zone: new_york() }) fails :no_days
  expect proposal(week.handle(:release(point(180, 480)), 0s))
    == timed("2027-03-02 09:00", "2027-03-02 10:00")
}

test "a drag ends when the view gets another zone" {
  var week = dragged_to_tuesday()
  week.set_view(View { ..plain_week(), zone: new_york() })
  expect week.preview() is none
  expect week.handle(:release(point(180, 480)), 0s) == :nothing
}

type Hold = pressed | dragged | lingering | carried | drawn | begun

type Listing = same | missing | longer | later | free | all_day

type Reload = list(Listing) | list_twice(Listing) | view(ZoneChoice) | view_of_no_days(ZoneChoice)

type ZoneChoice = utc | utc_from_tzdata | new_york | unnamed

fn holding(hold: Hold) -> Week {
  var week = week_with([nine_to_ten()], view: plain_week())
  press = Event.press(point(60, 480))
  match hold {
    :pressed => _ = play(edit week, [press])
    :dragged => _ = play(edit week, [press, :move(point(180, 480))])
    :lingering => _ = play(edit week, [press, :move(point(839, 480))])
    :carried => week.pick_up("m")
    :drawn => _ = play(edit week, [:press(point(300, 480)), :move(point(300, 600))])
    :begun => week.begin_new(date("2027-03-03"), 9h)
  }

  week
}

// Another appointment comes first, so that its place in the list can't stand in for an id.
fn list_of(listing: Listing) -> List<Appointment> {
  other = booked("other", timed("2027-03-05 09:00", "2027-03-05 10:00"))
  [
    other,
    match listing {
      :missing => return [other]
      :same => nine_to_ten()
      :longer => three_hours()
      :later => booked("m", timed("2028-03-01 09:00", "2028-03-01 10:00"))
      :free => Appointment { ..nine_to_ten(), is_busy: false }
      :all_day => booked("m", whole_days("2027-03-01", "2027-03-01", 1h))
    },
  ]
}

fn view_in(choice: ZoneChoice) -> View {
  View {
    ..plain_week(),
    zone: match choice {
      :utc => Zone.new_utc()
      :utc_from_tzdata => zone_named("UTC")
      :new_york => new_york()
      :unnamed => Zone.from_changes(Offset { seconds: 3600, name: "X" }, [])
    },
  }
}

test "a drag of any kind ends just when its appointment or zone changes" (reloads: List<Reload>) {
  hold = each(Hold.all)
  var week = holding(hold), untouched = holding(hold), has_ended = false
  for reload in reloads {
    match reload {
      :list(listing) => {
        week.set_appointments(list_of(listing))
        if listing is not :same | :missing and hold is not :drawn | :begun { has_ended = true }
      }
      :list_twice(listing) => expect week.set_appointments(
        list_of(listing) + list_of(listing)
      ) fails DuplicateId { .. }
      :view(choice) => {
        week.set_view(view_in(choice))
        if choice is :new_york | :unnamed { has_ended = true }
      }
      :view_of_no_days(choice) =>
        expect week.set_view(View { ..view_in(choice), days: [] }) fails :no_days
    }
  }

  events: List<Event> = [
    :tick,
    :move(point(420, 700)),
    :key(:move(:right)),
    :release(point(420, 700)),
    :drop,
  ]
  for event in events {
    if has_ended {
      expect week.preview() is none and week.wake_at() is none
      expect week.handle(event, 1s) == :nothing
    } else {
      expect week.preview()?.change == untouched.preview()?.change
      expect week.wake_at() == untouched.wake_at()
      expect week.handle(event, 1s) == untouched.handle(event, 1s)
    }
  }
}
