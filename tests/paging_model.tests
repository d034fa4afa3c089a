// Plays generated drags against a plain model of when the page turns, written from NOTES.md.
import weekdrag { Event, Layout, Outcome, Point, Rules, View }
import ../src/samples { view_of }
import ./driver { week_with }

// The view runs from x = 200 to 500, and each side is 20 pixels wide. A side is given as the
// direction that it turns, or 0.
table Place        | x: Int | y: Int | side: Int | is_in_view: Bool {
  beyond_left      | 199    | 500    | -1        | false
  left             | 219    | 500    | -1        | true
  lower_left       | 219    | 900    | -1        | true
  below_left       | 219    | 1440   | -1        | false
  just_inside_left | 220    | 700    | 0         | true
  just_short_right | 479    | 700    | 0         | true
  right            | 480    | 500    | 1         | true
  lower_right      | 480    | 900    | 1         | true
  beyond_right     | 500    | 500    | 1         | false
}

fn Place.point(self) -> Point { Point { x: @x, y: @y } }

type Step = move(Place) | tick
type Tenths = Int where 0 <= it <= 12

test "the page turns just when a drag has lingered at a side" (
  pressed: Place,
  steps: List<(Step, Tenths)>,
) {
  linger = each(300ms, 900ms)
  page = view_of("2027-03-01", "2027-03-03")
  layout = Layout { ..page.layout, left: 200, side_width: 20 }
  var week = week_with([], Rules { linger }, View { ..page, layout, page_length: 3 })
  _ = week.handle(:press(pressed.point()), 0s)

  var place = pressed, is_dragging = false, has_left = pressed.side == 0
  var now = 0s, arrived: Duration? = none, pages = 0
  for (step, tenths) in steps {
    now += 100ms * tenths
    var event = Event.tick
    if step is :move(next) {
      event = :move(next.point())
      if next.side != place.side { arrived = none }
      if pressed.is_in_view and next != pressed { is_dragging = true }
      if next.side != pressed.side or not next.is_in_view { has_left = true }
      place = next
    }

    is_due = arrived is some(since) and now - since >= linger
    if is_due { pages += place.side }
    if is_dragging and has_left and place.side != 0 and (is_due or arrived is none) {
      arrived = now
    }

    days = page.days.filter_map(day => day.plus_days(3 * pages))
    expect week.handle(event, now) == if is_due { Outcome.turned(days) } else { :nothing }
    expect week.view().days == days
    expect week.wake_at() == arrived.map(since => since + linger)
  }

  // However the drag ends, the page stays where it is from then on.
  shown = week.view().days
  _ = week.handle(each(Event.release(place.point()), :drop, :cancel), now + 1h)
  expect week.handle(:tick, now + 2h) == :nothing
  expect week.view().days == shown and week.wake_at() is none
}
