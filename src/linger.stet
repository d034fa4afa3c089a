// Times how long the pointer stays in one place, such as a side of the view.

// The pointer has been in this place since this time, which is its arrival or the last wait's end.
pub data Linger<Place> { place: Place, since: Duration }

// Notes which place the pointer is in, if any, and returns that place if the wait is over. However
// late the call is, it ends one wait, so that a stalled caller doesn't skip weeks.
pub fn watch<Place: Equal + Copy + Owned>(
  edit linger: Linger<Place>?,
  place: Place?,
  now: Duration,
  delay: Duration,
) -> Place? {
  spec is_same_place = old linger is some(before) and place == some(before.place)
  spec is_due = old linger is some(before) and now >= before.since + delay

  claim result == if is_same_place and is_due { place } else { none }
  claim if is_same_place and not is_due {
    linger == old linger
  } else {
    linger?.place == place and if linger is some(after) { after.since == now }
  }

  if linger is some(current) and place == current.place {
    if now < current.since + delay { return none }
    linger = Linger { place: current.place, since: now }
    return place
  }

  linger = place.map(arrived => Linger { place: arrived, since: now })
  none
}
