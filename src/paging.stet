// Decides when a lingering pointer turns the page, and which days the next page has.

import time { Date }
import ./days { date_of }
import ./view { View }

pub type Side = left | right

// The pointer has been at this side since this time, which is its arrival or the last turn.
pub data Linger { side: Side, since: Duration }

// Notes which side the pointer is at, if any, and returns the side to turn toward. However late the
// call is, it turns one page, so that a stalled caller doesn't skip weeks.
pub fn watch(edit linger: Linger?, side: Side?, now: Duration, delay: Duration) -> Side? {
  spec is_same_side = old linger is some(before) and side == some(before.side)
  spec is_due = old linger is some(before) and now >= before.since + delay

  claim result == if is_same_side and is_due { side } else { none }
  claim if is_same_side and not is_due {
    linger == old linger
  } else {
    linger?.side == side and if linger is some(after) { after.since == now }
  }

  if linger is some(current) and side == current.side {
    if now < current.since + delay { return none }
    linger = Linger { side: current.side, since: now }
    return side
  }

  linger = side.map(arrived => Linger { side: arrived, since: now })
  none
}

// Returns the days that are some pages later, or none if any is outside the years 0 to 9999.
pub fn turned_days(view: View, pages: Int) -> List<Date>? {
  claim (result is not none) == has_page(view, pages)
  claim if result is some(days) { is_turned(view, pages, days) }

  var days = List<Date>()
  for date in view.days {
    days.push(try date_of(date.day_number() + pages * view.page_length))
  }

  days
}

// Returns how many pages away a day is, or none if no page shows it.
pub fn pages_to(view: View, day: Int) -> Int? {
  distances = view.days.map(date => day - date.day_number())
  nearest =
    try distances.filter(distance => distance % view.page_length == 0).min_by(each => each.abs())
  nearest / view.page_length
}

// The limits are the numbers of 0000-01-01 and 9999-12-31.
pub spec fn has_page(view: View, pages: Int) -> Bool {
  every date in view.days {
    -719_528 <= date.day_number() + pages * view.page_length <= 2_932_896
  }
}

pub spec fn is_turned(view: View, pages: Int, days: [Date]) -> Bool {
  days.size == view.days.size and every i, date in view.days {
    days[i].day_number() == date.day_number() + pages * view.page_length
  }
}
