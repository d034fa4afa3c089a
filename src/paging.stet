// Works out which days another page has.

import time { Date }
import ./days { date_of, first_calendar_day, last_calendar_day }
import ./view { View }

pub type Side = left | right

// Returns the days that are some pages later, or none if any is outside the years 0 to 9999.
pub fn turned_days(view: View, pages: Int) -> List<Date>? {
  claim (result is not none) == has_page(view, pages)
  claim if result is some(days) { is_turned(view, pages, days) }

  var days = List<Date>()
  for date in view.days {
    days.push(try date_of(date.day_number() + pages * view.page_length))
  }

  days
}

// Returns how many pages away a day is, or none if no page shows it.
pub fn pages_to(view: View, day: Int) -> Int? {
  distances = view.days.map(date => day - date.day_number())
  nearest =
    try distances.filter(distance => distance % view.page_length == 0).min_by(each => each.abs())
  nearest / view.page_length
}

pub spec fn has_page(view: View, pages: Int) -> Bool {
  every date in view.days {
    first_calendar_day <= date.day_number() + pages * view.page_length <= last_calendar_day
  }
}

pub spec fn is_turned(view: View, pages: Int, days: [Date]) -> Bool {
  days.size == view.days.size and every i, date in view.days {
    days[i].day_number() == date.day_number() + pages * view.page_length
  }
}
