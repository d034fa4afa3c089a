// Appointments, and how they move between the timed grid and the all-day strip.

import time { Date }
import zone { Zone }
import ./days { date_of, start_of_day }
import ./span { Span }

pub type Length = Duration where it >= 0s

// Whole days, including the last. If the appointment was dragged here from the grid, timed_length
// is how long it was there. Save that too, so that a later drag back can restore it.
pub data AllDay { first: Date, last: Date, timed_length: Length? = none }
  where first.day_number() <= last.day_number()

pub type When = timed(Span) | all_day(AllDay)

// An appointment that isn't busy, such as a birthday, conflicts with no other.
pub data Appointment { id: Text, when: When, is_busy: Bool = true }

pub fn AllDay.day_count(self) -> Int { @last.day_number() - @first.day_number() + 1 }

// Returns the real time that it takes up.
pub fn When.span(self, zone: Zone) -> Span {
  match self {
    :timed(span) => span
    :all_day(dates) => Span {
      start: start_of_day(zone, dates.first.day_number()),
      end: start_of_day(zone, dates.last.day_number() + 1),
    }
  }
}

// Returns its length in the grid, or none if it's all-day and didn't come from there.
pub fn When.timed_length(self) -> Duration? {
  match self {
    :timed(span) => span.length()
    :all_day(dates) => dates.timed_length
  }
}

// Puts it in the grid. Returns none if it would end after the last Moment.
internal fn When.moved_to_time(self, start: Moment, default_length: Duration) -> When? {
  claim if result is some(moved) {
    moved is :timed(span)
      and span.start == start
      and span.end - span.start == (@timed_length() else default_length)
  }

  :timed(try Span.lasting(start, @timed_length() else default_length))
}

// A timed appointment gets a day for each 24 hours or part of them, so an overnight one gets just
// one.
internal fn days_in_strip(span: Span) -> Int { max(span.length().round_up(24h) / 24h, 1) }

// Puts it in the strip. Returns none if a day would be outside the years 0 to 9999.
internal fn When.moved_to_day(self, first: Int) -> When? {
  claim if result is some(moved) {
    moved is :all_day(_) and moved.timed_length() == @timed_length()
  }

  match self {
    :timed(span) => :all_day(try all_day(first, first + days_in_strip(span) - 1, span.length()))
    :all_day(dates) =>
      :all_day(try all_day(first, first + dates.day_count() - 1, dates.timed_length))
  }
}

pub fn all_day(first: Int, last: Int, timed_length: Length? = none) -> AllDay? {
  require first <= last

  AllDay { first: try date_of(first), last: try date_of(last), timed_length }
}
