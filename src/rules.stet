// What a drag may do, whatever the view looks like.

import ./hours { ForbiddenHours }

pub type PositiveDuration = Duration where it > 0s

pub data Rules {
  // No stretch goes below this, and a new appointment begins with it.
  min_length: PositiveDuration = 15m,

  // For an appointment that enters the grid with no length of its own.
  default_length: PositiveDuration = 1h,

  forbidden: List<ForbiddenHours> = [],
}

// Returns the default length, unless that's below the minimum.
internal fn Rules.starting_length(self) -> Duration { max(@default_length, @min_length) }
