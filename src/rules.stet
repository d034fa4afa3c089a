// What a drag may do, whatever the view looks like.

import ./days { WallTime }
import ./hours { ForbiddenHours }

pub type PositiveDuration = Duration where it > 0s

pub data Rules {
  // The length of a slot. Slots are counted from each midnight, so the last may be shorter.
  snap: PositiveDuration = 15m,

  // No stretch goes below this, and a new appointment begins with it.
  min_length: PositiveDuration = 15m,

  // For an appointment that enters the grid with no length of its own.
  default_length: PositiveDuration = 1h,

  forbidden: List<ForbiddenHours> = [],

  // How long the pointer stays at a side for each turn of the page.
  linger: PositiveDuration = 600ms,

  // How long the pointer stays in a fold before it opens. With none, the pointer opens nothing.
  fold_wait: PositiveDuration? = none,
}

// Returns the default length, unless that's below the minimum.
internal fn Rules.starting_length(self) -> Duration { max(@default_length, @min_length) }

internal fn Rules.slot_start(self, wall: WallTime) -> WallTime {
  day = wall.round_down(24h)
  day + (wall - day).round_down(@snap)
}

internal fn Rules.slot_end(self, wall: WallTime) -> WallTime {
  min(@slot_start(wall) + @snap, wall.round_down(24h) + 24h)
}

// Returns the nearest line between slots, or the later one in a tie.
internal fn Rules.snapped(self, wall: WallTime) -> WallTime {
  start = @slot_start(wall)
  end = @slot_end(wall)
  if wall - start < end - wall { start } else { end }
}
