// A drag by pointer as time passes: following the pointer, and waiting at a side or in a fold.

import ../change { Change }
import ../grid { Grid }
import ../hours { Hours }
import ../linger { Linger, watch }
import ../paging { Side }
import ../rules { Rules }
import ../view { Point }
import ./grab { Grab }
import ./opening { open_fold }

// A press that hasn't yet gone the drag distance.
pub data Press { point: Point, grab: Grab }

pub type Drag {
  pub readonly grab: Grab,
  pub readonly point: Point,
  pub readonly change: Change? = none,  // The latest one that was inside the calendar.

  // The waits to turn the page, and to open a fold.
  pub readonly side_linger: Linger<Side>? = none,
  pub readonly fold_linger: Linger<Hours>? = none,

  // An opening pauses the drag, so that its change stays as it was until the page turns or the
  // pointer moves on. Meanwhile this is where the pointer was when the fold opened.
  pub readonly paused_at: Point? = none,

  // A press that happens to be near a side doesn't ask for a new page. So this holds that side
  // until the pointer has left it, or left the view.
  pub readonly pressed_side: Side?,
}
  // No wait runs at the side where the drag began.
  claim @pressed_side is none or @side_linger is none

  // Only an opening pauses a drag.
  claim if @paused_at is not none { @grab.last_opening is not none }

// Returns none if the point is so near that a release there would be a click.
pub fn Press.dragged_to(self, point: Point, grid: Grid) -> Drag? {
  distance = max((point.x - @point.x).abs(), (point.y - @point.y).abs())
  if distance < grid.view.layout.drag_distance { return none }
  Drag { grab: @grab, point, pressed_side: grid.side_at(@point) }
}

pub fn Drag.follow(edit self, point: Point, rules: Rules, grid: Grid) {
  @point = point
  if @stays_paused(grid.view.layout.drag_distance) { return }

  @paused_at = none
  spot = grid.spot_at(point)
  change = @grab.change_at(spot, rules, grid)
  if change?.is_in_calendar(grid.view.zone) == true {
    @change = change
  } else if @change is some(last) and @grab.is_at_odds(last, spot) {
    // The pointer has left the calendar, and the last change can't stay in hand either.
    @change = @grab.put_back()
  }
}

// A caller who scrolls has put the pointer at the opening's y, and one who doesn't hasn't moved it.
fn Drag.stays_paused(self, distance: Int) -> Bool {
  paused_at = @paused_at else return false
  opening = @grab.last_opening else panic("a pause follows an opening")
  (@point.x - paused_at.x).abs() < distance
    and min((@point.y - paused_at.y).abs(), (@point.y - opening.y).abs()) < distance
}

pub fn Drag.wake_at(self, rules: Rules) -> Duration? {
  if @side_linger is some(linger) { return linger.since + rules.linger }
  (try @fold_linger).since + (try rules.fold_wait)
}

// Runs the wait at a side, and says whether the page has turned.
pub fn Drag.turn_if_due(edit self, now: Duration, rules: Rules, edit grid: Grid) -> Bool {
  side = grid.side_at(@point)
  if side != @pressed_side or not grid.bounds().contains(@point) { @pressed_side = none }
  if @pressed_side is not none { return false }

  toward = watch(edit @side_linger, side, now, rules.linger) else return false
  if not grid.turn(if toward == :left { -1 } else { 1 }) { return false }
  @paused_at = none
  @follow(@point, rules, grid)
  true
}

// Runs the wait in a fold. If that opens, returns the y to report.
pub fn Drag.open_if_due(edit self, now: Duration, rules: Rules, edit grid: Grid) -> Int? {
  wait = try rules.fold_wait
  may_wait = @change?.when is some(:timed(_)) and @side_linger is none and @paused_at is none
  place = if may_wait { grid.fold_at(@point) } else { none }
  fold = try watch(edit @fold_linger, place, now, wait)
  y = open_fold(fold, edit @grab, grid.spot_at(@point), rules, edit grid)
  @fold_linger = none
  @paused_at = @point
  y
}
