// Finds what a change would run into, and where to mark it.

import zone { Zone }
import ./appointment { Appointment, When }
import ./change { Change }
import ./days { day_at }
import ./grid { Grid }
import ./hours { ForbiddenHours, forbidden_parts }
import ./span { Span }
import ./view { Rect }

// A clash with another appointment names its id.
pub type Cause = appointment(Text) | forbidden_hours

// span is the time in dispute. The marks lie over the ghost, and there are none if that time is on
// another page.
pub data Conflict { cause: Cause, span: Span, marks: List<Rect> }

// Lists the forbidden hours first, and then the appointments in the caller's order.
pub fn conflicts_of(
  change: Change,
  appointments: [Appointment],
  forbidden: [ForbiddenHours],
  grid: Grid,
) -> List<Conflict> {
  zone = grid.view.zone
  var conflicts = trespasses(change, forbidden, zone).map(span => {
    Conflict { cause: :forbidden_hours, span, marks: marks(span, change.when, grid) }
  })

  if change.original is some(original) and not original.is_busy { return conflicts }

  taken = change.when.span(zone)
  for other in appointments {
    if not other.is_busy or change.original?.id == other.id { continue }
    span = taken.overlap(other.when.span(zone)) else continue
    conflicts.push(Conflict {
      cause: :appointment(other.id),
      span,
      marks: marks(span, change.when, grid),
    })
  }

  conflicts
}

// Returns the forbidden time that a change would newly take up. An appointment that's already in
// forbidden hours can thus be eased out of them. The strip has no hours, so none are forbidden
// there.
pub fn trespasses(change: Change, forbidden: [ForbiddenHours], zone: Zone) -> List<Span> {
  :timed(span) = change.when else return []
  some(:timed(before)) = change.original?.when else return forbidden_parts(span, forbidden, zone)
  span.without(before).flat_map(gained => forbidden_parts(gained, forbidden, zone))
}

fn marks(span: Span, ghost: When, grid: Grid) -> List<Rect> {
  if ghost is :timed(_) { return grid.pieces(:timed(span)).map(piece => piece.rect) }

  zone = grid.view.zone
  bar = grid.strip_piece(day_at(zone, span.start), day_at(zone, span.last_moment())) else return []
  [bar.rect]
}
