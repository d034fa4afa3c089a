// Finds what a change would run into, and where to mark it.

import zone { Zone }
import ./appointment { Appointment, When }
import ./change { Change }
import ./days { NearMoment, day_at, start_of_day }
import ./grid { Grid, Piece }
import ./hours { ForbiddenHours, forbidden_parts, is_forbidden }
import ./span { Span, covers }
import ./view { Rect }

// A clash with another appointment names its id.
pub type Cause = appointment(Text) | forbidden_hours

// span is the time in dispute. The marks lie over the ghost, and there are none if that time is on
// another page.
pub data Conflict { cause: Cause, span: Span, marks: List<Rect> }

// Lists the forbidden hours first, and then the appointments in the caller's order.
pub fn conflicts_of(
  change: Change,
  appointments: [Appointment],
  forbidden: [ForbiddenHours],
  grid: Grid,
) -> List<Conflict> {
  claim lists_clashes(result, change, appointments, grid.view.zone)
  claim lists_trespasses(result, change, forbidden, grid.view.zone)

  zone = grid.view.zone
  ghosts = grid.pieces(change.when)
  var conflicts = trespasses(change, forbidden, zone).map(span => {
    Conflict { cause: :forbidden_hours, span, marks: marks(span, change.when, ghosts, grid) }
  })

  if change.original is some(original) and not original.is_busy { return conflicts }

  taken = change.when.span(zone)
  replaced = change.replaced()
  for other in appointments {
    if not other.is_busy or replaced?.id == other.id { continue }
    span = taken.overlap(other.when.span(zone)) else continue
    conflicts.push(Conflict {
      cause: :appointment(other.id),
      span,
      marks: marks(span, change.when, ghosts, grid),
    })
  }

  conflicts
}

// Returns the forbidden time that a change would newly take up. An appointment that's already in
// forbidden hours can thus be eased out of them, but a copy was never in any. The strip has no
// hours, so none are forbidden there.
pub fn trespasses(change: Change, forbidden: [ForbiddenHours], zone: Zone) -> List<Span> {
  claim every part in result { part.start < part.end }
  claim every moment: Moment {
    if result.any(part => covers(part, moment)) { trespasses_at(moment, change, forbidden, zone) }
  }

  claim every moment: NearMoment {
    if trespasses_at(moment, change, forbidden, zone) { result.any(part => covers(part, moment)) }
  }

  :timed(span) = change.when else return []
  some(:timed(before)) = change.replaced()?.when else return forbidden_parts(span, forbidden, zone)
  span.without(before).flat_map(gained => forbidden_parts(gained, forbidden, zone))
}

fn marks(span: Span, when: When, ghosts: [Piece], grid: Grid) -> List<Rect> {
  if when is :timed(_) {
    return grid.pieces(:timed(span)).map(piece => on_ghost(piece.rect, ghosts))
  }

  zone = grid.view.zone
  bar = grid.strip_piece(day_at(zone, span.start), day_at(zone, span.last_moment())) else return []
  [bar.rect]
}

// A mark could stick out of its ghost, if it's taller than its times or in a repeated hour.
fn on_ghost(mark: Rect, ghosts: [Piece]) -> Rect {
  ghost = ghosts.first_where(each => each.rect.x == mark.x)?.rect else panic("its day has a ghost")
  height = min(mark.height, ghost.height)
  Rect { ..mark, y: mark.y.clamp(ghost.y, ghost.y + ghost.height - height), height }
}

// The moment is forbidden, and the change takes it up where the original didn't, or is a copy.
pub spec fn trespasses_at(
  moment: Moment,
  change: Change,
  forbidden: [ForbiddenHours],
  zone: Zone,
) -> Bool {
  change.when is :timed(span)
    and covers(span, moment)
    and (change.action == :copy
      or not (change.original?.when is some(:timed(before)) and covers(before, moment)))
    and is_forbidden(moment, forbidden, zone)
}

// The conflicts with forbidden hours cover just the time that the change trespasses on.
pub spec fn lists_trespasses(
  conflicts: [Conflict],
  change: Change,
  forbidden: [ForbiddenHours],
  zone: Zone,
) -> Bool {
  (every moment: Moment {
    if is_listed_as_forbidden(moment, conflicts) { trespasses_at(moment, change, forbidden, zone) }
  })
    and every moment: NearMoment {
      if trespasses_at(moment, change, forbidden, zone) {
        is_listed_as_forbidden(moment, conflicts)
      }
    }
}

spec fn is_listed_as_forbidden(moment: Moment, conflicts: [Conflict]) -> Bool {
  any conflict in conflicts {
    conflict.cause is :forbidden_hours and covers(conflict.span, moment)
  }
}

// Each appointment that the change clashes with has a conflict, and no other does.
pub spec fn lists_clashes(
  conflicts: [Conflict],
  change: Change,
  appointments: [Appointment],
  zone: Zone,
) -> Bool {
  (every other in appointments {
    if clashes(change, other, zone) {
      any conflict in conflicts { reports(conflict, change, other, zone) }
    }
  })
    and every conflict in conflicts {
      conflict.cause is :forbidden_hours or any other in appointments {
        clashes(change, other, zone) and reports(conflict, change, other, zone)
      }
    }
}

spec fn clashes(change: Change, other: Appointment, zone: Zone) -> Bool {
  (start, end) = shared_time(change.when, other.when, zone)
  start < end
    and other.is_busy
    and if change.original is some(mine) {
      mine.is_busy and (change.action == :copy or mine.id != other.id)
    }
}

spec fn reports(conflict: Conflict, change: Change, other: Appointment, zone: Zone) -> Bool {
  conflict.cause is :appointment(id)
    and id == other.id
    and (conflict.span.start, conflict.span.end) == shared_time(change.when, other.when, zone)
}

// They share no time unless the first moment is before the second.
spec fn shared_time(a: When, b: When, zone: Zone) -> (Moment, Moment) {
  (max(begins(a, zone), begins(b, zone)), min(ends(a, zone), ends(b, zone)))
}

spec fn begins(when: When, zone: Zone) -> Moment {
  match when {
    :timed(span) => span.start
    :all_day(dates) => start_of_day(zone, dates.first.day_number())
  }
}

spec fn ends(when: When, zone: Zone) -> Moment {
  match when {
    :timed(span) => span.end
    :all_day(dates) => start_of_day(zone, dates.last.day_number() + 1)
  }
}
