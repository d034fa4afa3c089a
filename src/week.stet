// The state of one week view, and the calls that the package offers on it.

part week_events
part week_claims/terms, week_claims/following, week_claims/dropping, week_claims/turning
part week_claims/opening, week_claims/carrying, week_claims/copying

import time { Date }
import ./appointment { Appointment }
import ./change { Change }
import ./conflicts { Conflict, conflicts_of, lists_clashes, lists_trespasses, trespasses }
import ./conflicts { trespasses_at }
import ./days { NearMoment, midnight, moment_at }
import ./gesture { Gesture }
import ./grid { Grid, Piece, has_days_in_order, is_at_side }
import ./hours { ClockTime, Hours }
import ./keys { Carry, Key }
import ./linger { Linger }
import ./paging { Side, has_page, is_turned, pages_to }
import ./pointer/drag { Drag, Press }
import ./pointer/grab { Grab, Held }
import ./rules { Rules }
import ./span { Span }
import ./stretch { day_of_edge }
import ./tiles { Hit, Tile, hit_at, lay_out }
import ./view { Point, Rect, View, ViewError }

pub type Event =
  | press(Point)
  | move(Point)
  | release(Point)
  | tick        // Send this at the time that wake_at gives, since a resting pointer has no events.
  | key(Key)    // It acts on what pick_up or begin_new has put in hand.
  | copy(Bool)  // Turns copying on or off, for the move or the press that's under way.
  | drop        // For the Enter key.
  | cancel      // For the Escape key, or a pointer that's been lost.

pub type Outcome =
  | nothing
  | turned(List<Date>)  // The view has these days now, and the drag goes on.
  | opened(Int)  // A fold has opened, and the drag carries on from this y.
  | clicked(Hit?)  // The pointer was released without a drag, on an appointment or an empty place.
  | proposed(Change)  // Save it and call set_appointments, or ignore it to turn it down.
  | forbidden(Change)  // It was dropped where it would take up forbidden hours.
  | canceled  // The drag was given up, or ended where it began.

// What to draw over the view during a drag.
pub data Preview { change: Change, ghosts: List<Piece>, conflicts: List<Conflict> }

pub data DuplicateId { id: Text }

DuplicateId is Shown {
  fn text(self) -> Text { "two appointments have the id {@id}" }
}

pub type PickUpError = unknown_id(Text) | off_calendar

PickUpError is Shown {
  fn text(self) -> Text {
    match self {
      :unknown_id(id) => "no appointment has the id {id}"
      :off_calendar => "the appointment would end after the year 9999"
    }
  }
}

pub type Week {
  grid: Grid,
  rules: Rules,
  appointments: List<Appointment>,
  gesture: Gesture,

  // The gesture still holds a move, which only becomes a copy as it's shown or dropped.
  is_copying: Bool = false,
}
  // Whatever came between the press and now, the change is one that the press allows.
  claim if @gesture is :dragging(drag) and drag.change is some(change) {
    drag.grab.held.allows(change, @rules.min_length)
  }

  // Each id is listed once, and what's in hand is never listed differently.
  claim not repeats_an_id(@appointments)
  claim not is_stale(held_in(@gesture), @appointments)

  // Only a move can copy.
  claim if @is_copying { holds_a_move(@gesture) }

  // Hours are only open during a drag.
  claim if @gesture is :idle | :pressed(_) { @grid.opened.is_empty() }

pub fn Week.new(take view: View, take rules: Rules = Rules {}) -> Week fails ViewError {
  claim fails == not has_days_in_order(old view)
  claim if succeeds {
    identical(result.view(), old view) and identical(result.rules, old rules)
  }

  Week { grid: Grid.new(view), rules, appointments: [], gesture: :idle }
}

pub fn Week.view(self) -> read View { @grid.view }

// A drag ends if the new zone has a different name. Otherwise it carries on, and follows the new
// view from its next move or key. The hours that it has opened stay open.
pub fn Week.set_view(edit self, take view: View) fails ViewError {
  claim fails == not has_days_in_order(old view)
  claim identical(@view(), if succeeds { old view } else { old @grid.view })

  spec has_new_zone = (old view).zone.name() != (old @grid).view.zone.name()

  claim identical(self, Week {
    ..old self,
    grid: @grid,
    gesture: if succeeds and has_new_zone { :idle } else { old @gesture },
    is_copying: old @is_copying and @gesture is not :idle,
  })

  claim @grid.opened == if @gesture is :idle { [] } else { old @grid.opened }

  grid = Grid.new(view, @grid.opened)
  is_same_zone = grid.view.zone.name() == @view().zone.name()
  @grid = grid
  if not is_same_zone { @end_drag() }
}

// Conflicts are only found among these, so include the days around the page too. A drag ends if
// they give its appointment differently. It carries on if that's missing, since a page may have
// turned.
pub fn Week.set_appointments(edit self, take appointments: List<Appointment>) fails DuplicateId {
  spec given = old appointments

  claim fails == repeats_an_id(given)
  claim identical(self, Week {
    ..old self,
    grid: @grid,
    appointments: if succeeds { given } else { old @appointments },
    gesture: if succeeds and is_stale(held_in(old @gesture), given) { :idle } else { old @gesture },
    is_copying: old @is_copying and @gesture is not :idle,
  })

  claim identical(@grid.view, old @grid.view)
  claim @grid.opened == if @gesture is :idle { [] } else { old @grid.opened }

  var ids = Set<Text>()
  for appointment in appointments {
    if not ids.add(appointment.id) { fail DuplicateId { id: appointment.id } }
  }

  if @gesture.held() is some(held)
      and appointments.any(each => each.id == held.id and each != held) {
    @end_drag()
  }

  @appointments = appointments
}

// The strip and the grid together.
pub fn Week.bounds(self) -> Rect { @grid.bounds() }

// Where to draw the line for a time of day.
pub fn Week.y_of(self, time: ClockTime) -> Int { @grid.top() + @grid.axis.y_of(time) }

// Where to draw the folded hours, from top to bottom.
pub fn Week.fold_rects(self) -> List<Rect> {
  @grid.axis.bands.filter(band => band.is_folded).map(band => {
    Rect { ..@bounds(), y: @grid.top() + band.top, height: band.height }
  })
}

// Where to draw the existing appointments. One that's being dragged is still in its old place.
pub fn Week.tiles(self) -> List<Tile> { lay_out(@appointments, @grid) }

// Says what a press here would grab, so that the caller can choose a cursor.
pub fn Week.hit_at(self, point: Point) -> Hit? {
  hit_at(@tiles(), point, @view().layout.handle_size)
}

// Returns none if nothing is being dragged.
pub fn Week.preview(self) -> Preview? {
  claim is_given_as(change_in(@gesture), result?.change, @is_copying)
  claim if result is some(preview) {
    lists_clashes(preview.conflicts, preview.change, @appointments, @grid.view.zone)
      and lists_trespasses(preview.conflicts, preview.change, @rules.forbidden, @grid.view.zone)
  }

  change = try @change()
  conflicts = conflicts_of(change, @appointments, @rules.forbidden, @grid)
  Preview { change, ghosts: @grid.pieces(change.when), conflicts }
}

// Returns when the page will turn, or a fold will open, if the pointer stays where it is.
pub fn Week.wake_at(self) -> Duration? {
  claim result == match (side_linger_in(@gesture), fold_linger_in(@gesture), @rules.fold_wait) {
    (some(linger), _, _) => some(linger.since + @rules.linger)
    (none, some(linger), some(wait)) => some(linger.since + wait)
    else => none
  }

  if @gesture is :dragging(drag) { drag.wake_at(@rules) } else { none }
}

// Begins a drag by keys, in place of any that's under way.
pub fn Week.pick_up(edit self, id: Str) fails PickUpError {
  claim fails == not (old @appointments).any(each => each.id == id)
  claim if succeeds {
    change_in(@gesture) is some(change)
      and change.action == :move
      and change.original is some(original)
      and original.id == id
      and original.when == change.when
      and @appointments.has(original)
  }

  claim if succeeds { has_only_begun(self, old self) } else { identical(self, old self) }

  appointment = @appointments.first_where(each => each.id == id) else fail :unknown_id(id)
  @end_drag()
  @gesture = :carrying(Carry.new(Change.picking_up(appointment)))
}

// Begins a drag by keys, of a new appointment that has the default length.
pub fn Week.begin_new(edit self, date: Date, start: ClockTime) fails PickUpError {
  claim if succeeds {
    change_in(@gesture) is some(change)
      and change.action == :create
      and change.when is :timed(span)
      and span.end - span.start == max(@rules.default_length, @rules.min_length)
  }

  claim if succeeds { has_only_begun(self, old self) } else { identical(self, old self) }

  zone = @view().zone
  moment = moment_at(zone, @rules.snapped(midnight(date.day_number()) + start))
  span = Span.lasting(moment, @rules.starting_length()) else fail :off_calendar
  change = Change.creating(:timed(span))
  if not change.is_in_calendar(zone) { fail :off_calendar }
  @end_drag()
  @gesture = :carrying(Carry.new(change))
}

// now is the time since any fixed moment, by a clock that doesn't jump.
pub fn Week.handle(edit self, event: Event, now: Duration) -> Outcome {
  // Each group of claims is spelled out in a file of week_claims/.
  spec call = Call { before: old self, event, now, outcome: result }

  claim call.takes_hold_at_a_press(self)
  claim call.keeps_hold(self)
  claim call.follows_the_pointer(self)
  claim call.is_never_at_odds_with_the_pointer(self)
  claim call.takes_a_bar_through_a_turn(self)

  claim call.proposes_nothing_forbidden(self)
  claim call.refuses_only_what_is_forbidden(self)
  claim call.returns_what_is_dropped()
  claim call.drops_what_the_press_allows(self)
  claim call.undoes_no_edit(self)
  claim call.does_nothing_while_idle(self)

  claim call.reports_each_turn(self)
  claim call.turns_just_when_due()
  claim call.times_the_side_wait(self)

  claim call.starts_nothing_if_a_press_closes_a_fold(self)
  claim call.opens_just_when_due(self)
  claim call.times_the_fold_wait(self)
  claim call.pauses_after_an_opening(self)
  claim call.keeps_hours_open(self)
  claim call.changes_nothing_else_by_the_open_key(self)

  claim call.carries_by_keys_alone(self)

  claim call.copies_only_when_asked(self)
  claim call.stretches_no_copy(self)

  // Nothing else changes.
  claim identical(@rules, old @rules) and identical(@appointments, old @appointments)
  claim identical(@grid.view, View { ..old @grid.view, days: @grid.view.days })

  match event {
    :press(point) => @press(point)
    :move(point) => {
      @follow(point)
      @run_waits(now)
    }
    :release(point) => @release(point)
    :tick => @run_waits(now)
    :key(key) => @apply_key(key)
    :copy(is_on) => {
      @is_copying = is_on and @gesture.is_move()
      :nothing
    }
    :drop => @drop()
    :cancel => @cancel()
  }
}

fn Week.change(self) -> Change? {
  change = try @gesture.change()
  if @is_copying { change.as_copy() } else { change }
}
