// The state of one week view: what it shows, and the drag that's under way.

import time { Date }
import ./appointment { Appointment }
import ./change { Change }
import ./conflicts { Conflict, conflicts_of, lists_clashes, lists_trespasses, trespasses }
import ./conflicts { trespasses_at }
import ./days { NearMoment, midnight, moment_at }
import ./gesture { Gesture }
import ./grid { Grid, Piece, has_days_in_order, is_at_side }
import ./hours { ClockTime, Hours }
import ./keys { Carry, Key }
import ./linger { Linger }
import ./paging { Side, has_page, is_turned, pages_to }
import ./pointer/drag { Drag, Press }
import ./pointer/grab { Grab, Held }
import ./rules { Rules }
import ./span { Span }
import ./stretch { day_of_edge }
import ./tiles { Hit, Tile, hit_at, lay_out }
import ./view { Point, Rect, View, ViewError }

pub type Event =
  | press(Point)
  | move(Point)
  | release(Point)
  | tick        // Send this at the time that wake_at gives, since a resting pointer has no events.
  | key(Key)    // It acts on what pick_up or begin_new has put in hand.
  | copy(Bool)  // Turns copying on or off, for the move or the press that's under way.
  | drop        // For the Enter key.
  | cancel      // For the Escape key, or a pointer that's been lost.

pub type Outcome =
  | nothing
  | turned(List<Date>)  // The view has these days now, and the drag goes on.
  | opened(Int)  // A fold has opened, and the drag carries on from this y.
  | clicked(Hit?)  // The pointer was released without a drag, on an appointment or an empty place.
  | proposed(Change)  // Save it and call set_appointments, or ignore it to turn it down.
  | forbidden(Change)  // It was dropped where it would take up forbidden hours.
  | canceled  // The drag was given up, or ended where it began.

// What to draw over the view during a drag.
pub data Preview { change: Change, ghosts: List<Piece>, conflicts: List<Conflict> }

pub data DuplicateId { id: Text }

DuplicateId is Shown {
  fn text(self) -> Text { "two appointments have the id {@id}" }
}

pub type PickUpError = unknown_id(Text) | off_calendar

PickUpError is Shown {
  fn text(self) -> Text {
    match self {
      :unknown_id(id) => "no appointment has the id {id}"
      :off_calendar => "the appointment would end after the year 9999"
    }
  }
}

pub type Week {
  grid: Grid,
  rules: Rules,
  appointments: List<Appointment>,
  gesture: Gesture,

  // The gesture still holds a move, which only becomes a copy as it's shown or dropped.
  is_copying: Bool = false,
}
  // Whatever came between the press and now, the change is one that the press allows.
  claim if @gesture is :dragging(drag) and drag.change is some(change) {
    drag.grab.held.allows(change, @rules.min_length)
  }

  // Each id is listed once, and what's in hand is never listed differently.
  claim not repeats_an_id(@appointments)
  claim not is_stale(held_in(@gesture), @appointments)

  // Only a move can copy.
  claim if @is_copying { holds_a_move(@gesture) }

  // Hours are only open during a drag.
  claim if @gesture is :idle | :pressed(_) { @grid.opened.is_empty() }

pub fn Week.new(take view: View, take rules: Rules = Rules {}) -> Week fails ViewError {
  claim fails == not has_days_in_order(old view)
  claim if succeeds {
    identical(result.view(), old view) and identical(result.rules, old rules)
  }

  Week { grid: Grid.new(view), rules, appointments: [], gesture: :idle }
}

pub fn Week.view(self) -> read View { @grid.view }

// A drag ends if the new zone has a different name. Otherwise it carries on, and follows the new
// view from its next move or key. The hours that it has opened stay open.
pub fn Week.set_view(edit self, take view: View) fails ViewError {
  claim fails == not has_days_in_order(old view)
  claim identical(@view(), if succeeds { old view } else { old @grid.view })

  spec has_new_zone = (old view).zone.name() != (old @grid).view.zone.name()

  claim identical(self, Week {
    ..old self,
    grid: @grid,
    gesture: if succeeds and has_new_zone { :idle } else { old @gesture },
    is_copying: old @is_copying and @gesture is not :idle,
  })

  claim @grid.opened == if @gesture is :idle { [] } else { old @grid.opened }

  grid = Grid.new(view, @grid.opened)
  is_same_zone = grid.view.zone.name() == @view().zone.name()
  @grid = grid
  if not is_same_zone { @end_drag() }
}

// Conflicts are only found among these, so include the days around the page too. A drag ends if
// they give its appointment differently. It carries on if that's missing, since a page may have
// turned.
pub fn Week.set_appointments(edit self, take appointments: List<Appointment>) fails DuplicateId {
  spec given = old appointments

  claim fails == repeats_an_id(given)
  claim identical(self, Week {
    ..old self,
    grid: @grid,
    appointments: if succeeds { given } else { old @appointments },
    gesture: if succeeds and is_stale(held_in(old @gesture), given) { :idle } else { old @gesture },
    is_copying: old @is_copying and @gesture is not :idle,
  })

  claim identical(@grid.view, old @grid.view)
  claim @grid.opened == if @gesture is :idle { [] } else { old @grid.opened }

  var ids = Set<Text>()
  for appointment in appointments {
    if not ids.add(appointment.id) { fail DuplicateId { id: appointment.id } }
  }

  if @gesture.held() is some(held)
      and appointments.any(each => each.id == held.id and each != held) {
    @end_drag()
  }

  @appointments = appointments
}

// The strip and the grid together.
pub fn Week.bounds(self) -> Rect { @grid.bounds() }

// Where to draw the line for a time of day.
pub fn Week.y_of(self, time: ClockTime) -> Int { @grid.top() + @grid.axis.y_of(time) }

// Where to draw the folded hours, from top to bottom.
pub fn Week.fold_rects(self) -> List<Rect> {
  @grid.axis.bands.filter(band => band.is_folded).map(band => {
    Rect { ..@bounds(), y: @grid.top() + band.top, height: band.height }
  })
}

// Where to draw the existing appointments. One that's being dragged is still in its old place.
pub fn Week.tiles(self) -> List<Tile> { lay_out(@appointments, @grid) }

// Says what a press here would grab, so that the caller can choose a cursor.
pub fn Week.hit_at(self, point: Point) -> Hit? {
  hit_at(@tiles(), point, @view().layout.handle_size)
}

// Returns none if nothing is being dragged.
pub fn Week.preview(self) -> Preview? {
  claim is_given_as(change_in(@gesture), result?.change, @is_copying)
  claim if result is some(preview) {
    lists_clashes(preview.conflicts, preview.change, @appointments, @grid.view.zone)
      and lists_trespasses(preview.conflicts, preview.change, @rules.forbidden, @grid.view.zone)
  }

  change = try @change()
  conflicts = conflicts_of(change, @appointments, @rules.forbidden, @grid)
  Preview { change, ghosts: @grid.pieces(change.when), conflicts }
}

// Returns when the page will turn, or a fold will open, if the pointer stays where it is.
pub fn Week.wake_at(self) -> Duration? {
  claim result == match (side_linger_in(@gesture), fold_linger_in(@gesture), @rules.fold_wait) {
    (some(linger), _, _) => some(linger.since + @rules.linger)
    (none, some(linger), some(wait)) => some(linger.since + wait)
    else => none
  }

  if @gesture is :dragging(drag) { drag.wake_at(@rules) } else { none }
}

// Begins a drag by keys, in place of any that's under way.
pub fn Week.pick_up(edit self, id: Str) fails PickUpError {
  claim fails == not (old @appointments).any(each => each.id == id)
  claim if succeeds {
    change_in(@gesture) is some(change)
      and change.action == :move
      and change.original is some(original)
      and original.id == id
      and original.when == change.when
      and @appointments.has(original)
  }

  claim if succeeds { has_only_begun(self, old self) } else { identical(self, old self) }

  appointment = @appointments.first_where(each => each.id == id) else fail :unknown_id(id)
  @end_drag()
  @gesture = :carrying(Carry.new(Change.picking_up(appointment)))
}

// Begins a drag by keys, of a new appointment that has the default length.
pub fn Week.begin_new(edit self, date: Date, start: ClockTime) fails PickUpError {
  claim if succeeds {
    change_in(@gesture) is some(change)
      and change.action == :create
      and change.when is :timed(span)
      and span.end - span.start == max(@rules.default_length, @rules.min_length)
  }

  claim if succeeds { has_only_begun(self, old self) } else { identical(self, old self) }

  zone = @view().zone
  moment = moment_at(zone, @rules.snapped(midnight(date.day_number()) + start))
  span = Span.lasting(moment, @rules.starting_length()) else fail :off_calendar
  change = Change.creating(:timed(span))
  if not change.is_in_calendar(zone) { fail :off_calendar }
  @end_drag()
  @gesture = :carrying(Carry.new(change))
}

// now is the time since any fixed moment, by a clock that doesn't jump.
pub fn Week.handle(edit self, event: Event, now: Duration) -> Outcome {
  spec zone = old @grid.view.zone

  // Nothing that's proposed takes up new forbidden time, and nothing else is refused.
  claim if result is :proposed(change) {
    every moment: NearMoment { not trespasses_at(moment, change, @rules.forbidden, zone) }
  }

  claim if result is :forbidden(change) {
    any moment: Moment { trespasses_at(moment, change, @rules.forbidden, zone) }
  }

  // A drop returns what was in hand, unless that changes nothing. No other event returns a change.
  spec dropped = dropped_by(event, old self)
  spec returned = if dropped?.original?.when == dropped?.when { none } else { dropped }

  claim is_given_as(returned, change_of(result), old @is_copying)
  claim if returned is some(change) and grab_in(old @gesture) is some(grab) {
    grab.held.allows(change, @rules.min_length)
  }

  // No drop undoes an edit that's in the caller's latest list.
  claim not is_stale(change_of(result)?.original, @appointments)

  // Once a drag has ended, nothing happens until the next press.
  claim if old @gesture is :idle and event is not :press(_) {
    result == :nothing and @gesture is :idle
  }

  // A press takes hold of one of the caller's appointments, or of an empty place.
  claim if @gesture is :pressed(press) {
    if event is :press(point) {
      press.point == point
        and press.grab.pressed == @grid.spot_at(point)
        and press.grab.origin == press.grab.pressed
        and press.grab.last_opening is none
        and if press.grab.held is :appointment(held, _) { @appointments.has(held) }
    } else {
      @gesture == old @gesture
    }
  }

  // But not if it has closed a fold.
  claim if event is :press(_) and (old @grid).axis != @grid.axis {
    result == :canceled and @gesture is :idle
  }

  // A drag keeps hold of what was pressed, and only an opening moves where it's measured from.
  claim if @gesture is :dragging(drag) {
    grab_in(old @gesture) is some(grab)
      and drag.grab.held == grab.held
      and drag.grab.pressed == grab.pressed
      and if result is not :opened(_) { drag.grab == grab }
  }

  // Its ghost follows the pointer, unless it's paused after an opening. A move goes by the grid
  // as it was, so the change is the same whether or not a fold then opens.
  spec is_paused = keeps_pause(event, old self) and result is not :turned(_)

  claim if @gesture is :dragging(drag) and grab_in(old @gesture) is some(grab) {
    if result is :turned(_) {
      if aimed_at(drag.point, grab, self) is some(change) { drag.change == change }
    } else if event is :move(point) and not is_paused {
      drag.change == followed(point, old self)
    } else {
      drag.change == change_in(old @gesture)
    }
  }

  // Neither the ghost nor what's released goes against the pointer, or is a bar on other days.
  claim if event is :move(point) | :release(point) and grab_in(old @gesture) is some(grab) {
    if not is_paused and (change_of(result) else change_in(@gesture)) is some(change) {
      spot = if result is :turned(_) { @grid.spot_at(point) } else { (old @grid).spot_at(point) }
      grab.goes_with_pointer(change, spot) and grab.keeps_bar_under_pointer(change, spot)
    }
  }

  // A page that turns under a resting pointer doesn't leave that bar behind.
  claim if result is :turned(_) and @gesture is :dragging(drag) and drag.change is some(change) {
    drag.grab.keeps_bar_under_pointer(change, @grid.spot_at(drag.point))
  }

  // Only keys change what's carried.
  claim if @gesture is :carrying(next) {
    old @gesture is :carrying(carry) and next == carried_by(event, carry, old self)
  }

  // The caller is told of each turn. Keys aside, there's one just when a drag has lingered.
  claim @grid.view.days == if result is :turned(days) { days } else { old @grid.view.days }
  claim if not (event is :key(_) and old @gesture is :carrying(_)) {
    match due_turn(event, now, old self) {
      some(pages) if has_page(old @grid.view, pages) =>
        result is :turned(days) and is_turned(old @grid.view, pages, days)
      else => result is not :turned(_)
    }
  }

  // The wait runs only while the pointer stays at one side, and starts again after each turn.
  claim if @gesture is :dragging(drag) {
    some(drag.point) == pointer_after(event, old @gesture)
      and if event is :move(_) | :tick {
        side_wait_follows(
          drag,
          side_linger_in(old @gesture),
          due_turn(event, now, old self),
          now,
          @grid.view,
        )
      } else {
        drag.side_linger == side_linger_in(old @gesture)
      }
  }

  // A fold opens just when a move or a tick finds the pointer still in it after the whole wait.
  claim (result is :opened(_))
    == has_waited_in(awaited_fold(event, old self, @gesture), now, old self)

  // That wait carries on while the pointer stays in one fold, and otherwise starts now.
  claim if @gesture is :dragging(drag) {
    before = fold_linger_in(old @gesture)
    if event is not :move(_) | :tick or @rules.fold_wait is none {
      drag.fold_linger == before
    } else if result is not :opened(_) and awaited_fold(event, old self, @gesture) is some(place) {
      drag.fold_linger == if before?.place == place { before } else { Linger { place, since: now } }
    } else {
      drag.fold_linger is none
    }
  }

  // A pause lasts from an opening until the pointer has moved on, or the page turns.
  claim if @gesture is :dragging(drag) {
    if result is :opened(y) {
      drag.paused_at == drag.point and drag.grab.last_opening?.y == y
    } else {
      drag.paused_at == if is_paused { pause_in(old @gesture) } else { none }
    }
  }

  // While a drag lasts its hours stay open, and only a wait or the key opens more.
  claim if @gesture is :dragging(_) | :carrying(_) {
    every hours: Hours {
      @grid.opened.has(hours)
        == ((old @grid).opened.has(hours)
          or (result is :opened(_) and fold_linger_in(old @gesture)?.place == hours)
          or (event == :key(:open_folds)
            and @gesture is :carrying(_)
            and hours.from == 0h
            and hours.to == 24h))
    }
  }

  // The key leaves what's in hand, and the page, as they were.
  claim if event == :key(:open_folds) {
    result == :nothing and change_in(@gesture) == change_in(old @gesture)
  }

  // Copying is turned on only for a move, and that changes nothing else. It lasts as the drag does.
  claim if event is :copy(is_on) {
    result == :nothing
      and identical(self, Week { ..old self, is_copying: is_on and holds_a_move(old @gesture) })
  } else {
    @is_copying == (old @is_copying and event is not :press(_) and @gesture is not :idle)
  }

  // The stretch keys leave a copy, and the page, as they were.
  claim if event is :key(:stretch(_, _)) and old @is_copying {
    result == :nothing and change_in(@gesture) == change_in(old @gesture)
  }

  // Nothing else changes.
  claim identical(@rules, old @rules) and identical(@appointments, old @appointments)
  claim identical(@grid.view, View { ..old @grid.view, days: @grid.view.days })

  match event {
    :press(point) => @press(point)
    :move(point) => {
      @follow(point)
      @run_waits(now)
    }
    :release(point) => @release(point)
    :tick => @run_waits(now)
    :key(key) => @apply_key(key)
    :copy(is_on) => {
      @is_copying = is_on and @gesture.is_move()
      :nothing
    }
    :drop => @drop()
    :cancel => @cancel()
  }
}

fn Week.change(self) -> Change? {
  change = try @gesture.change()
  if @is_copying { change.as_copy() } else { change }
}

// A drag that's still under way has lost its release, so it's canceled. If that closes a fold, what
// the press was aimed at has moved, and so it starts nothing.
fn Week.press(edit self, point: Point) -> Outcome {
  closes_a_fold = @grid.has_open_fold()
  outcome = @cancel()
  if not closes_a_fold and @bounds().contains(point) {
    grab = Grab.new(@held_at(point), @grid.spot_at(point))
    @gesture = :pressed(Press { point, grab })
  }

  outcome
}

fn Week.held_at(self, point: Point) -> Held {
  hit = @hit_at(point) else return :empty_slot
  appointment =
    @appointments.first_where(each => each.id == hit.id) else panic("a tile has an appointment")
  :appointment(appointment, hit.grip)
}

fn Week.follow(edit self, point: Point) {
  if @gesture is :pressed(press) and press.dragged_to(point, @grid) is some(drag) {
    @gesture = :dragging(drag)
  }

  if edit @gesture is :dragging(drag) { drag.follow(point, @rules, @grid) }
}

// The page goes first, since no fold's wait runs while a page's does.
fn Week.run_waits(edit self, now: Duration) -> Outcome {
  :dragging(drag) = edit @gesture else return :nothing
  has_turned = drag.turn_if_due(now, @rules, edit @grid)
  if drag.open_if_due(now, @rules, edit @grid) is some(y) { return :opened(y) }
  if has_turned { :turned(@view().days) } else { :nothing }
}

fn Week.release(edit self, point: Point) -> Outcome {
  @follow(point)
  match @gesture {
    :idle | :carrying(_) => :nothing
    :pressed(press) => {
      hit = press.grab.held.hit()
      @end_drag()
      :clicked(hit)
    }
    :dragging(_) => @drop()
  }
}

// The page follows the edge that the key moved.
fn Week.apply_key(edit self, key: Key) -> Outcome {
  :carrying(carry) = @gesture else return :nothing
  if @is_copying and key is :stretch(_, _) { return @ignore(key) }
  next = carry.after(key, @rules, @grid) else return @ignore(key)

  when = next.change.when
  @gesture = :carrying(next)
  match key {
    :move(_) | :toggle_all_day => @turn_to(day_of_edge(when, :start, @view().zone))
    :stretch(edge, _) => @turn_to(day_of_edge(when, edge, @view().zone))
    :open_folds => {
      @grid.open(Hours { from: 0h, to: 24h })
      :nothing
    }
  }
}

// Turns to the nearest page that shows a day, if any does.
fn Week.turn_to(edit self, day: Int) -> Outcome {
  pages = pages_to(@view(), day) else return :nothing
  if pages != 0 and @grid.turn(pages) { :turned(@view().days) } else { :nothing }
}

fn Week.ignore(edit self, key: Key) -> Outcome {
  if edit @gesture is :carrying(carry) { carry = carry.ignoring(key) }
  :nothing
}

fn Week.drop(edit self) -> Outcome {
  if @gesture is :idle | :pressed(_) { return :nothing }

  dropped = @change()
  @end_drag()
  change = dropped else return :canceled
  if change.changes_nothing() { return :canceled }
  is_allowed = trespasses(change, @rules.forbidden, @view().zone).is_empty()
  if is_allowed { :proposed(change) } else { :forbidden(change) }
}

fn Week.cancel(edit self) -> Outcome {
  was_under_way = @gesture is :dragging(_) | :carrying(_)
  @end_drag()
  if was_under_way { :canceled } else { :nothing }
}

fn Week.end_drag(edit self) {
  @gesture = :idle
  @is_copying = false
  @grid.close_folds()
}

// This is only here to be proved. From any state, any event but a stretch key gives a copy the
// times that it gives the move, in hand and as they're dropped. Page turns aren't covered.
pub fn copy_follows_move(week: Week, event: Event, now: Duration) -> ProofOnly<Bool> {
  require event is not :key(:stretch(_, _))

  claim result

  var copying = copy week, moving = copy week
  _ = copying.handle(:copy(true), now)
  _ = moving.handle(:copy(false), now)
  copied = copying.handle(event, now)
  moved = moving.handle(event, now)
  proof_only(
    change_of(copied)?.when == change_of(moved)?.when
      and if copied is not :turned(_) and moved is not :turned(_) {
        change_in(copying.gesture) == change_in(moving.gesture)
      }
  )
}

// The rest of this file defines the terms that the claims above use.

spec fn change_in(gesture: Gesture) -> Change? {
  match gesture {
    :idle | :pressed(_) => none
    :dragging(drag) => drag.change
    :carrying(carry) => carry.change
  }
}

spec fn grab_in(gesture: Gesture) -> Grab? {
  match gesture {
    :idle | :carrying(_) => none
    :pressed(press) => press.grab
    :dragging(drag) => drag.grab
  }
}

spec fn held_in(gesture: Gesture) -> Appointment? {
  if gesture is :carrying(carry) { return carry.change.original }
  if grab_in(gesture)?.held is some(:appointment(held, _)) { held } else { none }
}

// A body has been pressed, or keys have picked an appointment up and not stretched it.
spec fn holds_a_move(gesture: Gesture) -> Bool {
  if gesture is :carrying(carry) { return carry.change.action == :move }
  grab_in(gesture)?.held is some(:appointment(_, :body))
}

// The caller is given just what's in hand, except that its action is copy while copying is on.
spec fn is_given_as(in_hand: Change?, given: Change?, is_copying: Bool) -> Bool {
  match (in_hand, given) {
    (some(move), some(change)) if is_copying =>
      change.action == :copy and change.original == move.original and change.when == move.when
    else => given == in_hand
  }
}

spec fn is_stale(grabbed: Appointment?, appointments: [Appointment]) -> Bool {
  grabbed is some(held) and any listed in appointments { listed.id == held.id and listed != held }
}

spec fn repeats_an_id(appointments: [Appointment]) -> Bool {
  any i in 0..appointments.size {
    any j in 0..i { appointments[i].id == appointments[j].id }
  }
}

// A new drag has taken the place of any other, whose folds have closed, and nothing else differs.
spec fn has_only_begun(week: Week, before: Week) -> Bool {
  identical(week, Week { ..before, grid: week.grid, gesture: week.gesture, is_copying: false })
    and identical(week.grid.view, before.grid.view)
    and week.grid.opened.is_empty()
}

spec fn change_of(outcome: Outcome) -> Change? {
  if outcome is :proposed(change) | :forbidden(change) { change } else { none }
}

// The change that an event lets go of, if any.
spec fn dropped_by(event: Event, week: Week) -> Change? {
  match event {
    :drop => change_in(week.gesture)
    :release(point) => if keeps_pause(event, week) {
      change_in(week.gesture)
    } else {
      followed(point, week)
    }
    else => none
  }
}

// The change that's in hand once the pointer has been followed to a point.
spec fn followed(point: Point, week: Week) -> Change? {
  match week.gesture {
    :dragging(drag) => aimed_at(point, drag.grab, week) else left_behind(point, drag, week)
    :pressed(press) if is_far(point, press.point.x, press.point.y, week) =>
      aimed_at(point, press.grab, week)
    else => none
  }
}

spec fn is_far(point: Point, x: Int, y: Int, week: Week) -> Bool {
  limit = week.grid.view.layout.drag_distance
  not (-limit < point.x - x < limit and -limit < point.y - y < limit)
}

// The drag is paused, and this event doesn't take the pointer away from both of its points.
spec fn keeps_pause(event: Event, week: Week) -> Bool {
  paused_at = pause_in(week.gesture) else return false
  opening = grab_in(week.gesture)?.last_opening else return false
  (:move(point) | :release(point)) = event else return true
  not (is_far(point, paused_at.x, paused_at.y, week)
    and is_far(point, paused_at.x, opening.y, week))
}

// The fold whose wait runs after a move or a tick, if there's one.
spec fn awaited_fold(event: Event, before: Week, after: Gesture) -> Hours? {
  :dragging(drag) = after else return none
  may_wait = event is :move(_) | :tick
    and drag.change?.when is some(:timed(_))
    and drag.side_linger is none
    and not keeps_pause(event, before)
  if may_wait { before.grid.fold_at(drag.point) } else { none }
}

spec fn has_waited_in(fold: Hours?, now: Duration, week: Week) -> Bool {
  week.rules.fold_wait is some(wait)
    and fold_linger_in(week.gesture) is some(linger)
    and fold == linger.place
    and now >= linger.since + wait
}

// The change that a pointer here asks for, unless that's outside the calendar.
spec fn aimed_at(point: Point, grab: Grab, week: Week) -> Change? {
  change = try grab.change_at(week.grid.spot_at(point), week.rules, week.grid)
  if change.is_in_calendar(week.grid.view.zone) { change } else { none }
}

// The change that stays in hand when the pointer has left the calendar.
spec fn left_behind(point: Point, drag: Drag, week: Week) -> Change? {
  last = try drag.change
  spot = week.grid.spot_at(point)
  if drag.grab.goes_with_pointer(last, spot) and drag.grab.keeps_bar_under_pointer(last, spot) {
    return last
  }

  Change.picking_up(try last.original)
}

// What's in hand after an event. A key is ignored if it leads nowhere, or would stretch a copy.
spec fn carried_by(event: Event, carry: Carry, week: Week) -> Carry {
  :key(key) = event else return carry
  if week.is_copying and key is :stretch(_, _) { return carry.ignoring(key) }
  carry.after(key, week.rules, week.grid) else carry.ignoring(key)
}

spec fn side_linger_in(gesture: Gesture) -> Linger<Side>? {
  if gesture is :dragging(drag) { drag.side_linger } else { none }
}

spec fn fold_linger_in(gesture: Gesture) -> Linger<Hours>? {
  if gesture is :dragging(drag) { drag.fold_linger } else { none }
}

spec fn pause_in(gesture: Gesture) -> Point? {
  if gesture is :dragging(drag) { drag.paused_at } else { none }
}

spec fn pointer_after(event: Event, gesture: Gesture) -> Point? {
  if event is :move(point) { return point }
  if gesture is :dragging(drag) { drag.point } else { none }
}

// The pages to turn by, if this event finds the pointer still at its side after the whole wait.
spec fn due_turn(event: Event, now: Duration, week: Week) -> Int? {
  linger = try side_linger_in(week.gesture)
  point = try pointer_after(event, week.gesture)
  is_due = event is :move(_) | :tick
    and is_at_side(week.grid.view, point, linger.place)
    and now >= linger.since + week.rules.linger
  if not is_due { none } else if linger.place == :left { -1 } else { 1 }
}

// A wait runs whenever the pointer is at a side, other than the one where it was pressed. It
// carries on from before if the side is the same and no turn was due, and otherwise starts now.
spec fn side_wait_follows(
  drag: Drag,
  before: Linger<Side>?,
  turn: Int?,
  now: Duration,
  view: View,
) -> Bool {
  match drag.side_linger {
    some(linger) => is_at_side(view, drag.point, linger.place)
      and if before?.place == linger.place and turn is none {
        before == linger
      } else {
        linger.since == now
      }
    none => every side: Side {
      if is_at_side(view, drag.point, side) { drag.pressed_side == side }
    }
  }
}
