// What each event does to a Week: how a gesture begins, goes on and ends.

part of week

// A drag that's still under way has lost its release, so it's canceled. If that closes a fold, what
// the press was aimed at has moved, and so it starts nothing.
fn Week.press(edit self, point: Point) -> Outcome {
  closes_a_fold = @grid.has_open_fold()
  outcome = @cancel()
  if not closes_a_fold and @bounds().contains(point) {
    grab = Grab.new(@held_at(point), @grid.spot_at(point))
    @gesture = :pressed(Press { point, grab })
  }

  outcome
}

fn Week.held_at(self, point: Point) -> Held {
  hit = @hit_at(point) else return :empty_slot
  appointment =
    @appointments.first_where(each => each.id == hit.id) else panic("a tile has an appointment")
  :appointment(appointment, hit.grip)
}

fn Week.follow(edit self, point: Point) {
  if @gesture is :pressed(press) and press.dragged_to(point, @grid) is some(drag) {
    @gesture = :dragging(drag)
  }

  if edit @gesture is :dragging(drag) { drag.follow(point, @rules, @grid) }
}

// The page goes first, since no fold's wait runs while a page's does.
fn Week.run_waits(edit self, now: Duration) -> Outcome {
  :dragging(drag) = edit @gesture else return :nothing
  has_turned = drag.turn_if_due(now, @rules, edit @grid)
  if drag.open_if_due(now, @rules, edit @grid) is some(y) { return :opened(y) }
  if has_turned { :turned(@view().days) } else { :nothing }
}

fn Week.release(edit self, point: Point) -> Outcome {
  @follow(point)
  match @gesture {
    :idle | :carrying(_) => :nothing
    :pressed(press) => {
      hit = press.grab.held.hit()
      @end_drag()
      :clicked(hit)
    }
    :dragging(_) => @drop()
  }
}

// The page follows the edge that the key moved.
fn Week.apply_key(edit self, key: Key) -> Outcome {
  :carrying(carry) = @gesture else return :nothing
  if @is_copying and key is :stretch(_, _) { return @ignore(key) }
  next = carry.after(key, @rules, @grid) else return @ignore(key)

  when = next.change.when
  @gesture = :carrying(next)
  match key {
    :move(_) | :toggle_all_day => @turn_to(day_of_edge(when, :start, @view().zone))
    :stretch(edge, _) => @turn_to(day_of_edge(when, edge, @view().zone))
    :open_folds => {
      @grid.open(Hours { from: 0h, to: 24h })
      :nothing
    }
  }
}

// Turns to the nearest page that shows a day, if any does.
fn Week.turn_to(edit self, day: Int) -> Outcome {
  pages = pages_to(@view(), day) else return :nothing
  if pages != 0 and @grid.turn(pages) { :turned(@view().days) } else { :nothing }
}

fn Week.ignore(edit self, key: Key) -> Outcome {
  if edit @gesture is :carrying(carry) { carry = carry.ignoring(key) }
  :nothing
}

fn Week.drop(edit self) -> Outcome {
  if @gesture is :idle | :pressed(_) { return :nothing }

  dropped = @change()
  @end_drag()
  change = dropped else return :canceled
  if change.changes_nothing() { return :canceled }
  is_allowed = trespasses(change, @rules.forbidden, @view().zone).is_empty()
  if is_allowed { :proposed(change) } else { :forbidden(change) }
}

fn Week.cancel(edit self) -> Outcome {
  was_under_way = @gesture is :dragging(_) | :carrying(_)
  @end_drag()
  if was_under_way { :canceled } else { :nothing }
}

fn Week.end_drag(edit self) {
  @gesture = :idle
  @is_copying = false
  @grid.close_folds()
}
