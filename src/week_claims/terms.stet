// The terms that the claims in week.stet use, and those that several subjects share.

part of week

// One call of Week.handle. A claim about it gets the week that it leaves as `after`.
spec data Call { before: Week, event: Event, now: Duration, outcome: Outcome }

spec fn change_in(gesture: Gesture) -> Change? {
  match gesture {
    :idle | :pressed(_) => none
    :dragging(drag) => drag.change
    :carrying(carry) => carry.change
  }
}

spec fn grab_in(gesture: Gesture) -> Grab? {
  match gesture {
    :idle | :carrying(_) => none
    :pressed(press) => press.grab
    :dragging(drag) => drag.grab
  }
}

spec fn held_in(gesture: Gesture) -> Appointment? {
  if gesture is :carrying(carry) { return carry.change.original }
  if grab_in(gesture)?.held is some(:appointment(held, _)) { held } else { none }
}

spec fn side_linger_in(gesture: Gesture) -> Linger<Side>? {
  if gesture is :dragging(drag) { drag.side_linger } else { none }
}

spec fn fold_linger_in(gesture: Gesture) -> Linger<Hours>? {
  if gesture is :dragging(drag) { drag.fold_linger } else { none }
}

spec fn pause_in(gesture: Gesture) -> Point? {
  if gesture is :dragging(drag) { drag.paused_at } else { none }
}

spec fn change_of(outcome: Outcome) -> Change? {
  if outcome is :proposed(change) | :forbidden(change) { change } else { none }
}

spec fn is_far(point: Point, x: Int, y: Int, week: Week) -> Bool {
  limit = week.grid.view.layout.drag_distance
  not (-limit < point.x - x < limit and -limit < point.y - y < limit)
}

spec fn is_stale(grabbed: Appointment?, appointments: [Appointment]) -> Bool {
  grabbed is some(held) and any listed in appointments { listed.id == held.id and listed != held }
}

spec fn repeats_an_id(appointments: [Appointment]) -> Bool {
  any i in 0..appointments.size {
    any j in 0..i { appointments[i].id == appointments[j].id }
  }
}

// A new drag has taken the place of any other, whose folds have closed, and nothing else differs.
spec fn has_only_begun(week: Week, before: Week) -> Bool {
  identical(week, Week { ..before, grid: week.grid, gesture: week.gesture, is_copying: false })
    and identical(week.grid.view, before.grid.view)
    and week.grid.opened.is_empty()
}
