// What Week claims about copying.

part of week

// Copying is turned on only for a move, and that changes nothing else. It lasts as the drag does.
spec fn Call.copies_only_when_asked(self, after: Week) -> Bool {
  if @event is :copy(is_on) {
    @outcome == :nothing
      and identical(after, Week { ..@before, is_copying: is_on and holds_a_move(@before.gesture) })
  } else {
    after.is_copying
      == (@before.is_copying and @event is not :press(_) and after.gesture is not :idle)
  }
}

// The stretch keys leave a copy, and the page, as they were.
spec fn Call.stretches_no_copy(self, after: Week) -> Bool {
  if @event is :key(:stretch(_, _)) and @before.is_copying {
    @outcome == :nothing and change_in(after.gesture) == change_in(@before.gesture)
  }
}

// This is only here to be proved. From any state, any event but a stretch key gives a copy the
// times that it gives the move, in hand and as they're dropped. Page turns aren't covered.
pub fn copy_follows_move(week: Week, event: Event, now: Duration) -> ProofOnly<Bool> {
  require event is not :key(:stretch(_, _))

  claim result

  var copying = copy week, moving = copy week
  _ = copying.handle(:copy(true), now)
  _ = moving.handle(:copy(false), now)
  copied = copying.handle(event, now)
  moved = moving.handle(event, now)
  proof_only(
    change_of(copied)?.when == change_of(moved)?.when
      and if copied is not :turned(_) and moved is not :turned(_) {
        change_in(copying.gesture) == change_in(moving.gesture)
      }
  )
}

// A body has been pressed, or keys have picked an appointment up and not stretched it.
spec fn holds_a_move(gesture: Gesture) -> Bool {
  if gesture is :carrying(carry) { return carry.change.action == :move }
  grab_in(gesture)?.held is some(:appointment(_, :body))
}

// The caller is given just what's in hand, except that its action is copy while copying is on.
spec fn is_given_as(in_hand: Change?, given: Change?, is_copying: Bool) -> Bool {
  match (in_hand, given) {
    (some(move), some(change)) if is_copying =>
      change.action == :copy and change.original == move.original and change.when == move.when
    else => given == in_hand
  }
}
