// What Week.handle claims about a drag by keys.

part of week

// Only keys change what's carried.
spec fn Call.carries_by_keys_alone(self, after: Week) -> Bool {
  if after.gesture is :carrying(next) {
    @before.gesture is :carrying(carry) and next == carried_by(@event, carry, @before)
  }
}

// What's in hand after an event. A key is ignored if it leads nowhere, or would stretch a copy.
spec fn carried_by(event: Event, carry: Carry, week: Week) -> Carry {
  :key(key) = event else return carry
  if week.is_copying and key is :stretch(_, _) { return carry.ignoring(key) }
  carry.after(key, week.rules, week.grid) else carry.ignoring(key)
}
