# Notes

## Open questions about the spec
- **May an appointment be moved into forbidden hours?** The spec only says that stretching stops at
  them. Here a move follows the pointer and is marked, and dropping it there is reported as
  forbidden and not as a proposal. The caller still gets the change, and may overrule that.
- **What is the "exact length" on a night when the clocks change?** Here it's the time that passes,
  so eight hours from 22:00 end at 07:00 when the clocks go forward.
- **Does "and back" include a later drag?** Here it does. An all-day appointment carries the length
  that it had, and the caller has to save that with it.
- **What is a conflict?** Here it's any time shared by two busy appointments, timed or all-day. It's
  marked, and doesn't stop a drop.

## Rules that must always hold
1. Moving my appointment never changes how long it is.
2. The daily pieces of my appointment add up to its length, with no gap and no overlap.
3. If I drag my appointment into the all-day strip and back, it's as long as it was.
4. Stretching never takes my appointment below the minimum length, and never moves its other end.
5. Nothing that's proposed puts my appointment in forbidden hours that it wasn't already in.
6. I'm shown every appointment that mine would clash with, and no other.
7. The page turns under my pointer only when I've lingered at a side while dragging.
