# Notes

## Open questions about the spec
- **Where should a new appointment be when its minimum length doesn't fit in the free time that was
  pressed?** Here it starts from the whole slot. With one-hour slots and only 08:30 to 08:40 free,
  drawing down from 08:35 reports 08:00 to 08:15 as forbidden. It could report 08:30 to 08:45.
- **Does rule 15 cover going back to the pressed column, from a row that would be snapped there?** Here
  it doesn't, since with no opening that's no longer a sideways drag. Say that 03:00 to 04:00 is pressed
  in the folded night, and taken to another day 4 pixels lower. Back in its own column it would be
  snapped to 06:00, but after an opening it stays at 03:00.

## Rules that must always hold
1. Moving my appointment never changes how long it is.
2. The daily pieces of my appointment add up to its length, with no gap and no overlap.
3. If I drag my appointment into the all-day strip and back, it's as long as it was.
4. Stretching never takes my appointment below the minimum length, and never moves its other end.
5. Nothing that's proposed puts my appointment in forbidden hours that it wasn't already in.
6. I'm shown every appointment that mine would clash with, and no other.
7. The page turns under my pointer only when I've lingered at a side while dragging.
8. A drop never proposes a change to an appointment that my latest list gives differently from how it
   was grabbed.
9. Within its day's column, pulling up never makes the edge that I drag later, and pulling down never
   makes it earlier. This doesn't cover a move into the strip, since a bar has no time of day.
10. Opening a fold never changes the times of what I'm dragging.
11. When no drag is under way, every fold is just as I gave it.
12. A copy has just the times that the same move would have had, in the grid or the strip.
13. Turning copying on or off never changes the times of what I'm dragging.
14. When I move a timed appointment into the strip, its bar always covers the day under my pointer.
15. After a fold opens under a sideways drag, going on sideways at the reported y gives the times that
    it would have with no opening.

## Other rules
Pointer
- Below the grid is the next calendar day, with the same folds, even if that day isn't shown.
- Above the grid, a move goes to the strip. A stretch or a new timed appointment goes to yesterday.
- In the pressed day's column, a move or stretch that's at least `drag_distance` above or below the
  press is snapped, even if that's under half a slot or within one end of a fold.
- Any other drag that's only sideways, to within half a slot, keeps its time of day and isn't snapped.
  So does one that goes a whole day down or up its own column.
- So does a move or stretch in the grid that's less than `drag_distance` above or below the press,
  whatever the slots, if the press, the pointer or any row between them is in a fold.
- A move keeps the pressed part of the tile under the pointer. A stretched edge goes to the line
  that's nearest the pointer, even if its tile was drawn taller than its times.
- In the pressed day's column, if snapping would take a timed appointment's dragged edge (its start,
  in a move) against the pointer, the appointment stays as it was grabbed. Up and down are measured
  in pixels from the press, even if `set_view` has changed the layout or the folds since.
- A pointer in a fold means the fold's nearer end. An appointment that crosses a fold includes it.
- A new appointment starts from the free part of the pressed slot, around the pressed time. Drawn
  down, it starts at that part's top, and drawn up, it ends at its bottom. It's drawn up once the
  pointer is above the whole slot.
- If the pressed time is forbidden, or the minimum length would reach forbidden hours from there, it
  starts from the whole slot. From a press in a fold, it starts at the nearest line. If even its
  minimum length is then in forbidden hours, it's reported as forbidden.
- A move follows the pointer into forbidden hours, and is marked. A drop there, by pointer or key,
  is reported as forbidden and not as a proposal. The caller still gets the change, and may overrule
  that.
- A press outside the view starts nothing. A press during a drag cancels that drag, and if that closes
  a fold, it starts nothing.
- A drag that leaves an appointment where it was proposes nothing. One from an empty place still
  creates an appointment if it ends where it began.

Stretching
- An edge stops at the first forbidden hours in its way, and never jumps over them.
- An appointment that's already too short can grow but not shrink. An edge that's already in
  forbidden hours can retreat but not advance.

The strip
- A timed appointment gets one day for each 24 hours or part of them.
- When it's moved or copied there, the pressed day stays under the pointer, counting from the day on
  which it starts. If the bar has too few days for that, its last day is under the pointer.
- "And back" includes a later drag. An all-day appointment carries the length that it had, and the
  caller has to save that with it.
- An all-day appointment that never had a length gets the default one in the grid. Once it's dropped
  or stretched there, its number of days is forgotten.
- Stretching in the strip keeps at least one day, whatever the minimum length, and keeps the
  remembered length.
- Forbidden hours don't apply to all-day appointments.

Pages
- Each wait turns one page, however late the tick is. A release never turns one.
- A drag that begins at a side turns nothing until the pointer has left that side or the view.
- Canceling a drag doesn't turn the pages back.

Opening folds
- If the rules have a `fold_wait`, a fold opens once a drag whose ghost is timed has stayed in it for
  that long. That includes tomorrow's folds below the grid, and yesterday's above it.
- Folds that overlap or touch, even at midnight, are one, and open in every column. Moving within one
  doesn't restart the wait, even across columns or between a night's two bands. Leaving it does,
  and so does a new view that changes its hours.
- When a new view widens a fold that's open, each part that's left takes its own wait.
- A move or a tick opens a fold, and a release never does. A move is followed first, on the grid as it
  was. No fold's wait runs while a page's does.
- If a move or stretch is only sideways, and so keeps its time of day, the y that's reported is where
  the held time is now drawn. That's the dragged edge as it was grabbed, or the time that a move keeps
  under the pointer. If the drag has gone a whole day down or up its column, y goes with it.
- That can put a move's y above the grid, if it went from the bottom of a column to the top of one.
  Within `drag_distance` of that y, it then stays timed and doesn't go to the strip (rule 15).
- For any other drag, y is where the time that the pointer meant is now drawn. That's the nearer end
  of the band that it was in, which may be midnight.
- The change then stays as it was, even for a release, and no fold's wait starts. That lasts until the
  page turns, or the pointer is `drag_distance` from both where it was and that point at the reported y.
- From then on, a move or stretch measures distance and direction, also for rule 9, as if the press had
  been where the held time is drawn just after the opening. A new appointment keeps its pressed slot.
- The key `:open_folds` opens every fold for the rest of a drag by keys, even one that a later view
  adds. It needs no `fold_wait` and turns no page. A drag by pointer ignores it.
- Opened hours are drawn, hit, snapped and stepped through like any others. They stay open through
  page turns, new lists and new views, and close when the drag ends, however it ends.

Copying
- `:copy` acts on a drag by pointer or keys, or on a press that hasn't moved yet. Each drag begins
  with copying off. It lasts through page turns, new lists and new views, until it's turned off.
- The event returns `:nothing`. It turns no page, opens no fold and restarts no wait, even one that's
  due. It isn't a key, so a skipped time that was meant is kept. A press that never moves is a click.
- Only a move can copy. A drag of an edge ignores the event even before the edge has moved, and so
  does a new appointment. So does a drag by keys once a stretch has changed it, even if another has
  changed it back. While copying is on, the stretch keys are ignored, but they still forget a skipped
  time that was meant.
- A copy is busy just if its original is. The original stays, so the copy can clash with it (rule 6),
  if it's in the latest list.
- A copy may not take up forbidden hours that its original is in, since all of its forbidden time is
  new (rule 5). With 18:00 on forbidden, 17:00 to 19:00 can be moved half an hour earlier, but a copy
  there is reported as forbidden.
- A copy that's dropped at its original's own times is canceled, even in forbidden hours.
- A list that gives the original differently ends the drag, as it does a move (rule 8).

Keys
- Up and down go to the next slot, and cross a fold in one step. An overnight fold takes two, with a
  stop at midnight. They do nothing in the strip.
- Left and right skip days that no page shows. The page follows the edge that moved, except onto such
  a day, which up and down can still reach.
- When left or right takes an edge to a skipped time, it shows the moment of the jump. If the next key
  is left or right of the same kind (a move, or a stretch of the same edge), it aims at the time of
  day that was meant. Any other key forgets that time, even if it changes nothing. A stretch that's
  stopped somewhere else forgets it too, but not one that can't leave the jump.
- Leaving the strip returns to the time of day that it left, or else to the first unfolded slot. That
  goes by the view's own folds, even while they're open.

Time
- Every column shows 24 hours. A time that the clocks skip means the moment of the jump, and one that
  they repeat means its first occurrence. It means the second if the dragged edge, or its
  appointment's start, is already in the second.
- An appointment's exact length is the time that passes, so eight hours from 22:00 end at 07:00 when
  the clocks go forward.
- An appointment that ends just as the clocks change is drawn to the time that they were about to
  show, and a move holds the pressed part of that tile as on any other day.
- Forbidden hours that end in a repeated hour don't apply again. Hours until 01:30 end at the first
  01:30, and the second 01:00 to 01:30 is free.
- A conflict is any time shared by two busy appointments, timed or all-day. It's marked, and doesn't
  stop a drop.
- Appointments that only touch don't conflict, and nor does one with no length.
- A conflict's mark lies within the ghost, even if that shifts it from its times.
- A drag stays within the years 0 to 9999. Beyond them the ghost stays where it last was, or goes
  back to where it was grabbed if that would break rule 9 or 14.
