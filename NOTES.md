# Notes

## Rules that must always hold
1. Moving my appointment never changes how long it is.
2. The daily pieces of my appointment add up to its length, with no gap and no overlap.
3. If I drag my appointment into the all-day strip and back, it's as long as it was.
4. Stretching never takes my appointment below the minimum length, and never moves its other end.
5. Nothing that's proposed puts my appointment in forbidden hours that it wasn't already in.
6. I'm shown every appointment that mine would clash with, and no other.
7. The page turns under my pointer only when I've lingered at a side while dragging.
8. A drop never proposes a change to an appointment that my latest list gives differently from how it
   was grabbed.
9. Within the pressed day's column, pulling up never makes the edge that I drag (the start, in a move)
   later, and pulling down never makes it earlier. Where snapping would, my appointment stays as it
   was grabbed. This doesn't cover a move into the strip, since a bar has no time of day.
10. Opening a fold never changes the times of what I'm dragging.
11. When no drag is under way, every fold is just as I gave it.
12. A copy has just the times that the same move would have had, in the grid or the strip.
13. Turning copying on or off never changes the times of what I'm dragging.
14. When I move a timed appointment into the strip, its bar always covers the day under my pointer.
15. After a fold opens under a sideways drag, going on sideways at the reported y gives the times that
    it would have with no opening. This doesn't cover going back to the pressed column, where the drag
    keeps its time of day even if it would have been snapped with no opening.

## Other rules
Pointer
- Below the grid is the next calendar day, with the same folds, even if that day isn't shown.
- Above the grid, a move goes to the strip. A stretch or a new timed appointment goes to yesterday.
- A pointer in a fold means the fold's nearer end. An appointment that crosses a fold includes it.
- A move keeps the pressed part of the tile under the pointer. A stretched edge goes to the line
  that's nearest the pointer, even if its tile was drawn taller than its times. The *held time* is
  that pressed part's, or the edge's as it was grabbed.
- Distance and direction are measured in pixels from the press, even if `set_view` has changed the
  layout or the folds since. Once a fold opens, a move or stretch measures them from where the held
  time is drawn just after the opening. A new appointment keeps its pressed slot.
- A move or stretch in the grid that's only *sideways* keeps its time of day, and any other is snapped.
  It's sideways if it has gone whole days, across or along the columns, to within half a slot. So is
  one that's less than `drag_distance` above or below the press, if the press, the pointer or any row
  between them is in a fold. But one that stays in the pressed day and its column is snapped from
  `drag_distance` on, even if that's under half a slot or within one end of a fold.
- A move follows the pointer into forbidden hours, and is marked. The caller may overrule a drop
  that's reported as forbidden, since it still gets the change.
- A press outside the view starts nothing. A press during a drag cancels that drag.

New appointments
- A new appointment starts from the free part of the pressed slot, around the pressed time. Drawn
  down, it starts at that part's top, and drawn up, it ends at its bottom. It's drawn up once the
  pointer is above the whole slot.
- If the pressed time is forbidden, or the minimum length would reach forbidden hours from there, it
  starts from the whole slot. From a press in a fold, it starts at the nearest line. If even its
  minimum length is then in forbidden hours, it's reported as forbidden.
- A drag from an empty place creates an appointment even if it ends where it began.

Stretching
- An edge stops at the first forbidden hours in its way, and never jumps over them. One that's already
  in them can retreat but not advance.

The strip
- A timed appointment gets one day for each 24 hours or part of them.
- When it's moved or copied there, the pressed day stays under the pointer, counting from the day on
  which it starts. If the bar has too few days for that, its last day is under the pointer.
- An all-day appointment that never had a length gets the default one in the grid. Once it's dropped
  or stretched there, its number of days is forgotten.
- Stretching in the strip keeps at least one day, whatever the minimum length, and keeps the
  remembered length.

Pages
- Each wait turns one page, however late the tick is.
- A drag that begins at a side turns nothing until the pointer has left that side or the view.
- Canceling a drag doesn't turn the pages back.

Opening folds
- Folds that overlap or touch, even at midnight, are one, and open in every column. Moving within one
  doesn't restart the wait, even across columns or between a night's two bands. Leaving it does,
  and so does a new view that changes its hours.
- When a new view widens a fold that's open, each part that's left takes its own wait.
- A move that opens a fold is followed first, on the grid as it was.
- The y of a sideways drag goes with any whole days that it has gone down or up its column. That puts
  a move's y above the grid if it went from the bottom of a column to the top of one. Within
  `drag_distance` of such a y, it stays timed and doesn't go to the strip.
- The y of any other drag is at the nearer end of the band that it was in, which may be midnight.
- The key `:open_folds` also opens any fold that a later view adds. It turns no page, and a drag by
  pointer ignores it.
- Opened hours are drawn, hit, snapped and stepped through like any others.

Copying
- `:copy` turns no page, opens no fold and restarts no wait, even one that's due. It isn't a key, so a
  skipped time that was meant is kept. A press that never moves is still a click.
- A drag of an edge ignores it even before the edge has moved. So does a drag by keys once a stretch
  has changed it, even if another has changed it back.

Keys
- Up and down go to the next slot, and cross a fold in one step. An overnight fold takes two, with a
  stop at midnight. They do nothing in the strip.
- Left and right skip days that no page shows. The page follows the edge that moved, except onto such
  a day, which up and down can still reach.
- When left or right takes an edge to a skipped time, it shows the moment of the jump. If the next key
  is left or right of the same kind (a move, or a stretch of the same edge), it aims at the time of
  day that was meant. Any other key forgets that time, even if it changes nothing or is ignored. A
  stretch that's stopped somewhere else forgets it too, but not one that can't leave the jump.
- Leaving the strip returns to the time of day that it left, or else to the first unfolded slot. That
  goes by the view's own folds, even while they're open.

Conflicts
- A conflict is any time shared by two busy appointments, timed or all-day, and doesn't stop a drop.
  Appointments that only touch don't conflict, and nor does one with no length.
- A conflict's mark lies within the ghost, even if that shifts it from its times.

Time
- Every column shows 24 hours. A time that the clocks skip means the moment of the jump, and one that
  they repeat means its first occurrence. It means the second if the dragged edge, or its
  appointment's start, is already in the second.
- An appointment's exact length is the time that passes, so eight hours from 22:00 end at 07:00 when
  the clocks go forward.
- An appointment that ends just as the clocks change is drawn to the time that they were about to
  show, and a move holds the pressed part of that tile as on any other day.
- Forbidden hours that end in a repeated hour don't apply again. Hours until 01:30 end at the first
  01:30, and the second 01:00 to 01:30 is free.
- A drag stays within the years 0 to 9999. Beyond them the ghost stays where it last was, or goes
  back to where it was grabbed if that would break rule 9 or 14.
