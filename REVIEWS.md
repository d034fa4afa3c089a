# Reviews

## 2027-01-08, at 8020a93
Two bugs, both in where a move lands. Copying adds none that I could find.

Unless a case says otherwise, the view is Monday 2027-03-01 to Sunday in UTC, with the default layout
and rules, and one appointment, m. Points are (x, y).

### What I tried
All of it went through the public interface, from callers that aren't committed.
- About 30 drags by hand, at changes of the clocks, folds, midnight, forbidden hours and the sides.
- 32,000 random sessions with odd layouts, slots, folds and page lengths, and new views during drags.
  They ran in nine zones, over a skipped day and at both ends of the calendar. None panicked or left a
  fold open, and none changed when copying was turned on and off, or a UTC week was put before 1970.
- A move with a known answer from each row of 880 tiles, most of them on days when the clocks change.
- 100,000 appointments, timed, all-day and piled up, and a copy that lasts until 9999, which took 3 s
  to preview.

### Bugs
**1. An appointment that ends just as the clocks go back jumps when it's moved, by up to an hour.**
- Input: the view is 2027-11-01 to 11-07 in America/New_York. m is on Sunday from 05:00 to 06:00 UTC,
  which is 01:00 EDT to 01:00 EST. That's what the package proposes for any hour that's dropped at
  01:00 that day, and it's drawn from 01:00 to 02:00. Press its body at (780, 108), which is 01:45, and
  release at (540, 540), which is Friday 10:45.
- Right answer: Friday 10:00 to 11:00, since "a move keeps the pressed part of the tile under the
  pointer" (NOTES.md). Saturday's 01:00 to 02:00 gives that.
- What it did: it proposed Friday 10:45 to 11:45, and so did a copy. From the same press, 4 pixels down
  to (780, 112) moves it by 45 minutes, and half an hour up to (780, 84) doesn't move it at all.
- Night shifts do it too. In the week of 2027-10-25 in Europe/Berlin, m is eight hours from Saturday
  19:00. Press (780, 156) and release an hour lower at (540, 204). It starts on Thursday at 20:45, and
  should at 20:00.

**2. With five-minute slots, a wobble of 2 pixels in a fold moves an appointment by seven hours.**
- Input: `snap` is 5m, and 22:00 to 07:00 is folded. m is Monday 20:00 to Tuesday 09:00. Press its body
  at (180, 29), and release one column to the right at (300, 31).
- Right answer: a start on Tuesday at 20:00 or 20:05, since "in a fold, a wobble of less than
  `drag_distance` counts for as little as it would in open hours" (NOTES.md). That distance is 4, and
  in open hours (180, 60) to (300, 62) gives Tuesday 20:05.
- What it did: it proposed Wednesday 03:00 to 16:00. So did the default slots with an `hour_height` of
  24, from (180, 29) to (300, 32).

### For the owner to decide
I saw each of these. Most follow a rule or a named gap, but they could hurt a user.
1. **Should an end that's just at the clocks' going back count as in the repeated hour?** With m as in
   bug 1, the end is drawn at 02:00 but is taken as the second 01:00. Pulling it from (780, 119) up to
   01:30 at (780, 96) is canceled, and one stretch of it up by key cuts the hour to 15 minutes.
2. **Should a tile show a repeated hour?** That day, the hour from the first 01:30 to the second is
   drawn 12 pixels high, like a quarter of an hour.
3. **Should a day that's wholly forbidden refuse an all-day appointment?** With Sunday forbidden from
   0h to 24h, a meeting that's dropped in Sunday's strip is proposed, as is a bar stretched over it.
4. **Should a caller be able to say that an appointment was deleted?** Press m and set an empty list,
   and a release in another column still proposes it. Saving that unchecked would bring it back.
5. **Should a bar's days survive a drop in the grid?** m is all of Monday to Friday. A slip of 4 pixels,
   from (300, 21) to (300, 25), proposes Wednesday 00:00 to 01:00, and the five days are forgotten.
6. **Should going below the grid let a drag that began at a side turn the page?** m is Sunday 22:00 to
   23:00. Pull its end straight down from (830, 1127) to (830, 1224), and pause. The page turns, and
   three hours become seven days and three hours.
7. **Should a new view change where up and down are measured from?** m is Monday 09:00 to 10:00. Press
   (60, 480), move to (60, 490), and fold 22:00 to 07:00 by `set_view`. A release at 14:30, which is
   now (60, 396), is canceled as going against the pointer.
8. **Is a drag from the bottom of one column to the top of the next only sideways?** 22:00 to 07:00 is
   folded, and m is Monday 21:00 to 23:30. Its end, taken from (60, 764) to Tuesday's midnight at
   (180, 24), stays at 23:30 and is canceled. Taken from (60, 760), it goes to midnight.
9. **Should keys be able to undo a stretch in forbidden hours?** With 18:00 on forbidden, stretch the
   end of 17:00 to 19:00 up and then down. It stays at 18:45, and a drop proposes that.

README.md's millisecond for a preview among 100,000 appointments is for timed ones with few clashes.
With all-day ones it took 18 ms. With timed ones that each span the page it took 290 ms, and `tiles`
took 490 ms.
