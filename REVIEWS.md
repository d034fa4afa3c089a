# Reviews

## 2027-01-08, at 8020a93
Two bugs, both in where a move lands. Copying adds none that I could find.

Unless a case says otherwise, the view is Monday 2027-03-01 to Sunday in UTC, with the default layout
and rules, and one appointment, m. Points are (x, y).

### What I tried
All of it went through the public interface, from callers that aren't committed.
- About 30 drags by hand, at changes of the clocks, folds, midnight, forbidden hours and the sides.
- 32,000 random sessions with odd layouts, slots, folds and page lengths, and new views during drags.
  They ran in nine zones, over a skipped day and at both ends of the calendar. None panicked or left a
  fold open, and none changed when copying was turned on and off, or a UTC week was put before 1970.
- A move with a known answer from each row of 880 tiles, most of them on days when the clocks change.
- 100,000 appointments, timed, all-day and piled up, and a copy that lasts until 9999, which took 3 s
  to preview.

### Bugs
**1. An appointment that ends just as the clocks go back jumps when it's moved, by up to an hour.**
- Input: the view is 2027-11-01 to 11-07 in America/New_York. m is on Sunday from 05:00 to 06:00 UTC,
  which is 01:00 EDT to 01:00 EST. That's what the package proposes for any hour that's dropped at
  01:00 that day, and it's drawn from 01:00 to 02:00. Press its body at (780, 108), which is 01:45, and
  release at (540, 540), which is Friday 10:45.
- Right answer: Friday 10:00 to 11:00, since "a move keeps the pressed part of the tile under the
  pointer" (NOTES.md). Saturday's 01:00 to 02:00 gives that.
- What it did: it proposed Friday 10:45 to 11:45, and so did a copy. From the same press, 4 pixels down
  to (780, 112) moves it by 45 minutes, and half an hour up to (780, 84) doesn't move it at all.
- Night shifts do it too. In the week of 2027-10-25 in Europe/Berlin, m is eight hours from Saturday
  19:00. Press (780, 156) and release an hour lower at (540, 204). It starts on Thursday at 20:45, and
  should at 20:00.

**2. With five-minute slots, a wobble of 2 pixels in a fold moves an appointment by seven hours.**
- Input: `snap` is 5m, and 22:00 to 07:00 is folded. m is Monday 20:00 to Tuesday 09:00. Press its body
  at (180, 29), and release one column to the right at (300, 31).
- Right answer: a start on Tuesday at 20:00 or 20:05, since "in a fold, a wobble of less than
  `drag_distance` counts for as little as it would in open hours" (NOTES.md). That distance is 4, and
  in open hours (180, 60) to (300, 62) gives Tuesday 20:05.
- What it did: it proposed Wednesday 03:00 to 16:00. So did the default slots with an `hour_height` of
  24, from (180, 29) to (300, 32).

### For the owner to decide
I saw each of these. Most follow a rule or a named gap, but they could hurt a user.
1. **Should an end that's just at the clocks' going back count as in the repeated hour?** With m as in
   bug 1, the end is drawn at 02:00 but is taken as the second 01:00. Pulling it from (780, 119) up to
   01:30 at (780, 96) is canceled, and one stretch of it up by key cuts the hour to 15 minutes.
2. **Should a tile show a repeated hour?** That day, the hour from the first 01:30 to the second is
   drawn 12 pixels high, like a quarter of an hour.
3. **Should a day that's wholly forbidden refuse an all-day appointment?** With Sunday forbidden from
   0h to 24h, a meeting that's dropped in Sunday's strip is proposed, as is a bar stretched over it.
4. **Should a caller be able to say that an appointment was deleted?** Press m and set an empty list,
   and a release in another column still proposes it. Saving that unchecked would bring it back.
5. **Should a bar's days survive a drop in the grid?** m is all of Monday to Friday. A slip of 4 pixels,
   from (300, 21) to (300, 25), proposes Wednesday 00:00 to 01:00, and the five days are forgotten.
6. **Should going below the grid let a drag that began at a side turn the page?** m is Sunday 22:00 to
   23:00. Pull its end straight down from (830, 1127) to (830, 1224), and pause. The page turns, and
   three hours become seven days and three hours.
7. **Should a new view change where up and down are measured from?** m is Monday 09:00 to 10:00. Press
   (60, 480), move to (60, 490), and fold 22:00 to 07:00 by `set_view`. A release at 14:30, which is
   now (60, 396), is canceled as going against the pointer.
8. **Is a drag from the bottom of one column to the top of the next only sideways?** 22:00 to 07:00 is
   folded, and m is Monday 21:00 to 23:30. Its end, taken from (60, 764) to Tuesday's midnight at
   (180, 24), stays at 23:30 and is canceled. Taken from (60, 760), it goes to midnight.
9. **Should keys be able to undo a stretch in forbidden hours?** With 18:00 on forbidden, stretch the
   end of 17:00 to 19:00 up and then down. It stays at 18:45, and a drop proposes that.

README.md's millisecond for a preview among 100,000 appointments is for timed ones with few clashes.
With all-day ones it took 18 ms. With timed ones that each span the page it took 290 ms, and `tiles`
took 490 ms.

## 2027-01-08, at 0f27452
A second look, at what the review above left out. There's one more bug, in a move into the strip. The
defaults are as above, and I didn't try that review's bugs and questions again.

### What I tried
All of it went through a separate project that got the package by `stet add`, and isn't committed.
- README.md's three examples, the demo, and about 30 drags by hand. Most of those drags, and 5,000 of
  the views below, also ran as JavaScript, with the same answers.
- 60,000 views with hidden days, overlapping pages and odd layouts, each with an appointment of up to
  five days. I checked its tiles, a walk to the left and right by keys, and 38,000 moves and copies
  through page turns, against answers that I worked out apart. Only the bug below differed.
- 40,000 views with folded nights and lunches: steps up and down by keys, drawing beside forbidden
  hours, and opening a fold as a caller who scrolls would. They led to questions 1 to 3.
- A page of 365 days with 100,000 appointments, 48 folds and 200 forbidden runs. Its tiles, and a
  preview with 146,000 conflicts, each took under half a second.

### Bugs
**1. A timed appointment of several days lands days late when it's moved into the strip by any day
but its first.**
- Input: m is Monday 09:00 to Wednesday 17:00. Press its Wednesday tile at (300, 480), and release
  straight above at (300, 10).
- Right answer: all of Monday to Wednesday, since "a move keeps the pressed part of the tile under the
  pointer" (NOTES.md), and the pointer never left Wednesday. The same pull from Monday's tile gives
  that, as does the all-day key. A bar that's moved by its third day keeps that day under the pointer.
- What it did: it proposed all of Wednesday to Friday, and so did a copy. The ghost jumps as the
  pointer enters the strip. All 3,031 such moves in the random views were late.
- If m began on an earlier page, no tile on this one gives the right days. With m from 02-22 09:00 to
  03-05 17:00, a pull from (540, 480) to (540, 10) proposed 03-05 to 03-16, which is 11 days late.

### For the owner to decide
I saw each of these. Most follow a rule or a named gap, but they could hurt a user.
1. **Should a new appointment start from the free part of its slot?** `snap` is 1h, and 17:30 to 08:30
   is forbidden. Drawing from 08:45 at (60, 444) to 11:00 at (60, 552) is all in free time, but the
   ghost sticks at 08:00 to 08:15 and the drop is forbidden. Drawing up from 17:10 at (60, 848) to
   15:00 at (60, 744) sticks at 17:45 to 18:00.
2. **Should a sideways drag keep its time after its fold opens?** 22:00 to 07:00 is folded, `fold_wait`
   is 500ms, and m is Monday 03:00 to 04:00. Drag it from (60, 35) to (300, 35) and wait. It's still at
   03:00, and y is 360. Once the caller has scrolled there, 4 pixels sideways to (304, 360) propose
   06:00 to 07:00.
3. **Should scrolling to an opened fold's y count as leaving the view?** With that fold and wait, m is
   Sunday 20:00 to 21:00. Pull its end from (830, 707) to (830, 765) and wait. y is 1176, just outside
   the frame, though README.md says that only of yesterday's and tomorrow's folds. After a move to
   (830, 1176) and a pause the page turns, and four hours become seven days and four hours. With no
   scrolling it doesn't turn. This is like question 6 above, but the user never left the grid.
4. **Should a bar that remembers several days enter the grid by the day that's held?** m is all of
   Monday to Wednesday, and remembers 56 hours. Pulled straight down from (300, 10) to (300, 456), it
   starts on Wednesday at 09:00 and ends on Friday. A test has a bar land at the pointer, but only one
   that remembers no length.
5. **Should a drop be proposed where there's no ghost?** The view is Monday to Friday, and m is Friday
   20:00 to 21:00. Drag it from (540, 1008) to (540, 1300). The ghost vanishes, and a release proposes
   Saturday 02:00. No page shows that day, so the user can't see it or drag it back.
6. **Should midnight to midnight always be one day in the strip?** In New York, all 25 hours of
   2027-11-07, pulled from (780, 480) to (780, 10) in that week, become Sunday and Monday.
7. **Should an end that's just at the clocks' going forward move sideways from where it's drawn?** In
   New York's week from Sunday 2027-03-14, m is the two hours from that midnight, drawn to 02:00. Its
   end, taken from (60, 119) to (180, 119), goes to Monday 03:00. Seven pixels lower it goes to 02:15.
8. **Should a key step over two folds that have no slot's line between them?** `snap` is 1h, and 11:30
   to 12:30 and 12:45 to 14:00 are folded. Down from 11:00 stops at 13:00, inside the second fold.
9. **Should the strip say when it's full?** With 30 all-day appointments on Monday, six lie wholly
   under others, and no press can reach them.
