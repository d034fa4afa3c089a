# weekdrag
Creates, moves and stretches appointments by dragging on a week view, with overnight spans, folded
hours, an all-day strip and time zones. You send it pointer and key events, and it returns ghost
rectangles, conflict marks and a proposed change. It draws nothing, saves nothing and reads no clock.

Add it to a project with `stet add PATH/TO/THIS/FOLDER calendar/weekdrag`.

```stet
import time { Date }
import tzdata
import calendar/weekdrag { Appointment, Point, Span, View, Week }

fn main() {
  zone = tzdata.load("Europe/Berlin") else panic("a known zone")
  monday = Date { year: 2027, month: 3, day: 1 }
  var week = Week.new(View { days: monday.through(monday.with_day(7)), zone })

  start = zone.start_of_day(monday) + 9h
  week.set_appointments([Appointment { id: "shift", when: :timed(Span { start, end: start + 8h }) }])

  // Grab it an hour in, and drag it to late on Tuesday. A column is 120 pixels wide by default.
  there = Point { x: 180, y: week.y_of(23h) }
  _ = week.handle(:press(Point { x: 60, y: week.y_of(10h) }), 0ms)
  _ = week.handle(:move(there), 200ms)
  if week.preview() is some(preview) { Console.print("{preview.ghosts.size} ghosts") }  // 2 ghosts

  if week.handle(:release(there), 400ms) is :proposed(change) and change.when is :timed(span) {
    Console.print(zone.format("%a %R", span.end))  // Wed 06:00
  }
}
```

demo/main.stet plays one drag of each kind. With the argument `picture` it prints an SVG of a drag,
which demo/picture.stet draws.

## Setting it up
`Week.new(view, rules)` takes two records. Their fields and defaults are in src/view.stet and
src/rules.stet.

- **`View`** has the visible days, their zone, the folded hours, how many days a page turns by, and a
  `Layout` in whole pixels. Folds look like `Hours { from: 22h, to: 7h }`. If your view scrolls, add
  the scroll offset to each point. `set_view` changes any of this later.
- **`Rules`** has the slot that times snap to, the minimum and default lengths, the forbidden hours,
  and how long the pointer lingers to turn a page or open a fold.
- **`set_appointments`** takes what's already booked, including the days around the page. When you
  save an all-day appointment, save its `timed_length` too, since that's what a drag back restores.

Both `set_appointments` and `set_view` may be called during a drag. It ends at once if the list gives
its appointment with anything different from what was grabbed, or the zone has a different name. So
does a press that hasn't moved yet. There's then no preview and no wait, and the rest of its events
return `:nothing`. A call that's refused ends nothing. Two things aren't noticed:
- **A deletion.** The drag goes on if its appointment is missing, since a page may have turned. So
  check that it still exists before you save a change to it.
- **A swap of unnamed zones,** such as two from `Zone.from_changes`. `Zone.named` gives them names.

## Events
Call `week.handle(event, now)`, where `now` is the time since any fixed moment, and then redraw.

| Event | When to send it |
|-|-|
| `:press(point)`, `:move(point)`, `:release(point)` | For the pointer, even while it's outside the view |
| `:tick` | At `week.wake_at()`, so that a resting pointer can turn the page or open a fold |
| `:key(:move(:up))`, `:key(:stretch(:end, :down))`, `:key(:toggle_all_day)` | For keys of your choice, after `pick_up(id)` or `begin_new(date, start)` |
| `:key(:open_folds)` | For a key that opens every fold until that drag ends |
| `:copy(true)`, `:copy(false)` | When a key such as Alt goes down or up, to drop a copy in place of a move |
| `:drop`, `:cancel` | For Enter and Escape |

| Outcome | What to do |
|-|-|
| `:proposed(change)` | Save `change.when` and call `set_appointments`. `change.original` is what was grabbed, or none if it's new. If `change.action` is `:copy`, save it under a new id |
| `:forbidden(change)` | Tell the user that it was dropped in forbidden hours |
| `:turned(days)` | Load those days' appointments. The drag goes on |
| `:opened(y)` | If your view scrolls, put `y` under the pointer. The drag goes on |
| `:clicked(hit)` | Open the appointment, if there's one |
| `:canceled`, `:nothing` | Nothing |

## Copying
`:copy(true)` makes a move a copy, by pointer or by keys, and `:copy(false)` makes it a move again.
Each drag begins with copying off. So if the key is already down, send the event just after the press
or `pick_up`. It returns `:nothing`, but redraw, since the preview's action and conflicts may differ.

```stet
import time { Date }
import tzdata
import calendar/weekdrag { Appointment, Point, Span, View, Week }

fn main() {
  zone = tzdata.load("Europe/Berlin") else panic("a known zone")
  monday = Date { year: 2027, month: 3, day: 1 }
  var week = Week.new(View { days: monday.through(monday.with_day(7)), zone })

  start = zone.start_of_day(monday) + 9h
  var saved: List<Appointment> = [
    Appointment { id: "shift", when: :timed(Span { start, end: start + 8h }) },
  ]
  week.set_appointments(saved)

  _ = week.handle(:press(Point { x: 60, y: week.y_of(10h) }), 0ms)
  _ = week.handle(:copy(true), 100ms)
  outcome = week.handle(:release(Point { x: 180, y: week.y_of(10h) }), 400ms)

  // Leave the original as it is, and add one like it with a new id and the new times.
  if outcome is :proposed(change) and change.action == :copy and change.original is some(original) {
    saved.push(Appointment { ..original, id: "shift 2", when: change.when })
    week.set_appointments(saved)
  }

  Console.print("{week.tiles().size} tiles")  // 2 tiles
}
```

A drag of an edge, a new appointment and a drag by keys that has stretched all ignore the event, and
the stretch keys do nothing while it's on. A copy is busy just if its original is. That stays where it
is, so the copy can clash with it, and may not take up forbidden hours even where the original does.
A copy that's dropped at its original's own times is canceled.

## Opening folds
A drag can open folded hours, which close again when it ends. Meanwhile every call for drawing shows
them at full height, so read the frame and the hour lines afresh each time. `view()` keeps your folds.

With `fold_wait` in the rules, a fold opens once a drag with a timed ghost has stayed in it that long.
By default the pointer opens nothing. A drag by keys opens them all with `:open_folds`, wait or no wait.

```stet
import time { Date }
import tzdata
import calendar/weekdrag { Hours, Point, Rules, View, Week }

fn main() {
  zone = tzdata.load("Europe/Berlin") else panic("a known zone")
  monday = Date { year: 2027, month: 3, day: 1 }
  view = View { days: [monday], zone, folds: [Hours { from: 22h, to: 7h }] }
  var week = Week.new(view, Rules { fold_wait: 500ms })

  // Draw from 22:00 into tomorrow's fold, where the pointer means 07:00, and wait there.
  var scroll = 0, screen_y = 777
  _ = week.handle(:press(Point { x: 60, y: 757 }), 0ms)
  _ = week.handle(:move(Point { x: 60, y: screen_y + scroll }), 100ms)
  if week.wake_at() is some(due) and week.handle(:tick, due) is :opened(y) {
    scroll = y - screen_y  // 07:00 is now at y = 1512, and this keeps it under the pointer.
  }

  screen_y -= 48  // Up by an hour.
  outcome = week.handle(:release(Point { x: 60, y: screen_y + scroll }), 900ms)
  if outcome is :proposed(change) and change.when is :timed(span) {
    Console.print(zone.format("%a %R", span.end))  // Tue 06:00
  }

  week.begin_new(monday, 7h)
  _ = week.handle(:key(:open_folds), 1s)
  _ = week.handle(:key(:move(:up)), 2s)
  if week.preview()?.change.when is some(:timed(span)) {
    Console.print(zone.format("%R", span.start))  // 06:45
  }
}
```

`y` is where the time that the pointer meant is now drawn, in the same coordinates as your points. For
a move or stretch that's only sideways, that's the time that it holds, so going on sideways at `y`
keeps its time of day. `y` may be outside the frame, as it is for yesterday's or tomorrow's fold.

You needn't scroll, since the change stays as it was until the page turns, or the pointer is
`drag_distance` from both its last point and that point at `y`. The frame shrinks when the drag ends,
so set your scroll offset again then. A press that closes a fold returns `:canceled` and starts nothing.

## Drawing
| Call | What it gives |
|-|-|
| `preview()` | During a drag, the change, its ghosts, and its conflicts with their marks |
| `tiles()` | The existing appointments, side by side where they overlap |
| `bounds()`, `y_of(time)`, `fold_rects()` | The frame, the hour lines and the folds |
| `hit_at(point)` | What a press would grab, for choosing a cursor |
| `daily_pieces(span, zone)` | A span cut at each midnight, whether or not it's on the page |

With 100,000 appointments, a move and its preview take about a millisecond. `tiles`, `hit_at` and a
press lay the page out afresh, which takes 20 to 90 ms at that size. Looking for forbidden hours takes
time for each day that an appointment gains.

## What's proved
These hold for every call that returns. The numbers are those of the rules in NOTES.md.
- **Moving (1, 3).** A move or a copy keeps a timed appointment's exact length, however often it goes
  through the all-day strip, in one drag or several. An all-day one keeps its number of days in the
  strip. Dragging the body is always a move or a copy. The move and all-day keys keep the length even
  of an appointment that's new or has been stretched, and give it its days back after a visit to the
  grid.
- **Into the strip (14).** If a timed appointment that's moved or copied has a bar, and the pointer is
  above the grid, the bar covers the pointer's day. That holds each time the drag follows the pointer:
  at a move, a release or a turn of the page. That it becomes a bar is only tested.
- **Copying (12, 13).** `:copy` returns `:nothing`, and changes nothing but whether copying is on. It
  works just on a press or drag of a body, or a drag by keys whose action is still move. Each drag
  begins with copying off, and once it's on, it lasts until it's turned off or the drag ends. The
  preview and the drop then give the move's times and original, with the action copy. The stretch keys
  leave a copy and the page alone. Any other event that turns no page gives a copy the same times as
  it gives the move.
- **Daily pieces (2).** The pieces from `daily_pieces` follow one another with no gap, and add up to
  the span's length. Every cut is at a midnight, and no piece has a midnight inside it.
- **Stretching (4).** By pointer or key, it leaves the other edge alone, in the grid or the strip, and
  never shrinks a timed appointment below the minimum length. A timed one that's drawn with the
  pointer, or begun by `begin_new`, is at least that long.
- **Direction (9).** In the pressed day's column, a timed appointment's dragged edge (its start, in a
  move) is never later than when it was grabbed while the pointer is above the press, nor earlier while
  it's below. This is checked on every move and release, and an appointment that would break it stays
  as it was grabbed. It doesn't cover a move that's in the strip. Once a fold has opened, it's only
  tested that up and down are measured from the right place.
- **Stopping.** Stretching a timed appointment, by pointer or key, adds no forbidden time to it. A new
  timed one that's drawn has none, except within the minimum length at one of its ends.
- **Dropping (5).** `handle` never proposes a timed appointment that takes up new forbidden time, and
  reports a change as `:forbidden` only if it does. This is checked on every drop, by a search that's
  proved too. All of a copy's forbidden time is new. Forbidden hours don't apply to an all-day
  appointment, even if they cover its whole day. A drop returns the change that was being dragged,
  unless that has its original's own times.
- **Conflicts (6).** If the dragged appointment is busy or new, a preview lists each other busy one in
  your latest list that shares time with it, and that time. For a copy, that includes its original. It
  also lists all of the new forbidden time, and nothing else.
- **Pages (7).** Keys aside, the page turns only when a move or a tick finds a drag still at the same
  side after your `linger`. It turns by one page, toward that side, and the wait starts again. Once a
  wait has started, `wake_at` is when it ends, and the page does turn then, if there's one to turn to.
  That reaching a side starts a wait is only tested.
- **Opening (10).** The pointer opens a fold just when a move or a tick finds a drag with a timed ghost
  still in it after your `fold_wait`, with no page's wait running. `wake_at` is when that wait ends.
  Opening a fold, by pointer or key, never changes the times of what's dragged. After the pointer opens
  one, the times stay as they are, even for a release, and no fold's wait starts. That lasts until the
  page turns, or the pointer is `drag_distance` from both where it was and that point at the reported
  `y`.
- **Closing (11).** Opened hours stay open until the drag ends, and only a wait or the key opens any.
  With no drag under way, or one that has just been picked up or begun, the hours are laid out from
  your folds alone. A press that closes a fold cancels the drag and starts nothing.
- **Reloading (8).** A drop never returns a change to an appointment that your latest list gives
  differently, though it may to one that the list leaves out. `set_appointments` ends a drag just if it
  accepts a list that gives its appointment differently, and `set_view` just if it accepts a zone with
  a different name. Events then return `:nothing` until the next press, `pick_up` or `begin_new`.
- **Setting up.** `Week.new` and `set_view` refuse a view just if it has no days, or they're repeated or
  out of order. No call alters the rules, view or appointments that you last gave, apart from turning
  the page.
- **Points.** A point's column and side are right for any `Layout`.
- **Clocks.** A midnight, or either end of forbidden hours, is the first moment at which the zone's
  clocks show that time or a later one.

### Where the proofs stop
- That no midnight or forbidden hour is missed is proved for the years 0 to 9999, in any zone.
- The proofs limit what a drag may do to an appointment, but don't say just where it lands. They would
  still hold if it went to the wrong time, or didn't move at all.

### What's only tested
- That a drag gives a change, and goes to the right snapped time or day, with folds and across changes
  of the clocks. That it stays within the years 0 to 9999.
- That a stretched edge goes all the way, unless it meets forbidden hours or the minimum length. The
  step that stops it is proved, but not how the pointer and the keys use that step.
- That a release, a drop or a cancel ends a drag, and that a move, a tick or a key doesn't.
- Which appointment and handle a press is on, clicks and where `begin_new` starts.
- That a wobble which touches a fold keeps the time of day, and that a new appointment starts from the
  free part of its slot.
- How many days a timed appointment gets in the strip, which of them is under the pointer, and the time
  of day that it comes back to.
- That left and right remember a time that the clocks skip, and other keys forget it.
- That the page follows the keys, and when a drag that began at a side may start to turn it.
- Whether a point is in a fold and which, how folds are joined and laid out, and the `y` of an opening.
- That going on sideways at that `y` gives the times that it would with no opening (15).
- That the page turns under a copy, and takes it along, just as it does a move.
- How keys step through opened hours, and leave the strip while they're open.
- Every rectangle: ghosts, marks, tiles and folds.
- Freedom from panics.

Besides examples, the tests play generated sessions in weeks when the clocks change and in made-up
zones, reloads during each kind of drag, drags from each row of a tile, walks by keys over jumps of the
clocks, copies beside the same moves, sideways drags with and without an opening, and drags against
plain models of snapping, of drawing beside forbidden hours, of the page turns and of opening folds.
