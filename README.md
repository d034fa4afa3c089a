# weekdrag
Creates, moves and stretches appointments by dragging on a week view, with overnight spans, folded
hours, an all-day strip and time zones. You send it pointer and key events, and it returns ghost
rectangles, conflict marks and a proposed change. It draws nothing, saves nothing and reads no clock.

Add it to a project with `stet add PATH/TO/THIS/FOLDER calendar/weekdrag`.

```stet
import time { Date }
import tzdata
import calendar/weekdrag { Appointment, Point, Span, View, Week }

fn main() {
  zone = tzdata.load("Europe/Berlin") else panic("a known zone")
  monday = Date { year: 2027, month: 3, day: 1 }
  var week = Week.new(View { days: monday.through(monday.with_day(7)), zone })

  start = zone.start_of_day(monday) + 9h
  week.set_appointments([Appointment { id: "shift", when: :timed(Span { start, end: start + 8h }) }])

  // Grab it an hour in, and drag it to late on Tuesday. A column is 120 pixels wide by default.
  there = Point { x: 180, y: week.y_of(23h) }
  _ = week.handle(:press(Point { x: 60, y: week.y_of(10h) }), 0ms)
  _ = week.handle(:move(there), 200ms)
  if week.preview() is some(preview) { Console.print("{preview.ghosts.size} ghosts") }  // 2 ghosts

  if week.handle(:release(there), 400ms) is :proposed(change) and change.when is :timed(span) {
    Console.print(zone.format("%a %R", span.end))  // Wed 06:00
  }
}
```

demo/main.stet plays one drag of each kind. With the argument `picture` it prints an SVG of a drag,
which demo/picture.stet draws.

## Setting it up
`Week.new(view, rules)` takes two records. Their fields and defaults are in src/view.stet and
src/rules.stet.

- **`View`** has the visible days, their zone, the folded hours, how many days a page turns by, and a
  `Layout` in whole pixels. Folds look like `Hours { from: 22h, to: 7h }`. If your view scrolls, add
  the scroll offset to each point. `set_view` changes any of this later.
- **`Rules`** has the slot that times snap to, the minimum and default lengths, the forbidden hours,
  and how long the pointer lingers to turn a page or open a fold.
- **`set_appointments`** takes what's already booked, including the days around the page. When you
  save an all-day appointment, save its `timed_length` too, since that's what a drag back restores.

Both `set_appointments` and `set_view` may be called during a drag. It ends at once if the list gives
its appointment with anything different from what was grabbed, or the zone has a different name. So
does a press that hasn't moved yet. There's then no preview and no wait, and the rest of its events
return `:nothing`. A call that's refused ends nothing. Two things aren't noticed:
- **A deletion.** The drag goes on if its appointment is missing, since a page may have turned. So
  check that it still exists before you save a change to it.
- **A swap of unnamed zones,** such as two from `Zone.from_changes`. `Zone.named` gives them names.

## Events
Call `week.handle(event, now)`, where `now` is the time since any fixed moment, and then redraw.

| Event | When to send it |
|-|-|
| `:press(point)`, `:move(point)`, `:release(point)` | For the pointer, even while it's outside the view |
| `:tick` | At `week.wake_at()`, so that a resting pointer can turn the page or open a fold |
| `:key(:move(:up))`, `:key(:stretch(:end, :down))`, `:key(:toggle_all_day)` | For keys of your choice, after `pick_up(id)` or `begin_new(date, start)` |
| `:key(:open_folds)` | For a key that opens every fold until that drag ends |
| `:copy(true)`, `:copy(false)` | When a key such as Alt goes down or up, to drop a copy in place of a move |
| `:drop`, `:cancel` | For Enter and Escape |

| Outcome | What to do |
|-|-|
| `:proposed(change)` | Save `change.when` and call `set_appointments`. `change.original` is what was grabbed, or none if it's new. If `change.action` is `:copy`, save it under a new id |
| `:forbidden(change)` | Tell the user that it was dropped in forbidden hours |
| `:turned(days)` | Load those days' appointments. The drag goes on |
| `:opened(y)` | If your view scrolls, put `y` under the pointer. The drag goes on |
| `:clicked(hit)` | Open the appointment, if there's one |
| `:canceled`, `:nothing` | Nothing |

## Copying
`:copy(true)` makes a move a copy, by pointer or by keys, and `:copy(false)` makes it a move again.
Each drag begins with copying off. So if the key is already down, send the event just after the press
or `pick_up`. It returns `:nothing`, but redraw, since the preview's action and conflicts may differ.

```stet
import time { Date }
import tzdata
import calendar/weekdrag { Appointment, Point, Span, View, Week }

fn main() {
  zone = tzdata.load("Europe/Berlin") else panic("a known zone")
  monday = Date { year: 2027, month: 3, day: 1 }
  var week = Week.new(View { days: monday.through(monday.with_day(7)), zone })

  start = zone.start_of_day(monday) + 9h
  var saved: List<Appointment> = [
    Appointment { id: "shift", when: :timed(Span { start, end: start + 8h }) },
  ]
  week.set_appointments(saved)

  _ = week.handle(:press(Point { x: 60, y: week.y_of(10h) }), 0ms)
  _ = week.handle(:copy(true), 100ms)
  outcome = week.handle(:release(Point { x: 180, y: week.y_of(10h) }), 400ms)

  // Leave the original as it is, and add one like it with a new id and the new times.
  if outcome is :proposed(change) and change.action == :copy and change.original is some(original) {
    saved.push(Appointment { ..original, id: "shift 2", when: change.when })
    week.set_appointments(saved)
  }

  Console.print("{week.tiles().size} tiles")  // 2 tiles
}
```

A drag of an edge, a new appointment and a drag by keys that has stretched all ignore the event, and
the stretch keys do nothing while it's on. A copy is busy just if its original is. That stays where it
is, so the copy can clash with it, and may not take up forbidden hours even where the original does.
A copy that's dropped at its original's own times is canceled.

## Opening folds
A drag can open folded hours, which close again when it ends. Meanwhile every call for drawing shows
them at full height, so read the frame and the hour lines afresh each time. `view()` keeps your folds.

With `fold_wait` in the rules, a fold opens once a drag with a timed ghost has stayed in it that long.
By default the pointer opens nothing. A drag by keys opens them all with `:open_folds`, wait or no wait.

```stet
import time { Date }
import tzdata
import calendar/weekdrag { Hours, Point, Rules, View, Week }

fn main() {
  zone = tzdata.load("Europe/Berlin") else panic("a known zone")
  monday = Date { year: 2027, month: 3, day: 1 }
  view = View { days: [monday], zone, folds: [Hours { from: 22h, to: 7h }] }
  var week = Week.new(view, Rules { fold_wait: 500ms })

  // Draw from 22:00 into tomorrow's fold, where the pointer means 07:00, and wait there.
  var scroll = 0, screen_y = 777
  _ = week.handle(:press(Point { x: 60, y: 757 }), 0ms)
  _ = week.handle(:move(Point { x: 60, y: screen_y + scroll }), 100ms)
  if week.wake_at() is some(due) and week.handle(:tick, due) is :opened(y) {
    scroll = y - screen_y  // 07:00 is now at y = 1512, and this keeps it under the pointer.
  }

  screen_y -= 48  // Up by an hour.
  outcome = week.handle(:release(Point { x: 60, y: screen_y + scroll }), 900ms)
  if outcome is :proposed(change) and change.when is :timed(span) {
    Console.print(zone.format("%a %R", span.end))  // Tue 06:00
  }

  week.begin_new(monday, 7h)
  _ = week.handle(:key(:open_folds), 1s)
  _ = week.handle(:key(:move(:up)), 2s)
  if week.preview()?.change.when is some(:timed(span)) {
    Console.print(zone.format("%R", span.start))  // 06:45
  }
}
```

`y` is where the time that the pointer meant is now drawn, in the same coordinates as your points. For
yesterday's or tomorrow's fold it's outside the frame. You needn't scroll, since the change stays as it
was until the page turns, or the pointer is `drag_distance` from both its last point and that point at
`y`. The frame shrinks when the drag ends, so set your scroll offset again then. A press that closes a
fold returns `:canceled` and starts nothing.

## Drawing
| Call | What it gives |
|-|-|
| `preview()` | During a drag, the change, its ghosts, and its conflicts with their marks |
| `tiles()` | The existing appointments, side by side where they overlap |
| `bounds()`, `y_of(time)`, `fold_rects()` | The frame, the hour lines and the folds |
| `hit_at(point)` | What a press would grab, for choosing a cursor |
| `daily_pieces(span, zone)` | A span cut at each midnight, whether or not it's on the page |

With 100,000 appointments, a move and its preview take about a millisecond. `tiles`, `hit_at` and a
press lay the page out afresh, which takes 20 to 90 ms at that size. Looking for forbidden hours takes
time for each day that an appointment gains.

## What's proved
These hold for every call that returns. The numbers are those of the rules in NOTES.md.
- **Moving (1, 3).** A move keeps a timed appointment's exact length, however often it goes through
  the all-day strip, in one drag or several. An all-day one keeps its number of days in the strip.
  Dragging the body is always a move or a copy, which keeps these too. The move and all-day keys keep
  the length even of an appointment that's new or has been stretched, and give it its days back after
  a visit to the grid.
- **Copying (12, 13).** The event returns `:nothing`, and changes nothing but whether copying is on. It
  turns that on just for a press or drag of a body, or a drag by keys whose action is still move. It
  then stays on until it's turned off or the drag ends, and each drag begins with it off. While it's
  on, the preview and the drop give the move's times and original with the action copy, and the stretch
  keys change neither them nor the page. Any other event that turns no page gives a copy the same times
  as it gives the move.
- **Daily pieces (2).** They follow one another with no gap, and add up to the span's length. Every
  cut is at a midnight, and no piece has a midnight inside it.
- **Stretching (4).** By pointer or key, it leaves the other edge alone, in the grid or the strip, and
  never shrinks a timed appointment below the minimum length. A timed one that's drawn with the
  pointer, or begun by `begin_new`, is at least that long.
- **Direction (9).** In the column of the day that was pressed, a move or a release above the press
  never leaves a timed appointment's dragged edge later than it was, nor one below it earlier. A move
  drags the start, and isn't covered while it's in the strip. This is checked on every call, and an
  appointment that would break it stays as it was grabbed. After a fold opens, it doesn't apply while
  the change stays as it was, and then goes by a new row in place of the press's.
- **Stopping.** A stretch by pointer or key takes in none of your forbidden hours. Nor does a new
  appointment that's drawn, apart from the minimum length that it began with. A timed edge stops short
  of the time it's aimed at only at forbidden hours or the minimum length, unless it stays as it was
  grabbed so as not to go against the pointer.
- **Dropping (5).** `handle` never proposes a change that takes up new forbidden time, and reports
  one as `:forbidden` only if it does. It looks for that time at each drop, and the search is proved
  too. All of a copy's forbidden time is new. A drop returns the change that was in hand, unless that
  has its original's own times.
- **Conflicts (6).** A preview lists each of your appointments that the change clashes with, and the
  time that they share, and no other. It lists all of the new forbidden time, and no other. A copy can
  clash with its original.
- **Pages (7).** Keys aside, the page turns just when a move or a tick finds a drag still at the same
  side after your `linger`, and there's a page to turn to. It turns by one page, toward that side,
  and the wait starts again. `wake_at` is when the wait ends.
- **Opening (10).** A fold opens just when a move or a tick finds a drag with a timed ghost still in
  it after your `fold_wait`, with no page's wait running. `wake_at` is when that wait ends. A tick or
  the key that opens folds leaves the change alone, and a move gives the one that it would have given
  anyway. After the pointer opens one, the change stays, even for a release, and no fold's wait starts,
  until the page turns or the pointer is `drag_distance` from both points.
- **Closing (11).** Opened hours stay open until the drag ends, and no others are opened. With no drag
  under way, or one that has just been picked up or begun, the hours are laid out from your folds
  alone. A press that closes a fold cancels the drag and starts nothing.
- **Reloading (8).** A drop never returns a change to an appointment that your latest list gives
  differently. `set_appointments` ends a drag just if it accepts such a list, and `set_view` just if
  it accepts a zone with a different name. Events then return `:nothing` until the next drag.
- **Setting up.** `Week.new` and `set_view` refuse a view just if it has no days, or they're out of
  order. They, `set_appointments`, `pick_up`, `begin_new` and `handle` keep the rules, view and
  appointments that you last gave, apart from turning the page.
- **Points.** A point's column and side are right for any `Layout`.
- **Clocks.** A midnight, or either end of forbidden hours, is the first moment at which the zone's
  clocks show that time or a later one.

### Where the proofs stop
- That no midnight or forbidden hour is missed is proved for the years 0 to 9999, in any zone.
- The claims allow a pointer or a key to give no change at all, as they do beyond the calendar.

### What's only tested
- That a drag gives a change, and aims at the right snapped time or day, with folds and across changes
  of the clocks. That it stays within the years 0 to 9999.
- Which appointment and handle a press is on, clicks, canceling and where `begin_new` starts.
- How many days a timed appointment gets in the strip, and the time of day that it comes back to.
- That left and right remember a time that the clocks skip, and other keys forget it.
- That the page follows the keys, and when a drag that began at a side may start to turn it.
- Which fold a point is in, how folds are joined and laid out, the `y` of an opening, and that a drag
  is then measured from where its held time is drawn.
- That the page turns under a copy, and takes it along, just as it does a move.
- How keys step through opened hours, and leave the strip while they're open.
- Every rectangle: ghosts, marks, tiles and folds.
- Freedom from panics.

Besides examples, the tests play generated sessions in weeks when the clocks change and in made-up
zones, reloads during each kind of drag, drags from each row of a tile, walks by keys over jumps of the
clocks, copies beside the same moves, and drags against plain models of snapping, of the page turns
and of opening folds.
