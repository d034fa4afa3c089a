# weekdrag
weekdrag is a Stet package for programs that show a calendar's week. It works out what happens when a
user drags to create, move, copy or stretch an appointment. It handles overnight appointments, time
zones, the all-day *strip* above the grid, and *folds*, which are hours that are shrunk to a thin band.

You give it the visible days and the appointments, and send it pointer and key events. It tells you
where to draw the *ghost* of what's being dragged, what that conflicts with, and which change to save
when it's dropped. It draws nothing, saves nothing and reads no clock.

## A first drag
Add the package to your project with `stet add PATH/TO/THIS/FOLDER calendar/weekdrag`. Then save this
program as src/main.stet, and run it with `stet run src/main.stet`. It drags Monday's eight-hour shift
to Tuesday night, and prints `2 ghosts` and `Wed 06:00`.

```stet
import time { Date }
import tzdata
import calendar/weekdrag { Appointment, Point, Span, View, Week }

fn main() {
  zone = tzdata.load("Europe/Berlin") else panic("a known zone")
  monday = Date { year: 2027, month: 3, day: 1 }
  var week = Week.new(View { days: monday.through(monday.with_day(7)), zone })

  start = zone.start_of_day(monday) + 9h
  week.set_appointments([Appointment { id: "shift", when: :timed(Span { start, end: start + 8h }) }])

  // Grab it an hour in, and drag it to late on Tuesday. A column is 120 pixels wide by default.
  there = Point { x: 180, y: week.y_of(23h) }
  _ = week.handle(:press(Point { x: 60, y: week.y_of(10h) }), 0ms)
  _ = week.handle(:move(there), 200ms)
  if week.preview() is some(preview) { Console.print("{preview.ghosts.size} ghosts") }  // 2 ghosts

  if week.handle(:release(there), 400ms) is :proposed(change) and change.when is :timed(span) {
    Console.print(zone.format("%a %R", span.end))  // Wed 06:00
  }
}
```

## The demo
Run these in the package's own folder. The first plays one drag of each kind, and prints what came of
it. The second draws a drag that's under way, as a picture that a browser can open.

```sh
stet run demo/main.stet
stet run demo/main.stet -- picture > drag.svg
```

## Setting it up
`Week.new(view, rules)` takes two records. Their fields and defaults are in src/view.stet and
src/rules.stet.

- **`View`** has the visible days, their zone, the folded hours, how many days a page turns by, and a
  `Layout` in whole pixels. Folds look like `Hours { from: 22h, to: 7h }`. If your view scrolls, add
  the scroll offset to each point. `set_view` changes any of this later.
- **`Rules`** has the slot that times snap to, the minimum and default lengths, the forbidden hours,
  and how long the pointer lingers to turn a page or open a fold.
- **`set_appointments`** takes what's already booked, including the days around the page. When you
  save an all-day appointment, save its `timed_length` too, since that's what a drag back restores.

You may call `set_appointments` and `set_view` during a drag. The drag ends at once if the list gives
its appointment with anything different from what was grabbed, or if the zone has a different name. So
does a press that hasn't moved yet. There's then no preview and no wait, and the rest of its events
return `:nothing`. A call that's refused ends nothing.

## Events
Call `week.handle(event, now)`, where `now` is the time since any fixed moment, and then redraw.

| Event | When to send it |
|-|-|
| `:press(point)`, `:move(point)`, `:release(point)` | For the pointer, even while it's outside the view |
| `:tick` | At `week.wake_at()`, so that a resting pointer can turn the page or open a fold |
| `:key(:move(:up))`, `:key(:stretch(:end, :down))`, `:key(:toggle_all_day)` | For keys of your choice, after `pick_up(id)` or `begin_new(date, start)` |
| `:key(:open_folds)` | For a key that opens every fold until that drag ends |
| `:copy(true)`, `:copy(false)` | When a key such as Alt goes down or up, to drop a copy in place of a move |
| `:drop`, `:cancel` | For Enter and Escape |

| Outcome | What to do |
|-|-|
| `:proposed(change)` | Save `change.when` and call `set_appointments`. `change.original` is what was grabbed, or none if it's new. If `change.action` is `:copy`, save it under a new id |
| `:forbidden(change)` | Tell the user that it was dropped in forbidden hours |
| `:turned(days)` | Load those days' appointments. The drag goes on |
| `:opened(y)` | If your view scrolls, put `y` under the pointer. The drag goes on |
| `:clicked(hit)` | Open the appointment, if there's one |
| `:canceled` | Save nothing. The drag was given up, or left its appointment where it was |
| `:nothing` | Just redraw |

## Copying
`:copy(true)` makes a move a copy, by pointer or by keys, and `:copy(false)` makes it a move again.
Each drag begins with copying off. So if the key is already down, send the event just after the press
or `pick_up`. It returns `:nothing`, but redraw, since the preview's action and conflicts may differ.

```stet
import time { Date }
import tzdata
import calendar/weekdrag { Appointment, Point, Span, View, Week }

fn main() {
  zone = tzdata.load("Europe/Berlin") else panic("a known zone")
  monday = Date { year: 2027, month: 3, day: 1 }
  var week = Week.new(View { days: monday.through(monday.with_day(7)), zone })

  start = zone.start_of_day(monday) + 9h
  var saved: List<Appointment> = [
    Appointment { id: "shift", when: :timed(Span { start, end: start + 8h }) },
  ]
  week.set_appointments(saved)

  _ = week.handle(:press(Point { x: 60, y: week.y_of(10h) }), 0ms)
  _ = week.handle(:copy(true), 100ms)
  outcome = week.handle(:release(Point { x: 180, y: week.y_of(10h) }), 400ms)

  // Leave the original as it is, and add one like it with a new id and the new times.
  if outcome is :proposed(change) and change.action == :copy and change.original is some(original) {
    saved.push(Appointment { ..original, id: "shift 2", when: change.when })
    week.set_appointments(saved)
  }

  Console.print("{week.tiles().size} tiles")  // 2 tiles
}
```

Only a move can be copied. So the event is ignored by a drag of an edge, a new appointment and a drag
by keys that has stretched, and the stretch keys do nothing while copying is on.

A copy is busy if its original is. The original stays where it is, so the copy can clash with it. A
copy may not take up forbidden hours, even those that its original is in. If it's dropped at its
original's own times, it's always canceled.

## Opening folds
A drag can open folded hours, which close again when it ends. Meanwhile every call for drawing shows
them at full height, so read the frame and the hour lines afresh each time. `view()` keeps your folds.

If the rules have a `fold_wait`, a fold opens once a drag with a timed ghost has stayed in it that long.
That includes tomorrow's folds below the grid, and yesterday's above it. By default the pointer opens
nothing. A drag by keys opens every fold with `:open_folds`, which needs no `fold_wait`.

```stet
import time { Date }
import tzdata
import calendar/weekdrag { Hours, Point, Rules, View, Week }

fn main() {
  zone = tzdata.load("Europe/Berlin") else panic("a known zone")
  monday = Date { year: 2027, month: 3, day: 1 }
  view = View { days: [monday], zone, folds: [Hours { from: 22h, to: 7h }] }
  var week = Week.new(view, Rules { fold_wait: 500ms })

  // Draw from 22:00 into tomorrow's fold, where the pointer means 07:00, and wait there.
  var scroll = 0, screen_y = 777
  _ = week.handle(:press(Point { x: 60, y: 757 }), 0ms)
  _ = week.handle(:move(Point { x: 60, y: screen_y + scroll }), 100ms)
  if week.wake_at() is some(due) and week.handle(:tick, due) is :opened(y) {
    scroll = y - screen_y  // 07:00 is now at y = 1512, and this keeps it under the pointer.
  }

  screen_y -= 48  // Up by an hour.
  outcome = week.handle(:release(Point { x: 60, y: screen_y + scroll }), 900ms)
  if outcome is :proposed(change) and change.when is :timed(span) {
    Console.print(zone.format("%a %R", span.end))  // Tue 06:00
  }

  week.begin_new(monday, 7h)
  _ = week.handle(:key(:open_folds), 1s)
  _ = week.handle(:key(:move(:up)), 2s)
  if week.preview()?.change.when is some(:timed(span)) {
    Console.print(zone.format("%R", span.start))  // 06:45
  }
}
```

`y` is where the time that the pointer meant is now drawn, in the same coordinates as your points. For
a move or stretch that's only sideways, that's the time that it holds, so going on sideways at `y`
keeps its time of day. `y` may be outside the frame, as it is for yesterday's or tomorrow's fold.

You needn't scroll, since an opening *pauses* the drag. Its change stays as it was, even for a release,
until the page turns or the pointer is `drag_distance` from both where it was and that point at `y`.
The frame shrinks when the drag ends, so set your scroll offset again then. A press that closes a fold
returns `:canceled` and starts nothing.

## Drawing
| Call | What it gives |
|-|-|
| `preview()` | During a drag, the change, its ghosts, and its conflicts with their marks |
| `tiles()` | The existing appointments, side by side where they overlap |
| `bounds()`, `y_of(time)`, `fold_rects()` | The frame, the hour lines and the folds |
| `hit_at(point)` | What a press would grab, for choosing a cursor |
| `daily_pieces(span, zone)` | A span cut at each midnight, whether or not it's on the page |

## Known limits
- In a fold that isn't opened, a few pixels can move an appointment by hours.
- A drag that begins at a side and goes straight below the grid can turn the page.
- A drop can be proposed where there's no ghost, such as on a hidden Saturday below Friday's column.
- An all-day bar enters the grid by its start, whichever day is held. If it remembers no length, it
  gets the default one and loses its days.
- An end that's just at a change of the clocks is stretched from what they show, and not from where
  it's drawn. A day of 25 hours becomes two days in the strip.
- A tile doesn't show a repeated hour, so it can look shorter than it is.
- If a day has more all-day appointments than the strip has pixels, some can't be pressed.
- Deleting an appointment doesn't end its drag, so check that it still exists before you save.
- Swapping one unnamed zone for another doesn't end a drag either. `Zone.named` gives them names.
- Among 100,000 timed appointments with few clashes, a move and its preview take about a millisecond.
  That grows to about 20 ms if they're all-day, and 300 ms if each spans the page. `tiles`, `hit_at`
  and a press take 20 to 90 ms at that size, or half a second if each spans the page.
- With forbidden hours that never stop it, a stretch of thousands of years takes seconds.

## What's proved
`stet prove` shows that these hold for every call that returns. They limit what a drag may do, but
don't say just where it lands. They would still hold if it went to the wrong time, or didn't move.
That no midnight or forbidden hour is missed is proved for the years 0 to 9999, in any zone.

- **A move or a copy keeps its length,** however often it goes through the strip. An all-day
  appointment that's moved within the strip keeps its number of days.
- **Daily pieces add up.** They have no gap or overlap, and are cut at each midnight and nowhere else.
- **A stretch leaves the other edge alone.** It adds no forbidden time, and never shrinks a timed
  appointment below the minimum length, or at all if it's already shorter. A new timed one starts out
  at least that long.
- **Nothing that's proposed takes up new forbidden time,** and nothing else is reported as forbidden.
  This is checked on every drop, by a search that's proved too. Forbidden hours don't apply to all-day
  appointments.
- **A preview lists the right conflicts.** They're all of the new forbidden time and, if what's
  dragged is busy or new, each other busy appointment in your list that shares time with it.
- **A timed appointment's edge never goes against the pointer** in the pressed day's column of the
  grid. This is checked each time the drag follows the pointer.
- **A timed appointment that becomes a bar covers the pointer's day,** while that's above the grid.
- **A drop never undoes an edit** that's in your latest list. A new list or view ends a drag just when
  it gives the appointment differently, or a zone with another name.
- **A copy has the same times as the move,** after any event but a stretch key or a turn of the page.
  Copying stays on until you turn it off or the drag ends, and neither turning it on nor off changes
  the times.
- **The pointer turns one page just when its wait at a side is over,** at a move or a tick, if
  there's a page to turn to.
- **The pointer opens a fold just when its wait there is over,** at a move or a tick. That wait
  doesn't run during a pause or a page's wait, and opening never changes the times.
- **Opened hours stay open until the drag ends,** and then every fold is as you gave it.
- **Your rules, view and appointments are left alone,** apart from turns of the page.

## What's only tested
`stet test` checks the rest with examples, generated sessions and plain models, in real and made-up
time zones.

- A drag lands on the right snapped time or day, with folds and across changes of the clocks. A
  sideways drag keeps its time of day, and a stretched edge goes as far as it may.
- A press takes the right appointment and handle, and a new appointment starts in the right place.
- A release, a drop or a cancel ends a drag, and a move, a tick or a key doesn't.
- An appointment that's taken to the strip becomes a bar with the right days, and comes back at the
  right time.
- Keys go to the right slot or day, remember a time that the clocks skip, and take the page along.
- Reaching a side starts a wait, and a turn of the page takes a copy along as it does a move.
- The right fold is found under the pointer, the right `y` is reported, and the drag is measured from
  the right place afterward.
- Ghosts, marks, tiles and folds have the right rectangles.
- A drag stays within the years 0 to 9999, and nothing panics.

NOTES.md has the finer rules, and AGENTS.md says where things are in the code.
