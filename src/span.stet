// Stretches of real time. Nothing here knows about days, zones or pixels.

// The time from start up to, but not including, end. A reminder's span may be empty.
pub data Span { start: Moment, end: Moment } where start <= end

// Returns none if the end is before the start.
pub fn Span.of(start: Moment, end: Moment) -> Span? {
  if start <= end { Span { start, end } } else { none }
}

// The two may be in either order.
internal fn Span.between(a: Moment, b: Moment) -> Span { Span { start: min(a, b), end: max(a, b) } }

// Returns none if the length is negative, or the end would be past the last Moment.
pub fn Span.lasting(start: Moment, length: Duration) -> Span? {
  claim if result is some(span) { span.start == start and span.end - span.start == length }

  span = try Span.of(start, start + length)
  if span.length() == length { span } else { none }
}

pub fn Span.length(self) -> Duration { @end - @start }

// Returns the last moment inside it, or its start if it's empty.
internal fn Span.last_moment(self) -> Moment { max(@end - 1us, @start) }

// Returns the time that's in both spans. Spans that only touch have none.
pub fn Span.overlap(self, other: Span) -> Span? {
  claim every moment: Moment {
    (result is some(shared) and covers(shared, moment))
      == (covers(self, moment) and covers(other, moment))
  }

  start = max(@start, other.start)
  end = min(@end, other.end)
  if start < end { Span { start, end } } else { none }
}

// Returns the parts of this span that are before and after the other.
internal fn Span.without(self, other: Span) -> List<Span> {
  claim every moment: Moment {
    result.any(part => covers(part, moment)) == (covers(self, moment) and not covers(other, moment))
  }

  var parts = List<Span>()
  if @start < other.start {
    parts.push(Span { start: @start, end: min(@end, other.start) })
  }

  if other.end < @end {
    parts.push(Span { start: max(@start, other.end), end: @end })
  }

  parts
}

pub spec fn covers(span: Span, moment: Moment) -> Bool { span.start <= moment < span.end }
