// The terms and the lemma that only the proof of forbidden_parts needs.

part of hours

spec fn are_forbidden_in(
  span: Span,
  parts: [Span],
  forbidden: [ForbiddenHours],
  zone: Zone,
) -> Bool {
  every part in parts {
    span.start <= part.start < part.end <= span.end and every moment: Moment {
      if covers(part, moment) { is_forbidden(moment, forbidden, zone) }
    }
  }
}

// The parts cover all of the span that a rule forbids on the days before `end`.
spec fn is_found_before(
  end: Int,
  rule: ForbiddenHours,
  span: Span,
  parts: [Span],
  zone: Zone,
) -> Bool {
  every day in day_at(zone, span.start) - 1..end {
    every moment: Moment {
      if covers(span, moment) and forbids(rule, day, moment, zone) {
        parts.any(part => covers(part, moment))
      }
    }
  }
}

proof fn only_nearby_days_forbid(
  rule: ForbiddenHours,
  day: Int,
  moment: NearMoment,
  span: Span,
  zone: Zone,
) {
  about forbids(rule, day, moment, zone), covers(span, moment)

  require forbids(rule, day, moment, zone), covers(span, moment)

  claim day_at(zone, span.start) - 1 <= day <= day_at(zone, span.end)

  // The moment's day is one of the span's, and hours that include it began that day or the last.
  today = day_at(zone, moment)
  prove -2_000_000 < today < 4_000_000
  prove start_of_day(zone, today) <= moment < start_of_day(zone, today + 1)
  prove day_at(zone, span.start) <= today <= day_at(zone, span.end)
  prove today - 1 <= day <= today
}
