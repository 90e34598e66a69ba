// Why an incident gets no more seconds than it was in force for, and only loses those to a cause
// that's as strong.
part of causes

// No incident comes twice, and the stronger come first.
spec fn is_in_order(day: Day, incidents: [Size]) -> Bool {
  every later in 0..incidents.size, earlier in 0..later {
    incidents[earlier] != incidents[later]
      and rank(day, :incident(incidents[earlier])) <= rank(day, :incident(incidents[later]))
  }
}

spec fn covers(day: Day, spans: [Span], weakest: Int, second: Int) -> Bool {
  any span in spans {
    span.from <= second < span.until and rank(day, span.cause) <= weakest
  }
}

// Where the seconds begin that an incident would cover if there were no other, and no hold.
spec fn covered_from(day: Day, point: Int, incident: Int) -> Int {
  if not meets(day, point, incident) { return 0 }
  if stood(day, point) {
    max(second_of(day.incidents[incident].incident.value.started), exposed_from(day, point))
  } else {
    (day.points[point].actual else 0) - in_force(day, point, incident)
  }
}

spec fn is_covered(day: Day, point: Int, spans: [Span], incident: Size, shift: Int) -> Bool {
  from = covered_from(day, point, incident) - shift
  every second in from..from + in_force(day, point, incident) {
    covers(day, spans, rank(day, :incident(incident)), second)
  }
}

spec fn have_own_causes(spans: [Span]) -> Bool {
  every later in 0..spans.size, earlier in 0..later { spans[earlier].cause != spans[later].cause }
}

spec fn are_strongest_first(day: Day, spans: [Span]) -> Bool {
  every later in 0..spans.size, earlier in 0..later {
    rank(day, spans[earlier].cause) <= rank(day, spans[later].cause)
  }
}

// Whether the incident has a span, if it was in force at all.
spec fn is_listed(day: Day, point: Int, spans: [Span], incident: Size) -> Bool {
  posted = day.incidents.get(incident)?.incident.value else return false
  from = max(second_of(posted.started), exposed_from(day, point))
  in_force(day, point, incident) == 0
    or any span in spans { span.cause == :incident(incident) and span.from == from }
}

// Whether `laid[index]` is no longer than the span, and it and those before it cover that many
// seconds back from `until`.
spec fn is_laid(laid: [Span], index: Int, span: Span, until: Int) -> Bool {
  0 <= index < laid.size
    and laid[index].cause == span.cause
    and laid[index].until - laid[index].from <= span.until - span.from
    and every second in until - (span.until - span.from)..until {
      any each in 0..=index { laid[each].from <= second < laid[each].until }
    }
}

spec fn has_cause(spans: [Span], cause: Cause) -> Bool {
  any span in spans { span.cause == cause }
}

spec fn seconds_to_any(pieces: [Span], spans: [Span]) -> Int {
  pieces.sum(piece => if has_cause(spans, piece.cause) { piece.until - piece.from } else { 0 })
}

spec fn overlap(from: Int, until: Int, other_from: Int, other_until: Int) -> Int {
  max(min(until, other_until) - max(from, other_from), 0)
}

// Pieces that follow one another have each second of `from..until` once, as far as they reach.
proof fn overlaps_add_up(pieces: [Span], start: Int, from: Int, until: Int) {
  require run_on_from(pieces, start)

  spec end = start + pieces.sum(piece => piece.until - piece.from)
  claim end >= start and end == (pieces.last()?.until else start)
  claim pieces.sum(piece => overlap(piece.from, piece.until, from, until))
    == overlap(start, end, from, until)

  if pieces.size > 0 {
    overlaps_add_up(pieces[..pieces.size - 1], start, from, until)
  }
}

proof fn at_most_its_span(pieces: [Span], start: Int, spans: [Span], cause: Cause, most: Int) {
  require run_on_from(pieces, start), most >= 0
  require every piece in pieces {
    if piece.cause == cause {
      any span in spans { is_within(piece, span) }
    }
  }

  require every one in spans, other in spans {
    if one.cause == other.cause { one == other }
  }

  require every span in spans {
    if span.cause == cause { span.until - span.from <= most }
  }

  claim seconds_to(pieces, cause) <= most

  if spans.first_where(each => each.cause == cause) is some(span) {
    overlaps_add_up(pieces, start, span.from, span.until)

    prove seconds_to(pieces, cause)
      <= pieces.sum(piece => overlap(piece.from, piece.until, span.from, span.until))
  }
}

proof fn at_least_what_is_covered(
  day: Day,
  pieces: [Span],
  start: Int,
  candidates: [Span],
  weakest: Int,
  from: Int,
  until: Int,
) {
  require run_on_from(pieces, start), every piece in pieces { goes_to_first(piece, candidates) }
  require are_strongest_first(day, candidates)
  require every second in from..until { covers(day, candidates, weakest, second) }
  claim seconds_ranked(day, pieces, weakest)
    >= overlap(start, start + pieces.sum(piece => piece.until - piece.from), from, until)

  overlaps_add_up(pieces, start, from, until)
  prove every piece in pieces {
    if overlap(piece.from, piece.until, from, until) > 0 { rank(day, piece.cause) <= weakest }
  } by {
    prove covers(day, candidates, weakest, max(piece.from, from))
  }
}

// `spans` cover the incident's seconds, and have been moved `shift` earlier within the loss.
proof fn at_least_what_was_in_force(
  day: Day,
  point: Size,
  pieces: [Span],
  candidates: [Span],
  spans: [Span],
  incident: Size,
  shift: Int,
) {
  require point < day.points.size and day.points[point].actual is not none

  spec here = day.points[point]
  spec due = here.at.planned + last_late_by(day.points, here.first, point)
  spec weakest = rank(day, :incident(incident))

  require run_on_from(pieces, due), every piece in pieces { goes_to_first(piece, candidates) }
  require pieces.sum(piece => piece.until - piece.from) == day.growth(point)
  require are_strongest_first(day, candidates), every span in spans { candidates.has(span) }
  require is_covered(day, point, spans, incident, shift), shift >= 0
  require shift == 0 or every span in spans { span.from >= due }

  claim seconds_ranked(day, pieces, weakest)
    >= min(in_force(day, point, incident), day.growth(point))

  spec from = covered_from(day, point, incident) - shift

  // These steps keep the search short.
  prove is_covered(day, point, candidates, incident, shift)
  prove if shift > 0 and in_force(day, point, incident) > 0 { from >= due }

  at_least_what_is_covered(
    day,
    pieces,
    due,
    candidates,
    weakest,
    from,
    from + in_force(day, point, incident),
  )
}

// Each of a span's seconds goes to its own cause, or to an earlier span's.
proof fn goes_to_it_or_earlier(pieces: [Span], start: Int, spans: [Span], index: Int) {
  require run_on_from(pieces, start), every piece in pieces { goes_to_first(piece, spans) }
  require 0 <= index < spans.size, have_own_causes(spans)

  spec span = spans[index]

  require start <= span.from < span.until <= start + pieces.sum(piece => piece.until - piece.from)

  claim seconds_to_any(pieces, spans[..index + 1])
    == seconds_to_any(pieces, spans[..index]) + seconds_to(pieces, span.cause)
  claim seconds_to_any(pieces, spans[..index + 1]) >= span.until - span.from

  overlaps_add_up(pieces, start, span.from, span.until)
  prove every piece in pieces {
    if overlap(piece.from, piece.until, span.from, span.until) > 0 {
      has_cause(spans[..index + 1], piece.cause)
    }
  }
}

proof fn stays_covered(
  day: Day,
  point: Int,
  spans: [Span],
  shifted: [Span],
  incident: Size,
  shift: Int,
) {
  require is_covered(day, point, spans, incident, 0), shifted.size == spans.size
  require every index, span in shifted {
    span.cause == spans[index].cause
      and span.from == spans[index].from - shift
      and span.until == spans[index].until - shift
  }

  claim is_covered(day, point, shifted, incident, shift)

  spec from = covered_from(day, point, incident) - shift
  spec weakest = rank(day, :incident(incident))
  prove every second in from..from + in_force(day, point, incident) {
    covers(day, shifted, weakest, second)
  }
}
