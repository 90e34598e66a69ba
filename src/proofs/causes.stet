// Why an incident gets no more seconds than it was in force for, and only loses those to a cause
// that's as strong.
part of causes

// No incident comes twice, and the stronger come first.
spec fn is_in_order(day: Day, incidents: [Size]) -> Bool {
  every later in 0..incidents.size, earlier in 0..later {
    incidents[earlier] != incidents[later]
      and rank(day, :incident(incidents[earlier])) <= rank(day, :incident(incidents[later]))
  }
}

spec fn covers(day: Day, spans: [Span], weakest: Int, second: Int) -> Bool {
  any span in spans {
    span.from <= second < span.until and rank(day, span.cause) <= weakest
  }
}

// Where the seconds begin that an incident would cover if there were no other.
spec fn covered_from(day: Day, point: Int, incident: Int) -> Int {
  if not meets(day, point, incident) { return 0 }
  if stood(day, point) {
    max(second_of(day.incidents[incident].incident.value.started), exposed_from(day, point))
  } else {
    (day.points[point].actual else 0) - in_force(day, point, incident)
  }
}

spec fn is_covered(day: Day, point: Int, spans: [Span], incident: Size) -> Bool {
  from = covered_from(day, point, incident)
  every second in from..from + in_force(day, point, incident) {
    covers(day, spans, rank(day, :incident(incident)), second)
  }
}

spec fn overlap(from: Int, until: Int, other_from: Int, other_until: Int) -> Int {
  max(min(until, other_until) - max(from, other_from), 0)
}

// Pieces that follow one another have each second of `from..until` once, as far as they reach.
proof fn overlaps_add_up(pieces: [Span], start: Int, from: Int, until: Int) {
  require run_on_from(pieces, start)

  spec end = start + pieces.sum(piece => piece.until - piece.from)
  claim end >= start and end == (pieces.last()?.until else start)
  claim pieces.sum(piece => overlap(piece.from, piece.until, from, until))
    == overlap(start, end, from, until)

  if pieces.size > 0 {
    overlaps_add_up(pieces[..pieces.size - 1], start, from, until)
  }
}

proof fn at_most_its_span(pieces: [Span], start: Int, spans: [Span], cause: Cause, most: Int) {
  require run_on_from(pieces, start), most >= 0
  require every piece in pieces {
    if piece.cause == cause {
      any span in spans { is_within(piece, span) }
    }
  }

  require every one in spans, other in spans {
    if one.cause == other.cause { one == other }
  }

  require every span in spans {
    if span.cause == cause { span.until - span.from == most }
  }

  claim seconds_to(pieces, cause) <= most

  if spans.first_where(each => each.cause == cause) is some(span) {
    overlaps_add_up(pieces, start, span.from, span.until)
    prove every piece in pieces {
      if piece.cause == cause { is_within(piece, span) }
    }

    prove seconds_to(pieces, cause)
      <= pieces.sum(piece => overlap(piece.from, piece.until, span.from, span.until))
  }
}

proof fn at_least_what_is_covered(
  day: Day,
  pieces: [Span],
  start: Int,
  candidates: [Span],
  weakest: Int,
  from: Int,
  until: Int,
) {
  require run_on_from(pieces, start), every piece in pieces { goes_to_first(piece, candidates) }
  require every later in 0..candidates.size, earlier in 0..later {
    rank(day, candidates[earlier].cause) <= rank(day, candidates[later].cause)
  }

  require every second in from..until { covers(day, candidates, weakest, second) }
  claim seconds_ranked(day, pieces, weakest)
    >= overlap(start, start + pieces.sum(piece => piece.until - piece.from), from, until)

  overlaps_add_up(pieces, start, from, until)
  prove every piece in pieces {
    if overlap(piece.from, piece.until, from, until) > 0 { rank(day, piece.cause) <= weakest }
  } by {
    prove covers(day, candidates, weakest, max(piece.from, from))
  }
}
