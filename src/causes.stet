// Decides what each second of a loss was lost to. Every possible cause covers some of the seconds
// for which the train was overdue, and each second goes to the strongest that covers it.
import ./day { Day }
import ./holds { Hold, Traffic, is_fair }
import ./incident { Incident }
import ./times { second_of }

// An incident is given by its position in the day's.
pub type Cause = incident(Size) | held(Hold) | unknown

// The seconds `from..until`.
pub data Span { from: Int, until: Int, cause: Cause }

pub fn Span.seconds(self) -> Int { @until - @from }

spec fn is_within(piece: Span, span: Span) -> Bool {
  piece.cause == span.cause and span.from <= piece.from and piece.until <= span.until
}

// Cuts `from..until` into pieces, in order. Each second goes to the first candidate that covers it.
pub fn divide(from: Int, until: Int, candidates: [Span]) -> List<Span> {
  claim result.sum(piece => piece.until - piece.from) == max(until - from, 0)
  claim every piece in result { from <= piece.from < piece.until <= until }
  claim every index in 1..result.size { result[index - 1].until == result[index].from }
  claim every piece in result {
    piece.cause is :unknown or any each in candidates { is_within(piece, each) }
  }

  var pieces = List<Span>(), start = from
  while start < until {
    // The pieces so far cover each second before `start` once.
    invariant pieces.sum(piece => piece.until - piece.from) == start - from

    piece = first_piece(start, until, candidates)
    start = piece.until
    pieces.push(piece)
  }

  pieces
}

fn first_piece(from: Int, until: Int, candidates: [Span]) -> Span {
  proved require from < until
  claim from == result.from < result.until <= until
  claim result.cause is :unknown or any each in candidates { is_within(result, each) }

  var end = until
  for each in candidates {
    if each.from <= from < each.until {
      return Span { from, until: min(end, each.until), cause: each.cause }
    }

    if from < each.from < each.until { end = min(end, each.from) }
  }

  Span { from, until: end, cause: :unknown }
}

// All that's needed to explain a day's losses, arranged for looking up.
pub type Evidence {
  traffic: Traffic,
  incidents: Map<Text, List<Size>>,  // Each is under one of the names that it has to match.
}

pub spec fn Evidence.is_for(self, day: Day) -> Bool { @traffic.is_for(day) }

pub fn Evidence.new(day: Day) -> Evidence {
  claim result.is_for(day)

  var incidents = Map<Text, List<Size>>()
  for index, each in day.incidents {
    Incident { train, station, track, .. } = each.incident.value
    name = train else track else station else panic("a saved incident names something")
    incidents.get_or_insert(name, []).push(index)
  }

  Evidence { traffic: Traffic(day), incidents }
}

// Divides the time that was lost at this point among its causes.
pub fn Evidence.explain(self, day: Day, point: Size) -> List<Span> {
  proved require @is_for(day)
  claim result.sum(piece => piece.until - piece.from) == day.growth(point)
  claim every piece in result { piece.from < piece.until }
  claim every piece in result {
    if piece.cause is :held(hold) { is_fair(day, point, hold) }
  }

  // Where several trains held this one, the one that let it go last is what it waited for.
  var holds = @traffic.holds(day, point)
  holds.sort_by_int(hold => -hold.until)

  incidents = incident_spans(day, point, @incidents_met(day, point))
  var candidates =
    incidents.filter(span => span.cause is :incident(index) and names_train(day, index))
  candidates.append(holds.filter(hold => hold.reason is :late_train).map(span_of))
  candidates.append(incidents)
  candidates.append(holds.filter(hold => hold.reason is not :late_train).map(span_of))
  divide(day.due(point), day.reported(point), candidates)
}

fn span_of(hold: Hold) -> Span {
  Span { from: hold.from, until: hold.until, cause: :held(hold) }
}

fn names_train(day: Day, incident: Size) -> Bool {
  day.incidents[incident].incident.value.train is not none
}

// Returns the first point whose loss shows here, which is the one after the last report.
fn first_unreported(day: Day, point: Size) -> Size {
  (day.last_report(point) else return day.points[point].first) + 1
}

// Returns the incidents that apply to the train between its last report and this one, whatever
// their times. Those that name the train come first, and then those that started first.
fn Evidence.incidents_met(self, day: Day, point: Size) -> List<Size> {
  var met = List<Size>()
  for passed in day.points[first_unreported(day, point)..point + 1] {
    for name in [
      some(passed.train),
      some(passed.at.timing.station),
      passed.at.platform,
      passed.at.line,
    ] {
      for index in @incidents.get(name else continue) else continue {
        if day.incidents[index].incident.value.applies_to(passed.train, passed.at) {
          met.push(index)
        }
      }
    }
  }

  met.sort_by_int(index => if names_train(day, index) { index } else { day.incidents.size + index })
  met.dedup()
  met
}

fn incident_spans(day: Day, point: Size, incidents: [Size]) -> List<Span> {
  (due, now) = (day.due(point), day.reported(point))
  here = day.points[point]
  was_standing = here.at.timing.event is :departure and first_unreported(day, point) == point
  set_out = if day.last_report(point) is some(last) {
    day.reported(last)
  } else {
    day.points[here.first].at.planned
  }

  var spans = List<Span>(), end = now
  for index in incidents {
    incident = day.incidents[index].incident.value
    from = max(second_of(incident.started), if was_standing { due } else { set_out })
    until = if incident.ended is some(ended) { min(second_of(ended), now) } else { now }
    if until <= from { continue }
    if was_standing {
      spans.push(Span { from, until, cause: :incident(index) })
    } else {
      // Nothing says which seconds a moving train lost. So each incident covers as many as it was
      // in force during the run, and they're laid end to end, back from the report.
      spans.push(Span { from: end - (until - from), until: end, cause: :incident(index) })
      end -= until - from
    }
  }

  spans
}
