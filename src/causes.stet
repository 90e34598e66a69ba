// Decides what each second of a loss was lost to. Every possible cause covers some of the seconds
// for which the train was overdue, and each second goes to the strongest that covers it.
part proofs/causes

import ./day { Day, Point, last_late_by, last_reported, late_by }
import ./holds { Hold, holds_at, is_fair }
import ./incident { Incident }
import ./times { second_of }
import ./traffic { Dropped, Traffic }
import ./waited { Waited }

// An incident is given by its position in the day's. The evidence only gives the first three.
pub type Cause =
  | incident(Size)
  | held(Hold)
  | unknown
  | moving_off(Hold)  // The allowance for the hold that has just ended.
  | ruled(Size?)      // What a ruling takes, for an incident or for none.

// The seconds `from..until`.
pub data Span { from: Int, until: Int, cause: Cause }

pub fn Span.seconds(self) -> Int { @until - @from }

pub fn Span.held_by(self) -> Size? {
  if @cause is :held(hold) { hold.by } else { none }
}

pub spec fn Span.is_fair(self, day: Day, point: Int) -> Bool {
  match @cause {
    :held(hold) => is_fair(day, point, hold) and hold.from <= @from and @until <= hold.until
    :moving_off(_) => @until - @from <= day.timetable.move_off_seconds
    else => true
  }
}

spec fn is_within(piece: Span, span: Span) -> Bool {
  piece.cause == span.cause and span.from <= piece.from and piece.until <= span.until
}

// Whether the first of the candidates that reach into this piece, if any does, is its cause.
spec fn goes_to_first(piece: Span, candidates: [Span]) -> Bool {
  every index, each in candidates {
    if max(each.from, piece.from) < min(each.until, piece.until) {
      any first in 0..=index { is_within(piece, candidates[first]) }
    }
  }
}

// Whether the pieces follow one another from `from` on, with no gap.
pub spec fn run_on_from(pieces: [Span], from: Int) -> Bool {
  every index, piece in pieces {
    piece.from < piece.until
      and piece.from == if index == 0 { from } else { pieces[index - 1].until }
  }
}

// Cuts `from..until` into pieces, in order. Each second goes to the first candidate that covers it.
pub fn divide(from: Int, until: Int, candidates: [Span]) -> List<Span> {
  claim result.sum(piece => piece.until - piece.from) == max(until - from, 0)
  claim every piece in result { from <= piece.from < piece.until <= until }
  claim run_on_from(result, from)
  claim every piece in result { goes_to_first(piece, candidates) }
  claim every piece in result {
    piece.cause is :unknown or any each in candidates { is_within(piece, each) }
  }

  var pieces = List<Span>(), start = from
  while start < until {
    // The pieces so far cover each second before `start` once.
    invariant pieces.sum(piece => piece.until - piece.from) == start - from

    piece = first_piece(start, until, candidates)
    start = piece.until
    pieces.push(piece)
  }

  pieces
}

fn first_piece(from: Int, until: Int, candidates: [Span]) -> Span {
  proved require from < until
  claim from == result.from < result.until <= until
  claim result.cause is :unknown or any each in candidates { is_within(result, each) }
  claim goes_to_first(result, candidates)

  var end = until
  for each in candidates {
    if each.from <= from < each.until {
      return Span { from, until: min(end, each.until), cause: each.cause }
    }

    if from < each.from < each.until { end = min(end, each.from) }
  }

  Span { from, until: end, cause: :unknown }
}

// All that's needed to explain a day's losses, arranged for looking up.
pub type Evidence {
  pub readonly traffic: Traffic,
  incidents: Map<Text, List<Size>>,  // Each is under one of the names that it has to match.
}

pub spec fn Evidence.is_for(self, day: Day) -> Bool {
  @traffic.is_for(day)
    and every index, each in day.incidents { is_filed(@incidents, index, each.incident.value) }
}

spec fn is_filed(by_name: Map<Text, List<Size>>, index: Int, incident: Incident) -> Bool {
  name = (incident.train else incident.track else incident.station) else return false
  by_name.get(name) is some(filed) and any each in filed { each == index }
}

// Whether the incident's train, station and track all match this arrival or departure.
spec fn applies(day: Day, incident: Int, point: Point) -> Bool {
  posted = day.incidents.get(incident)?.incident.value else return false
  (posted.train is none or posted.train == point.train)
    and (posted.station is none or posted.station == point.at.timing.station)
    and (posted.track is none or posted.track == point.at.platform or posted.track == point.at.line)
}

// Whether an incident that applies here is at a station or a platform.
spec fn is_at_stop(posted: Incident, point: Point) -> Bool {
  if posted.track is none { posted.station is not none } else { posted.track != point.at.line }
}

// Whether it was also over by the time that a train so late was due.
spec fn was_over(day: Day, incident: Int, point: Point, late: Int) -> Bool {
  posted = day.incidents.get(incident)?.incident.value else return false
  is_at_stop(posted, point)
    and posted.ended is some(ended)
    and second_of(ended) <= point.at.planned + late
}

// Whether it only started once a train so late had gone.
spec fn came_after(day: Day, incident: Int, point: Point, late: Int) -> Bool {
  posted = day.incidents.get(incident)?.incident.value else return false
  is_at_stop(posted, point) and second_of(posted.started) >= point.at.planned + late
}

spec fn counts_at(day: Day, incident: Int, point: Point, before: Int, after: Int) -> Bool {
  applies(day, incident, point)
    and not was_over(day, incident, point, before)
    and not came_after(day, incident, point, after)
}

// Whether the train met the incident on its way from its last report to this one.
spec fn meets(day: Day, point: Int, incident: Int) -> Bool {
  here = day.points.get(point) else return false
  before = last_late_by(day.points, here.first, point)
  any passed in last_reported(day.points, here.first, point) + 1..=point {
    counts_at(day, incident, day.points[passed], before, late_by(here))
  }
}

// A train stood still if it's departing, and no report is missing just before that.
spec fn stood(day: Day, point: Int) -> Bool {
  0 <= point < day.points.size
    and day.points[point].at.timing.event is :departure
    and last_reported(day.points, day.points[point].first, point) == point - 1
}

// The first second in which the time that's lost here could have been lost: when a standing train
// was due to leave, or when a moving one was last reported, or else was to begin its run.
spec fn exposed_from(day: Day, point: Int) -> Int {
  here = day.points.get(point) else return 0
  if stood(day, point) {
    return here.at.planned + last_late_by(day.points, here.first, point)
  }

  last = last_reported(day.points, here.first, point)
  if last < here.first { day.points[here.first].at.planned } else { day.points[last].actual else 0 }
}

// For how many seconds the incident was in force while the train could have been losing the time
// that shows here. It's 0 for one that the train didn't meet.
pub spec fn in_force(day: Day, point: Int, incident: Int) -> Int {
  claim result >= 0

  if not meets(day, point, incident) { return 0 }
  now = day.points[point].actual else return 0
  posted = day.incidents[incident].incident.value
  until = if posted.ended is some(ended) { min(second_of(ended), now) } else { now }
  max(until - max(second_of(posted.started), exposed_from(day, point)), 0)
}

// The steps of "How time is assigned" in README.md, where 1 is the strongest.
pub spec fn rank(day: Day, cause: Cause) -> Int {
  match cause {
    :incident(index) => if day.incidents.get(index)?.incident.value.train is none { 3 } else { 1 }
    :held(hold) => if hold.reason is :late_train { 2 } else { 4 }
    :unknown | :moving_off(_) | :ruled(_) => 5
  }
}

pub spec fn seconds_to(pieces: [Span], cause: Cause) -> Int {
  pieces.sum(piece => if piece.cause == cause { piece.until - piece.from } else { 0 })
}

pub spec fn seconds_ranked(day: Day, pieces: [Span], weakest: Int) -> Int {
  pieces.sum(piece => if rank(day, piece.cause) <= weakest { piece.until - piece.from } else { 0 })
}

pub fn Evidence.new(day: Day) -> Evidence {
  claim result.is_for(day)

  var incidents = Map<Text, List<Size>>()
  for index, each in day.incidents {
    invariant every done in 0..index {
      is_filed(incidents, done, day.incidents[done].incident.value)
    }

    Incident { train, station, track, .. } = each.incident.value
    name = train else track else station else panic("a saved incident names something")
    incidents.get_or_insert(name, []).push(index)
  }

  Evidence { traffic: Traffic(day), incidents }
}

// Divides the time that was lost at this point among its causes. `waited` has the train's earlier
// losses.
pub fn Evidence.explain(
  self,
  day: Day,
  point: Size,
  waited: Waited,
  dropped: Dropped,
) -> List<Span> {
  proved require @is_for(day)
  claim result.sum(piece => piece.until - piece.from) == day.growth(point)
  claim run_on_from(
    result,
    day.points[point].at.planned + last_late_by(day.points, day.points[point].first, point),
  )
  claim every piece in result {
    piece.is_fair(day, point) and piece.cause is not :moving_off(_) | :ruled(_)
  }

  // No incident gets more seconds than it was in force for, and only a cause that's as strong can
  // take those from it.
  claim every incident: Size {
    seconds_to(result, :incident(incident)) <= in_force(day, point, incident)
  }

  claim every incident: Size {
    seconds_ranked(day, result, rank(day, :incident(incident)))
      >= min(in_force(day, point, incident), day.growth(point))
  }

  (due, now) = (day.due(point), day.reported(point))
  latest = incident_spans(day, point, @incidents_met(day, point))
  is_stopped = was_standing(day, point) and latest.any(span => span.from <= due < span.until)

  // Where several trains held this one, the one that let it go last is what it waited for.
  var holds = holds_at(day, point, @traffic, waited, dropped, is_stopped)
  holds.sort_by_int(hold => -hold.until)

  shift = shift_off_holds(day, point, latest, holds)
  incidents =
    latest.map(span => Span { ..span, from: span.from - shift, until: span.until - shift })
  candidates = strongest_first(day, incidents, holds)
  pieces = divide(due, now, candidates)

  prove every span in candidates { span.is_fair(day, point) }
  prove every incident: Size {
    seconds_to(pieces, :incident(incident)) <= in_force(day, point, incident)
  } by {
    at_most_its_span(pieces, due, incidents, :incident(incident), in_force(day, point, incident))
  }

  prove every incident: Size {
    seconds_ranked(day, pieces, rank(day, :incident(incident)))
      >= min(in_force(day, point, incident), day.growth(point))
  } by {
    stays_covered(day, point, latest, incidents, incident, shift)
    at_least_what_was_in_force(day, point, pieces, candidates, incidents, incident, shift)
  }

  pieces
}

// Returns the spans and the holds in the order of the first four steps of "How time is assigned".
fn strongest_first(day: Day, incidents: [Span], holds: [Hold]) -> List<Span> {
  proved require every span in incidents {
    span.cause is :incident(index) and index < day.incidents.size
  }

  claim are_strongest_first(day, result) and every span in incidents { result.has(span) }
  claim every span in result {
    incidents.has(span) or any hold in holds { span == span_of(hold) }
  }

  var spans = incidents.filter(span => span.cause is :incident(index) and names_train(day, index))
  spans.append(holds.filter(hold => hold.reason is :late_train).map(span_of))
  spans.append(
    incidents.filter(span => span.cause is :incident(index) and not names_train(day, index))
  )
  spans.append(holds.filter(hold => hold.reason is not :late_train).map(span_of))
  spans
}

fn span_of(hold: Hold) -> Span {
  Span { from: hold.from, until: hold.until, cause: :held(hold) }
}

fn names_train(day: Day, incident: Size) -> Bool {
  day.incidents[incident].incident.value.train is not none
}

// Returns the first point whose loss shows here, which is the one after the last report.
fn first_unreported(day: Day, point: Size) -> Size {
  (day.last_report(point) else return day.points[point].first) + 1
}

fn was_standing(day: Day, point: Size) -> Bool {
  day.points[point].at.timing.event is :departure and first_unreported(day, point) == point
}

// Returns the incidents that the train met between its last report and this one. Those that name
// the train come first, and then those that started first.
fn Evidence.incidents_met(self, day: Day, point: Size) -> List<Size> {
  proved require @is_for(day)
  claim every incident: Size { result.has(incident) == meets(day, point, incident) }
  claim is_in_order(day, result)

  var met = List<Size>()
  from = first_unreported(day, point)
  late = Lateness { before: day.carried(point), after: day.points[point].lateness() }
  for passed in from..point + 1 {
    invariant every incident: Size {
      met.has(incident) == any each in from..passed {
        counts_at(day, incident, day.points[each], late.before, late.after)
      }
    }

    @add_incidents_at(day, day.points[passed], late, edit met)
  }

  prove every incident: Size { met.has(incident) == meets(day, point, incident) }
  met.sort_by_int(index => if names_train(day, index) { index } else { day.incidents.size + index })
  met.dedup()
  met
}

// How late a train was at its last report, and at the one that shows the loss.
data Lateness { before: Int, after: Int }

// Adds each incident that counts at this arrival or departure, perhaps more than once.
fn Evidence.add_incidents_at(self, day: Day, passed: Point, late: Lateness, edit met: List<Size>) {
  proved require @is_for(day)
  claim every incident: Size {
    met.has(incident)
      == ((old met).has(incident) or counts_at(day, incident, passed, late.before, late.after))
  }

  @add_filed(day, passed.train, passed, late, edit met)
  @add_filed(day, passed.at.timing.station, passed, late, edit met)
  if passed.at.platform is some(platform) { @add_filed(day, platform, passed, late, edit met) }
  if passed.at.line is some(line) { @add_filed(day, line, passed, late, edit met) }
}

fn Evidence.add_filed(
  self,
  day: Day,
  name: Str,
  passed: Point,
  late: Lateness,
  edit met: List<Size>,
) {
  filed = @incidents.get(name) else return
  (due, gone) = (passed.at.planned + late.before, passed.at.planned + late.after)
  for done, index in filed {
    invariant every incident: Size {
      met.has(incident)
        == ((old met).has(incident)
          or (filed[..done].has(incident)
            and counts_at(day, incident, passed, late.before, late.after)))
    }

    posted = day.incidents[index].incident.value
    if posted.applies_to(passed.train, passed.at) and not posted.misses(passed.at, due, gone) {
      met.push(index)
    }
  }
}

// Returns the seconds of the loss that each incident covers.
fn incident_spans(day: Day, point: Size, incidents: [Size]) -> List<Span> {
  proved require is_in_order(day, incidents),
    every incident in incidents { meets(day, point, incident) }
  claim every span in result {
    span.cause is :incident(index) and span.until - span.from <= in_force(day, point, index)
  }

  claim every one in result, other in result {
    if one.cause == other.cause { one == other }
  }

  claim every incident in incidents { is_covered(day, point, result, incident, 0) }

  if was_standing(day, point) { return spans_in_force(day, point, incidents, day.due(point)) }

  // Nothing says which seconds a moving train lost. So the incidents cover as many as they were in
  // force during the run, back from the report.
  set_out = if day.last_report(point) is some(last) {
    day.reported(last)
  } else {
    day.points[day.points[point].first].at.planned
  }

  end_to_end(spans_in_force(day, point, incidents, set_out), set_out, day.reported(point))
}

// Returns when each incident was in force, between `since` and this point's report.
fn spans_in_force(day: Day, point: Size, incidents: [Size], since: Int) -> List<Span> {
  proved require is_in_order(day, incidents), since == exposed_from(day, point)
  proved require every incident in incidents { meets(day, point, incident) }
  claim every span in result {
    since <= span.from < span.until <= (day.points[point].actual else 0)
      and span.cause is :incident(index)
      and span.until - span.from == in_force(day, point, index)
  }

  claim have_own_causes(result) and are_strongest_first(day, result)
  claim every incident in incidents { is_listed(day, point, result, incident) }

  now = day.reported(point)
  var spans = List<Span>()
  for done, index in incidents {
    invariant every span in spans, later in done..incidents.size {
      span.cause != :incident(incidents[later])
        and rank(day, span.cause) <= rank(day, :incident(incidents[later]))
    }

    incident = day.incidents[index].incident.value
    from = max(second_of(incident.started), since)
    until = if incident.ended is some(ended) { min(second_of(ended), now) } else { now }
    if from < until { spans.push(Span { from, until, cause: :incident(index) }) }
  }

  spans
}

// Lays spans that are within `from..until` end to end, back from `until`. A second that several
// have is only laid for the first of them.
fn end_to_end(spans: [Span], from: Int, until: Int) -> List<Span> {
  proved require have_own_causes(spans)
  proved require every span in spans {
    from <= span.from < span.until <= until and span.cause is not :unknown
  }

  claim result.size == spans.size
  claim every index, span in spans { is_laid(result, index, span, until) }

  pieces = divide(from, until, spans)
  var laid = List<Span>(), end = until
  for done, span in spans {
    invariant laid.size == done and until - end == seconds_to_any(pieces, spans[..done])
    invariant every second in end..until {
      any each in laid { each.from <= second < each.until }
    }

    invariant every index in 0..done { is_laid(laid, index, spans[index], until) }

    proof at_most_its_span(pieces, from, spans, span.cause, span.until - span.from)
    proof goes_to_it_or_earlier(pieces, from, spans, done)
    seconds = pieces.sum(piece => if piece.cause == span.cause { piece.seconds() } else { 0 })
    laid.push(Span { from: end - seconds, until: end, cause: span.cause })
    end -= seconds
  }

  laid
}

// A moving train's incidents cover the last seconds of its loss, or else the first if that leaves
// fewer unexplained, as when it was delayed and then had to wait. Returns how far back they go.
fn shift_off_holds(day: Day, point: Size, incidents: [Span], holds: [Hold]) -> Int {
  claim result >= 0
  claim result == 0 or every span in incidents { span.from - result >= day.due(point) }

  if was_standing(day, point) { return 0 }
  (due, now) = (day.due(point), day.reported(point))
  spare = (incidents.map(span => span.from).min() else return 0) - due
  if spare <= 0 { return 0 }

  if seconds_unheld(now - spare, now, holds) < seconds_unheld(due, due + spare, holds) {
    spare
  } else {
    0
  }
}

// Returns how many of the seconds `from..until` have no hold that passes on delay.
fn seconds_unheld(from: Int, until: Int, holds: [Hold]) -> Int {
  passing_on = holds.filter(hold => hold.reason is not :no_room).map(span_of)
  divide(from, until, passing_on)
    .sum(piece => if piece.cause is :unknown { piece.seconds() } else { 0 })
}
