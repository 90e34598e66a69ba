// What controllers say a loss was really lost to, whether that still fits the facts, and which
// seconds it takes.
import ./allowance { follow_their_holds }
import ./causes { Cause, Span, run_on_from, seconds_ranked, seconds_to }
import ./day { Day }
import ./times { second_of }
import ./timetable { Name, Timing }

pub const max_rulings = 10_000  // In one service day.

pub type Note = Text where 1 <= it.size <= 500

pub type Takes =
  | unexplained  // Only the seconds that begin unexplained at the loss.
  | all          // The whole loss, overruling incidents and holds.

// `lost_seconds` is the loss's size as the controller saw it. With no `incident`, it's unexplained.
pub data Ruling { lost_seconds: Int, incident: Text?, takes: Takes, note: Note, by: Text }

// By train and event. An event may since have left the timetable.
pub type Rulings = Map<(Name, Timing), Ruling>

// Why a ruling would be refused, or is stale.
pub type Misfit = no_such_incident | incident_too_late | other_size

// A ruling that fits. Its incident is given by its position in the day's.
pub data Verdict { incident: Size?, takes: Takes }

pub fn Ruling.verdict(self, day: Day, point: Size) -> Verdict {
  var incident: Size? = none
  if @incident is some(id) {
    index = day.incidents.find_where(each => each.id == id) else fail Misfit.no_such_incident
    started = second_of(day.incidents[index].incident.value.started)
    if day.points[point].actual is some(now) and started >= now { fail Misfit.incident_too_late }
    incident = index
  }

  if @lost_seconds <= 0 or @lost_seconds != day.newly_lost(point) { fail Misfit.other_size }
  Verdict { incident, takes: @takes }
}

// Returns none if this point has no ruling, or a stale one.
pub fn verdict_at(day: Day, point: Size) -> Verdict? {
  claim (result is not none) == (standing(day, point) is not none)
  claim if result is some(verdict) {
    standing(day, point)?.takes == verdict.takes and gives(day, point, verdict.incident)
  }

  if day.rulings.is_empty() { return none }
  here = day.points[point]
  (try day.rulings.get((here.train, here.at.timing))).verdict(day, point) catch _ { none }
}

// The ruling on this point, unless it's stale.
pub spec fn standing(day: Day, point: Int) -> Ruling? {
  here = day.points.get(point) else return none
  now = here.actual else return none
  ruling = day.rulings.get((here.train, here.at.timing)) else return none
  if not 0 < ruling.lost_seconds == day.growth(point) { return none }
  id = ruling.incident else return ruling
  index = day.incidents.find_where(each => each.id == id) else return none
  if second_of(day.incidents[index].incident.value.started) < now { ruling } else { none }
}

// Whether a ruling that isn't stale gives this point's seconds to the incident, or to none.
pub spec fn gives(day: Day, point: Int, incident: Size?) -> Bool {
  ruling = standing(day, point) else return false
  index = incident else return ruling.incident is none
  index < day.incidents.size and ruling.incident == day.incidents[index].id
}

// Whether a ruling that isn't stale takes this point's whole loss.
pub spec fn is_overruled(day: Day, point: Int) -> Bool { standing(day, point)?.takes == :all }

// Whether a ruling that isn't stale takes the seconds that this point lost to the cause.
spec fn is_taken(day: Day, point: Int, cause: Cause) -> Bool {
  standing(day, point) is not none and match cause {
    :unknown => true
    :held(hold) | :moving_off(hold) => hold.reason is :no_room or is_overruled(day, point)
    :incident(_) => is_overruled(day, point)
    :ruled(_) => false
  }
}

// Seconds are only ruled as a ruling that isn't stale says, and it leaves none that it takes.
pub spec fn follows_ruling(day: Day, point: Int, cause: Cause) -> Bool {
  if cause is :ruled(incident) {
    gives(day, point, incident)
  } else {
    not is_taken(day, point, cause)
  }
}

fn Takes.covers(self, cause: Cause) -> Bool {
  self is :all
    or cause is :unknown
    or (cause is :held(hold) | :moving_off(hold) and hold.reason is :no_room)
}

// Returns a loss's pieces once any ruling has taken its seconds. Those that touch become one piece.
pub fn after_ruling(day: Day, point: Size, take pieces: List<Span>) -> List<Span> {
  spec start = (old pieces).first()?.from else 0
  proved require run_on_from(pieces, pieces.first()?.from else 0),
    every piece in pieces { piece.cause is not :ruled(_) }
  claim if standing(day, point) is none { result == pieces }
  claim run_on_from(result, start)
  claim result.sum(piece => piece.until - piece.from)
    == pieces.sum(piece => piece.until - piece.from)

  // It takes all that it should, for its own incident, and leaves the rest as they were.
  claim every piece in result {
    follows_ruling(day, point, piece.cause) and (piece.cause is :ruled(_) or pieces.has(piece))
  }

  claim every piece in pieces { is_taken(day, point, piece.cause) or result.has(piece) }
  claim if follow_their_holds(pieces) { follow_their_holds(result) }
  claim every incident: Size {
    seconds_to(result, :incident(incident)) <= seconds_to(pieces, :incident(incident))
  }

  claim is_overruled(day, point) or every weakest in 1..=3 {
    seconds_ranked(day, result, weakest) == seconds_ranked(day, pieces, weakest)
  }

  verdict = verdict_at(day, point) else return pieces
  cause = Cause.ruled(verdict.incident)
  var ruled = List<Span>()
  for done, piece in pieces {
    invariant done == 0
      or is_taken(day, point, pieces[done - 1].cause)
      or ruled.last() == pieces[done - 1]
    invariant is_overruled(day, point) or every weakest in 1..=3 {
      seconds_ranked(day, ruled, weakest) == seconds_ranked(day, pieces[..done], weakest)
    }

    if not verdict.takes.covers(piece.cause) {
      ruled.push(piece)
    } else if ruled.last()?.cause == cause {
      ruled[ruled.size - 1].until = piece.until
    } else {
      ruled.push(Span { ..piece, cause })
    }
  }

  ruled
}
