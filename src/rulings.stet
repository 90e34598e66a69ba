// What controllers say a loss was really lost to, whether that still fits the facts, and which
// seconds it takes.
import ./causes { Cause, Span, run_on_from }
import ./day { Day, Point }
import ./times { second_of }
import ./timetable { Name, Timing }

pub const max_rulings = 10_000  // In one service day.

pub type Note = Text where 1 <= it.size <= 500

pub type Takes =
  | unexplained  // Only the seconds that begin unexplained at the loss.
  | all          // The whole loss, overruling incidents and holds.

// `lost_seconds` is the loss's size as the controller saw it. With no `incident`, it's unexplained.
pub data Ruling { lost_seconds: Int, incident: Text?, takes: Takes, note: Note, by: Text }

// By train and event. An event may since have left the timetable.
pub type Rulings = Map<(Name, Timing), Ruling>

// Why a ruling would be refused, or is stale.
pub type Misfit = no_such_incident | incident_too_late | other_size

// A ruling that fits. Its incident is given by its position in the day's.
pub data Verdict { incident: Size?, takes: Takes }

pub fn Ruling.verdict(self, day: Day, point: Size) -> Verdict {
  var incident: Size? = none
  if @incident is some(id) {
    index = day.incidents.find_where(each => each.id == id) else fail Misfit.no_such_incident
    started = second_of(day.incidents[index].incident.value.started)
    if day.points[point].actual is some(now) and started >= now { fail Misfit.incident_too_late }
    incident = index
  }

  if @lost_seconds <= 0 or @lost_seconds != day.newly_lost(point) { fail Misfit.other_size }
  Verdict { incident, takes: @takes }
}

// Returns none if this point has no ruling, or a stale one.
pub fn verdict_at(day: Day, point: Size) -> Verdict? {
  claim (result is not none) == (standing(day, point) is not none)
  claim if result is some(verdict) {
    standing(day, point)?.takes == verdict.takes and gives(day, point, verdict.incident)
  }

  if day.rulings.is_empty() { return none }
  here = day.points[point]
  (try day.rulings.get((here.train, here.at.timing))).verdict(day, point) catch _ { none }
}

// The ruling on this point, unless it's stale.
pub spec fn standing(day: Day, point: Int) -> Ruling? {
  here = day.points.get(point) else return none
  now = here.actual else return none
  ruling = day.rulings.get((here.train, here.at.timing)) else return none
  if not 0 < ruling.lost_seconds == day.growth(point) { return none }
  id = ruling.incident else return ruling
  index = day.incidents.find_where(each => each.id == id) else return none
  if second_of(day.incidents[index].incident.value.started) < now { ruling } else { none }
}

// Whether a ruling that isn't stale gives this point's seconds to the incident, or to none.
pub spec fn gives(day: Day, point: Int, incident: Size?) -> Bool {
  ruling = standing(day, point) else return false
  index = incident else return ruling.incident is none
  index < day.incidents.size and ruling.incident == day.incidents[index].id
}

// Whether a ruling that isn't stale takes this point's whole loss.
pub spec fn is_overruled(day: Day, point: Int) -> Bool { standing(day, point)?.takes == :all }

fn begins_unexplained(cause: Cause) -> Bool {
  cause is :unknown or (cause is :held(hold) and hold.reason is :no_room)
}

// Returns a loss's pieces once the ruling has taken its seconds. Those that touch become one piece.
pub fn Verdict.apply(self, pieces: [Span]) -> List<Span> {
  cause = Cause.ruled(@incident)
  var ruled = List<Span>()
  for piece in pieces {
    if @takes is :unexplained and not begins_unexplained(piece.cause) {
      ruled.push(piece)
    } else if ruled.last()?.cause == cause {
      ruled[ruled.size - 1].until = piece.until
    } else {
      ruled.push(Span { ..piece, cause })
    }
  }

  ruled
}
