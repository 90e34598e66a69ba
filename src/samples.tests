// Short ways to write a railway in a test. Times are "08:05" or "08:05:30", on `today`.
import time { Date, Timestamp }
import ./day { Day }
import ./incident { Identified, Incident }
import ./reports { Report, Run }
import ./rulings { Ruling, Rulings, Takes }
import ./times
import ./timetable { Call, Connection, Name, Timetable, Timing, Track, Train, Turnaround }
import ./totals { Totals }
import ./trace { Trace }
import ./views { PointView, ShareView, Unexplained }

pub const today = Date { year: 2027, month: 3, day: 1 }

pub fn at(clock: Str) -> Timestamp {
  Timestamp.parse("{today}T{clock}{if clock.size == 5 { ":00" } else { "" }}Z") catch _ {
    panic("a sample's time is like 08:05")
  }
}

// Returns the time that's this many minutes after 08:00, like "08:05".
pub fn past_eight(minutes: Int) -> Text {
  "{((480 + minutes) / 60).zero_pad(2)}:{((480 + minutes) % 60).zero_pad(2)}"
}

// `calls` is like "Ash 08:00, Birch 08:05 08:06, Cedar 08:10". In a call, "@p" names a platform and
// ">l" a line.
pub fn train(name: Name, calls: Str) -> Train {
  var parsed = List<Call>()
  for index, text in calls.split(',').list() {
    words = text.words().list()
    var call = Call { station: words[0] }, clocks = List<Timestamp>()
    for word in words[1..] {
      match word[0] {
        '@' => call.platform = word[1..]
        '>' => call.line = word[1..]
        else => clocks.push(at(word))
      }
    }

    if index > 0 { call.arrives = clocks[0] }
    call.departs = clocks.get(if index == 0 { 0 } else { 1 })
    parsed.push(call)
  }

  Train { name, calls: parsed }
}

// Lists each track that the trains use, with a gap of two minutes.
pub fn railway(trains: [Train]) -> Timetable {
  var tracks = List<Track>()
  for call in trains.flat_map(each => each.calls) {
    for name in [call.platform, call.line] {
      tracks.push_unique(Track { name: name else continue, min_gap_seconds: 120 })
    }
  }

  Timetable { trains, tracks }
}

pub fn connection(from_train: Name, to_train: Name, station: Name) -> Connection {
  Connection { station, from_train, to_train, min_gap_seconds: 180 }
}

pub fn turnaround(from_train: Name, to_train: Name) -> Turnaround {
  Turnaround { from_train, to_train, min_gap_seconds: 300 }
}

// Returns the reports of a train that ran at just these times.
pub fn reports_of(ran: Train) -> List<Report> {
  ran.timings().map(each => {
    Timing { station, event, visit } = each.timing
    Report { train: ran.name, station, event, visit, at: times.timestamp(each.planned) }
  })
}

// Returns the reports of several trains, each like "1: Ash 08:00, Birch 08:05".
pub fn ran(runs: [Str]) -> List<Report> {
  runs.flat_map(run => {
    (name, calls) = run.cut(':')
    reports_of(train(name, calls else panic("a run begins with its train's name")))
  })
}

pub fn door_jam(on: Name, station: Name, started: Str, ended: Str) -> Incident {
  Incident { title: "Jammed door", started: at(started), ended: at(ended), train: on, station }
}

// The incidents have to be in the order that they started. Their ids are "i0", "i1" and so on.
pub fn day_of(
  timetable: Timetable,
  reports: [Report],
  incidents: [Incident] = [],
  rulings: Rulings = Map(),
) -> Day {
  timetable.validate(today)
  var runs = Map<Text, Run>()
  for report in reports {
    _ = runs.get_or_insert(report.train, Run {}).record(today, report)
  }

  for each in timetable.trains { expect runs.get(each.name)?.misfit(each) is none }
  Day(
    timetable,
    runs,
    List.filled_by(incidents.size, i => Identified("i{i}", incidents[i])),
    rulings,
  )
}

// An incident that names just the train.
pub fn failure(on: Name, started: Str, ended: Str) -> Incident {
  Incident { title: "Failure", started: at(started), ended: at(ended), train: on }
}

pub fn fault(track: Name, started: Str, ended: Str) -> Incident {
  Incident { title: "Signal fault", started: at(started), ended: at(ended), track }
}

// Describes a share like "20 i0 by 2A turnaround late_train, moving off".
pub fn describe_share(share: ShareView) -> Text {
  var text = "{share.seconds} {share.incident else "unexplained"}"
  if share.held_by is some(by) { text += " by {by.train} {by.kind.name} {by.reason.name}" }
  if share.moving_off { text += ", moving off" }
  if share.ruled { text += ", ruled" }
  text
}

// Describes each of one loss's shares as a manager is shown it.
pub fn shown_at(day: Day, trace: Trace, point: Size) -> List<Text> {
  views.loss_view(day, trace, point).shares.map(describe_share)
}

// The same for all of one train's losses.
pub fn shown(day: Day, name: Str) -> List<Text> {
  trace = Trace(day)
  losses = day.losses().filter(point => day.points[point].train == name)
  losses.flat_map(point => shown_at(day, trace, point))
}

// The same for the whole day, with each share after its train's name.
pub fn all_shown(day: Day) -> List<Text> {
  trace = Trace(day)
  day.losses().flat_map(point => {
    shown_at(day, trace, point).map(share => "{day.points[point].train}: {share}")
  })
}

// Describes each origin with its direct and knock-on seconds, and how many trains lost those.
pub fn describe_origins(found: Unexplained) -> List<Text> {
  found.origins.map(it => {
    PointView { train, station, event, .. } = it.point.value
    "{train} {station} {event}: {it.direct_seconds} + {it.knock_on_seconds} = {it.seconds} by {it.trains}"
  })
}

pub fn origins_of(day: Day) -> List<Text> { describe_origins(views.unexplained(day, 20)) }

// Each incident's seconds, in the day's order, and then those that are unexplained.
pub fn costs(day: Day) -> List<Int> {
  totals = Totals(day, Trace(day))
  totals.by_incident.map(total => total.seconds) + [totals.unexplained.seconds]
}

// The timetable of README.md's example.
pub fn example_railway() -> Timetable {
  var timetable = railway([
    train("1A", "Ash 08:00 >Ash-Birch, Birch 08:10"),
    train("2A", "Ash 08:05 >Ash-Birch, Birch 08:15"),
    train("3B", "Birch 08:22, Cedar 08:30"),
  ])

  timetable.turnarounds = [turnaround("2A", "3B")]
  timetable
}

// 1A loses 600 seconds leaving Ash, 2A loses 420 there behind it, and 3B loses 330 at Birch.
pub fn example_reports() -> List<Report> {
  ran(["1A: Ash 08:10", "2A: Ash 08:12, Birch 08:22", "3B: Birch 08:27:30"])
}

// It's over too early to explain anything by itself.
pub fn crew(station: Name = "Cedar") -> Incident {
  Incident { title: "Crew", started: at("07:00"), ended: at("07:30"), station }
}

pub fn leaving(station: Name) -> Timing { Timing { station, event: :departure } }

pub fn ruling(lost_seconds: Int, incident: Text?, takes: Takes = :unexplained) -> Ruling {
  Ruling { lost_seconds, incident, takes, note: "The guard said so", by: "cy" }
}
