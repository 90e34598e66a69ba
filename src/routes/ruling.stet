// The routes for rulings.
import error
import json { Json }
import time { Date }
import server/http { Request, Response, SignedIn }
import server/verbs { Verbs }
import /src/day { Day }
import /src/refusal { conflict, invalid }
import /src/roles { Controller, change_as }
import /src/rulings { Note, Ruling, Takes, verdict_at }
import /src/state { database }
import /src/timetable { Event, Name, Timing, Visit }
import ./queries { OfTiming }

pub fn add_routes(edit router: http.Router<Text>) {
  router.write("PUT /days/:day/rulings", rule)
  router.write("DELETE /days/:day/rulings", withdraw)
  router.with(http.Options { cpu: 10s }, group => group.read("GET /days/:day/rulings", list))
}

data NewRuling is Json {
  train: Name,
  station: Name,
  event: Event,
  visit: Visit = 1,
  lost_seconds: Int,
  incident: Text??,  // It has to be sent, so that a loss isn't ruled unexplained by an oversight.
  note: Note,
  takes: Takes = :unexplained,
}

data RulingView {
  train: Text,
  station: Text,
  event: Event,
  visit: Int,
  lost_seconds: Int,
  incident: Text?,
  note: Text,
  takes: Takes,
  by: Text,
  stale: Bool,
}

RulingView is Json { writes_null = true }

fn RulingView.new(train: Str, timing: Timing, ruling: Ruling, stale: Bool) -> RulingView {
  Timing { station, event, visit } = timing
  Ruling { lost_seconds, incident, takes, note, by } = ruling
  RulingView { train, station, event, visit, lost_seconds, incident, note, takes, by, stale }
}

fn rule(controller: Controller, request: Request, day: Date, sent: NewRuling) -> Response {
  NewRuling { train, station, event, visit, lost_seconds, note, takes, .. } = sent
  timing = Timing { station, event, visit }
  incident = error.check_field("incident", sent.incident, "is needed, but may be null")
  if incident is none and takes is not :all {
    fail invalid("a ruling with no incident has to take all of the loss")
  }

  database.write(request, controller.caller, (state, tx) => {
    change_as(:controller, tx)
    if not state.plans.has(day) { fail error.not_found() }
    ruling = Ruling { lost_seconds, incident, takes, note, by: tx.user_id }
    check_fits(state.part_of_day(day, train, incident), train, timing, ruling)
    state.rule(day, train, timing, ruling)
    http.json_of(200, RulingView(train, timing, ruling, stale: false))
  })
}

fn check_fits(ran: Day, train: Str, timing: Timing, ruling: Ruling) {
  event = "train {train}'s {timing.describe()}"
  point = ran.points.find_where(each => each.train == train and each.at.timing == timing)
    else fail invalid("{event} isn't in the timetable")
  lost = ran.newly_lost(point)
  _ = ruling.verdict(ran, point) catch misfit {
    fail match misfit {
      :no_such_incident => invalid("the day has no such incident")
      :incident_too_late => invalid("the incident didn't start before {event}")
      :other_size if lost == 0 => conflict("{event} has no loss")
      :other_size => conflict("{event} lost {lost} seconds")
    }
  }
}

fn withdraw(controller: Controller, request: Request, day: Date, wanted: OfTiming) -> Response {
  database.write(request, controller.caller, (state, tx) => {
    change_as(:controller, tx)
    if not state.withdraw_ruling(day, wanted.train, wanted.timing()) { fail error.not_found() }
    http.empty(204)
  })
}

data Listed is Json { rulings: List<RulingView> }

fn list(_: SignedIn<Text>, request: Request, day: Date) -> Response {
  // The reply can be large, so it's encoded inside the read, where other requests get their turns.
  database.read(request, state => http.json_of(200, listed(error.found(state.day(day)))))
}

// They're by train, and then along its run. Any whose event has left the timetable come after that.
fn listed(day: Day) -> Listed {
  var unplaced = copy day.rulings, rulings = List<RulingView>()
  for point, here in day.points {
    ruling = unplaced.swap_remove((here.train, here.at.timing)) else continue
    stale = verdict_at(day, point) is none
    rulings.push(RulingView(here.train, here.at.timing, ruling, stale))
  }

  for (train, timing), ruling in day.rulings {
    if unplaced.has((train, timing)) {
      rulings.push(RulingView(train, timing, ruling, stale: true))
    }
  }

  rulings.sort_by(each => each.train[..])
  Listed { rulings }
}
