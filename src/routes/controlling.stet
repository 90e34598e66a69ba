// The routes for incidents.
import error
import json { Json }
import time { Date }
import server/http { Created, Reply, Request, Response, SignedIn }
import server/verbs { Verbs }
import /src/incident { Identified, Incident, max_incidents }
import /src/refusal { conflict, invalid }
import /src/roles { Controller, change_as }
import /src/state { database }

pub fn add_routes(edit router: http.Router<Text>) {
  router.with(http.Options { cpu: 10s }, group => {
    // allow(mass-assignment): an incident is all the controller's to set.
    group.write("POST /days/:day/incidents", add)

    // allow(mass-assignment): the same.
    group.write("PUT /days/:day/incidents/:id", amend)
  })

  router.write("DELETE /days/:day/incidents/:id", withdraw)
  router.read("GET /days/:day/incidents", list)
}

// This may read every train, so it's kept out of the change. If a new timetable then drops what the
// incident names, the incident just explains nothing.
fn matches_a_call(request: Request, day: Date, incident: Incident) -> Bool {
  database.read(request, state => {
    if not state.plans.has(day) { fail error.not_found() }
    state.has_call_for(day, incident)
  })
}

// Refuses an incident that could explain nothing, as when a name is misspelled. Fail with this
// inside the change, so that a retry gets its first reply even if the timetable has changed.
fn no_such_call() -> error.Error {
  invalid("no call in the timetable has that train, station and track")
}

fn add(controller: Controller, request: Request, day: Date, incident: Incident) -> Response {
  incident.validate()
  is_matched = matches_a_call(request, day, incident)
  database.write(request, controller.caller, (state, tx) => {
    change_as(:controller, tx)
    if not is_matched { fail no_such_call() }
    if state.incidents.count_under(day) >= max_incidents {
      fail conflict("a day can have {max_incidents} incidents at most")
    }

    id = tx.new_id()
    state.incidents.insert((day, id), incident)
    Created(Identified(id, incident)).respond()
  })
}

fn amend(
  controller: Controller,
  request: Request,
  day: Date,
  id: Str,
  incident: Incident,
) -> Response {
  incident.validate()
  is_matched = matches_a_call(request, day, incident)
  database.write(request, controller.caller, (state, tx) => {
    change_as(:controller, tx)
    saved = error.found(state.incidents.get((day, id)))

    // One whose place has since left the timetable still has to be ended.
    if not is_matched and not incident.names_same_as(saved) { fail no_such_call() }
    state.incidents.put((day, id), incident)
    http.json_of(200, Identified(id, incident))
  })
}

fn withdraw(controller: Controller, request: Request, day: Date, id: Str) -> Response {
  database.write(request, controller.caller, (state, tx) => {
    change_as(:controller, tx)
    if not state.incidents.has((day, id)) { fail error.not_found() }
    if state.is_ruled_to(day, id) { fail conflict("a ruling names this incident") }
    state.incidents.remove((day, id))
    http.empty(204)
  })
}

data Incidents is Json { incidents: List<Identified> }

fn list(_: SignedIn<Text>, request: Request, day: Date) -> Incidents {
  database.read(request, state => {
    if not state.plans.has(day) { fail error.not_found() }
    Incidents { incidents: state.incidents_of(day) }
  })
}
