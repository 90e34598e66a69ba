// The routes for a day's timetable.
import error
import json { Json }
import time { Date }
import server/http { Request, Response, SignedIn }
import server/verbs { Verbs }
import /src/roles { Planner, change_as }
import /src/state { database }
import /src/timetable { Timetable }

pub fn add_routes(edit router: http.Router<Text>) {
  router.with(http.Options { max_body: 64 << 20, cpu: 10s }, group => {
    // allow(mass-assignment): a timetable is all the planner's to set.
    group.write("PUT /days/:day/timetable", replace)
    group.read("GET /days/:day/timetable", show)
  })
}

data Saved is Json { trains: Int, calls: Int }

fn replace(planner: Planner, request: Request, day: Date, timetable: Timetable) -> Response {
  request.compute(() => timetable.validate(day))
  database.write(request, planner.caller, (state, tx) => {
    change_as(:planner, tx)
    state.replace_timetable(day, timetable)
    http.json_of(200, Saved { trains: timetable.trains.size, calls: timetable.call_count() })
  })
}

fn show(_: SignedIn<Text>, request: Request, day: Date) -> Response {
  // The reply can be large, so it's encoded inside the read, where other requests get their turns.
  database.read(request, state => http.json_of(200, error.found(state.timetable(day))))
}
