// The routes for arrivals and departures.
import error
import json { Json }
import time { Date }
import server/http { Request, Response, SignedIn }
import server/verbs { Verbs }
import /src/reports { Report }
import /src/roles { Trackside, change_as }
import /src/state { database }
import /src/timetable { Name }
import ./queries { OfTiming }

pub fn add_routes(edit router: http.Router<Text>) {
  router.with(http.Options { max_body: 1 << 20, cpu: 2s }, group => {
    group.write("POST /days/:day/reports", record)
  })

  router.read("GET /days/:day/reports", list)
  router.write("DELETE /days/:day/reports", withdraw)
}

type Batch = List<Report> where it.size <= 1_000
data Reports is Json { reports: Batch }
data Recorded is Json { added: Int, repeated: Int }

fn record(trackside: Trackside, request: Request, day: Date, sent: Reports) -> Response {
  database.write(request, trackside.caller, (state, tx) => {
    change_as(:trackside, tx)
    added = state.record(day, sent.reports)
    http.json_of(200, Recorded { added, repeated: sent.reports.size - added })
  })
}

data OfTrain is http.Query { train: Name }

fn list(_: SignedIn<Text>, request: Request, day: Date, wanted: OfTrain) -> Reports {
  database.read(request, state => {
    train = error.found(state.train(day, wanted.train))
    Reports { reports: state.run(day, train.name).reports(train) }
  })
}

fn withdraw(trackside: Trackside, request: Request, day: Date, wanted: OfTiming) -> Response {
  database.write(request, trackside.caller, (state, tx) => {
    change_as(:trackside, tx)
    if not state.withdraw(day, wanted.train, wanted.timing()) { fail error.not_found() }
    http.empty(204)
  })
}
