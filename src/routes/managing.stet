// The routes for findings. Nothing that's worked out is stored: each request traces its days
// afresh, so a late report or an amended incident shows at once.
import error
import json { Json }
import time { Date }
import server/http { Request, Response, SignedIn }
import server/verbs { Verbs }
import /src/loss { Share }
import /src/ranking { Measure, Ranked, Ranking }
import /src/refusal { invalid }
import /src/state { database }
import /src/timetable { Name }
import /src/trace { Trace }
import /src/views { LossView, Summary, Unexplained }

pub fn add_routes(edit router: http.Router<Text>) {
  // The largest day takes about a second, and a ranking may cover a month of them.
  router.with(http.Options { cpu: 60s, time_limit: 2m, memory: 1 << 30 }, group => {
    group.read("GET /days/:day/summary", summary)
    group.read("GET /days/:day/losses", losses)
    group.read("GET /days/:day/unexplained", unexplained)
    group.read("GET /days/:day/incidents/:id/tree", tree)
    group.read("GET /places", places)
  })
}

fn summary(_: SignedIn<Text>, request: Request, day: Date) -> Summary {
  database.read(request, state => views.summary(day, error.found(state.day(day))))
}

type PageSize = Int where 1 <= it <= 1_000

data WantedLosses is http.Query {
  train: Name? = none,
  unexplained: Bool = false,  // Only the losses where an unexplained delay began.
  from: Size = 0,
  limit: PageSize = 100,
}

fn WantedLosses.matches(self, train: Str, shares: [Share]) -> Bool {
  if @train is some(name) and name != train { return false }
  not @unexplained or shares.any(share => share.begins_unexplained())
}

data Losses { losses: List<LossView>, next: Int? }
Losses is Json { writes_null = true }

fn losses(_: SignedIn<Text>, request: Request, day: Date, wanted: WantedLosses) -> Losses {
  database.read(request, state => {
    ran = error.found(state.day(day))
    if wanted.train is some(name) { _ = error.found(state.train(day, name)) }
    trace = Trace(ran)
    matching = ran.losses()
      .filter(point => wanted.matches(ran.points[point].train, trace.losses[point].shares))
    rest = matching[min(wanted.from, matching.size)..]
    Losses {
      losses: rest.first_items(wanted.limit).map(point => views.loss_view(ran, trace, point)),
      next: if rest.size > wanted.limit { wanted.from + wanted.limit } else { none },
    }
  })
}

data WantedOrigins is http.Query { limit: PageSize = 20 }

fn unexplained(
  _: SignedIn<Text>,
  request: Request,
  day: Date,
  wanted: WantedOrigins,
) -> Unexplained {
  database.read(request, state => views.unexplained(error.found(state.day(day)), wanted.limit))
}

fn tree(_: SignedIn<Text>, request: Request, day: Date, id: Str) -> Response {
  database.read(request, state => {
    ran = error.found(state.day(day))
    incident = error.found(ran.incidents.find_where(each => each.id == id))
    http.json_of(200, views.tree_view(ran, incident))
  })
}

const max_days_ranked = 31

data WantedPlaces is http.Query {
  from: Date,
  through: Date? = none,
  by: Measure = :knock_on,
  limit: PageSize = 20,
}

data Places is Json { days: Int, places: List<Ranked> }

fn places(_: SignedIn<Text>, request: Request, wanted: WantedPlaces) -> Places {
  last = wanted.through else wanted.from
  if not 0 <= time.days_between(wanted.from, last) < max_days_ranked {
    fail invalid("a ranking covers 1 to {max_days_ranked} days")
  }

  database.read(request, state => {
    var ranking = Ranking(), days = 0
    for day in wanted.from.through(last) {
      ranking.add(state.day(day) else continue)
      days += 1
    }

    Places { days, places: ranking.ranked(wanted.by).first_items(wanted.limit) }
  })
}
