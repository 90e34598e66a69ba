// The callers in a test of the whole server.
import json
import server/scenarios { Reply, TestClient, as_user }
import ./incident { Incident }
import ./main
import ./reports { Report }
import ./roles { Role }
import ./samples { crew, describe_origins, describe_share, example_railway, railway, train }
import ./timetable { Timetable }
import ./views { ShareView, Unexplained }

pub const token_settings: [Str; 4] = [
  "MANAGER_TOKENS=mo:token-of-the-manager",
  "PLANNER_TOKENS=pat:token-of-the-planner",
  "TRACKSIDE_TOKENS=tess:token-of-the-trackside",
  "CONTROLLER_TOKENS=cy:token-of-the-controller",
]

pub const day_path = "/days/2027-03-01"

pub fn with_server(scene: fn()) { scenarios.run(main.main, settings: token_settings, scene) }

pub fn client(role: Role) -> TestClient {
  as_user(role.name).with_header("authorization", "Bearer token-of-the-{role.name}")
}

pub fn plan(timetable: Timetable) -> Reply {
  client(:planner).put("{day_path}/timetable", json.encode(timetable))
}

pub fn send(reports: [Report]) -> Reply {
  client(:trackside).post("{day_path}/reports", json.object().put("reports", reports).finish())
}

pub fn post_incident(incident: Incident) -> Reply {
  client(:controller).post("{day_path}/incidents", json.encode(incident))
}

pub fn ask(path: Str) -> Reply { client(:manager).get("{day_path}/{path}") }

// The seconds that an incident cost, or another of its total's fields.
pub fn cost(id: Str, field: Str = "seconds") -> Int { ask("incidents/{id}/tree").int_at(field) }

pub fn with_day(timetable: Timetable, reports: [Report], scene: fn()) {
  with_server(() => {
    expect plan(timetable).status() == 200 and send(reports).status() == 200
    scene()
  })
}

// Runs a day whose only train is "1", which has no reports yet.
pub fn with_train(calls: Str, scene: fn()) { with_day(railway([train("1", calls)]), [], scene) }

// Runs README.md's timetable with these reports. The scene gets the id of the incident "Crew".
pub fn with_example(reports: [Report], scene: fn(Text)) {
  with_day(example_railway(), reports, () => scene(post_incident(crew()).text_at("id")))
}

// A ruling as a controller sends it.
pub data Sent {
  train: Text,
  station: Text,
  event: Text,
  visit: Int? = none,
  lost_seconds: Int,
  incident: Text??,
  note: Text?,
  takes: Text? = none,
}

pub Sent is json.Json

// `loss` is like "1A Ash departure".
pub fn Sent.new(loss: Str, lost_seconds: Int, take incident: Text?) -> Sent {
  [train, station, event] = loss.words().list() else panic("a loss is three words")
  Sent { train, station, event, lost_seconds, incident: some(incident), note: "The guard said so" }
}

pub fn Sent.taking_all(self) -> Sent { Sent { ..self, takes: "all" } }

pub fn Sent.put(self) -> Reply {
  client(:controller).put("{day_path}/rulings", json.encode(self))
}

pub fn Sent.query(self) -> Text { "train={@train}&station={@station}&event={@event}" }

pub fn Sent.withdraw(self) -> Reply { client(:controller).delete("{day_path}/rulings?{@query()}") }

// Describes each share of one of a train's losses.
pub fn shares(name: Str, loss: Int = 0) -> List<Text> {
  shown = ask("losses?train={name}").json_at("losses.{loss}.shares")
  json.decode<List<ShareView>>(shown).map(describe_share)
}

pub fn origins() -> List<Text> {
  describe_origins(json.decode<Unexplained>(ask("unexplained").body))
}
