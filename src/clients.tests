// The callers in a test of the whole server.
import json
import server/scenarios { Reply, TestClient, as_user }
import ./incident { Incident }
import ./main
import ./reports { Report }
import ./roles { Role }
import ./timetable { Timetable }

pub const token_settings: [Str; 4] = [
  "MANAGER_TOKENS=mo:token-of-the-manager",
  "PLANNER_TOKENS=pat:token-of-the-planner",
  "TRACKSIDE_TOKENS=tess:token-of-the-trackside",
  "CONTROLLER_TOKENS=cy:token-of-the-controller",
]

pub const day_path = "/days/2027-03-01"

pub fn with_server(scene: fn()) { scenarios.run(main.main, settings: token_settings, scene) }

pub fn client(role: Role) -> TestClient {
  as_user(role.name).with_header("authorization", "Bearer token-of-the-{role.name}")
}

pub fn plan(timetable: Timetable) -> Reply {
  client(:planner).put("{day_path}/timetable", json.encode(timetable))
}

pub fn send(reports: [Report]) -> Reply {
  client(:trackside).post("{day_path}/reports", json.object().put("reports", reports).finish())
}

pub fn post_incident(incident: Incident) -> Reply {
  client(:controller).post("{day_path}/incidents", json.encode(incident))
}
