// These tests run the real server on a simulated network, disk and clock.
import server/access_test { Customer }
import server/request_search
import server/scenarios { anonymous, checkpoint, kill, run_command, start }
import ./clients { Sent, client, day_path, plan, post_incident, send, token_settings, with_server }
import ./roles { Role }
import ./samples { door_jam, railway, ran, train, turnaround }

with scenarios

// Every route that writes, and the role that may use it.
const writes: List<(Text, Text, Role)> = [
  ("PUT", "timetable", :planner),
  ("POST", "reports", :trackside),
  ("DELETE", "reports", :trackside),
  ("POST", "incidents", :controller),
  ("PUT", "incidents/any", :controller),
  ("DELETE", "incidents/any", :controller),
  ("PUT", "rulings", :controller),
  ("DELETE", "rulings", :controller),
]

test "each write is for one role" {
  with_server(() => {
    impostor = anonymous().with_header("authorization", "Bearer [REDACTED]")
    for (method, path, owner) in writes {
      for stranger in [anonymous(), impostor] {
        expect stranger.call(method, "{day_path}/{path}", "\{}").status() == 401
      }

      for role in Role.all {
        expect (client(role).call(method, "{day_path}/{path}", "\{}").status() == 403)
          == (role != owner)
      }
    }
  })
}

test "the server won't start if two roles share a name or a token" {
  managers =
    each("MANAGER_TOKENS=pat:token-of-the-manager", "MANAGER_TOKENS=mo:token-of-the-planner")
  scenarios.run(main, autostart: false, settings: [managers] + token_settings[1..], () => {
    outcome = run_command("")
    expect outcome.exit_code == 2 and outcome.stderr.contains("share a name or a token")
  })
}

test "a stranger can read nothing, and every role can read everything" {
  with_server(() => {
    id = set_up_bad_morning()
    paths: List<Text> = [
      "timetable",
      "reports?train=1",
      "incidents",
      "rulings",
      "summary",
      "losses",
      "unexplained",
      "incidents/{id}/tree",
    ]
    for path in paths.map(each => "{day_path}/{each}") + ["/places?from=2027-03-01"] {
      expect anonymous().get(path).status() == 401
      for role in Role.all { expect client(role).get(path).status() == 200 }
    }
  })
}

test "the health check needs no token" {
  with_server(() => { expect anonymous().get("/healthz").status() == 200 })
}

// Returns the incident's id.
fn set_up_bad_morning() -> Text {
  var timetable =
    railway([train("1", "Ash 08:00 >l, Birch 08:05"), train("2", "Birch 08:10 >l, Ash 08:15")])
  timetable.turnarounds = [turnaround("1", "2")]
  _ = plan(timetable)
  _ = send(ran(["1: Ash 08:10, Birch 08:15", "2: Birch 08:20, Ash 08:25"]))
  post_incident(door_jam("1", "Ash", "08:00", "08:10")).text_at("id")
}

test "no sequence of requests breaks a rule or gets a 500" (seed: request_search.Seed) {
  request_search.run(with_server, seed, _ => {
    id = set_up_bad_morning()
    _ = client(:manager).get("{day_path}/incidents/{id}/tree")
    ruling = Sent("2 Birch departure", 600, id).taking_all()
    expect ruling.put().status() == 200 and ruling.withdraw().status() == 204
    Customer { people: Role.all.map(client) }
  })
}

test "a run may cross midnight, and its times may have offsets and fractions" {
  with_server(() => {
    calls = `[{"station":"Ash","departs":"2027-03-01T23:55:00-05:00"},`
      + `{"station":"Birch","arrives":"2027-03-02T00:05:00-05:00"}]`
    _ = client(:planner)
      .put("{day_path}/timetable", `{"trains":[{"name":"owl/1","calls":` + calls + `}]}`)
    report = `{"train":"owl/1","station":"Birch","event":"arrival","at":"2027-03-02T05:06:30.900Z"}`
    expect client(:trackside).post("{day_path}/reports", `{"reports":[` + report + `]}`).status()
      == 200
    expect client(:manager).get("{day_path}/losses?train=owl%2F1").int_at("losses.0.lost_seconds")
      == 90
  })
}
