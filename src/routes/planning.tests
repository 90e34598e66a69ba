import json
import server/scenarios { kill, start }
import /src/clients { ask, client, cost, day_path, plan, post_incident, with_day, with_server }
import /src/samples { connection, failure, railway, ran, train, turnaround }

with scenarios

test "a timetable is saved, unless it makes no sense" {
  with_server(() => {
    saved = plan(Timetable { trains: [train("1", "Ash 08:00, Birch 08:05")] })
    expect saved.status() == 200 and saved.body == `{"trains":1,"calls":2}`

    refused = plan(Timetable { trains: [train("2", "Ash 08:00, Birch 07:55")] })
    expect refused.status() == 422
    expect refused.body == `{"error":"invalid","message":"train 2 goes back in time at Birch"}`
  })
}

test "a timetable replaces the day's last one, and outlasts a crash" {
  with_server(() => {
    expect client(:manager).get("{day_path}/timetable").status() == 404
    _ = plan(railway([train("old", "Ash 07:00, Birch 07:05")]))

    var timetable =
      railway([train("1", "Ash 08:00 >l, Birch 08:05"), train("2", "Birch 08:15 @p, Ash 08:20")])
    timetable.connections = [connection("1", "2", "Birch")]
    timetable.turnarounds = [turnaround("1", "2")]
    _ = plan(timetable)
    kill()
    start([])
    expect client(:manager).get("{day_path}/timetable").body == json.encode(timetable)
  })
}

test "a train that has run can be retimed, and is then traced against its new times" {
  first = railway([train("1A", "Ash 08:00, Birch 08:20")])
  with_day(first, ran(["1A: Ash 08:10"]), () => {
    door = post_incident(failure("1A", "08:00", "08:10")).text_at("id")
    expect cost(door) == 600
    expect plan(railway([train("1A", "Ash 08:10, Birch 08:20")])).status() == 200
    expect cost(door) == 0 and ask("summary").int_at("lost_seconds") == 0
    expect plan(first).status() == 200 and cost(door) == 600
  })
}

// Sends a timetable whose `move_off_seconds` is this JSON, or is left out.
fn plan_with_allowance(allowance: Str?) -> Int {
  trains = json.encode([train("1", "Ash 08:00, Birch 08:05")])
  field = allowance.map(it => `,"move_off_seconds":` + it) else ""
  client(:planner).put("{day_path}/timetable", `{"trains":` + trains + field + "}").status()
}

test "the allowance for moving off is a whole number from 0 to 120, and 0 if it's left out" {
  with_server(() => {
    expect plan_with_allowance("20") == 200
    saved = ask("timetable").body
    for bad in ["-1", "121", "1.5", `"20"`, "null", "true"] {
      expect plan_with_allowance(bad) == 400 and ask("timetable").body == saved
    }

    expect plan_with_allowance("120") == 200
    kill()
    start([])
    expect ask("timetable").int_at("move_off_seconds") == 120

    expect plan_with_allowance(each(none, some("0"))) == 200
    expect ask("timetable").int_at("move_off_seconds") == 0
  })
}
