// These tests run the real server on a simulated network, disk and clock.
import json
import server/scenarios { Reply, anonymous, kill, start, stored_rows }
import ./samples { train }
import ./timetable { Timetable }

with scenarios

fn with_server(scene: fn()) { scenarios.run(main, scene) }

fn plan(timetable: Timetable) -> Reply {
  anonymous().put("/days/2027-03-01/timetable", json.encode(timetable))
}

test "a timetable is saved, unless it makes no sense" {
  with_server(() => {
    saved = plan(Timetable { trains: [train("1", "Ash 08:00, Birch 08:05")] })
    expect saved.status() == 200 and saved.body == `{"trains":1,"calls":2}`

    refused = plan(Timetable { trains: [train("2", "Ash 08:00, Birch 07:55")] })
    expect refused.status() == 422
    expect refused.body == `{"error":"invalid","message":"train 2 goes back in time at Birch"}`
  })
}
