// These tests run the real server on a simulated network, disk and clock.
import server/scenarios { anonymous, checkpoint, run_command, start }
import ./clients { client, day_path, plan, token_settings }
import ./roles { Role }
import ./samples { train }
import ./timetable { Timetable }

with scenarios

fn with_server(scene: fn()) { scenarios.run(main, settings: token_settings, scene) }

test "a timetable is saved, unless it makes no sense" {
  with_server(() => {
    saved = plan(Timetable { trains: [train("1", "Ash 08:00, Birch 08:05")] })
    expect saved.status() == 200 and saved.body == `{"trains":1,"calls":2}`

    refused = plan(Timetable { trains: [train("2", "Ash 08:00, Birch 07:55")] })
    expect refused.status() == 422
    expect refused.body == `{"error":"invalid","message":"train 2 goes back in time at Birch"}`
  })
}

// Every route that writes, and the role that may use it.
const writes: List<(Text, Text, Role)> = [("PUT", "timetable", :planner)]

test "each write is for one role" {
  with_server(() => {
    impostor = anonymous().with_header("authorization", "Bearer [REDACTED]")
    for (method, path, owner) in writes {
      for stranger in [anonymous(), impostor] {
        expect stranger.call(method, "{day_path}/{path}", "\{}").status() == 401
      }

      for role in Role.all {
        expect (client(role).call(method, "{day_path}/{path}", "\{}").status() == 403)
          == (role != owner)
      }
    }
  })
}

test "the server won't start if two roles share a name or a token" {
  managers =
    each("MANAGER_TOKENS=pat:token-of-the-manager", "MANAGER_TOKENS=mo:token-of-the-planner")
  scenarios.run(main, autostart: false, settings: [managers] + token_settings[1..], () => {
    outcome = run_command("")
    expect outcome.exit_code == 2 and outcome.stderr.contains("share a name or a token")
  })
}
