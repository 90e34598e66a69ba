import tasks
import server/scenarios
import /src/clients { client, day_path, plan, post_incident, with_train }
import /src/samples { at, door_jam, fault, railway, train }

with scenarios

const calls = "Ash 08:00 >up, Birch 08:05 08:06 @b1, Cedar 08:10"

fn listed() -> List<Identified> {
  json.decode<Incidents>(client(:manager).get("{day_path}/incidents").body).incidents
}

test "an incident is opened, closed and withdrawn" {
  with_train(calls, () => {
    closed = door_jam("1", "Birch", "08:06", "08:16")
    id = post_incident(Incident { ..closed, ended: none }).text_at("id")
    expect listed()[0].incident.value.ended is none

    path = "{day_path}/incidents/{id}"
    expect client(:controller).put(path, json.encode(closed)).text_at("ended")
      == "2027-03-01T08:16:00Z"
    expect listed() == [Identified(id, closed)]

    expect client(:controller).delete(path).status() == 204 and listed().is_empty()
    expect client(:controller).delete(path).status() == 404
    expect client(:controller).put(path, json.encode(closed)).status() == 404
  })
}

test "an incident that could explain nothing is refused" {
  with_train(calls, () => {
    jam = door_jam("1", "Birch", "08:06", "08:16")
    for bad in [
      Incident { ..jam, train: none, station: none },
      Incident { ..jam, ended: jam.started },
      Incident { ..jam, train: "2" },
      Incident { ..jam, station: "Brich" },
      Incident { ..jam, station: "Cedar", track: "up" },
    ] {
      expect post_incident(bad).status() == 422
    }

    expect client(:controller).post("/days/2027-03-02/incidents", json.encode(jam)).status() == 404
    expect listed().is_empty()
    for track in ["up", "b1"] {
      expect post_incident(Incident { ..jam, track }).status() == 201
    }
  })
}

test "incidents are listed by when they started" {
  with_train(calls, () => {
    for start in ["08:07", "08:05", "08:06"] {
      _ = post_incident(door_jam("1", "Birch", start, "08:16"))
    }

    expect listed().map(each => each.incident.value.started)
      == [at("08:05"), at("08:06"), at("08:07")]
  })
}

test "whatever fails, a retry with the same key doesn't post an incident twice" {
  with_train(calls, () => {
    controller = client(:controller).with_header("idempotency-key", "jam")
    body = json.encode(door_jam("1", "Birch", "08:06", "08:16"))
    _ = simulate(() => tasks.map_index(2, _ => controller.post("{day_path}/incidents", body)))
    expect controller.post("{day_path}/incidents", body).status() == 201
    expect listed().size == 1
  })
}

fn divert() {
  expect plan(railway([train("1", "Ash 08:00 >down, Cedar 08:10")])).status() == 200
}

test "a line's fault can be ended after the planner has sent the trains another way" {
  with_train(calls, () => {
    ended = fault("up", "07:00", "07:30")
    id = post_incident(Incident { ..ended, ended: none }).text_at("id")
    divert()
    expect client(:controller).put("{day_path}/incidents/{id}", json.encode(ended)).status() == 200
    expect listed() == [Identified(id, ended)]
  })
}

test "a retry gets its first reply, though the timetable has changed since" {
  with_train(calls, () => {
    controller = client(:controller).with_header("idempotency-key", "fault")
    body = json.encode(fault("up", "07:00", "07:30"))
    first = controller.post("{day_path}/incidents", body)
    divert()
    again = controller.post("{day_path}/incidents", body)
    expect again.status() == 201 and again.body == first.body
  })
}

// The train takes one of the two lines.
type Line = up | down
type Action = amend(Line) | replan(Line)
type Actions = List<Action> where it.size <= 8

fn amend_once(step: Int, id: Str, line: Line) -> Int {
  client(:controller)
    .with_header("idempotency-key", "step-{step}")
    .put("{day_path}/incidents/{id}", json.encode(fault(line.name, "07:00", "07:1{step}")))
    .status()
}

test "the timetable only decides which place an incident may be moved to" (actions: Actions) {
  with_train(calls, () => {
    id = post_incident(fault("up", "07:00", "07:30")).text_at("id")
    var in_use = Line.up, named = Line.up, accepted = List<(Int, Line)>()
    for step, action in actions {
      match action {
        :replan(line) => {
          expect plan(railway([train("1", "Ash 08:00 >{line.name}, Cedar 08:10")])).status() == 200
          in_use = line
        }
        :amend(line) if line == in_use or line == named => {
          expect amend_once(step, id, line) == 200
          accepted.push((step, line))
          named = line
        }
        :amend(line) => expect amend_once(step, id, line) == 422
      }

      // A retry is answered as it was, and changes nothing.
      for (earlier, line) in accepted { expect amend_once(earlier, id, line) == 200 }
      expect listed().map(each => each.incident.value.track else "") == [named.name]
    }
  })
}
