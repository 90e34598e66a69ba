// What a timetable's allowance for moving off does to the findings, through the server.
import json
import server/scenarios
import ./clients {
  Sent, ask, client, cost, day_path, origins, plan, post_incident, shares, with_day,
}
import ./samples { crew, door_jam, example_railway, example_reports, ran, train }
import ./timetable { Allowance, Timetable }

with scenarios

// README.md's timetable, with an allowance.
fn railway(move_off_seconds: Allowance = 20) -> Timetable {
  Timetable { ..example_railway(), move_off_seconds }
}

fn with_2a_planned_at(clock: Str) -> Timetable {
  var timetable = railway()
  timetable.trains[1] = train("2A", "Ash {clock} >Ash-Birch, Birch 08:15")
  timetable
}

fn post_door(ended: Str = "08:10") -> Text {
  post_incident(door_jam("1A", "Ash", "08:00", ended)).text_at("id")
}

test "moving off counts as the wait before it, until the timetable is sent without an allowance" {
  with_day(railway(), example_reports(), () => {
    door = post_door()
    waited = "{door} by 2A turnaround late_train"
    expect shares("3B") == ["300 {waited}", "20 {waited}, moving off", "10 unexplained"]
    expect ["seconds", "direct_seconds", "knock_on_seconds"].map(it => cost(door, it))
      == [1340, 600, 740]

    tree = ask("incidents/{door}/tree")
    expect List.filled_by(tree.int_at("nodes.size"), n => {
      ["train", "parent", "moving_off"].map(it => tree.json_at("nodes.{n}.{it}")).join(" ")
    }) == [`"1A" null false`, `"2A" 0 false`, `"3B" 1 false`, `"3B" 1 true`]

    places = client(:manager).get("/places?from=2027-03-01")
    expect places.text_at("places.1.name") == "Birch"
    expect places.int_at("places.1.knock_on_seconds") == 320

    _ = plan(railway(60))
    expect cost(door) == 1350 and origins().is_empty()

    without = json.encode(railway()).replace(`,"move_off_seconds":20`, "")
    expect client(:planner).put("{day_path}/timetable", without).status() == 200
    expect cost(door) == 1320
  })
}

test "moving off after an unexplained wait goes to that wait's origin" {
  with_day(railway(), example_reports(), () => {
    expect origins()
      == ["1A Ash departure: 600 + 740 = 1340 by 3", "3B Birch departure: 10 + 0 = 10 by 1"]
  })
}

test "if the wait had several origins, it goes to that of its last second" {
  with_day(
    railway(),
    ran(["1A: Ash 08:00", "2A: Ash 08:12, Birch 08:23", "3B: Birch 08:28:15"]),
    () => {
      expect origins()
        == ["2A Ash departure: 420 + 300 = 720 by 2", "2A Birch arrival: 60 + 75 = 135 by 2"]
    },
  )
}

test "moving off is passed on as any other delay is" {
  reports = ran(["1A: Ash 08:10", "2A: Ash 08:12:15, Birch 08:22:15", "3B: Birch 08:27:30"])
  with_day(railway(), reports, () => {
    door = post_door()
    (behind, waited) = ("{door} by 1A train_ahead late_train", "{door} by 2A turnaround late_train")
    expect shares("2A") == ["420 {behind}", "15 {behind}, moving off"]
    expect shares("3B") == ["315 {waited}", "15 {waited}, moving off"]
    expect cost(door) == 1365 and ask("summary").int_at("unexplained.seconds") == 0
  })
}

test "moving off may take a wait past what the other train was late" {
  with_day(with_2a_planned_at("08:02"), ran(["1A: Ash 08:10", "2A: Ash 08:12:15"]), () => {
    door = post_door()
    behind = "{door} by 1A train_ahead late_train"
    expect shares("2A") == ["600 {behind}", "15 {behind}, moving off"] and cost(door) == 1215
  })
}

test "a train that didn't wait has no allowance" {
  with_day(railway(), ran(["1A: Ash 08:00", "2A: Ash 08:05:15"]), () => {
    _ = post_door()
    expect shares("2A") == ["15 unexplained"]
  })
}

test "an allowance isn't carried to the next loss" {
  with_day(railway(), ran(["1A: Ash 08:10", "2A: Ash 08:12, Birch 08:22:10"]), () => {
    door = post_door()
    expect shares("2A") == ["420 {door} by 1A train_ahead late_train"]
    expect shares("2A", 1) == ["10 unexplained"]
  })
}

test "an incident gets no allowance for the train that stood for it" {
  with_day(railway(), ran(["1A: Ash 08:10:15"]), () => {
    door = post_door()
    expect shares("1A") == ["600 {door}", "15 unexplained"]
  })
}

test "a missed turn has its allowance" {
  with_day(railway(), ran(["2A: Ash 08:05", "1A: Ash 08:07:15"]), () => {
    door = post_door("08:05")
    missed = "{door} by 2A train_ahead missed_turn"
    expect shares("1A") == ["300 {door}", "120 {missed}", "15 {missed}, moving off"]
    expect cost(door) == 435
  })
}

test "moving off after a wait for room begins there, so a ruling takes it" {
  with_day(with_2a_planned_at("08:01"), ran(["1A: Ash 08:00", "2A: Ash 08:02:30"]), () => {
    _ = post_door()
    no_room = "unexplained by 1A train_ahead no_room"
    expect shares("2A") == ["60 {no_room}", "20 {no_room}, moving off", "10 unexplained"]
    expect origins() == ["2A Ash departure: 90 + 0 = 90 by 1"]

    id = post_incident(crew()).text_at("id")
    expect Sent("2A Ash departure", 90, id).put().status() == 200
    expect shares("2A") == ["90 {id}, ruled"] and cost(id) == 90
  })
}

test "moving off after a late train is only taken by a ruling that takes all" {
  with_day(railway(), example_reports(), () => {
    (door, id) = (post_door(), post_incident(crew()).text_at("id"))
    sent = Sent("3B Birch departure", 330, id)
    _ = sent.put()
    expect cost(id) == 10 and cost(door) == 1340

    _ = sent.taking_all().put()
    expect shares("3B") == ["330 {id}, ruled"] and cost(door) == 1020
  })
}
