import server/scenarios
import /src/clients {
  Sent, ask, client, day_path, origins, plan, post_incident, send, with_day, with_example,
  with_server,
}
import /src/samples { door_jam, example_railway, example_reports, railway, ran, reports_of, train }

with scenarios

// Train 1 stands for ten minutes at Birch. Train 2 waits outside for the platform.
fn with_bad_morning(scene: fn()) {
  with_server(() => {
    timetable = railway([
      train("1", "Ash 08:00, Birch 08:05 08:06 @b1, Cedar 08:11"),
      train("2", "Ash 08:05, Birch 08:10 08:11 @b1, Cedar 08:16"),
    ])

    expect plan(timetable).status() == 200
    for run in [
      train("2", "Ash 08:05, Birch 08:18 08:19, Cedar 08:24:30"),
      train("1", "Ash 08:00, Birch 08:05 08:16, Cedar 08:21"),
    ] {
      expect send(reports_of(run)).status() == 200
    }

    scene()
  })
}

test "losses are listed as they happened, by train or in pages" {
  with_bad_morning(() => {
    first = ask("losses?limit=2")
    expect first.text_at("losses.0.actual") == "2027-03-01T08:16:00Z"
    expect first.int_at("losses.0.lost_seconds") == 600 and first.int_at("next") == 2

    last = ask("losses?from=2&limit=1")
    expect last.int_at("losses.0.carried_seconds") == 480
      and last.int_at("losses.0.lost_seconds") == 30
    expect last.json_at("next") == "null"
    expect ask("losses?from=99").int_at("losses.size") == 0
    expect ask("losses?train=2").int_at("losses.size") == 2
    expect ask("losses?train=3").status() == 404
    expect client(:manager).get("/days/2027-03-02/losses").status() == 404
  })
}

fn post_jam() -> Text {
  post_incident(door_jam("1", "Birch", "08:06", "08:16")).text_at("id")
}

test "an incident that's posted later explains what was unexplained" {
  with_bad_morning(() => {
    expect ask("losses?unexplained=true").int_at("losses.size") == 2
    expect ask("losses?train=2").json_at("losses.0.shares")
      == `[{"seconds":480,"incident":null,`
        + `"held_by":{"train":"1","kind":"train_ahead","track":"b1","reason":"late_train"},`
        + `"ruled":false,"moving_off":false}]`

    id = post_jam()
    expect ask("losses?unexplained=true").int_at("losses.size") == 1
    expect ask("losses?train=2").text_at("losses.0.shares.0.incident") == id
  })
}

test "the summary totals each incident, from the costliest, and what's left unexplained" {
  with_bad_morning(() => {
    expect ask("summary").int_at("unexplained.seconds") == 1110

    _ = post_incident(door_jam("2", "Ash", "07:00", "07:01"))
    id = post_jam()
    reply = ask("summary")
    expect reply.int_at("lost_seconds") == 1110 and reply.json_at("lost_minutes") == "18.5"
    expect reply.int_at("planned_events") == 8 and reply.int_at("reported_events") == 8
    expect reply.json_at("incidents.0")
      == `{"id":"`
        + id
        + `","title":"Jammed door","minutes":18.0,`
        + `"seconds":1080,"direct_seconds":600,"ruled_seconds":0,"knock_on_seconds":480,"trains":2}`
    expect reply.int_at("incidents.1.seconds") == 0
    expect reply.json_at("unexplained")
      == `{"minutes":0.5,"seconds":30,"direct_seconds":30,"ruled_seconds":0,`
        + `"knock_on_seconds":0,"trains":1}`

    _ = client(:controller).delete("{day_path}/incidents/{id}")
    expect ask("summary").int_at("unexplained.seconds") == 1110
    expect ask("summary").int_at("unexplained.trains") == 2
  })
}

test "an incident's tree shows who was held by whom" {
  with_bad_morning(() => {
    reply = ask("incidents/{post_jam()}/tree")
    expect reply.int_at("seconds") == 1080 and reply.int_at("nodes.size") == 2
    expect reply.json_at("nodes.0.parent") == "null"
      and reply.int_at("nodes.0.branch_seconds") == 1080
    expect reply.json_at("nodes.1")
      == `{"id":1,"parent":0,"depth":1,"train":"2","station":"Birch",`
        + `"event":"arrival","visit":1,"planned":"2027-03-01T08:10:00Z","actual":"2027-03-01T08:18:00Z",`
        + `"held_by":{"train":"1","kind":"train_ahead","track":"b1","reason":"late_train"},`
        + `"ruled":false,"moving_off":false,"seconds":480,"branch_seconds":480}`
    expect ask("incidents/unheard-of/tree").status() == 404
  })
}

test "places are ranked over the days that are asked for" {
  with_bad_morning(() => {
    manager = client(:manager)
    expect manager.get("/places?from=2027-03-01&through=2027-03-31&by=multiplier").body
      == `{"days":1,"places":[{"kind":"track","name":"b1","knock_on_seconds":480,`
        + `"brought_seconds":600,"multiplier":1.80,"trains_held":1}]}`
    expect manager.get("/places?from=2027-03-01").int_at("places.size") == 1
    expect manager.get("/places?from=2027-03-02").body == `{"days":0,"places":[]}`
    expect manager.get("/places?from=2027-03-01&through=2027-04-01").status() == 422
    expect manager.get("/places?from=2027-03-01&through=2027-02-28").status() == 422
  })
}

// Describes each place that's ranked, given the rest of the query.
fn ranked(query: Str) -> List<Text> {
  reply = client(:manager).get("/places?from=2027-03-01{query}")
  List.filled_by(reply.int_at("places.size"), n => {
    ["name", "knock_on_seconds", "multiplier"].map(it => reply.json_at("places.{n}.{it}")).join(" ")
  })
}

test "a ranking's limit keeps the worst places, by the measure that's asked for" {
  with_day(example_railway(), example_reports(), () => {
    _ = post_incident(door_jam("1A", "Ash", "08:00", "08:10"))
    (line, station) = (`"Ash-Birch" 420 1.70`, `"Birch" 300 1.71`)
    expect ranked("") == [line, station]
    expect ranked("&limit=1") == [line]
    expect ranked("&limit=1&by=multiplier") == [station]
  })
}

test "a query's unknown parameter is ignored" {
  with_day(example_railway(), example_reports(), () => {
    _ = post_incident(door_jam("1A", "Ash", "08:00", "08:10"))
    all = ask("losses")
    expect all.int_at("losses.size") == 3 and ask("losses?Train=2A").body == all.body
  })
}

test "the origins of unexplained delay are listed from the costliest" {
  with_example(example_reports(), _ => {
    all = ask("unexplained")
    expect all.int_at("seconds") == 1350 and all.int_at("count") == 2
    expect origins()
      == ["1A Ash departure: 600 + 720 = 1320 by 3", "3B Birch departure: 30 + 0 = 30 by 1"]
    expect all.json_at("origins.1")
      == `{"train":"3B","station":"Birch","event":"departure","visit":1,`
        + `"planned":"2027-03-01T08:22:00Z","actual":"2027-03-01T08:27:30Z","lost_seconds":330,`
        + `"seconds":30,"direct_seconds":30,"knock_on_seconds":0,"trains":1}`

    expect ask("unexplained?limit=1").body
      == `{"seconds":1350,"count":2,"origins":[` + all.json_at("origins.0") + "]}"
    expect [0, 1000, 1001].map(limit => ask("unexplained?limit={limit}").status())
      == [400, 200, 400]
    expect client(:manager).get("/days/2027-03-02/unexplained").status() == 404
  })
}

test "a day with no losses has no origins" {
  with_example([], _ => {
    expect ask("unexplained").body == `{"seconds":0,"count":0,"origins":[]}`
  })
}

test "the seconds of one share keep their own origins" {
  with_example(ran(["1A: Ash 08:00", "2A: Ash 08:08, Birch 08:25", "3B: Birch 08:30"]), id => {
    expect ask("losses?train=3B").int_at("losses.0.shares.size") == 1
    expect origins()
      == ["2A Birch arrival: 420 + 420 = 840 by 2", "2A Ash departure: 180 + 60 = 240 by 2"]
    _ = Sent("2A Ash departure", 180, id).put()
    expect ask("incidents/{id}/tree").int_at("seconds") == 240
  })
}
