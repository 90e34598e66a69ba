# Who Delayed the Trains

One jammed door on a commuter railway can delay forty trains. This HTTP service works out which
incident each minute of delay began with, by following it back through shared track, connections and
vehicles that run one train after another.

Planners send it each day's timetable, trackside systems report arrivals and departures, and
controllers post incidents. Managers can then see what each incident cost, which trains it reached,
what nobody has explained yet, and the places where delay multiplies.

## Running it

Build the server, give each role a list of `name:token` pairs separated by commas, and start it.

```sh
stet build
export PLANNER_TOKENS=pat:change-me-planner TRACKSIDE_TOKENS=feed:change-me-trackside
export CONTROLLER_TOKENS=cy:change-me-controller MANAGER_TOKENS=mo:change-me-manager
tmp/main
```

It listens on `HOST` and `PORT` (127.0.0.1:8080), and keeps its data in `DATA` (data/). If it's
called by a domain name, list that in `HOSTS`.

### An example

A door jams on train 1A at Ash for ten minutes. 2A is stuck behind it, and 2A's vehicle is then late
to run 3B from Birch. In another shell, send the timetable, the reports and the incident.

```sh
as() { curl -s -w '\n' -H "authorization: Bearer change-me-$1" "${@:2}"; }
day=127.0.0.1:8080/days/2027-01-08

as planner -X PUT $day/timetable --json '{
  "tracks": [{"name": "Ash-Birch", "min_gap_seconds": 120}],
  "trains": [
    {"name": "1A", "calls": [
      {"station": "Ash", "departs": "2027-01-08T08:00:00Z", "line": "Ash-Birch"},
      {"station": "Birch", "arrives": "2027-01-08T08:10:00Z"}]},
    {"name": "2A", "calls": [
      {"station": "Ash", "departs": "2027-01-08T08:05:00Z", "line": "Ash-Birch"},
      {"station": "Birch", "arrives": "2027-01-08T08:15:00Z"}]},
    {"name": "3B", "calls": [
      {"station": "Birch", "departs": "2027-01-08T08:22:00Z"},
      {"station": "Cedar", "arrives": "2027-01-08T08:30:00Z"}]}],
  "turnarounds": [{"from_train": "2A", "to_train": "3B", "min_gap_seconds": 300}]}'

as trackside $day/reports --json '{"reports": [
  {"train": "1A", "station": "Ash", "event": "departure", "at": "2027-01-08T08:10:00Z"},
  {"train": "2A", "station": "Ash", "event": "departure", "at": "2027-01-08T08:12:00Z"},
  {"train": "2A", "station": "Birch", "event": "arrival", "at": "2027-01-08T08:22:00Z"},
  {"train": "3B", "station": "Birch", "event": "departure", "at": "2027-01-08T08:27:30Z"}]}'

id=$(as controller $day/incidents --json '{"title": "Jammed door", "train": "1A", "station": "Ash",
  "started": "2027-01-08T08:00:00Z", "ended": "2027-01-08T08:10:00Z"}' | cut -d'"' -f4)
```

Now ask what the door cost. The answers here are spread over several lines, and your id will differ.

```sh
as manager $day/summary
```
```json
{"day":"2027-01-08","planned_events":6,"reported_events":4,"lost_minutes":22.5,"lost_seconds":1350,
 "incidents":[{"id":"ID","title":"Jammed door","minutes":22.0,"seconds":1320,
   "direct_seconds":600,"ruled_seconds":0,"knock_on_seconds":720,"trains":3}],
 "unexplained":{"minutes":0.5,"seconds":30,
   "direct_seconds":30,"ruled_seconds":0,"knock_on_seconds":0,"trains":1}}
```

The door cost 22 minutes: 10 directly, and 12 that were passed on to other trains. Nothing explains
the last half minute that 3B stood at Birch. The incident's tree shows how the delay spread.

```sh
as manager $day/incidents/$id/tree
```

It has these three `nodes`, each with a few more fields.

| `id` | `parent` | `train` | `station` | `seconds` | `held_by` |
|-|-|-|-|-|-|
| 0 | null | 1A | Ash | 600 | null |
| 1 | 0 | 2A | Ash | 420 | 1A, `train_ahead` on Ash-Birch, `late_train` |
| 2 | 1 | 3B | Birch | 300 | 2A, `turnaround`, `late_train` |

The ranking shows where it multiplied.

```sh
as manager '127.0.0.1:8080/places?from=2027-01-08'
```
```json
{"days":1,"places":[
 {"kind":"track","name":"Ash-Birch","knock_on_seconds":420,"brought_seconds":600,
  "multiplier":1.70,"trains_held":1},
 {"kind":"station","name":"Birch","knock_on_seconds":300,"brought_seconds":420,
  "multiplier":1.71,"trains_held":1}]}
```

## How time is assigned

An **event** is one arrival or departure. A train *carries* to each event the lateness that it had
at its last report, and running early counts as on time. It's *due* there at the planned time plus
that lateness, and is *overdue* from then until the event happens.

- A **loss** is the time for which a train was overdue at one event, which is how much later it
  became there. In the example, 3B has a loss of 330 seconds as it leaves Birch.
- A **wait** is time for which another train kept it from going. That train was ahead on a track,
  or was its connection or its vehicle. The wait lasts until the timetable's gap has passed.
- A **hold** is a wait, or a part of one, together with its reason. The reason is `late_train`,
  `missed_turn` or `no_room`, and an answer shows it under `held_by`.
- A **share** is the part of a loss that has one cause. 3B's loss has a share of 300 seconds for the
  door, which reached it through its wait for 2A, and one of 30 that's unexplained.

Each second of a loss goes to the first of these five steps that covers it.

1. **An incident that names the train** covers the seconds for which it was in force.
2. **A late train** covers the last seconds of a wait, as far as its lateness accounts for them
   (`late_train`). They go to whatever made that train late. If several trains held this one, it's
   the one that let it go last.
3. **An incident at the station or on the track** covers seconds as in step 1.
4. **Any other hold** covers the rest of a wait. If the train was late and another took its turn on
   a track (`missed_turn`), the seconds go to the main cause of its own lateness. Time that the
   other then lost on that track counts under step 2. If the timetable was too tight, or the other
   ran early (`no_room`), the seconds are unexplained.
5. **Whatever is left is unexplained.**

After those steps, a timetable may allow a train a few seconds to move off after a wait, and a
controller may rule on a loss. Both are among the finer rules.

## Routes

Any role may read. A write has one role. Times are RFC 3339, and `DAY` stands for
`/days/2027-01-08`.

| Route | Role | What it does |
|-|-|-|
| `PUT DAY/timetable` | planner | Replaces the day's `trains`, `tracks`, `connections`, `turnarounds` and `move_off_seconds` |
| `POST DAY/reports` | trackside | Saves all of a batch, or none of it. Reports may come in any order, and twice |
| `DELETE DAY/reports?train=&station=&event=` | trackside | Withdraws a report, so that it can be corrected |
| `POST DAY/incidents` | controller | Posts an incident. Send an `idempotency-key` header to make a retry safe |
| `PUT`, `DELETE DAY/incidents/:id` | controller | Replaces one, as to end it, or withdraws it, unless a ruling names it |
| `PUT DAY/rulings` | controller | Rules on a loss, replacing any ruling on that event |
| `DELETE DAY/rulings?train=&station=&event=` | controller | Withdraws a ruling |
| `GET DAY/timetable`, `DAY/reports?train=`, `DAY/incidents` | | Returns what was saved |
| `GET DAY/rulings` | | The rulings, by train and along its run. Each also has `by` and `stale` |
| `GET DAY/summary` | | Each incident's total, from the costliest, and what's unexplained |
| `GET DAY/losses` | | Each loss and its shares, in time order. Takes `train`, `unexplained=true` for where unexplained delay began, `limit`, and `from`, which is the last page's `next` |
| `GET DAY/unexplained` | | The losses where unexplained delay began, from the costliest. Takes `limit`, which is 20 by default and 1,000 at most |
| `GET DAY/incidents/:id/tree` | | The incident's consequences. `nodes` is depth first, each with its `parent`, since a queue can be too deep for nested JSON |
| `GET /places?from=&through=` | | Ranks places over 1 to 31 days, `by=knock_on` or `by=multiplier`. Takes `limit` |
| `GET /healthz` | | Needs no token |

- A **call** may name its `platform`, and the `line` to its next call. Both are **tracks**, each
  with a `min_gap_seconds`. A single line is one track that's used both ways. To time a train where
  it doesn't stop, give it a call that arrives and departs at once.
- A **connection** is a `station`, `from_train`, `to_train` and `min_gap_seconds`. A **turnaround**
  is the same without the station.
- If a train arrives at, or departs from, one station twice, say which time with `visit` in a
  report or a ruling, and `from_visit` or `to_visit` in a connection.
- An **incident** names a `train`, a `station`, a `track`, or several that all have to match. It's
  in force until it has an `ended`.
- A refusal has an `error` and a `message`: 400 if it's malformed, 422 if it can't be so, and 409 if
  it contradicts what's saved.

## The finer rules

NOTES.md has the rules that must always hold, the limits, and a few rarer cases.

### What an incident covers

For a standing train, an incident covers the seconds that it was in force. For a moving one, it
covers as many as it was in force during the run, and a second in which several were in force counts
for just one of them. They're the last seconds of the loss, or the first if that leaves fewer
without a cause.

An incident that names a station or a platform, and no line, has to pass two more tests, even if it
names the train too.
- It explains nothing at an event if it **was over** by the time that the train was due there.
- It explains nothing at an unreported event if it **came after** the train had gone. The train is
  taken to have gone at the event's planned time plus its lateness at the report that shows the
  loss. That's a guess, as it may have lost the time further on.

Across missing reports, an incident counts if it matches any event since the last report, unless it
fails one of those tests there. It then covers as many seconds as it was in force since that report.

### What a late train passes on

**How many seconds.** A vehicle, a connection or a train that was due first covers no more seconds
than it was late, less the `late_train` seconds behind it that the held train still carries. Those
are counted before rulings, and without moving off. If one train holds another in several such ways
in one loss, only the wait that ended last counts under step 2. The other seconds go to the next
cause that covers them, or are `no_room`. Delay that comes back through a third train can still be
counted again.

**Which seconds.** Each `late_train` second stands for one second of the late train's lateness, and
goes to whatever caused that. A vehicle, a connection or a train that was due first passes on its
newest, leaving out those that the held train still carries from it. A second that the held train
has made up can be passed to it again. A wait's last second stands for the newest that can be passed
on. Where a stronger cause takes part of the wait, those seconds aren't passed on, so a later wait
may take them.

**In what order.** The seconds of one wait keep the late train's order. They become the held train's
newest, even if they stand for older ones than an earlier wait took. Making up time, passing on the
newest delay and moving off all go by that order. But a wait's shares are listed by incident: it has
one for each, and one for all that's unexplained, in the order of their first seconds.

### Trains that go out of turn

Time that a train lost on a track after going out of turn is passed on whatever the held train still
carries, with nothing left out. The held train then carries those seconds too.

If a vehicle turns round at a platform, the time that it lost there is its next run's lateness on
leaving, less any that its late arrival forced. That's how far its arrival plus the turnaround's gap
passed the planned departure, and at most how late it arrived.

A train that's planned to set out from a platform whose gap is 0, in the second that another is
planned onto it, is due first. If it's already late when it begins to wait for that train, it has
missed its turn. Otherwise that wait is `no_room`, as it is if the other ran early.

### Events in the same second

An event can hold another train's event of the same second. On a track, the train ahead must still
have come onto it in an earlier second.

If the waits of one second form a ring, a wait in that ring is dropped if it's for an event that was
planned later, or for the same time by a train whose name sorts later. The order in which the
planner listed the trains doesn't matter. The wait's seconds go to the next cause that covers them.

### Missing reports at a turnaround

Connections and tracks need their reports, but a wait for a vehicle is worked out without them.
That's a guess, and a swapped vehicle can fool it. It makes no new loss, and a report that comes in
afterwards replaces it.
- If the incoming train's arrival is missing, it's taken to have arrived as late as it was at its
  last report, and passes on no more than that. If it has no report, or its last is later than the
  one that shows the loss, it holds nobody.
- If the outgoing train's first departure is missing, it waited from its planned departure until its
  vehicle had arrived and the gap had passed. That covers the first seconds of the loss at its first
  report, and is ranked at the station where the vehicle turns.

### Moving off

A timetable's `move_off_seconds` is a whole number from 0 to 120, and 0 if it's left out. After the
five steps, each wait under step 2 or 4 takes up to that many of the seconds with no cause that come
straight after it in the same loss. An incident's seconds under step 1 or 3 aren't a wait, and get
no such allowance. No hold is changed.

The seconds that are taken are a share of their own, which is `moving_off`. It has the `incident`,
the `held_by` and the parent in a tree of the wait's last second, which may not be in the share
that's listed just before. They count as that second does in the totals, the rankings and the
origins, but not toward how many seconds a late train passes on. They're passed on as any others
are, and what's passed on isn't `moving_off`.

### Rulings

A ruling gives one loss's seconds to an incident, whatever that names and whenever it ended. This
one gives the example's last half minute to the door, whose total becomes 1,350 seconds.

```sh
as controller -X PUT $day/rulings --json '{"train": "3B", "station": "Birch", "event": "departure",
  "lost_seconds": 330, "incident": "'$id'", "note": "Waited for the passengers of 1A"}'
```

A ruling has the event's `train`, `station`, `event` and `visit`, the `lost_seconds` that the
controller saw, an `incident` of that day or null for unexplained, and a `note` of 1 to 500 bytes. A
day can have 10,000.

- `takes` is `unexplained` by default: only the seconds that begin unexplained there, with no cause
  or with `no_room` and its moving off. `all` takes the whole loss, overruling incidents and holds.
  A null incident needs `all`.
- It's refused with 422 if the event or the incident is unknown, or the incident didn't start before
  the event's report. It's refused with 409 unless the event lost exactly `lost_seconds`, above 0.
- It applies after the five steps and moving off, and changes no other loss's holds. Its seconds are
  direct: they blame no train, are roots in the tree, and aren't knock-on at any place. Delay that's
  passed on from them follows them. Their shares and nodes are `ruled`, and never `moving_off`, and
  a total's `ruled_seconds` is that part of its `direct_seconds`.
- It never blocks a report, a withdrawal of one, a timetable or an amended incident. While those
  would get it refused, it's `stale`: it's kept and listed, and does nothing.

### Where unexplained delay began

An *origin* is a loss where unexplained delay began, or that was ruled to null. `DAY/unexplained`
has the whole day's unexplained `seconds` and `count` of origins, and lists the costliest `origins`,
with ties in the order of `DAY/losses`. Each has its event and `lost_seconds`, the `seconds` that it
went on to cost, split into `direct_seconds` and `knock_on_seconds`, and the `trains` that lost
them.

Each second that's passed on keeps its origin, and its order among the others, even where one share
has several origins. An unexplained missed turn counts for the origin with the most seconds in the
train's own lateness, or the oldest on a tie.

**Ruling on an origin may move more or less than its figure.** A missed turn goes whole to the main
cause of a train's lateness, where all that's unexplained counts as one cause, so a ruling can
change which cause that is. And `all` also takes the seconds that were explained or passed on there.

### Rankings

A place is a track, or a station for its connections and turnarounds. `knock_on_seconds` is the
delay that was passed on there. `brought_seconds` is how late the trains that caused it were as they
passed, less what they lost in that place's queue. `multiplier` is their sum over `brought_seconds`.

## What's proved, and what's tested

In short, it's proved that every lost second is counted exactly once, that delay which a train
carries isn't a new loss, that each charge leads back to its incident, and that a train is only
blamed for a track that it used first. It's only tested that every hold is found, and that each
second goes to the right one of the causes that could have it. `stet prove` checks the proofs, and
`stet test --scripts` runs the tests.

### Proved of the saved data

These hold for every route, taking the store's own code on trust.
- Only planners change the timetable, only trackside systems the reports, and only controllers the
  incidents and the rulings. Which role a token has is only tested.
- No change alters a saved report, or removes one without withdrawing it. Recording a batch saves
  each report with its time, or fails. The route's reply, and outlasting a crash, are only tested.
- A ruling is saved in its controller's name, and its incident exists. Saving or withdrawing one
  leaves the others alone, and the compiler lets only the ruling routes do either. An incident isn't
  withdrawn while an index shows a ruling that names it. That index is only tested, and so is the
  key that keeps one event's ruling apart from another's.

### Proved of the findings

These hold for every day whose tracing finishes.
- **Losses.** A day has each train's planned events, beside their own reports. A loss is just the
  growth in a train's lateness since its last report. A train's losses, less the time that it made
  up, equal its lateness, so the delay that it carries is never a new loss. Listing one train's
  events from its calls is only tested.
- **Sums.** Whatever the allowance and the rulings, each loss's shares add up to it exactly. The
  summary shows each incident with the seconds of its own shares, from the costliest, and those and
  the unexplained add up to all the losses. Its minutes, its counts of trains, and the split into
  direct, ruled and knock-on seconds are only tested.
- **Incidents.** Apart from ruled seconds, a loss goes directly to an incident only if that matches
  one of the train's events since its last report, where it neither was over nor came after, as
  above. Such an incident gets no more seconds than it was in force while the train stood overdue.
  If the train was moving, or reports are missing, that's counted from its last report. Unless a
  ruling takes `all`, that many seconds, or else the whole loss, go to causes at the incident's step
  in "How time is assigned" or an earlier one. Which of those causes gets each second is only
  tested, and so is the rule that overlapping incidents explain each second just once.
- **Moving off.** Applying the allowance to a loss takes only seconds that had no cause, and gives
  each wait all that it may take. An allowance of 0 changes nothing. A share that's `moving_off` is
  no longer than the timetable allows, comes straight after a wait, and has the incident, hold and
  parent of one of that wait's shares. That this is the share of its last second, that the tracing
  applies the whole allowance to every loss, and how those seconds count in the rankings and the
  origins, are only tested.
- **Rulings.** A share is only `ruled` if its event has a ruling that isn't stale, and it then has
  that ruling's incident and blames no train. Such a ruling gets all the seconds that its `takes`
  names. Applying it leaves the loss's other causes as they were, and applying a stale one changes
  nothing. That other losses keep their holds is only tested, and so are the refusals and the list
  of rulings.
- **Knock-on delay.** Each share that's passed on has the incident of something that the late train
  had already lost. So every charge leads back to time that was lost while its incident was in
  force, or that a ruling gave it. How a hold is divided among that train's incidents, and the order
  of the seconds, are only tested.
- **How much a late train passes on.** Apart from moving off, no single `late_train` share is longer
  than that train was late. The limits on several shares together, in "What a late train passes on",
  are only tested. A missed turn has no such limit.
- **Which seconds it passes on.** The seconds that are picked for a wait are as many as it lasted,
  all different, and all part of the late train's lateness. None is among those that were to be left
  out. Working out which the held train still carries is only tested, and so is that the newest of
  the rest are picked, and that the shares get those seconds' causes.
- **Blame.** A loss or a tree only names another train if that train's event was reported no later.
  That every hold is found, how long it lasts and which reason it's given are only tested.
  - For a connection, the timetable links those two events.
  - For a turnaround, it links the two trains, and the events are the last report of one and the
    first of the other.
  - On shared track, both passed the same end. The blamed train, or its vehicle, was on the track in
    an earlier second than the held one came onto it, and isn't the held one's own incoming vehicle.
    Reports don't name tracks, so a train is taken to have used those in its timetable. That a
    vehicle keeps its platform while it turns round is only tested.
- **Trees.** A tree has each of its incident's shares once. A node hangs from a node of the train
  that it blames, or of its own train if it missed its turn. `branch_seconds`, a node's
  `moving_off` and the order of the nodes are only tested.
- **Rankings.** `brought_seconds` is never 0, and places are in order of the measure that was asked
  for. The figures themselves, and how ties are broken, are only tested.

Under "Moving off" and "Rulings", a wait keeps its cause if it's still the same wait for the same
train. It may not keep its incident. An allowance or a ruling changes what a train's lateness is
made of, so it can move the whole of a later missed turn to another incident, even in the same loss.

### Checked at run time

- Every change checks that all reports fit the timetable, so a train's don't go back in time. The
  proofs of the findings rely on that, and each tracing checks it again.
- Every tracing checks that no wait leads back to itself. The proofs of knock-on delay and trees
  rely on that. Where a ring is broken, and that other waits still count, are only tested.
- Every wait checks that the late train has enough seconds left to pass on.
- Every request for the origins checks that they add up to the summary's unexplained seconds.
  Which origin each second has is only tested.
- A timetable or an incident is validated by the route that saves it. A tracing that met a link to
  nothing, an unlisted track or an incident that names nothing would get 500. It isn't proved that a
  tracing always finishes.

### Only tested

- Every field of the losses, the summary, the trees and the rankings, and the origins' figures and
  order, are compared with a slow model that looks at each second, on random railways with and
  without rulings and an allowance. The model follows this page, so it shares any mistake here. It
  has no limit of 100 trains, which is tested by examples.
- One incident is charged with all that it costs up to forty trains that queue for a platform,
  whatever order they're let go in, or that wait in turn for connections, vehicles and single lines.
  Gaps may be 0, and reports at turnarounds missing. Those tests don't follow this page's rules.
- However tight the timetable, an incident that delays a pair of trains gets just the seconds that
  wouldn't be lost without it. If each second of the first train's delay has an incident of its own,
  each gets just what it added. In a convoy, no train carries one such second twice.
- A fault that keeps a vehicle at a platform gets the wait that it causes, however late the vehicle
  came in. So does one that costs a train its turn there, whatever the platform's gap.
- With no missed turn, a ruling on an origin changes no other incident's total.
- The order of the reports makes no difference, and the server keeps what a plain list would through
  random reports, rulings, withdrawals, new timetables and power failures.
- Tests of the whole server cover reading a day from the store, filters and pages, the JSON,
  sign-in, and what happens in races, crashes and disk faults.
- The scripts in test/ run days of the largest size through the built server. The largest that's
  allowed, with 10,000 rulings, is traced, and its origins are ranked, in about a second. So is a
  day where 190,000 losses end in moving off, and a queue of 5,000 trains down which two causes take
  turns, or in which each catches up with the one ahead at every event. A day with 171,000 origins
  behind one vehicle, which misses 4,500 turns, takes 13 to 35 seconds, by the machine.
