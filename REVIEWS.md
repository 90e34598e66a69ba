# Reviews

The owner has answered both of these reviews. The first one's bug 1 and gap 3, and the second one's
three bugs, are mended. The rest is settled as it's built.

## 2027-01-09, at 2e65029

All of this was tried on the built server:
- 18,000 simulated railways with one door fault and a timetable that can be kept. They had single
  lines, platforms, connections and turnarounds, and every lost second went to the door.
- 24,000 random days full of ties, missing reports, allowances and rulings. None got a 500, and the
  summary, losses, trees, origins and rankings always added up to each other.
- Strangers and wrong roles, odd names, numbers and dates, retries, a ruling that races its
  incident's withdrawal, a kill while reports arrive, and data files cut short. Nothing was lost.
- Days of the largest size with 1,000 incidents. The slowest request took 6 s.

Below, each "door" is an incident that names the train, and times are on the day of the timetable.

### Bugs

**1. Where the timetable is too tight, a late train's delay is charged to its incident several
times.** The door is charged with time that would have been lost without it, and the tight timetable
goes from the origins.

*At one station after another.* Three lines join Ash, Birch, Cedar and Dale, each with a gap of 120.
Both trains arrive at and depart from Birch and Cedar in the same second. The door is on 1A from
08:00 to 08:01.

| | Ash | Birch | Cedar | Dale |
|-|-|-|-|-|
| 1A planned | 08:00 | 08:10 | 08:20 | 08:30 |
| 1A reported | 08:01 | 08:11 | 08:21 | 08:31 |
| 2A planned | 08:02 | 08:11 | 08:20 | 08:29 |
| 2A reported | 08:03 | 08:13 | 08:23 | 08:33 |

- Right: the door has 120 seconds, 60 for each train, and 180 are unexplained. 1A was never more
  than 60 late, and README.md's step 2 says that a late train "covers no more seconds than that
  train was late". SPEC.md says that carried delay isn't counted again. With every report a minute
  earlier, so that 1A is on time, the program itself finds 180 seconds of `no_room`.
- Seen: the door has 300, and nothing is unexplained. 2A has four shares of 60, each `late_train`
  behind 1A, and all three lines are ranked as places where delay multiplied.

*Within one loss.* 1A is planned from Ash at 08:00 to Birch at 08:10, and 2B back from Birch at
08:11, on one line with a gap of 120. 2B has a connection from 1A at Birch, with a gap of 180. The
door is the same. 1A leaves at 08:01 and arrives at 08:11, and 2B leaves at 08:14.

- Right: 60 of 2B's 180 seconds go to the door, and 120 are `no_room`, by the same rule. With every
  report a minute earlier, 2B loses those 120.
- Seen: 2B has 60 of `no_room`, 60 behind 1A on the line and 60 more for its connection with 1A, so
  a train that was 60 late passes on 120. The door has 180, where it should have 120.

**2. A tie in a ring is broken by the trains' names, and not by how they're listed.** This is minor.
The timetable lists 3B and then 1A. 3B is planned from Dale at 07:55, at Birch from 08:05 to 08:10,
and then to Cedar. 1A is planned from Ash at 08:00 to Birch at 08:10. Both use one platform at
Birch, and 3B has a connection from 1A. Both gaps are 0. The door is on 1A from 08:00 to 08:05. 1A
leaves at 08:05 and arrives at 08:20, and 3B arrives at 08:05 and leaves at 08:20.

- Right: README.md drops a wait for an event planned "for the same time by a train that's listed
  later". That's 3B's wait for 1A, so the door has 300.
- Seen: 1A's wait is dropped, and the door has 600, whichever train is listed first. If 1A is
  renamed 9A, it has 300. `GET DAY/timetable` does list the trains by name, but neither README.md
  nor NOTES.md says that the planner's order is lost.

### For the owner to decide

Each of these follows a rule or a limit in README.md or NOTES.md, but could hurt a user.

1. **The allowance can move far more than itself from one incident to another.** 2A waits 100
   seconds behind a door and moves off in 20, loses 110 to its own brakes, and then loses 670 by
   missing its turn. With no allowance the brakes have 780 and the door 200. With 20, the brakes
   have 110 and the door 890. The ticket says that the allowance "never takes a second that had a
   cause". Those 670 are still a missed turn, but their main cause has changed.
2. **A far-off late train hides a closed line.** A line is shut from 08:00 to 08:35. 1A, due onto it
   at 08:00, has a door fault elsewhere and only gets there at 08:34. 2A, due out at 08:05, follows
   it at 08:37. The door gets all 1,920 of 2A's seconds, and the closure gets 0.
3. **Across missing reports, an incident is charged though it began after the train had gone.** 1A
   is planned at Birch at 08:10. It's only reported leaving Ash on time at 08:00 and reaching Cedar
   five minutes late at 09:05. A fire at Birch from 08:50 to 09:00 gets all 300 seconds.
4. **One second decides a station's incident.** 1A leaves on time at 08:00, is due at Birch at 08:10
   and arrives at 08:20. An alarm there from 07:30 gets 0 if it ends at 08:10:00, and 600 if it ends
   at 08:10:01.
5. **A guessed vehicle is blamed when the reports rule it out.** 2A leaves Ash 30 minutes late at
   08:35, so it's guessed to reach Birch at 08:45. Its next run, 3B, is first reported leaving
   Cedar, the stop after Birch, at 08:36. Its 300 seconds go to 2A's door. README.md warns of
   swapped vehicles, but NOTES.md says that a vehicle doesn't hold a train that's "reported leaving
   before the vehicle's guessed arrival". That's only so for its first departure.
6. **Some real waits stay unexplained,** so their incident's total is too low:
   - 2A is kept at Ash for 30 minutes while 1A, which left on time, is broken down on the line
     ahead, and the incident names only 1A.
   - In README.md's example, 2A's departure from Ash isn't reported. Its 420 seconds at Birch are
     unexplained, though it arrives just the gap behind 1A.
   - A late train from one service day holds the first train of the next.
   - A door is freed at 08:10 and its train leaves at 08:10:15. That's NOTES.md's open question.
7. **A planner can erase a delay after it happened.** Retiming 1A to when it really left takes its
   door from 600 seconds to 0, with no warning, and the old timetable isn't kept.
8. **One day over the memory limit stops every ranking that has it,** with 507. It took a contrived
   day of the largest size, where 150 incidents were passed on at every station. With 40 it
   took 2 s.

## 2027-01-09, a second review, at 89ad1e1

The code is as the review above found it, so its two bugs still stand. This one looked at trains
with several causes, and at what that review left out. All of it was tried on the built server:
- 30,000 simulated railways with several faults each. Each was run again with its trains renamed.
  The 23,000 with no missed turn then had each origin ruled to an incident of its own. In 690 of
  those, that changed another incident's total, which is bug 1.
- Vehicles that turn at a platform out of turn, long stops, loops, and reports for the wrong day.
- Data saved by two older builds (95fa480 and 069e7a1), which were then killed. It all came back.
- 24 rankings of a month at once while reports arrived, and summaries while two planners kept
  replacing the timetable. No answer mixed two timetables, and no report waited over 0.03 s.
- The largest days with reports rounded to the minute, with a backlog stamped at one time, with
  1,000 incidents left open, and with 20,000 connections at one station. None took a second.
- Misspelled and repeated fields, reused idempotency keys, very long ids, and years 1 and 9999.

### Bugs

**1. The second train in a queue passes on the wrong cause, if the first had one cause both before
and after another.** That's common, as all that's unexplained is one cause. A door that's logged a
minute late is enough.

Three trains take one line from Ash, with a gap of 120, and are each due at Birch ten minutes later.
Only these departures are reported. The door is on 1A from 08:01 to 08:08.

| | 1A | 2A | 3A |
|-|-|-|-|
| Planned | 08:00 | 08:02 | 08:12 |
| Reported | 08:15 | 08:17 | 08:19 |

- Right: the door has 840 seconds, and 1,380 are unexplained. 1A loses 60 with no cause, 420 to the
  door, and then 420 with no cause, and 2A takes on all 900. 3A waits 420, and by README.md's step 2
  and NOTES.md those go to the newest of that lateness, which is unexplained. If a second incident
  is on 1A from 08:08 to 08:15, the program itself gives 3A's 420 to that, and the door has 840.
- Seen: 2A's shares are 480 unexplained and then 420 for the door, and 3A's 420 go to the door. It
  has 1,260. If it's amended to start at 08:00, a minute *longer*, its total falls to 960.
- With forty trains, the rest planned and reported at two-minute steps behind 3A, the door has
  16,800 seconds where it should have 840. Started at 08:00, it again has 960.
- So posting an incident, or ruling on an origin, can change the total of an incident that it has
  nothing to do with, on a day with no missed turn and no `all`.

**2. A fault that blocks a platform isn't charged with the wait that it causes, if the train's
vehicle came in late and out of turn.** The waiting train's own incident pays. Platform P at Birch
has a gap of 60. 2A's vehicle becomes 3B there, with a gap of 300, and all three trains name P.

| | Planned | Reported |
|-|-|-|
| 1A leaves Ash | 07:50 | 08:15 |
| 2A leaves Dale | 08:00 | 08:10 |
| 2A arrives at P | 08:10 | 08:20 |
| 3B leaves P, for Dale | 08:30 | 08:40 |
| 1A arrives at P, to leave for Cedar at 08:01 | 08:00 | 08:41 |

Brakes are on 1A from 07:50 to 08:15, and a door is on 3B from 08:30 to 08:40.

- Right: the door has 1,200 and the brakes 1,860. 2A was in soon enough for 3B to leave on time, so
  3B lost 600 to its door on P, as the program shows. 1A waited 960 for P, and README.md's step 4
  says that "time that the other then lost on that track counts under 2". So 600 of those are the
  door's. If 2A runs on time, the program gives just those totals.
- Seen: all 960 are 1A's `missed_turn`. The door has 600, and the brakes have 2,460.

**3. With a gap of 0, a missed turn can be taken for a timetable that's too tight.** This is minor.
Platform P at Birch has a gap of 0. 2A is planned to set out from P at 08:06, and 1A to stand there
from 08:06 to 08:16. A door is on 2A from 08:00 to 08:07. 1A runs on time, and 2A leaves at 08:16.

- Right: the door has 600, of which 540 are a `missed_turn`. The timetable can be kept, 1A wasn't
  early, and 2A was due to be gone first. If 2A is planned at 08:05:59, the door has all 601.
- Seen: the door has 60, and 540 are unexplained, as `no_room`.

### For the owner to decide

These are apart from the eight above.

1. **A fault during a long stop gets nothing, and an earlier one pays for it.** 1A's brakes bring it
   to Birch 10 minutes late at 08:20, in good time to leave at 08:25. A door then holds it until
   08:34, and 2A waits 540 seconds behind it. 1A is no later than it was, so the door has 0 and the
   brakes 1,140. No ruling can be made on that departure, as it has no loss.
2. **A late train's one second can take all the blame for an early one.** 2B enters a single line 22
   minutes early, at 08:00, and 1A waits 1,320 seconds for it. If 1A was due out at 08:00, that's
   `no_room`. If it was due at 07:59:59 and a door kept it for that second, the door has 1,321, and
   the line's multiplier is 1,321.
3. **A connection that's waited for and then given up is unexplained.** 2A is kept 10 minutes for
   1A, and leaves 5 minutes before it arrives. 1A's door gets none of those 600 seconds.
4. **Of two trains that leave a track in the same second, the name decides which is blamed.** Two
   with different faults both come off a single line at 08:25, as reports rounded to the minute may
   have it. The 630 seconds of the train that waited go to whichever name sorts last.
5. **A report can be put on the wrong event with no warning,** and makes a loss that never happened:
   - Tomorrow's on-time departure of 1A, posted to today, is a loss of 86,400 seconds. Today's real
     report then gets 409.
   - On a loop, a report of the second visit that leaves out `visit` is taken for the first, if
     that has no report yet.
   - 1A leaves Ash on time at 08:21. A planner then adds an earlier trip from Ash at 08:00 to its
     run. The report moves to that call, and 1A has lost 1,260 seconds.
   - A wrong report that's been withdrawn comes back if the feed sends its batch again, without an
     idempotency key.
6. **A misspelled query is ignored, though a misspelled field gets 400.** `DELETE DAY/reports` with
   `Visit=2` withdraws the first visit's report. `/places` with `to=` for `through=` ranks one day.
