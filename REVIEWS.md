# Reviews

## 2027-01-09, at 2e65029

All of this was tried on the built server:
- 18,000 simulated railways with one door fault and a timetable that can be kept. They had single
  lines, platforms, connections and turnarounds, and every lost second went to the door.
- 24,000 random days full of ties, missing reports, allowances and rulings. None got a 500, and the
  summary, losses, trees, origins and rankings always added up to each other.
- Strangers and wrong roles, odd names, numbers and dates, retries, a ruling that races its
  incident's withdrawal, a kill while reports arrive, and data files cut short. Nothing was lost.
- Days of the largest size with 1,000 incidents. The slowest request took 6 s.

Below, each "door" is an incident that names the train, and times are on the day of the timetable.

### Bugs

**1. Where the timetable is too tight, a late train's delay is charged to its incident several
times.** The door is charged with time that would have been lost without it, and the tight timetable
goes from the origins.

*At one station after another.* Three lines join Ash, Birch, Cedar and Dale, each with a gap of 120.
Both trains arrive at and depart from Birch and Cedar in the same second. The door is on 1A from
08:00 to 08:01.

| | Ash | Birch | Cedar | Dale |
|-|-|-|-|-|
| 1A planned | 08:00 | 08:10 | 08:20 | 08:30 |
| 1A reported | 08:01 | 08:11 | 08:21 | 08:31 |
| 2A planned | 08:02 | 08:11 | 08:20 | 08:29 |
| 2A reported | 08:03 | 08:13 | 08:23 | 08:33 |

- Right: the door has 120 seconds, 60 for each train, and 180 are unexplained. 1A was never more
  than 60 late, and README.md's step 2 says that a late train "covers no more seconds than that
  train was late". SPEC.md says that carried delay isn't counted again. With every report a minute
  earlier, so that 1A is on time, the program itself finds 180 seconds of `no_room`.
- Seen: the door has 300, and nothing is unexplained. 2A has four shares of 60, each `late_train`
  behind 1A, and all three lines are ranked as places where delay multiplied.

*Within one loss.* 1A is planned from Ash at 08:00 to Birch at 08:10, and 2B back from Birch at
08:11, on one line with a gap of 120. 2B has a connection from 1A at Birch, with a gap of 180. The
door is the same. 1A leaves at 08:01 and arrives at 08:11, and 2B leaves at 08:14.

- Right: 60 of 2B's 180 seconds go to the door, and 120 are `no_room`, by the same rule. With every
  report a minute earlier, 2B loses those 120.
- Seen: 2B has 60 of `no_room`, 60 behind 1A on the line and 60 more for its connection with 1A, so
  a train that was 60 late passes on 120. The door has 180, where it should have 120.

**2. A tie in a ring is broken by the trains' names, and not by how they're listed.** This is minor.
The timetable lists 3B and then 1A. 3B is planned from Dale at 07:55, at Birch from 08:05 to 08:10,
and then to Cedar. 1A is planned from Ash at 08:00 to Birch at 08:10. Both use one platform at
Birch, and 3B has a connection from 1A. Both gaps are 0. The door is on 1A from 08:00 to 08:05. 1A
leaves at 08:05 and arrives at 08:20, and 3B arrives at 08:05 and leaves at 08:20.

- Right: README.md drops a wait for an event planned "for the same time by a train that's listed
  later". That's 3B's wait for 1A, so the door has 300.
- Seen: 1A's wait is dropped, and the door has 600, whichever train is listed first. If 1A is
  renamed 9A, it has 300. `GET DAY/timetable` does list the trains by name, but neither README.md
  nor NOTES.md says that the planner's order is lost.

### For the owner to decide

Each of these follows a rule or a limit in README.md or NOTES.md, but could hurt a user.

1. **The allowance can move far more than itself from one incident to another.** 2A waits 100
   seconds behind a door and moves off in 20, loses 110 to its own brakes, and then loses 670 by
   missing its turn. With no allowance the brakes have 780 and the door 200. With 20, the brakes
   have 110 and the door 890. The ticket says that the allowance "never takes a second that had a
   cause". Those 670 are still a missed turn, but their main cause has changed.
2. **A far-off late train hides a closed line.** A line is shut from 08:00 to 08:35. 1A, due onto it
   at 08:00, has a door fault elsewhere and only gets there at 08:34. 2A, due out at 08:05, follows
   it at 08:37. The door gets all 1,920 of 2A's seconds, and the closure gets 0.
3. **Across missing reports, an incident is charged though it began after the train had gone.** 1A
   is planned at Birch at 08:10. It's only reported leaving Ash on time at 08:00 and reaching Cedar
   five minutes late at 09:05. A fire at Birch from 08:50 to 09:00 gets all 300 seconds.
4. **One second decides a station's incident.** 1A leaves on time at 08:00, is due at Birch at 08:10
   and arrives at 08:20. An alarm there from 07:30 gets 0 if it ends at 08:10:00, and 600 if it ends
   at 08:10:01.
5. **A guessed vehicle is blamed when the reports rule it out.** 2A leaves Ash 30 minutes late at
   08:35, so it's guessed to reach Birch at 08:45. Its next run, 3B, is first reported leaving
   Cedar, the stop after Birch, at 08:36. Its 300 seconds go to 2A's door. README.md warns of
   swapped vehicles, but NOTES.md says that a vehicle doesn't hold a train that's "reported leaving
   before the vehicle's guessed arrival". That's only so for its first departure.
6. **Some real waits stay unexplained,** so their incident's total is too low:
   - 2A is kept at Ash for 30 minutes while 1A, which left on time, is broken down on the line
     ahead, and the incident names only 1A.
   - In README.md's example, 2A's departure from Ash isn't reported. Its 420 seconds at Birch are
     unexplained, though it arrives just the gap behind 1A.
   - A late train from one service day holds the first train of the next.
   - A door is freed at 08:10 and its train leaves at 08:10:15. That's NOTES.md's open question.
7. **A planner can erase a delay after it happened.** Retiming 1A to when it really left takes its
   door from 600 seconds to 0, with no warning, and the old timetable isn't kept.
8. **One day over the memory limit stops every ranking that has it,** with 507. It took a contrived
   day of the largest size, where 150 incidents were passed on at every station. With 40 it
   took 2 s.
