# Notes

README.md explains the words that are used here, and gives the rules that aren't.

## Rules that must always hold
1. Every second of newly lost time is assigned exactly once, to an incident or to unexplained, and
   the origins add up to all that's unexplained.
2. Delay that a train carries from one station to the next isn't counted again. Nor does a vehicle,
   a connection or a train that was due first pass a second of its delay to a train that still
   carries that second from it. That limits both how many seconds are passed on, and which. A train
   carries only what it lost before the loss in hand.
3. A train is blamed for holding another only if it actually used the shared track first.
4. An incident is charged only with time lost while it was in force, with seconds that a ruling gave
   it, or with delay that can be followed back to those, train by train.
5. No wait leads back to itself.
6. The allowance for moving off never changes how much time was lost, and never takes a second that
   had a cause. An allowance of 0 changes no finding.
7. A ruling never changes how much time was lost, and a stale one changes no finding. On a day with
   no missed turn, adding one with the default `takes` changes no other incident's total.
8. A report that was acknowledged is kept until someone withdraws it, and the answers don't depend
   on the order in which reports came.
9. A ruling that was acknowledged is kept until a controller replaces or withdraws it, and never
   names a missing incident.
10. Only planners change the timetable, only trackside systems the reports, and only controllers the
    incidents and the rulings.

## Other rules

### Requests
- No name or token may be in two roles' lists.
- A query's unknown parameter is ignored, though a body's unknown field gets 400.
- Fractions of a second are dropped. Minutes are rounded to a tenth and multipliers down to a
  hundredth, so only seconds add up exactly.
- Findings are worked out afresh for each request, so pages of losses can shift as reports come in.

### Timetables, reports and incidents
- Each service day is traced alone, so trains of different days don't hold each other.
- A day needs its timetable before its reports, incidents or rulings. An incident has to match a
  call when it's posted, or moved to another train or place.
- A train's reported times can't go backward along its calls, and a second time for the same event
  is refused until the first is withdrawn. A report that fits is believed, even if it was meant for
  another day or visit.
- A new timetable is refused if the day's reports don't fit it. Otherwise the day is traced against
  the new times, even for a train that has run, whose delay may then go from the findings. An
  incident whose train or place it drops is kept, and explains nothing. It can still be amended, as
  to end it.

### Lateness
- A train that makes up time sheds its oldest delay, so its lateness is its newest.
- A fault during a long stop gets nothing if its train leaves no later than it arrived.
- If a train passes on several losses from one incident, the tree hangs them from the oldest.
- In a ranking, the lateness that a train brings to a place counts in full, even what it lost after
  the wait there.

### Who holds whom
- No wait ends later than the held train's report, and a train isn't held by an arrival that it
  didn't wait for. So a connection that's waited for and then given up leaves that wait unexplained.
- A train's own incoming vehicle only holds it for the turnaround's gap, and never as the train
  ahead.
- A late train that was due first outranks an incident at the place, even if it was far away for
  most of the wait.
- A train has missed its turn if it was due on the track even a second before the other took it,
  however early that one ran.

### Vehicles at platforms
- A vehicle stands at its platform while it turns round if both runs name that platform. If another
  train leaves it in a second between those two events, the vehicle is taken to have been in a
  siding, and can be held by that train.
- Where vehicles are joined at a platform, the time that was lost there goes by the first to arrive.
  If its turnaround is listed twice, the longer gap counts.
- A train that sets out from a platform in the second that another comes onto it was there first if
  its vehicle was, unless the other's vehicle is joined to it.

### Missing reports
- Time lost across missing reports shows at the next report. Only the holds at that report's own
  event are seen, and the wait for a vehicle. A cancellation isn't a loss.
- A train isn't held on a track if its own entry wasn't reported.
- A vehicle doesn't hold a train whose first departure is reported before the vehicle's guessed
  arrival. So if it makes up more time than the gap on its unreported run, the wait is unexplained.
  A report further on doesn't rule the vehicle out.
- A wait whose end is guessed has its allowance for moving off too.

### Ties
- Among waits that end together, even behind one train, a turnaround comes first, then a connection,
  a platform and a line. Of two trains that leave a track in the same second, the one whose name
  sorts last comes first. Among incidents, it's the one that started first. Among a missed turn's
  origins, "the oldest" is the first in the train's own lateness, even if another's loss was
  reported first.

### Rulings
- A ruling has to have `incident`, even if it's null. If both 422 and 409 apply, it gets 422, and on
  a day with no timetable it gets 404.
- A ruling whose event has left the timetable is listed after its train's others.
- Ruled seconds that follow one another in a loss are one share.
- A wait that was dropped from a ring stays dropped, even if a ruling takes another wait in it.

### Limits
- A day can have 5,000 trains, 100,000 calls, 20,000 tracks, 20,000 connections and turnarounds, and
  1,000 incidents. Its 10,001st ruling, counting stale ones, gets 409. A train can have 200 calls, a
  batch 1,000 reports, a name 64 bytes, a title 500, and a gap 24 hours.
- A day's planned and reported times lie between 24 hours before its midnight in UTC and 72 after.
- Of the trains that passed an overdue train at one end of a track, the last 100 are looked at,
  among the last 200 arrivals and departures there before its own second, and 200 in that second.
  Holds by earlier ones aren't seen.
- A day whose tracing needs over 1 GiB gets 507, as does any ranking that has it. That's so if
  thousands of trains each take on delay whose cause changes tens of thousands of times, or that
  has a thousand incidents in it and comes in many waits.
- A request may compute for 60 s. A month of the largest days takes 20 s to nearly all of that, by
  the machine, and several at once may get 503.
- Ranking the origins may pass those 60 s if thousands of trains each miss many turns while they're
  late by 100,000 different origins.
