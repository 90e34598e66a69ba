# Notes

## Open questions
- **May one loss take the same second twice, if one of its two waits is out of turn?** It does here.
  Say 1A goes out of turn on a line and loses its only minute there, but is due first at the
  platform that follows. 2A waits for both before it arrives, and each wait passes on that minute.
  What 2A "carries" is what it had lost before that arrival. Leaving the minute out would shorten
  the second wait, and every wait has to keep its length.

## Rules that must always hold
1. Every second of newly lost time is assigned exactly once, to an incident or to unexplained. A
   ruling never changes how much was lost, and the origins add up to all that's unexplained.
2. Delay that a train carries from one station to the next isn't counted again.
3. A train is blamed for holding another only if it actually used the shared track first.
4. An incident is charged only with time lost while it was in force, with seconds that a ruling gave
   it, or with delay that can be followed back to those, train by train.
5. A report that was acknowledged is kept until someone withdraws it, and the answers don't depend
   on the order in which reports came.
6. Only planners change the timetable, only trackside systems the reports, and only controllers the
   incidents and the rulings.
7. No wait leads back to itself.
8. A ruling that was acknowledged is kept until a controller replaces or withdraws it, and never
   names a missing incident.
9. A stale ruling changes no finding.
10. The allowance for moving off never changes how much time was lost, and never takes a second that
    had a cause.
11. An allowance of 0 changes no finding.
12. On a day with no missed turn, adding a ruling with the default `takes` changes no other
    incident's total.
13. Delay that a train still carries from waiting behind another isn't passed to it again by that
    train. That's both how many seconds and which: a vehicle, a connection or a train that was due
    first never passes a second of its delay to a train that still carries that second from it.

## Other rules
- Each service day is traced alone, so trains of different days don't hold each other.
- Fractions of a second are dropped. Minutes are rounded to a tenth and multipliers down to a
  hundredth, so only seconds add up exactly.
- A day's planned and reported times lie between 24 hours before its midnight in UTC and 72 after.
- A train's reported times can't go backward along its calls, and a second time for the same event
  is refused until the first is withdrawn. A report that fits is believed, even if it was meant for
  another day or visit.
- A query's unknown parameter is ignored, though a body's unknown field gets 400.
- A new timetable is refused if the day's reports don't fit it. Otherwise the day is traced against
  the new times, even for a train that has run, whose delay may then go from the findings. An
  incident whose train or place it drops is kept, and explains nothing. It can still be amended, as
  to end it.
- A day needs its timetable before its reports or incidents, and an incident has to match a call
  when it's posted, or moved to another train or place.
- Time lost across missing reports shows at the next report. An incident that the train met anywhere
  on that stretch can explain it, but only holds at that report's own event are seen, and the wait
  for a vehicle. A cancellation isn't a loss.
- A vehicle doesn't hold a train whose first departure is reported before the vehicle's guessed
  arrival. So if it makes up more time than the gap on its unreported run, the wait is unexplained.
  A report further on doesn't rule the vehicle out.
- A connection that's waited for and then given up holds nobody, so that wait is unexplained.
- Of two trains that came onto a track in the same second, neither holds the other. Nor is a train
  held on a track if its own entry wasn't reported, or by an arrival that it didn't wait for. Its
  own incoming vehicle only holds it for the turnaround's gap, and never as the train ahead.
- A vehicle stands at its platform while it turns round if both runs name that platform. If another
  train leaves it in a second between those two events, the vehicle is taken to have been in a
  siding, and can be held by that train.
- Where vehicles are joined at a platform, the time that was lost there goes by the first to arrive.
  If its turnaround is listed twice, the longer gap counts.
- A train that sets out from a platform in the second that another comes onto it was there first if
  its vehicle was, unless the other's vehicle is joined to it.
- Of the trains that passed an overdue train at one end of a track, the last 100 are looked at,
  among the last 200 arrivals and departures there before its own second, and 200 in that second.
  Holds by earlier ones aren't seen.
- A late train that was due first outranks an incident at the place, even if it was far away for
  most of the wait.
- A train that makes up time sheds its oldest delay, so its lateness is its newest.
- The lateness that a train brings to a place counts in full, even what it lost after the wait
  there.
- On a tie, a turnaround comes before a connection, then a platform, then a line. Of incidents, the
  one that started first comes first. The same order picks which of one train's waits ended last. No
  wait ends later than the held train's report.
- If a missed turn is tied between origins, "the oldest" is the one that comes first in the train's
  own lateness, even if another's loss was reported first.
- A wait whose end is guessed from missing reports has its allowance for moving off too. A train
  that stood for an incident has none.
- A fault during a long stop gets nothing if its train leaves no later than it arrived.
- If two trains leave a track in the same second, the one whose name sorts last is blamed first.
- A train has missed its turn if it was due on the track even a second before the other took it,
  however early that one ran.
- At a platform with no gap, a late train's wait is `no_room` if the other came in early, as it is
  at any other gap.
- If a train passes on several losses from one incident, the tree hangs them from the oldest.
- A ruling has to have `incident`, even if it's null. A `lost_seconds` of 0 or less gets 409, and so
  does a day's 10,001st ruling, counting stale ones. If both 422 and 409 apply, it gets 422. A day
  with no timetable gets 404.
- A ruling whose event has left the timetable is listed after its train's others.
- Ruled seconds that follow one another in a loss are one share.
- A wait that was dropped from a ring stays dropped, even if a ruling takes another wait in it.
- Findings are worked out afresh for each request, so pages of losses can shift as reports come in.
- A day can have 5,000 trains, 100,000 calls, 20,000 tracks, 20,000 connections and turnarounds, and
  1,000 incidents. A train can have 200 calls, a batch 1,000 reports, a name 64 bytes, a title 500,
  and a gap 24 hours.
- A day whose tracing needs over 1 GiB gets 507, as does any ranking that has it. That's so if
  thousands of trains each take on delay whose cause changes tens of thousands of times, or that
  has a thousand incidents in it and comes in many waits.
- A request may compute for 60 s. A month of the largest days takes 30 s to nearly all of that, by
  the machine, and several at once may get 503.
- Ranking the origins may pass those 60 s if thousands of trains each miss many turns while they're
  late by 100,000 different origins.
- No name or token may be in two roles' lists.
