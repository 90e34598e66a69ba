# Notes

## Open questions
SPEC.md is a brief, so these were decided here. The owner may want them otherwise.
- **Do trains of different service days hold each other?** Not here. Each day is traced alone, so
  what the last train of Monday does to the first of Tuesday is unexplained.
- **Who is charged when several causes cover the same second?** First an incident that names the
  train, then the late train that let it go last, then an incident at the place, and last a train
  that took its turn on the track.
- **Which delay does a train shed when it makes up time?** The oldest. So it passes on its newest.
- **What does "delay multiplies" measure?** The seconds that trains lost to each other at a place,
  set against the lateness that was brought there.

## Rules that must always hold
1. Every second of newly lost time is assigned exactly once, to an incident or to unexplained.
2. Delay that a train carries from one station to the next isn't counted again.
3. A train is blamed for holding another only if it actually used the shared track first.
4. An incident is charged only with time lost while it was in force, or with delay that can be
   followed back to that, train by train.
5. A report that was acknowledged is kept until someone withdraws it, and the answers don't depend
   on the order in which reports came.
6. Only planners change the timetable, only trackside systems the reports, and only controllers the
   incidents.
