# Notes

## Open questions about the spec
None.

## Rules that must always hold
1. A job that was accepted gets exactly its work, between its release and its deadline, however
   often the plan changes. Its released runs and its remaining work always add up to the amount that
   I submitted, or that of its last accepted correction.
2. The worker does one job at a time, only at a speed that I permitted, and never during downtime
   that's in force. A run may touch either end of a booking.
3. Before rounding to levels, no schedule for the known jobs in the working ticks has a lower peak
   speed.
4. Jobs, bookings and corrections are refused for demand only if no schedule could fit the jobs
   under the top speed, and I'm told the interval that's responsible.
5. A refusal changes nothing, and so uses no id.
6. A correction changes no other job's remaining work, no window and no booking.
7. Correcting an unfinished job to just its released work, even if that's none, is always accepted,
   and finishes it.
8. A job's id is never accepted as a booking's, nor a booking's as a job's.
9. Advancing never panics, and the queue's clock never goes back.

## Other rules
### Runs
- Of jobs with the same deadline, the one that was submitted first runs first. Deadlines with only
  downtime between them aren't a tie.
- Two levels are blended between one release or deadline and the next. Below the lowest level, the
  worker runs at that level and then stops.
- Changing job or level takes no time.
- No speed is kept in reserve. The queue plans only for what it knows, so it may refuse a job, a
  booking or a correction that would have fitted if it had hurried earlier.

### Intervals
- Of equally busy intervals, a refusal or a profile names the earliest, at its full length. Equally
  busy stretches with only downtime between them make one interval.
- A named interval's ends may fall in downtime.
- An overload has one list of `jobs`, with the refused ones under the ids that they would have had.
- A correction's overload counts the work that the job would have left, and lists it by its own id.

### Cost
- A batch of 10,000 bookings among 100,000 jobs takes seconds at most.
