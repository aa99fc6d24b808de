# Notes

## Open questions about the spec
None.

## Rules that must always hold
1. A job that was accepted gets exactly its work, between its release and its deadline, however
   often the plan changes, and however I book and lift downtime. Its work is the amount that I
   submitted, or that of its last accepted correction.
2. The worker does one job at a time, and only at a speed that I permitted.
3. Before rounding to levels, no schedule for the known jobs in the working ticks has a lower peak
   speed. A working tick is one that no booking covers.
4. Jobs, bookings and corrections are refused for demand only if no schedule could fit the jobs
   under the top speed, and I'm told the interval that's responsible.
5. A refusal changes nothing.
6. No run overlaps downtime that's in force. A run may touch either end of it.
7. After an accepted correction, the job's remaining work is the new amount less the work in its
   released runs.
8. A correction changes no other job's remaining work or window, and no booking.
9. Correcting an unfinished job to just its released work, even if that's none, is always accepted,
   and finishes it.
10. A job's id is never accepted as a booking's, nor a booking's as a job's.
11. Advancing never panics, and the queue's clock never goes back.

## Other rules
### Numbers and ids
- Work, ticks and levels are whole numbers in units that I pick. Ideal speeds, and the moments at
  which the worker changes job or level, are exact fractions.
- Jobs and bookings each have ids that count up from 0, and a refused one doesn't use one.
- The clock is never negative. A job's release or a booking's start that's in the past counts as now.

### Downtime
- Bookings may touch or overlap. An accepted booking replans the unfinished work. A batch is all or
  none, with one replanning, and an empty one changes nothing.
- Lifting a booking frees what's left of it, except where another covers it, and replans. Lifting one
  that's over or already lifted succeeds, and doesn't even change the plan.
- The bookings that are listed are those that are neither over nor lifted, in order of id, each with
  the part that's still to come.

### Corrections
- A correction gives an unfinished job's new total, which includes its released runs. It replans the
  unfinished work. The job keeps its id, its window and its place in a tie, and no id is used.
- Giving the amount that the job already has succeeds, and doesn't even change the plan.
- A job that a correction has finished can't be corrected again.
- A correction is refused for the first of these that applies: an id that was never given; a
  finished job; a negative amount; an amount below the work in the job's released runs; more
  unfinished work in all than fits in an Int; an overload.
- A correction's overload counts the work that the job would have left, and lists it by its own id.

### Runs
- The job with the earliest deadline runs first, and on a tie, the one that was submitted first.
  Deadlines with only downtime between them aren't a tie.
- Between one release or deadline and the next, the faster of two levels comes first, and doesn't
  start afresh after downtime. Below the lowest level, the worker runs at that level and then stops.
- Downtime only pauses the worker. A run that it interrupts is given as two.
- The worker may always stop, and changing job or level takes no time.
- No speed is kept in reserve. The queue plans only for what it knows, so it may refuse a job, a
  booking or a correction that would have fitted if it had hurried earlier.

### Profiles and refusals
- An interval's demand per tick is its work divided by its working ticks. Paces leave out downtime.
- An interval that's named runs from the earliest release (or now, if that's later) to the latest
  deadline of the jobs that it lists, even where those fall in downtime.
- A profile describes the work that's really left. Blending levels and doing whole units put the
  worker ahead of or behind the ideal pace, so the peak can fall or rise as time passes. It's at
  most the peak at the last replanning, rounded up to a whole number.
- Of several overloaded intervals, a refusal names the one with the greatest demand per tick. On a
  tie it's the earliest, at its full length, and the same goes for a profile's busiest interval.
  Equally busy stretches with only downtime between them make one interval.
- An overload has one list of `jobs`, with the refused ones under the ids that they would have had.
- A job with no working tick in its window is refused as having no time.
- Bookings are refused for the first of these that applies: the first booking whose end isn't after
  both its start and now; the lowest id of an unfinished job that would have no working tick; an
  overload.
- Lifting an id that was never given is refused.

### Cost
- Each change may replan everything. A booking's length doesn't affect the cost, and a batch of
  10,000 bookings among 100,000 jobs takes seconds at most.
- A correction costs no more than submitting one job.
