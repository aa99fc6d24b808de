# Notes

## Open questions about the spec
- **Which numbers are fractions?** The spec doesn't say. Here work, ticks and levels are whole
  numbers in units that the user picks, and ideal speeds and the moments at which the worker changes
  job or level are exact fractions. Fractional leftovers would gain digits at every replanning, and
  a queue that stayed busy would get slower without end.
- **May the reported peak rise when no job arrives?** It can, since a profile describes the work
  that's really left, and the worker doesn't keep exactly to the ideal pace. With one level of 1,
  jobs of 1 unit for ticks 0 to 3000, 1 to 1001 and 1000 to 3000 have a peak of 1/1000. The second
  waits for its last tick, so at tick 1000 the peak is 1. No job is late, and no more energy is
  used. The other choice is to report the paces from the last replanning, which wouldn't then add
  up to the work that's left.
- **Should the queue keep speed in reserve?** It plans only for the jobs that it knows, as the spec
  says. So it may refuse a late arrival that would have fitted if it had hurried earlier.
- **May the worker stop?** Here it always may, and changing job or level takes no time.
- **Should an overload list refused jobs apart from accepted ones?** Here they're in one list, under
  ids that later jobs will get. Until then, `remaining` is none for just the refused ones.

## Rules that must always hold
1. A job that was accepted gets exactly its work, between its release and its deadline, however
   often the plan changes.
2. The worker does one job at a time, and only at a speed that I permitted.
3. Before rounding to levels, no schedule for the known jobs has a lower peak speed.
4. Jobs are refused for their demand only if no schedule could fit them under the top speed, and
   I'm told the interval that's responsible.
5. A refusal changes nothing.

## Other rules
- Ids count up from 0, and a refused job doesn't use one.
- The clock is never negative. A release that's in the past counts as now.
- The job with the earliest deadline runs first, and on a tie, the one that was submitted first.
- Between one release or deadline and the next, the faster of two levels comes first. Below the
  lowest level, the worker runs at that level and then stops.
- A profile describes the work that's really left. Blending levels and doing whole units put the
  worker ahead of or behind the ideal pace, so the peak can fall or rise with no arrivals. It's at
  most the peak at the last arrival, rounded up to a whole number.
- Of several overloaded intervals, a refusal names the one with the greatest demand per tick. On a
  tie it's the earliest, at its full length, and the same goes for a profile's busiest interval.
- An overload's `jobs` lists the refused jobs under the ids that they would have had.
