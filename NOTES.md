# Notes

## Open questions about the spec
- **Which numbers are fractions?** The spec doesn't say. Here work, ticks and levels are whole
  numbers in units that the user picks, and ideal speeds and the moments at which the worker changes
  job or level are exact fractions. Fractional leftovers would gain digits at every replanning, and
  a queue that stayed busy would get slower without end.
- **Should the queue keep speed in reserve?** It plans only for the jobs that it knows, as the spec
  says. So it may refuse a late arrival that would have fitted if it had hurried earlier.
- **May the worker stop?** Here it always may, and changing job or level takes no time.

## Rules that must always hold
1. A job that was accepted gets exactly its work, between its release and its deadline, however
   often the plan changes.
2. The worker does one job at a time, and only at a speed that I permitted.
3. Before rounding to levels, no schedule for the known jobs has a lower peak speed.
4. Jobs are refused for their demand only if no schedule could fit them under the top speed, and
   I'm told the interval that's responsible.
5. A refusal changes nothing.
