# slowly

A deadline queue for Stet that also chooses the worker's speed. Running a processor, pump or uplink
twice as fast often costs far more than twice as much, so the queue finishes every job on time at
the gentlest pace. It finds the interval with the greatest demand per tick, fixes its speed, plans
the rest around it, and blends between the speeds that you permit. It replans when a job arrives.

Add it with `stet add DIR local/slowly`, where DIR is this folder.

```stet
import local/slowly { Job, Levels, Queue }

fn main() {
  var queue = Queue(Levels([1, 2, 4]))  // The permitted speeds, in work per tick.
  _ = queue.submit(Job { work: 12, release: 0, deadline: 10 })
  work_until(4, edit queue)

  _ = queue.submit(Job { work: 7, release: 4, deadline: 6 })
  Console.print("peak: {queue.profile().peak()}")
  _ = queue.submit(Job { work: 2, release: 5, deadline: 6 }) catch refusal {
    Console.print("refused: {refusal}")
  }

  work_until(10, edit queue)
}

fn work_until(tick: Int, edit queue: Queue) {
  for run in queue.advance_to(tick) {
    Console.print("job {run.job} at speed {run.speed}, from {run.start} to {run.end}")
  }
}
```

```text
job 0 at speed 2, from 0 to 2
job 0 at speed 1, from 2 to 4
peak: 7/2
refused: ticks 4 to 6 need a speed of 9/2, and the top speed is 4
job 1 at speed 4, from 4 to 11/2
job 1 at speed 2, from 11/2 to 6
job 0 at speed 2, from 6 to 8
job 0 at speed 1, from 8 to 10
```

demo/main.stet follows a pump through a day. Build it with `stet build demo/main.stet -o tmp/demo`.

## Calls

| Call | What it does |
|-|-|
| `Queue(Levels(speeds), now)` | Makes an empty queue. `now` is 0 if you leave it out. |
| `submit(job)` | Adds a job, replans and returns its id, or fails with a `Refusal`. |
| `submit_all(jobs)` | Adds all of the jobs or none, and replans once. |
| `advance_to(tick)` | Releases the `Run`s from `now` until `tick`, and counts them as done. Going back in time panics. |
| `upcoming()` | Shows all the planned runs, without releasing them. |
| `profile()` | Gives the ideal `paces` before rounding to levels, their `peak()`, and the `busiest` interval. |
| `remaining(id)` | Gives the work that a job has left, which is 0 once it's done. |

You choose the units. Work, ticks and levels are whole numbers, so for a level of 1.5, count work in
halves. Ideal speeds, and a run's `start`, `end`, `ticks()` and `work()`, are exact `Fraction`s, with
`add`, `sub`, `mul`, `compare` and `to_float`. The queue reads no clock and runs nothing. Advance it
only as far as the worker is ready to commit, since what it has released isn't replanned.

A `Refusal` is one of:
- `:overload`, with the `top_speed` and the `interval` responsible (`start`, `end`, `work`, `jobs`).
- `:no_work` or `:no_time`, with a job that has no work, or whose window is empty or has passed.
- `:too_much_work`, if all the unfinished work together wouldn't fit in an Int.

Every submission replans all unfinished jobs, so use `submit_all` for a batch. In bench/main.stet,
100,000 jobs are planned in about 0.2 s, and an arrival in a busy stream takes about 30 µs.

## What's proved

These hold for every call that returns.
- An accepted job is planned exactly its work, inside its own window, and no two jobs are planned
  the same part of the worker's capacity. Replanning neither loses nor repeats work.
- No job has work left when the clock reaches its deadline.
- Every released run starts and ends in its job's window, and is at one of the queue's levels.
- Each piece of the plan becomes runs whose speed times duration is exactly its work.
- A refusal changes nothing. An overload's interval lists just the jobs that lie in it, and their
  work is more than the top speed can do there.
- No schedule at all can stay below the demand per tick of an interval that's reported as the
  busiest or as an overload. So no peak could be lower, and no overload could have been avoided.

**Checked on every planning,** with a panic if it fails: no ideal speed is above the reported peak,
and the speeds that were found, once rounded, leave no job short.

**Only tested,** mostly against a slow model and a caller's ledger:
- Those checks never fail, and only a clock that is negative or goes back makes the queue panic.
- The ideal speeds are those that trying every interval gives, and a fresh plan uses the least
  energy that the levels allow, taking power as the cube of speed.
- The released runs, after neighbors are joined, never overlap, and add up to each job's work.
- Advancing in steps does what `upcoming` showed. Ids, `remaining` and `Fraction`'s arithmetic.
