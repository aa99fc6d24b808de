# slowly

A deadline queue for Stet that also chooses the worker's speed. Running a processor, pump or uplink
twice as fast often costs far more than twice as much, so the queue finishes every job on time at
the gentlest pace. It finds the interval with the greatest demand per tick, fixes its speed, plans
the rest around it, and blends between the speeds that you permit. It replans when a job arrives,
when you correct its amount of work, and when you book or lift downtime for the worker.

Add it with `stet add DIR local/slowly`, where DIR is this folder.

```stet
import local/slowly { Job, Levels, Queue }

fn main() {
  var queue = Queue(Levels([1, 2, 4]))  // The permitted speeds, in work per tick.
  _ = queue.submit(Job { work: 12, release: 0, deadline: 10 })
  work_until(4, edit queue)

  _ = queue.submit(Job { work: 7, release: 4, deadline: 6 })
  Console.print("peak: {queue.profile().peak()}")
  _ = queue.submit(Job { work: 2, release: 5, deadline: 6 }) catch refusal {
    Console.print("refused: {refusal}")
  }

  work_until(10, edit queue)
}

fn work_until(tick: Int, edit queue: Queue) {
  for run in queue.advance_to(tick) {
    Console.print("job {run.job} at speed {run.speed}, from {run.start} to {run.end}")
  }
}
```

```text
job 0 at speed 2, from 0 to 2
job 0 at speed 1, from 2 to 4
peak: 7/2
refused: ticks 4 to 6 need a speed of 9/2, and the top speed is 4
job 1 at speed 4, from 4 to 11/2
job 1 at speed 2, from 11/2 to 6
job 0 at speed 2, from 6 to 8
job 0 at speed 1, from 8 to 10
```

demo/main.stet follows a pump through a day. Build it with `stet build demo/main.stet -o tmp/demo`.

## Calls

| Call | What it does |
|-|-|
| `Queue(Levels(speeds), now)` | Makes an empty queue. `now` can't be negative, and is 0 if you leave it out. |
| `submit(job)` | Adds a job, replans and returns its id, or fails with a `Refusal`. |
| `submit_all(jobs)` | Adds all of the jobs or none, and replans once. An empty batch changes nothing. |
| `advance_to(tick)` | Releases the `Run`s from `now` until `tick`, and counts them as done. A tick in the past, even a negative one, counts as now, so it releases nothing and changes nothing. |
| `upcoming()` | Shows all the planned runs, without releasing them. |
| `profile()` | Gives the ideal `paces` before rounding to levels, their `peak()`, and the `busiest` interval. |
| `remaining(id)` | Gives the work that a job has left, which is 0 once it's done. |
| `correct(id, amount)` | Sets an unfinished job's total work and replans, or fails with a `CorrectionRefusal`. The amount that it already has changes nothing. |
| `book(downtime)` | Books a `Downtime { start, end }`, replans and returns its id, or fails with a `BookingRefusal`. |
| `book_all(batch)` | Books all of the downtime or none, and replans once. An empty batch changes nothing. |
| `lift(id)` | Frees what's left of a booking, and replans. If it's over or already lifted, nothing changes. An id that was never given fails with `UnknownBooking`. |
| `bookings()` | Lists what's still to come of each `Booking` (`id`, `start`, `end`), in order of id. |

You choose the units. Work, ticks and levels are whole numbers, so for a level of 1.5, count work in
halves. Ideal speeds, and a run's `start`, `end`, `ticks()` and `work()`, are exact `Fraction`s, with
`add`, `sub`, `mul`, `compare` and `to_float`. The queue reads no clock and runs nothing. Advance it
only as far as the worker is ready to commit, since what it has released isn't replanned.

A `Refusal` is one of:
- `:overload`, with the `top_speed` and the `interval` responsible (`start`, `end`,
  `working_ticks`, `work`, `jobs`).
- `:no_work` or `:no_time`, with a job that has no work, or no working tick left in its window.
- `:too_much_work`, if all the unfinished work together wouldn't fit in an Int.

Every change replans all unfinished jobs, so use `submit_all` or `book_all` for a batch. In
bench/main.stet, 100,000 jobs are planned in about 0.2 s, with or without 10,000 bookings, and an
arrival takes about 30 µs with up to 200 jobs waiting. Queueing 10,000 jobs one at a time takes
nearly a minute. A correction costs as much as an arrival. A booking's length doesn't affect the cost.

## Ids

A job's id is a `JobId`, and a booking's is a `BookingId`. A program that passes one for the other
doesn't compile. Each kind counts from 0 and prints as its number. You can compare and sort ids of
one kind, use them as keys, and turn one into a whole number and back:

    upload = queue.submit(Job { work: 12, release: 0, deadline: 10 })
    service = queue.book(Downtime { start: 2, end: 6 })
    (job_number, booking_number) = (Int(upload), Int(service))  // Both are 0.
    left = queue.remaining(JobId(job_number))                   // It's 12.
    queue.lift(BookingId(booking_number))

## Corrections

If a job's work was an estimate, correct it up or down, before it starts or part way through. The
amount is the job's total, so it includes the runs that were released. With the levels above:

    upload = queue.submit(Job { work: 12, release: 0, deadline: 10 })
    _ = queue.advance_to(4)   // 6 are released, and 6 are left.
    queue.correct(upload, 9)  // 3 are left.

The job keeps its id, its window and its place in a tie. An amount of just the released work
is always accepted and finishes it, so 0 stops a job that hasn't started. A `CorrectionRefusal` is
the first of these that applies:
- `:unknown_job` or `:finished`, with the id.
- `:no_work`, with an amount that's negative.
- `:already_released`, with the work in the job's released runs, if the amount is less than that.
- `:too_much_work`, and then `:overload`, as for a job.

## Downtime

Book the time when the worker can't work, and the queue plans around it. With the levels above:

    _ = queue.submit(Job { work: 12, release: 0, deadline: 10 })  // The peak is 6/5.
    service = queue.book(Downtime { start: 2, end: 6 })  // It's 2, from 0 to 2 and from 6 to 10.
    queue.lift(service)                                  // It's 6/5 again.

Bookings may touch or overlap, and a start in the past counts as now. A *working tick* is one that no
booking covers, and an interval's demand per tick is its work divided by its `working_ticks`.
Downtime only pauses the worker, so a run or a pace that it interrupts is given as two.

A `BookingRefusal` is the first of these that applies:
- `:bad_end`, with the first `Downtime` whose end isn't after both its start and now.
- `:no_time_for`, with the lowest id of an unfinished job that would have no working tick.
- `:overload`, as for a job.

## Limits

- A real outage can be refused. Then correct the jobs that the refusal names, down to their released
  work if need be, until it fits.
- Released runs count as done, even if you later book downtime over them.
- A queue can't be saved, so a program that must survive a restart has to keep its own records.

## What's proved

These hold for any jobs, corrections and bookings, however often the queue replans. That the runs
follow the ideal paces, and so use the least energy, is only tested.
- **Work.** The work in a job's released runs, plus what `remaining` says is left, is exactly the
  amount that you last gave it. None is left when the clock reaches its deadline.
- **Windows.** Every run lies in the window that its job was submitted with.
- **One worker.** The released runs go forward in time and never overlap, each at one of the queue's
  levels above 0. Those from `advance_to` lie between the old tick and the new one. The runs that
  `upcoming` shows keep these rules too, and do all the work that's left.
- **The clock** never goes back. Advancing to a tick in the past releases nothing and changes
  nothing.
- **Downtime.** No run from `advance_to` or `upcoming` overlaps a booking that was listed at the time
  of the call. An accepted booking is listed until it's over or lifted, and loses only the time that
  has passed.
- **Levels** are 0 and the speeds that you gave, once each and in rising order. They're refused only
  if a speed is negative or none is above 0, and the reason is true.
- **Ids** count up from 0, and no two jobs, or two bookings, get the same one.
- **Accepting.** A change has to *fit*: with it, no interval may need more than the top speed, and the
  unfinished work may not add up to more than an Int holds. An empty batch is always accepted, and
  changes nothing. Otherwise, a change is accepted if, and only if, it fits and:
  - each new job has some work, and a working tick left in its window.
  - each new booking ends after both its start and now.
  - a corrected job is unfinished, and its new amount is at least its released work.
- **Correcting.** A corrected job has the new amount left, less its released work. No other job's
  remaining work changes, nor does any window or booking, and no id is used. Taking work off always
  fits. Giving the amount that the job already has changes nothing.
- **Stopping.** Correcting an unfinished job to just its released work, even if that's none, is
  always accepted, and takes it out of the plan.
- **Lifting** fails only for an id that was never given. It removes just that booking, and changes
  nothing if the booking isn't listed.
- **Refusing.** A refusal changes nothing, and its reason is true. An overload names an interval
  with the greatest demand per tick, and lists just the jobs that lie in it. No schedule at all
  could have done them under the top speed in the working ticks. A `BookingRefusal` or a
  `CorrectionRefusal` is chosen in the order above.
- **The lowest peak.** A profile's peak is the lowest possible for the work that's left. It's the
  demand per tick of the busiest interval. No interval demands more, and no pace is faster.
- **The fastest run.** No run is faster than the peak at the last replanning, rounded up to a level.
- **No crash or hang.** `submit`, `submit_all`, `advance_to`, `upcoming`, `profile`, `remaining`,
  `correct`, `book`, `book_all`, `lift` and `bookings` end without a panic, unless submitting or
  booking uses up the queue's 2^63 ids.
- **Fractions.** `add`, `sub`, `mul` and `compare`, and a run's `ticks()` and `work()`, are exact. One
  step, that taking out a common factor leaves no remainder, isn't proved but checked on every call.

The proofs assume that memory doesn't run out, and that std and `big` do what they say. They set no
limit on how long a call takes. Most of the reasoning is in src/proofs/.

**Checked at run time,** with a panic: a new queue doesn't start at a negative tick, a
`Fraction`'s denominator is above 0, and its common factor leaves no remainder. A caller's
`must not panic` doesn't accept the queue's calls, so use `must only panic explicitly`.

**Only tested:**
- A profile's `paces` are the ideal speeds, cover all the work that's left, and leave out downtime.
- A named interval starts at its jobs' earliest release, or now, and ends at their latest deadline.
- A plan, fresh or partly done, uses the least energy that the levels allow for the work that's
  left, taking power as the cube of speed. The proofs would let every job run as fast as the busiest.
- The peak can rise as time passes, but never above the peak at the last replanning, rounded up to a
  whole number.
- The most urgent job runs first, the faster of two levels comes first and doesn't start afresh after
  downtime, and ties between jobs or intervals go as NOTES.md says, even after a correction.
- Until the next replanning, `advance_to` releases what `upcoming` showed, in one step or in several.
- A `Fraction` is in lowest terms, its `to_float` and its text are right, as is a refusal's text.

The paces and the energy are compared with slow models, on small jobs and on numbers of up to 56
bits. A caller's ledger follows whole sessions, and test/large_batches.stet runs 100,000 jobs,
with and without bookings and corrections. test/mixed_ids.sh checks that the compiler refuses each
id that the package hands out where the other kind is wanted.

A project that imports the package repeats many of its proofs. After changing one, run
slow/importer.sh, which the tests leave out, to see that they still pass there.
