# slowly

This Stet package is a deadline queue that also chooses the worker's speed. Running a processor,
pump or uplink twice as fast often costs far more than twice as much, so the queue finishes every
job on time at the gentlest pace. You tell it the jobs, and it tells you which to run, when and how
fast. It reads no clock, and runs nothing itself.

## How it works

Time is counted in *ticks*. A *job* has an amount of work, and a *window* in which to do it, from
its release to its deadline. One worker does the jobs, and may interrupt one for another. The speeds
that you permit, in work per tick, are its *levels*, and it may always stop. You choose the units.
Work, ticks and levels are whole numbers, so for a level of 1.5, count work in halves.

A *booking* sets aside *downtime*, when the worker can't work, and a *working tick* is one that no
booking covers. An interval's *demand per tick* is the work of the jobs whose windows lie in it,
divided by its working ticks.

The queue finds the interval with the greatest demand per tick, fixes its speed, and plans the rest
around it in the same way. These ideal speeds are the *paces*, and the highest is the *peak*. The
queue meets each pace by blending the levels on either side of it, the faster one first. The result
is a list of *runs*, each of which does one job at one level. The job with the earliest deadline
goes first.

## Getting started

Add the package with `stet add DIR local/slowly`, where DIR is this folder. Then make a queue,
submit jobs as they arrive, and advance its clock to get the runs.

```stet
import local/slowly { Job, Levels, Queue }

fn main() {
  var queue = Queue(Levels([1, 2, 4]))  // The permitted speeds, in work per tick.
  _ = queue.submit(Job { work: 12, release: 0, deadline: 10 })
  work_until(4, edit queue)

  _ = queue.submit(Job { work: 7, release: 4, deadline: 6 })
  Console.print("peak: {queue.profile().peak()}")
  _ = queue.submit(Job { work: 2, release: 5, deadline: 6 }) catch refusal {
    Console.print("refused: {refusal}")
  }

  work_until(10, edit queue)
}

fn work_until(tick: Int, edit queue: Queue) {
  for run in queue.advance_to(tick) {
    Console.print("job {run.job} at speed {run.speed}, from {run.start} to {run.end}")
  }
}
```

That program prints:

```text
job 0 at speed 2, from 0 to 2
job 0 at speed 1, from 2 to 4
peak: 7/2
refused: ticks 4 to 6 need a speed of 9/2, and the top speed is 4
job 1 at speed 4, from 4 to 11/2
job 1 at speed 2, from 11/2 to 6
job 0 at speed 2, from 6 to 8
job 0 at speed 1, from 8 to 10
```

Advancing *releases* runs to the worker. The queue counts those as done and never replans them, so
advance it only as far as the worker is ready to commit.

For a longer example, demo/main.stet follows a pump through a day. Build it with
`stet build demo/main.stet -o tmp/demo`.

## Calls

| Call | What it does |
|-|-|
| `Queue(Levels(speeds), now)` | Makes an empty queue. `now` can't be negative, and is 0 if you leave it out. |
| `submit(job)` | Adds a job, replans and returns its id, or fails with a `Refusal`. A release in the past counts as now. |
| `submit_all(jobs)` | Adds all of the jobs or none, and replans once. An empty batch changes nothing. |
| `advance_to(tick)` | Releases the `Run`s from `now` until `tick`, and counts them as done. A tick in the past, even a negative one, counts as now, so it releases nothing and changes nothing. |
| `upcoming()` | Shows all the planned runs, without releasing them. |
| `profile()` | Gives the `paces` for the work that's left, their `peak()`, and the `busiest` interval. |
| `remaining(id)` | Gives the work that a job has left, which is 0 once it's done, or none if no job had that id. |
| `correct(id, amount)` | Sets an unfinished job's total work and replans, or fails with a `CorrectionRefusal`. The amount that it already has changes nothing. |
| `book(downtime)` | Books a `Downtime { start, end }`, replans and returns its id, or fails with a `BookingRefusal`. A start in the past counts as now. |
| `book_all(batch)` | Books all of the downtime or none, and replans once. An empty batch changes nothing. |
| `lift(id)` | Frees what's left of a booking, except where another covers it, and replans. If it's over or already lifted, nothing changes. |
| `bookings()` | Lists what's still to come of each `Booking` (`id`, `start`, `end`) that's neither over nor lifted, in order of id. |

A pace's speed, and a run's `start`, `end`, `ticks()` and `work()`, are exact `Fraction`s, which
have `add`, `sub`, `mul`, `compare` and `to_float`. Blending levels and doing whole units put the
worker ahead of or behind the ideal pace, so the peak can fall or rise as time passes.

Each of the examples below starts from a new queue with the levels 1, 2 and 4.

### Correcting a job

If a job's work was an estimate, correct it up or down, before it starts or part way through. The
amount is the job's total, so it includes the runs that were released.

    upload = queue.submit(Job { work: 12, release: 0, deadline: 10 })
    _ = queue.advance_to(4)   // 6 are released, and 6 are left.
    queue.correct(upload, 9)  // 3 are left.

The job keeps its id, its window and its place in a tie. An amount of just the released work is
always accepted and finishes the job, so 0 stops one that hasn't started.

### Booking downtime

Book the time when the worker can't work, and the queue plans around it.

    _ = queue.submit(Job { work: 12, release: 0, deadline: 10 })  // The peak is 6/5.
    service = queue.book(Downtime { start: 2, end: 6 })  // It's 2, from 0 to 2 and from 6 to 10.
    queue.lift(service)                                  // It's 6/5 again.

Bookings may touch or overlap. After downtime the worker carries on where it stopped, so a run or a
pace that it interrupts is given as two.

### Ids

A job's id is a `JobId`, and a booking's is a `BookingId`. A program that passes one for the other
doesn't compile. Each kind counts from 0 and prints as its number. You can compare and sort ids of
one kind, use them as keys, and turn one into a whole number and back.

    upload = queue.submit(Job { work: 12, release: 0, deadline: 10 })
    service = queue.book(Downtime { start: 2, end: 6 })
    (job_number, booking_number) = (Int(upload), Int(service))  // Both are 0.
    left = queue.remaining(JobId(job_number))                   // It's 12.
    queue.lift(BookingId(booking_number))

## Refusals

A call that's refused changes nothing, and fails with a reason that you can print or match. Any
change but a lift can be refused as an `:overload`, which means that no schedule could stay under
the top speed. That has the `top_speed`, and the `interval` with the greatest demand per tick, with
its `start`, `end`, `working_ticks`, `work` and `jobs`.

**Submitting** fails with a `Refusal`. The jobs are checked in turn, each for these faults in this
order, and only then is the whole batch checked for an overload.
1. `:no_work` gives a job whose work is 0 or less.
2. `:no_time` gives a job that has no working tick left in its window.
3. `:too_much_work` means that all the unfinished work together wouldn't fit in an Int.

**Correcting** fails with a `CorrectionRefusal`, which is the first of these that applies, or else an
overload.
1. `:unknown_job` gives an id that no job had.
2. `:finished` gives the id of a job with no work left, even if a correction finished it.
3. `:no_work` gives an amount that's negative.
4. `:already_released` gives the work in the job's released runs, if the amount is less than that.
5. `:too_much_work` means the same as it does for submitting.

**Booking** fails with a `BookingRefusal`, which is the first of these that applies, or else an
overload.
1. `:bad_end` gives the first `Downtime` whose end isn't after both its start and now.
2. `:no_time_for` gives the lowest id of an unfinished job that would have no working tick.

**Lifting** fails only with `UnknownBooking`, for an id that no booking had.

## Speed

Every change replans all unfinished jobs, so use `submit_all` or `book_all` for a batch. In
bench/main.stet, 100,000 jobs are planned in about 0.2 s, with or without 10,000 bookings, and an
arrival takes about 30 µs with up to 200 jobs waiting. Queueing 10,000 jobs one at a time takes
nearly a minute. A correction costs no more than an arrival. A booking's length doesn't affect the
cost.

## Limits

- A real outage can be refused. Then correct the jobs that the refusal names, down to their released
  work if need be, until it fits.
- Released runs count as done, even if you later book downtime over them.
- A queue can't be saved, so a program that must survive a restart has to keep its own records.

## What's proved

These hold for any jobs, corrections and bookings, however often the queue replans. That the runs
follow the ideal paces, and so use the least energy, is only tested.
- **Work.** The work in a job's released runs, plus what `remaining` says is left, is exactly the
  amount that you last gave it. None is left when the clock reaches its deadline.
- **Windows.** Every run lies in the window that its job was submitted with.
- **One worker.** The released runs go forward in time and never overlap, each at one of the queue's
  levels above 0. Those from `advance_to` lie between the old tick and the new one. The runs that
  `upcoming` shows keep these rules too, and do all the work that's left.
- **The clock** never goes back. Advancing to a tick in the past releases nothing and changes
  nothing.
- **Downtime.** No run from `advance_to` or `upcoming` overlaps a booking that was listed at the time
  of the call. An accepted booking is listed until it's over or lifted, and loses only the time that
  has passed.
- **Levels** are 0 and the speeds that you gave, once each and in rising order. They're refused only
  if a speed is negative or none is above 0, and the reason is true.
- **Ids** count up from 0, and no two jobs, or two bookings, get the same one.
- **Accepting.** A change has to *fit*: with it, no interval may need more than the top speed, and the
  unfinished work may not add up to more than an Int holds. An empty batch is always accepted, and
  changes nothing. Otherwise, a change is accepted if, and only if, it fits and:
  - each new job has some work, and a working tick left in its window.
  - each new booking ends after both its start and now.
  - a corrected job is unfinished, and its new amount is at least its released work.
- **Correcting.** A corrected job has the new amount left, less its released work. No other job's
  remaining work changes, nor does any window or booking, and no id is used. Taking work off always
  fits. Giving the amount that the job already has changes nothing.
- **Stopping.** Correcting an unfinished job to just its released work, even if that's none, is
  always accepted, and takes it out of the plan.
- **Lifting** fails only for an id that was never given. It removes just that booking, and changes
  nothing if the booking isn't listed.
- **Refusing.** A refusal changes nothing, and its reason is true. An overload names an interval
  with the greatest demand per tick, and lists just the jobs that lie in it. No schedule at all
  could have done them under the top speed in the working ticks. A `BookingRefusal` or a
  `CorrectionRefusal` is chosen in the order above.
- **The lowest peak.** A profile's peak is the lowest possible for the work that's left. It's the
  demand per tick of the busiest interval. No interval demands more, and no pace is faster.
- **The fastest run.** No run is faster than the peak at the last replanning, rounded up to a level.
- **No crash or hang.** `submit`, `submit_all`, `advance_to`, `upcoming`, `profile`, `remaining`,
  `correct`, `book`, `book_all`, `lift` and `bookings` end without a panic, unless submitting or
  booking uses up the queue's 2^63 ids.
- **Fractions.** `add`, `sub`, `mul` and `compare`, and a run's `ticks()` and `work()`, are exact. One
  step, that taking out a common factor leaves no remainder, isn't proved but checked on every call.

The proofs assume that memory doesn't run out, and that std and `big` do what they say. They set no
limit on how long a call takes. Most of the reasoning is in src/proofs/.

Three things are checked as the program runs, and panic if they're false: a new queue's tick isn't
negative, a `Fraction`'s denominator is above 0, and its common factor leaves no remainder. A
caller's `must not panic` doesn't accept the queue's calls, so use `must only panic explicitly`.

## What's only tested

- A profile's `paces` are the ideal speeds, cover all the work that's left, and leave out downtime.
- A named interval starts at its jobs' earliest release, or now, and ends at their latest deadline.
- A plan, fresh or partly done, uses the least energy that the levels allow for the work that's
  left, taking power as the cube of speed. The proofs would let every job run as fast as the busiest.
- The peak can rise as time passes, but never above the peak at the last replanning, rounded up to a
  whole number.
- The most urgent job runs first, the faster of two levels comes first and doesn't start afresh after
  downtime, and ties between jobs or intervals go as NOTES.md says, even after a correction.
- Until the next replanning, `advance_to` releases what `upcoming` showed, in one step or in several.
- A batch of jobs is refused for its first bad job, with the reasons in the order above.
- A `Fraction` is in lowest terms, its `to_float` and its text are right, as is a refusal's text.

The paces and the energy are compared with slow models, on small jobs and on numbers of up to 56
bits. A caller's ledger follows whole sessions, and test/large_batches.stet runs 100,000 jobs,
with and without bookings and corrections. test/mixed_ids.sh checks that the compiler refuses each
id that the package hands out where the other kind is wanted.

## Working on the package

Start with slowly.stet, which has the queue's type and says where its calls are. NOTES.md has the
rules that must always hold. To check a change, run `stet prove --thorough`, and then
`stet test --thorough --scripts`.

- test/ has the tests that see only what a caller does. Those are the examples for each call, the two
  scripts, and the helpers and loads that they share.
- slowly.tests has the drawn sessions and their ledger, which need the queue's private parts.
- The tests of a module in src/ are beside it, and src/model.tests has the slow models.
- slow/importer.sh proves the package in a project that imports it, since such a project repeats
  many of the proofs. The tests leave it out, so run it yourself after you change a proof.
