// What the worker is told to do.

part proofs/runs

import ./calendar { Booking }
import ./fraction { Fraction }
import ./levels { Speed }
import ./ratio { Ratio, equal_products, equal_sums, equals_in_turn, regroup, whole }
import ./timeline { JobId, Tick }

// The worker runs `job` at `speed`, from the moment `start` to the moment `end`.
pub data Run { job: JobId, speed: Speed, start: Fraction, end: Fraction }

pub fn Run.ticks(self) -> Fraction {
  claim result.value().equals(@end.value().minus(@start.value()))

  @end.sub(@start)
}

pub fn Run.work(self) -> Fraction {
  claim result.value().equals(@exact_work())

  (ticks, speed) = (@ticks(), Fraction(@speed))
  work = ticks.mul(speed)
  proof equal_products(
    ticks.value(),
    @end.value().minus(@start.value()),
    speed.value(),
    whole(@speed),
  )
  proof equals_in_turn(work.value(), ticks.value().times(speed.value()), @exact_work())
  work
}

// Adds `more` to the list. A run that just carries on from the last one is made part of it.
pub fn join(edit runs: List<Run>, take more: List<Run>) {
  spec all = old runs + old more

  claim if all.last() is some(last) { runs.last() is some(joined) and joined.end == last.end }
  claim if go_forward(all) { go_forward(runs) }
  claim every run in runs { is_made_from(run, all) }
  claim do_the_same(runs, all)
  claim avoid_as_much(runs, all)

  for at, run in take more {
    invariant every run in runs { is_made_from(run, all) }
    invariant if runs.last() is some(joined) { joined.end == all[old runs.size + at - 1].end }

    // Joining changes no job's work.
    invariant do_the_same(runs, all[..old runs.size + at])

    spec (before, parts) = (runs, all[..old runs.size + at])
    spec part = run
    push_or_extend(edit runs, run)
    proof one_more_run(before, parts, part, runs)
  }
}

fn push_or_extend(edit runs: List<Run>, take run: Run) {
  claim runs.last() is some(last) and last.end == old run.end
  claim if go_forward(old runs + [old run]) { go_forward(runs) }
  claim do_the_same(runs, old runs + [old run])
  claim avoid_as_much(runs, old runs + [old run])

  if runs.last() is some(last)
      and last.job == run.job
      and last.speed == run.speed
      and last.end == run.start {
    proof in_turn(last.start, last.end, run.end)
    proof extending_keeps_work(runs[..runs.size - 1], last, run)
    runs[runs.size - 1].end = run.end
  } else {
    runs.push(run)
  }
}

// Says that each run takes some time, and ends before the next one starts.
pub spec fn go_forward(runs: [Run]) -> Bool {
  every at, run in runs {
    run.start.is_before(run.end) and (at == 0 or not run.start.is_before(runs[at - 1].end))
  }
}

pub spec fn Run.lies_in(self, start: Int, end: Int) -> Bool {
  start * @start.denominator.value() <= @start.numerator.value()
    and @end.numerator.value() <= end * @end.denominator.value()
}

// A run may touch either end of a booking.
pub spec fn Run.avoids(self, booking: Booking) -> Bool {
  @end.numerator.value() <= booking.start * @end.denominator.value()
    or booking.end * @start.denominator.value() <= @start.numerator.value()
}

spec fn avoid_as_much(runs: [Run], parts: [Run]) -> Bool {
  every booking: Booking {
    if every part in parts { part.avoids(booking) } {
      every run in runs { run.avoids(booking) }
    }
  }
}

// Says that a run starts as one of `parts` does, and ends as one for the same job does.
spec fn is_made_from(run: Run, parts: [Run]) -> Bool {
  (any part in parts {
    part.job == run.job and part.speed == run.speed and part.start == run.start
  }) and any part in parts { part.job == run.job and part.end == run.end }
}

pub spec fn do_the_same(a: [Run], b: [Run]) -> Bool {
  every job: JobId { work_done(a, job).equals(work_done(b, job)) }
}

// Speed times duration, added over all of a job's runs.
pub spec fn work_done(runs: [Run], job: JobId) -> Ratio {
  last = runs.last() else return whole(0)
  earlier = work_done(runs[..runs.size - 1], job)
  if last.job == job { earlier.plus(last.exact_work()) } else { earlier }
}

internal spec fn Run.exact_work(self) -> Ratio { Ratio { top: @scaled_work(), bottom: @scale() } }

// A run's work is `scaled_work() / scale()`.
pub spec fn Run.scaled_work(self) -> Int {
  @speed * (
    @end.numerator.value() * @start.denominator.value()
      - @start.numerator.value() * @end.denominator.value()
  )
}

pub spec fn Run.scale(self) -> Int { @start.denominator.value() * @end.denominator.value() }
