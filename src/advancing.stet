// The queue's call for moving its clock on, which releases runs to the worker.

part of slowly

// Moves the clock on, and returns what the worker has to do from the old `now` until `tick`. The
// queue counts that work as done, so later arrivals can only change what comes after `tick`.
// A tick in the past counts as now, so it changes nothing.
pub fn Queue.advance_to(edit self, tick: Int) -> List<Run> {
  claim if tick <= old @now {
    result.is_empty() and identical(self, old self)
  } else {
    @now == tick
  }

  claim @levels == old @levels and only_remaining_fell(old @plan.tasks, @plan.tasks)
  claim @accepted == old @accepted and @released == old @released + result
  claim every run in result { is_in_own_window(run, old @plan.tasks) and @allows(run) }

  // The work that's counted as done is just what the runs do.
  claim do_the_difference(result, old @plan.tasks, @plan.tasks)

  // The worker does one thing at a time, and only between the two ticks.
  claim go_forward(result) and every run in result { run.lies_in(old @now, tick) }

  // No run overlaps downtime, and all that a booking loses is the time that has passed.
  claim every booking in (old self).bookings() {
    every run in result { run.avoids(booking) }
  }

  claim @bookings() == still_to_come((old self).bookings(), @now)
  claim @next_booking_id == old @next_booking_id

  // Idle time is never given as a run.
  claim every run in result { run.speed > 0 }

  claim every speed: Speed {
    if (old @plan).stays_under(speed) {
      @plan.stays_under(speed) and every run in result { run.speed <= speed }
    }
  }

  claim never panics
  claim terminates

  // Cutting the listed bookings at the new tick gives the same as cutting the stored ones there.
  proof time_passes_in_steps(@booked, @now, max(tick, @now))
  if tick <= @now { return [] }

  runs = @plan.run_until(tick)
  proof one_after_another(@released, runs, @now, tick)

  // Without this step, the search reaches its limit in a project that imports the package.
  prove every run in runs { @allows(run) } by {
    window_is_the_jobs(run, old @plan.tasks, @accepted, @now)
  }

  prove every at, job in @accepted {
    work_done(@released + runs, JobId(at))
      .equals(whole(job.work - remaining_of(@plan.tasks, JobId(at))))
  } by {
    id = JobId(at)
    (had, has) = (remaining_of(old @plan.tasks, id), remaining_of(@plan.tasks, id))
    whole_works_add_up(@released, runs, @released + runs, id, job.work - had, had - has)
  }

  @released = proof_only(@released + runs)
  @now = tick
  runs
}
