// The queue's calls for asking about the work that's left. None of them changes it.

part of slowly

// Returns all that the worker will do from now on, if the jobs and the bookings stay as they are.
pub fn Queue.upcoming(self) -> List<Run> {
  claim go_forward(result) and do_the_difference(result, @plan.tasks, [])
  claim every run in result { @allows(run) and run.lies_in(@now, Int.max_value()) }
  claim every run in result { run.speed > 0 }
  claim every booking in @bookings() {
    every run in result { run.avoids(booking) }
  }

  claim every speed: Speed {
    if @plan.stays_under(speed) {
      every run in result { run.speed <= speed }
    }
  }

  claim never panics
  claim terminates

  var rehearsal = copy @plan
  rehearsal.run_until(Int.max_value())
}

// Works out the ideal speeds for the unfinished work, before any rounding to levels.
pub fn Queue.profile(self) -> Profile {
  claim has_lowest_peak(result, @unfinished(), @bookings())
  claim never panics
  claim terminates

  proof unfinished_work_fits(self, @bookings())
  profile.profile_of(@unfinished(), Calendar(@bookings()))
}

// Returns the work that a job has left, which is 0 once it's done, or none if no job had that id.
pub fn Queue.remaining(self, id: JobId) -> Int? {
  claim (result is not none) == (0 <= id < @next_id)
  claim if result is some(work) { work == remaining_of(@plan.tasks, id) }
  claim never panics
  claim terminates

  if not (0 <= id < @next_id) { return none }

  // The tasks are in order of id, and finished ones are dropped at each replanning.
  at = @plan.tasks.partition_point(task => task.id < id)
  if @plan.tasks.get(at) is some(task) and task.id == id { task.remaining } else { 0 }
}

fn Queue.unfinished(self) -> List<Task> {
  claim result == still_to_do(@plan.tasks, @now)

  // Replanning neither loses nor repeats work.
  claim result.sum(task => task.remaining) == @plan.tasks.sum(task => task.remaining)
  claim every id: JobId { remaining_of(result, id) == remaining_of(@plan.tasks, id) }
  claim ids_rise(result) and every task in result { 0 <= task.id < @next_id }

  // All that a job's window loses is the time that has passed.
  claim every task in result {
    0 < task.remaining <= task.work and is_part_of(task, @accepted[Int(task.id)], @now)
  }

  @plan.tasks
    .filter(task => task.remaining > 0)
    .map(task => Task { ..task, release: max(task.release, @now) })
}
