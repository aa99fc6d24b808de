// The queue's call for correcting a job's amount of work.

part of slowly

pub type CorrectionRefusal =
  | unknown_job(JobId)      // No job was given this id.
  | finished(JobId)         // The job has no work left.
  | no_work(Int)            // This amount is negative.
  | already_released(Work)  // The job's released runs do this much, which is more than the amount.
  | too_much_work           // The unfinished work of all jobs wouldn't fit in an Int.
  | overload(Overload)      // No schedule could stay under the top speed.

CorrectionRefusal is Shown {
  fn text(self) -> LogLine {
    match self {
      :unknown_job(id) => "no job was given the id {id}"
      :finished(id) => "job {id} is finished"
      :no_work(amount) => "a job's work is {amount}, but can't be below 0"
      :already_released(work) => "the amount is below the {work} that the worker was already given"
      :too_much_work => too_much_work_text()
      :overload(overload) => overload_text(overload)
    }
  }
}

// Sets an unfinished job's total work, which includes its released runs, and replans all that's
// unfinished. A refusal changes nothing, and nor does the amount that the job already has.
pub fn Queue.correct(edit self, id: JobId, amount: Int) fails CorrectionRefusal {
  claim succeeds == (old self).can_correct(id, amount)
  claim if fails refusal {
    identical(self, old self) and @is_right_not_to_correct(id, amount, refusal)
  }

  // Taking work off is never refused for demand.
  claim if fails :overload(_) | :too_much_work { amount > @accepted[Int(id)].work }

  // Any unfinished job can be stopped, by giving just its released work, even if that's none.
  claim if remaining_of(old @plan.tasks, id) > 0
      and work_done(@released, id).equals(whole(amount)) {
    succeeds and @remaining(id) == 0 and every task in @plan.tasks { task.id != id }
  }

  // What the job has left is the new amount, less the work in its released runs.
  claim if succeeds {
    @remaining(id) is some(left) and work_done(@released, id).equals(whole(amount - left))
  }

  // The job's amount is all that changes, apart from the plan.
  claim @accepted.size == old @accepted.size and every other, job in old @accepted {
    @accepted[other]
      == if succeeds and other == Int(id) { Job { ..job, work: amount } } else { job }
  }

  claim every other: JobId {
    other == id or @remaining(other) == (old self).remaining(other)
  }

  claim @bookings() == (old self).bookings() and @next_booking_id == old @next_booking_id
  claim @now == old @now and @released == old @released

  claim if (old @accepted).get(Int(id))?.work == amount {
    identical(self, old self)
  } else {
    fails or @is_planned_for((old self).tasks_with_amount(id, amount), @bookings())
  }

  claim never panics
  claim terminates

  left = @remaining(id) else fail :unknown_job(id)
  if left == 0 { fail :finished(id) }
  if amount < 0 { fail :no_work(amount) }

  proof unfinished_work_fits(self, @bookings())
  var tasks = @unfinished()
  at = tasks.partition_point(task => task.id < id)
  prove tasks[at].id == id and tasks[at].remaining == left
  proof if @is_valid_correction(id, amount) { one_task_changes(self, id, amount, at) }
  if amount == tasks[at].work { return }

  done = tasks[at].work - left
  if amount < done { fail :already_released(done) }

  remaining = amount - done
  if remaining - left > Int.max_value() - tasks.sum(task => task.remaining) { fail :too_much_work }

  // A job with nothing left is finished, so no interval may list it.
  if remaining == 0 {
    _ = tasks.remove(at)
  } else {
    tasks[at] = Task { ..tasks[at], work: amount, remaining }
  }

  prove tasks == @tasks_with_amount(id, amount)
  prove every other: JobId {
    remaining_of(tasks, other)
      == if other == id { remaining } else { remaining_of(@plan.tasks, other) }
  }

  var draft = @draft(tasks, @bookings())
  spec corrected = Job { ..@accepted[Int(id)], work: amount }
  draft.accepted = proof_only(@accepted[..Int(id)] + [corrected] + @accepted[Int(id) + 1..])
  @replan(draft) catch overload { fail :overload(overload) }
}
