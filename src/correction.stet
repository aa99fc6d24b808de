// The queue's call for correcting a job's amount of work.

part of slowly

pub type CorrectionRefusal =
  | unknown_job(JobId)      // No job was given this id.
  | finished(JobId)         // The job has no work left.
  | no_work(Int)            // This amount is 0 or less.
  | already_released(Work)  // The job's released runs do this much, which is more than the amount.
  | too_much_work           // The unfinished work of all jobs wouldn't fit in an Int.
  | overload(Overload)      // No schedule could stay under the top speed.

CorrectionRefusal is Shown {
  fn text(self) -> LogLine {
    match self {
      :unknown_job(id) => "no job was given the id {id}"
      :finished(id) => "job {id} is finished"
      :no_work(amount) => "a job's work is {amount}, but has to be above 0"
      :already_released(work) => "the amount is below the {work} that the worker was already given"
      :too_much_work => "{Refusal.too_much_work}"
      :overload(overload) => "{Refusal.overload(overload)}"
    }
  }
}

// Sets an unfinished job's total work, which includes its released runs, and replans all that's
// unfinished. A refusal changes nothing, and nor does the amount that the job already has.
pub fn Queue.correct(edit self, id: JobId, amount: Int) fails CorrectionRefusal {
  left = @remaining(id) else fail :unknown_job(id)
  if left == 0 { fail :finished(id) }
  if amount <= 0 { fail :no_work(amount) }

  var tasks = @unfinished()
  at = tasks.partition_point(task => task.id < id)
  if amount == tasks[at].amount { return }

  done = tasks[at].amount - left
  if amount < done { fail :already_released(done) }

  work = amount - done
  if work - left > Int.max_value() - tasks.sum(task => task.work) { fail :too_much_work }

  // A job with nothing left is finished, so no interval may list it.
  if work == 0 { _ = tasks.remove(at) } else { tasks[at] = Task { ..tasks[at], amount, work } }

  bookings = @bookings()
  @plan = Plan(tasks, @levels, Calendar(bookings)) catch overload { fail :overload(overload) }
  @booked = bookings
}
