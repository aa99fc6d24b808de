// The queue's calls for submitting jobs.

part of slowly

// Work that may start at `release`, may be interrupted, and has to be done by `deadline`.
pub data Job { work: Int, release: Int, deadline: Int }

pub type Refusal =
  | overload(Overload)  // No schedule could stay under the top speed.
  | no_work(Job)        // The work is 0 or less.
  | no_time(Job)        // No working tick is left between the release and the deadline.
  | too_much_work       // The unfinished work of all jobs wouldn't fit in an Int.

Refusal is Shown {
  fn text(self) -> LogLine {
    match self {
      :overload(overload) => overload_text(overload)
      :no_work(job) => "a job's work is {job.work}, but has to be above 0"
      :no_time(job) => "no time is left between ticks {job.release} and {job.deadline}"
      :too_much_work => too_much_work_text()
    }
  }
}

// Adds a job, replans all that's unfinished, and returns the job's id. A refusal changes nothing.
pub fn Queue.submit(edit self, job: Job) -> JobId fails Refusal {
  claim succeeds == (old self).can_submit([job])
  claim if fails refusal {
    identical(self, old self) and @is_right_to_refuse([job], refusal)
  }

  claim if succeeds {
    result == old @next_id and @accepted == old @accepted + [job] and @now == old @now
  }

  claim if succeeds {
    @is_planned_for((old self).tasks_with([job]), (old self).bookings())
  }

  claim never panics except [out_of_ids]
  claim terminates

  @submit_all([job])[0]
}

// Adds all of the jobs or none, and returns their ids in the same order. It replans only once,
// and an empty batch changes nothing.
pub fn Queue.submit_all(edit self, jobs: [Job]) -> List<JobId> fails Refusal {
  claim succeeds == (jobs.is_empty() or (old self).can_submit(jobs))
  claim if fails refusal {
    identical(self, old self) and @is_right_to_refuse(jobs, refusal)
  }

  // A submission that adds no job can't change what the worker was told to expect.
  claim if @accepted == old @accepted { identical(self, old self) }

  claim @bookings() == (old self).bookings() and @next_booking_id == old @next_booking_id

  // Ids count up, and only the jobs that are accepted use them.
  claim if succeeds {
    result.map(id => Int(id)) == range_list(Int(old @next_id), Int(@next_id))
      and result.size == jobs.size
      and @accepted == old @accepted + jobs
      and @released == old @released
      and @now == old @now
  }

  claim if succeeds and not jobs.is_empty() {
    @is_planned_for((old self).tasks_with(jobs), @bookings())
  }

  claim never panics except [out_of_ids]
  claim terminates

  if jobs.is_empty() { return [] }

  var draft = @draft(@unfinished(), @bookings())
  draft.next_id = JobId(id_after(Int(@next_id), jobs.size))
  proof unfinished_work_fits(self, draft.bookings)
  var ids = List<JobId>(), total = draft.tasks.sum(task => task.remaining)
  for at, job in jobs {
    invariant @are_valid_jobs(jobs[..at]) and draft.tasks == @tasks_with(jobs[..at])
    invariant total == draft.tasks.sum(task => task.remaining)
    invariant total
      == @plan.tasks.sum(task => task.remaining) + jobs[..at].sum(done => max(done.work, 0))
    invariant every id: JobId {
      remaining_of(draft.tasks, id)
        == remaining_of(@plan.tasks, id) + (jobs[..at].get(Int(id) - Int(@next_id))?.work else 0)
    }

    release = max(job.release, @now)
    proof uptime_is_bounded(draft.bookings, release, job.deadline)
    if job.work <= 0 { fail :no_work(job) }
    if job.deadline <= release or draft.calendar.working_ticks(release, job.deadline) == 0 {
      fail :no_time(job)
    }

    total = total.checked_add(job.work) else fail :too_much_work

    id = @next_id + JobId(at)
    draft.tasks.push(Task {
      id,
      work: job.work,
      remaining: job.work,
      release,
      deadline: job.deadline,
    })

    ids.push(id)
  }

  prove every id in @next_id..draft.next_id { work_done(@released, id) == whole(0) } by {
    never_ran(@released, id)
  }

  draft.accepted = proof_only(@accepted + jobs)
  @replan(draft) catch overload { fail :overload(overload) }
  ids
}
