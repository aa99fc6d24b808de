// The words in the queue's claims, starting with those on the type itself. Words about one plan,
// run or calendar are defined beside that type, and slowly.stet imports each by name.
//
// Some of these look like the code that they check, as `still_to_come` and `bookings` do. Keep them
// apart, or one slip would change both.

part of slowly

// What every queue keeps true.

// Says that a run is at a permitted level, and in the window that its job was submitted with.
spec fn Queue.allows(self, run: Run) -> Bool {
  @levels.speeds.has(run.speed)
    and @accepted.get(Int(run.job)) is some(job)
    and run.start.is_between(job.release, job.deadline)
    and run.end.is_between(job.release, job.deadline)
}

spec fn keeps_window(task: Task, job: Job, now: Tick) -> Bool {
  job.release <= task.release <= max(job.release, now) and task.deadline == job.deadline
}

// Says that the ids rise, and were given before `next`.
spec fn are_numbered(bookings: [Booking], next: BookingId) -> Bool {
  next >= 0 and every j, booking in bookings {
    0 <= booking.id < next and every i in 0..j { bookings[i].id < booking.id }
  }
}

// What the passing of time leaves.

// What's left at `now` of the tasks that aren't finished.
spec fn still_to_do(tasks: [Task], now: Tick) -> [Task] {
  require every task in tasks { task.remaining == 0 or now < task.deadline }

  tasks
    .filter(task => task.remaining > 0)
    .map(task => Task { ..task, release: max(task.release, now) })
}

// What's left at `now` of the bookings that aren't over.
spec fn still_to_come(bookings: [Booking], now: Tick) -> [Booking] {
  // A tick stays booked until it has passed.
  claim every tick: Tick {
    is_down(result, tick) == (tick >= now and is_down(bookings, tick))
  }

  bookings
    .filter(booking => booking.end > now)
    .map(booking => Booking { ..booking, start: max(booking.start, now) })
}

// Says that the task has the job's total work, and what's left at `now` of its window.
spec fn is_part_of(task: Task, job: Job, now: Tick) -> Bool {
  task.work == job.work and task.release == max(job.release, now) and task.deadline == job.deadline
}

// Replanning.

// Says that the tasks' work fits in an Int, and that no interval needs more than the top speed.
spec fn Queue.has_room_for(self, tasks: [Task], bookings: [Booking]) -> Bool {
  tasks.sum(task => task.remaining) <= Int.max_value()
    and fit_under(tasks, bookings, @levels.top(), 1)
}

// Says that the plan is for just these tasks and bookings, and uses no level above the lowest one
// that's enough for every interval.
spec fn Queue.is_planned_for(self, tasks: [Task], bookings: [Booking]) -> Bool {
  @plan.tasks == tasks and @bookings() == bookings and every speed in @levels.speeds {
    if fit_under(tasks, bookings, speed, 1) { @plan.stays_under(speed) }
  }
}

// Says that an overload is true, and that no other interval has more demand per working tick.
spec fn Queue.is_worst(self, overload: Overload, tasks: [Task], bookings: [Booking]) -> Bool {
  Overload { interval, top_speed } = overload
  top_speed == @levels.top()
    and is_true_of(interval, tasks, bookings)
    and interval.work > top_speed * interval.working_ticks
    and fit_under(tasks, bookings, interval.work, interval.working_ticks)
}

// Says that the queue would keep its claims with any plan for the draft.
spec fn Queue.can_become(self, draft: Draft) -> Bool {
  (tasks, bookings) = (draft.tasks, draft.bookings)
  draft.calendar.bookings == bookings
    and are_numbered(bookings, draft.next_booking_id)
    and draft.next_booking_id >= @next_booking_id
    and (every booking in bookings { booking.start >= @now })
    and have_time(tasks, bookings)
    and tasks.sum(task => task.remaining) <= Int.max_value()
    and ids_rise(tasks)
    and Int(draft.next_id) == draft.accepted.size
    and draft.next_id >= @next_id
    and (every task in tasks {
      0 <= task.id < draft.next_id
        and task.remaining <= task.work
        and is_part_of(task, draft.accepted[Int(task.id)], @now)
    })
    and (every at, job in @accepted {
      draft.accepted[at].release == job.release and draft.accepted[at].deadline == job.deadline
    })
    and every at, job in draft.accepted {
      work_done(@released, JobId(at)).equals(whole(job.work - remaining_of(tasks, JobId(at))))
    }
}

// Submitting.

// The unfinished tasks, and then one for each new job, under the id that it would get.
spec fn Queue.tasks_with(self, jobs: [Job]) -> [Task] {
  require @are_valid_jobs(jobs)
  claim result.sum(task => task.remaining)
    == @plan.tasks.sum(task => task.remaining) + jobs.sum(job => job.work)

  proof no_work_is_lost(@plan.tasks, @now)

  last = jobs.last() else return still_to_do(@plan.tasks, @now)
  earlier = jobs[..jobs.size - 1]
  added = Task {
    id: @next_id + JobId(earlier.size),
    work: last.work,
    remaining: last.work,
    release: max(last.release, @now),
    deadline: last.deadline,
  }

  @tasks_with(earlier) + [added]
}

// Says that each job has some work, a working tick, and an id to be given.
spec fn Queue.are_valid_jobs(self, jobs: [Job]) -> Bool {
  Int(@next_id) + jobs.size <= Int.max_value()
    and every job in jobs { job.work > 0 and @has_time_for(job) }
}

spec fn Queue.has_time_for(self, job: Job) -> Bool {
  release = max(job.release, @now)
  release < job.deadline and uptime(@bookings(), release, job.deadline) > 0
}

spec fn Queue.can_submit(self, jobs: [Job]) -> Bool {
  @are_valid_jobs(jobs) and @has_room_for(@tasks_with(jobs), @bookings())
}

spec fn Queue.is_right_to_refuse(self, jobs: [Job], refusal: Refusal) -> Bool {
  match refusal {
    :overload(overload) =>
      @are_valid_jobs(jobs) and @is_worst(overload, @tasks_with(jobs), @bookings())
    :no_work(job) => jobs.has(job) and job.work <= 0
    :no_time(job) => jobs.has(job) and not @has_time_for(job)
    // A batch is refused at its first fault, so a later job's work may be negative. That mustn't
    // cancel the work of the jobs before it.
    :too_much_work =>
      @plan.tasks.sum(task => task.remaining) + jobs.sum(job => max(job.work, 0)) > Int.max_value()
  }
}

// Correcting.

// The unfinished tasks, once the job `id` has `amount` of work in all.
spec fn Queue.tasks_with_amount(self, id: JobId, amount: Int) -> [Task] {
  require @is_valid_correction(id, amount)

  still_to_do(@plan.tasks, @now)
    .map(task => with_amount(task, id, amount))
    .filter(task => task.remaining > 0)
}

spec fn with_amount(task: Task, id: JobId, amount: Int) -> Task {
  require if task.id == id { 0 <= task.work - task.remaining <= amount }

  if task.id != id { return task }
  Task { ..task, work: amount, remaining: amount - (task.work - task.remaining) }
}

// Says that the job is unfinished, and that the amount covers its released work.
spec fn Queue.is_valid_correction(self, id: JobId, amount: Int) -> Bool {
  job = @accepted.get(Int(id)) else return false
  left = remaining_of(@plan.tasks, id)
  left > 0 and amount >= job.work - left
}

spec fn Queue.can_correct(self, id: JobId, amount: Int) -> Bool {
  @is_valid_correction(id, amount) and @has_room_for(@tasks_with_amount(id, amount), @bookings())
}

// Says that the refusal gives the first reason that applies.
spec fn Queue.is_right_not_to_correct(
  self,
  id: JobId,
  amount: Int,
  refusal: CorrectionRefusal,
) -> Bool {
  job = @accepted.get(Int(id)) else return refusal is :unknown_job(named) and named == id
  left = remaining_of(@plan.tasks, id)
  if left == 0 { return refusal is :finished(named) and named == id }
  if amount < 0 { return refusal is :no_work(given) and given == amount }
  if amount < job.work - left {
    return refusal is :already_released(work) and work_done(@released, id).equals(whole(work))
  }

  tasks = @tasks_with_amount(id, amount)
  if tasks.sum(task => task.remaining) > Int.max_value() { return refusal is :too_much_work }
  refusal is :overload(overload) and @is_worst(overload, tasks, @bookings())
}

// Booking.

spec fn Downtime.is_empty_from(self, now: Tick) -> Bool { @end <= @start or @end <= now }

// Says that just `bookings` are in force, and that the work from `before` is planned around them.
spec fn Queue.is_replanned(self, before: Queue, bookings: [Booking]) -> Bool {
  tasks = still_to_do(before.plan.tasks, before.now)
  before.has_room_for(tasks, bookings)
    and @is_planned_for(tasks, bookings)
    and @now == before.now
    and @accepted == before.accepted
    and @released == before.released
}

// Says that the unfinished work can't fit around `bookings`, and that the refusal says why.
spec fn Queue.is_right_not_to_book(self, bookings: [Booking], refusal: BookingRefusal) -> Bool {
  tasks = still_to_do(@plan.tasks, @now)
  stranded = tasks.first_where(task => uptime(bookings, task.release, task.deadline) == 0)
  not @has_room_for(tasks, bookings) and match refusal {
    :overload(overload) => stranded is none and @is_worst(overload, tasks, bookings)
    :no_time_for(id) => stranded?.id == id
    :bad_end(_) => false
  }
}
