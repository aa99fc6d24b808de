// Why what's known of a plan's tasks is true of the queue's jobs.

part of slowly

// The plan does all the unfinished work, so that work fits around any bookings that it avoids.
proof fn unfinished_work_fits(queue: Queue, bookings: [Booking]) {
  require every booking in bookings { queue.plan.avoids(booking) }

  spec (tasks, top) = (queue.unfinished(), queue.levels.top())
  claim queue.could_keep_to(top, 1, [], bookings) and have_time(tasks, bookings)

  prove every start: Tick {
    every end: Tick {
      if start < end {
        queue.demand_with([], start, end) <= top * uptime(bookings, start, end)
      }
    }
  } by {
    plan_shows_room(queue.plan, bookings, top, queue.now, start, end)
  }

  prove every task in tasks { uptime(bookings, task.release, task.deadline) > 0 } by {
    prove task.work <= demand(tasks, task.release, task.deadline)
  }
}

// Says that `tasks` are what's left of the old jobs, and then the new `jobs`.
spec fn Queue.would_have(self, tasks: [Task], jobs: [Job]) -> Bool {
  kept = @unfinished()
  tasks.size == kept.size + jobs.size
    and tasks[..kept.size] == kept
    and (every at, job in jobs {
      is_task_for(tasks[kept.size + at], job, @next_id + JobId(at), @now)
    })
    and @would_demand(tasks, jobs)
}

// Says that `tasks` ask as much of each interval as the old jobs and the new `jobs` do.
spec fn Queue.would_demand(self, tasks: [Task], jobs: [Job]) -> Bool {
  every start: Tick {
    every end: Tick { demand(tasks, start, end) == @demand_with(jobs, start, end) }
  }
}

proof fn jobs_fit_as_tasks_do(queue: Queue, tasks: [Task], jobs: [Job], bookings: [Booking]) {
  require queue.would_demand(tasks, jobs)
  claim every speed: Speed {
    queue.could_keep_to(speed, 1, jobs, bookings) == fit_under(tasks, bookings, speed, 1)
  }
}

proof fn overload_is_worst(
  queue: Queue,
  tasks: [Task],
  jobs: [Job],
  bookings: [Booking],
  overload: Overload,
) {
  spec interval = overload.interval

  require queue.would_have(tasks, jobs), is_true_of(interval, tasks, bookings)
  require overload.top_speed == queue.levels.top(),
    interval.work > overload.top_speed * interval.working_ticks
  require fit_under(tasks, bookings, interval.work, interval.working_ticks)

  claim queue.is_worst(overload, jobs, bookings)

  prove every id: JobId {
    interval.jobs.has(id) == queue.is_to_blame(jobs, id, interval.start, interval.end)
  } by {
    blame_follows_tasks(queue, tasks, jobs, id, interval.start, interval.end)
  }
}

spec fn has_inside(tasks: [Task], id: JobId, start: Int, end: Int) -> Bool {
  any task in tasks { task.id == id and task.lies_in(start, end) }
}

proof fn blame_follows_tasks(
  queue: Queue,
  tasks: [Task],
  jobs: [Job],
  id: JobId,
  start: Int,
  end: Int,
) {
  require queue.would_have(tasks, jobs)
  claim queue.is_to_blame(jobs, id, start, end) == has_inside(tasks, id, start, end)

  kept = queue.unfinished()
  prove has_inside(kept, id, start, end) == queue.is_to_blame([], id, start, end)
}

proof fn less_work_fits(queue: Queue, change: [Job], bookings: [Booking]) {
  spec top = queue.levels.top()

  require queue.could_keep_to(top, 1, [], bookings), every job in change { job.work <= 0 }

  claim queue.could_keep_to(top, 1, change, bookings)
}

// A correction that leaves a job some work changes no window, so the same jobs lie in an interval.
proof fn corrected_overload_is_worst(
  queue: Queue,
  tasks: [Task],
  change: [Job],
  bookings: [Booking],
  overload: Overload,
) {
  spec (interval, kept) = (overload.interval, queue.unfinished())

  require queue.would_demand(tasks, change), is_true_of(interval, tasks, bookings)
  require tasks.size == kept.size,
    every at, task in kept {
      tasks[at] == Task { ..task, amount: tasks[at].amount, work: tasks[at].work }
    }

  require overload.top_speed == queue.levels.top(),
    interval.work > overload.top_speed * interval.working_ticks
  require fit_under(tasks, bookings, interval.work, interval.working_ticks)

  claim queue.has_worst_demand(overload, change, bookings) and queue.lists_just(interval, [])

  prove every id: JobId {
    interval.jobs.has(id) == queue.is_to_blame([], id, interval.start, interval.end)
  } by {
    prove interval.jobs.has(id) == has_inside(tasks, id, interval.start, interval.end)
    blame_follows_tasks(queue, kept, [], id, interval.start, interval.end)
  }
}

proof fn time_passes_in_steps(bookings: [Booking], now: Tick, later: Tick) {
  require now <= later
  claim still_to_come(still_to_come(bookings, now), later) == still_to_come(bookings, later)
  decreases bookings.size

  if bookings.size > 0 {
    time_passes_in_steps(bookings[..bookings.size - 1], now, later)
  }
}
