// Why what's known of a plan's tasks is true of the queue's jobs.

part of slowly

// The plan does all the unfinished work, so that work fits around any bookings that it avoids.
proof fn unfinished_work_fits(queue: Queue, bookings: [Booking]) {
  require every booking in bookings { queue.plan.avoids(booking) }

  spec (tasks, top) = (queue.unfinished(), queue.levels.top())
  claim fit_under(tasks, bookings, top, 1) and have_time(tasks, bookings)

  prove every start: Tick {
    every end: Tick {
      if start < end {
        demand(tasks, start, end) <= top * uptime(bookings, start, end)
      }
    }
  } by {
    plan_shows_room(queue.plan, bookings, top, queue.now, start, end)
  }

  prove every task in tasks { uptime(bookings, task.release, task.deadline) > 0 } by {
    prove task.remaining <= demand(tasks, task.release, task.deadline)
  }
}

proof fn no_work_is_lost(tasks: [Task], now: Tick) {
  require every task in tasks { task.remaining == 0 or now < task.deadline }
  claim still_to_do(tasks, now).sum(task => task.remaining) == tasks.sum(task => task.remaining)
  decreases tasks.size

  if tasks.size > 0 { no_work_is_lost(tasks[..tasks.size - 1], now) }
}

// A correction changes just the task at `at`, or drops it, so taking work off raises no demand.
proof fn one_task_changes(queue: Queue, id: JobId, amount: Int, at: Int) {
  spec before = still_to_do(queue.plan.tasks, queue.now)

  require queue.is_valid_correction(id, amount), ids_rise(before), 0 <= at < before.size
  require before[at].id == id

  spec after = queue.tasks_with_amount(id, amount)
  spec remaining = before[at].remaining + amount - before[at].work
  claim after
    == if remaining == 0 {
      before[..at] + before[at + 1..]
    } else {
      before[..at] + [Task { ..before[at], work: amount, remaining }] + before[at + 1..]
    }

  claim after.sum(task => task.remaining)
    == before.sum(task => task.remaining) + remaining - before[at].remaining
  claim if remaining <= before[at].remaining {
    every start: Tick {
      every end: Tick { demand(after, start, end) <= demand(before, start, end) }
    }
  }

  changed = before[..at] + [Task { ..before[at], work: amount, remaining }] + before[at + 1..]
  prove before.map(task => with_amount(task, id, amount)) == changed
  prove before[..at].filter(task => task.remaining > 0) == before[..at]
  prove before[at + 1..].filter(task => task.remaining > 0) == before[at + 1..]
}

proof fn window_is_the_jobs(run: Run, tasks: [Task], jobs: [Job], now: Tick) {
  require is_in_own_window(run, tasks)
  require every task in tasks {
    0 <= Int(task.id) < jobs.size and keeps_window(task, jobs[Int(task.id)], now)
  }

  claim jobs.get(Int(run.job)) is some(job)
    and run.start.is_between(job.release, job.deadline)
    and run.end.is_between(job.release, job.deadline)
}

proof fn time_passes_in_steps(bookings: [Booking], now: Tick, later: Tick) {
  require now <= later
  claim still_to_come(still_to_come(bookings, now), later) == still_to_come(bookings, later)
  decreases bookings.size

  if bookings.size > 0 {
    time_passes_in_steps(bookings[..bookings.size - 1], now, later)
  }
}
