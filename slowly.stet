// A deadline queue that also chooses the worker's speed, so that every job finishes on time at the
// gentlest pace.
//
//     var queue = Queue(Levels([1, 2, 4]))
//     backup = queue.submit(Job { work: 12, release: 0, deadline: 10 })
//     for run in queue.advance_to(5) { … }
//
// The queue reads no clock and runs nothing itself. The caller chooses the units of work and time.

pub module

part src/submission, src/correction, src/booking, src/replanning, src/advancing, src/asking
part src/proofs/queue

import ./src/calendar as work_calendar {
  Calendar, fit_under, have_time, is_down, uptime, uptime_is_bounded,
}
import ./src/fraction
import ./src/levels as speed_levels
import ./src/plan { Plan, do_the_difference, is_in_own_window, only_work_fell, plan_shows_room }
import ./src/profile { has_lowest_peak, is_true_of }
import ./src/ratio { whole }
import ./src/runs as worker_runs {
  go_forward, never_ran, one_after_another, whole_works_add_up, work_done,
}
import ./src/timeline { Task, demand, ids_rise, work_of }

pub type BadLevels = speed_levels.BadLevels
pub type Booking = work_calendar.Booking
pub type BookingId = work_calendar.BookingId
pub type Fraction = fraction.Fraction
pub type Interval = profile.Interval
pub type JobId = timeline.JobId
pub type Levels = speed_levels.Levels
pub type Overload = plan.Overload
pub type Pace = profile.Pace
pub type Profile = profile.Profile
pub type Run = worker_runs.Run
pub type Speed = speed_levels.Speed
pub type Tick = timeline.Tick
pub type Work = timeline.Work

pub type Queue {
  pub readonly levels: Levels,
  pub readonly now: Tick,
  next_id: JobId,
  next_booking_id: BookingId,
  booked: List<Booking>,  // The bookings that were in force at the last replanning.
  plan: Plan,
  accepted: ProofOnly<List<Job>>,  // Every job, with its latest amount, at the position of its id.
  released: ProofOnly<List<Run>>,  // Every run that `advance_to` has returned.
}
  // No job is ever late.
  claim every task in @plan.tasks { task.work == 0 or @now < task.deadline }
  claim @plan.uses_only(@levels) and @plan.starts_from(@now, 1)
  claim @plan.tasks.sum(task => task.work) <= Int.max_value()
  // No two jobs have the same id, and no id is ever given again.
  claim ids_rise(@plan.tasks) and Int(@next_id) == @accepted.size
  claim every task in @plan.tasks { 0 <= task.id < @next_id }
  // However often the plan changes, a job keeps the window that it was submitted with.
  claim every task in @plan.tasks { keeps_window(task, @accepted[Int(task.id)], @now) }
  claim every task in @plan.tasks { task.work <= task.amount == @accepted[Int(task.id)].work }
  // What the worker was told to do for a job, and what's left of it, make up exactly its work.
  claim every at, job in @accepted {
    work_done(@released, JobId(at)).equals(whole(job.work - work_of(@plan.tasks, JobId(at))))
  }
  claim every run in @released { @allows(run) and run.lies_in(0, @now) }
  claim go_forward(@released)
  // Nothing is planned during downtime.
  claim every booking in @booked { @plan.avoids(booking) }
  claim are_numbered(@booked, @next_booking_id)
  // Only a correction changes a job that was accepted, which it does through `replan`.
  claim every method except [correct, replan] { (old @accepted).is_prefix_of(@accepted) }
  // The past stays as it was.
  claim every method {
    (old @released).is_prefix_of(@released)
      and @now >= old @now
      and @next_booking_id >= old @next_booking_id
      and @levels == old @levels
  }

pub fn Queue.new(take levels: Levels, now: Tick = 0) -> Queue {
  claim result.levels == old levels and result.now == now
  claim result.next_id == 0 and result.plan.tasks.is_empty()
  claim result.next_booking_id == 0 and result.bookings().is_empty()

  Queue {
    levels,
    now,
    next_id: 0,
    next_booking_id: 0,
    booked: [],
    plan: Plan.empty(),
    accepted: proof_only([]),
    released: proof_only([]),
  }
}

// What's left at `now` of the tasks that aren't finished.
spec fn still_to_do(tasks: [Task], now: Tick) -> [Task] {
  require every task in tasks { task.work == 0 or now < task.deadline }

  tasks.filter(task => task.work > 0).map(task => Task { ..task, release: max(task.release, now) })
}

// The unfinished tasks, and then one for each new job, under the id that it would get.
spec fn Queue.tasks_with(self, jobs: [Job]) -> [Task] {
  require @could_add(jobs)
  claim result.sum(task => task.work)
    == @plan.tasks.sum(task => task.work) + jobs.sum(job => job.work)

  proof no_work_is_lost(@plan.tasks, @now)

  last = jobs.last() else return still_to_do(@plan.tasks, @now)
  earlier = jobs[..jobs.size - 1]
  added = Task {
    id: @next_id + JobId(earlier.size),
    amount: last.work,
    work: last.work,
    release: max(last.release, @now),
    deadline: last.deadline,
  }

  @tasks_with(earlier) + [added]
}

// Says that each job has some work, a working tick, and an id to be given.
spec fn Queue.could_add(self, jobs: [Job]) -> Bool {
  Int(@next_id) + jobs.size <= Int.max_value()
    and every job in jobs { job.work > 0 and @has_time_for(job) }
}

spec fn Queue.has_time_for(self, job: Job) -> Bool {
  release = max(job.release, @now)
  release < job.deadline and uptime(@bookings(), release, job.deadline) > 0
}

// Says that the tasks' work fits in an Int, and that no interval needs more than the top speed.
spec fn Queue.has_room_for(self, tasks: [Task], bookings: [Booking]) -> Bool {
  tasks.sum(task => task.work) <= Int.max_value() and fit_under(tasks, bookings, @levels.top(), 1)
}

// Says that the plan is for just these tasks and bookings, and uses no level above the lowest one
// that's enough for every interval.
spec fn Queue.is_planned_for(self, tasks: [Task], bookings: [Booking]) -> Bool {
  @plan.tasks == tasks and @bookings() == bookings and every speed in @levels.speeds {
    if fit_under(tasks, bookings, speed, 1) { @plan.stays_under(speed) }
  }
}

// Says that an overload is true, and that no other interval has more demand per working tick.
spec fn Queue.is_worst(self, overload: Overload, tasks: [Task], bookings: [Booking]) -> Bool {
  Overload { interval, top_speed } = overload
  top_speed == @levels.top()
    and is_true_of(interval, tasks, bookings)
    and interval.work > top_speed * interval.working_ticks
    and fit_under(tasks, bookings, interval.work, interval.working_ticks)
}

spec fn Queue.can_submit(self, jobs: [Job]) -> Bool {
  @could_add(jobs) and @has_room_for(@tasks_with(jobs), @bookings())
}

spec fn Queue.is_right_to_refuse(self, jobs: [Job], refusal: Refusal) -> Bool {
  match refusal {
    :overload(overload) => @could_add(jobs) and @is_worst(overload, @tasks_with(jobs), @bookings())
    :no_work(job) => jobs.has(job) and job.work <= 0
    :no_time(job) => jobs.has(job) and not @has_time_for(job)
    // A batch is refused at its first fault, so a later job's work may be negative. That mustn't
    // cancel the work of the jobs before it.
    :too_much_work =>
      @plan.tasks.sum(task => task.work) + jobs.sum(job => max(job.work, 0)) > Int.max_value()
  }
}

// Says that a run is at a permitted level, and in the window that its job was submitted with.
spec fn Queue.allows(self, run: Run) -> Bool {
  @levels.speeds.has(run.speed)
    and @accepted.get(Int(run.job)) is some(job)
    and run.start.is_between(job.release, job.deadline)
    and run.end.is_between(job.release, job.deadline)
}

spec fn keeps_window(task: Task, job: Job, now: Tick) -> Bool {
  job.release <= task.release <= max(job.release, now) and task.deadline == job.deadline
}

spec fn is_part_of(task: Task, job: Job, now: Tick) -> Bool {
  task.amount == job.work
    and task.release == max(job.release, now)
    and task.deadline == job.deadline
}
