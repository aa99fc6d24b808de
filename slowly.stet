// A deadline queue that also chooses the worker's speed, so that every job finishes on time at the
// gentlest pace.
//
//     var queue = Queue(Levels([1, 2, 4]))
//     backup = queue.submit(Job { work: 12, release: 0, deadline: 10 })
//     for run in queue.advance_to(5) { … }
//
// The queue reads no clock and runs nothing itself. The caller chooses the units of work and time.

pub module

part src/booking, src/correction, src/replanning, src/proofs/queue

import ./src/calendar as work_calendar {
  Calendar, fit_under, have_time, is_down, uptime, uptime_is_bounded,
}
import ./src/fraction
import ./src/levels as speed_levels
import ./src/plan { Plan, do_the_difference, is_in_own_window, only_work_fell, plan_shows_room }
import ./src/profile { has_lowest_peak, is_true_of }
import ./src/ratio { whole }
import ./src/runs as worker_runs {
  go_forward, never_ran, one_after_another, whole_works_add_up, work_done,
}
import ./src/timeline { Task, demand, ids_rise, work_of }

pub type BadLevels = speed_levels.BadLevels
pub type Booking = work_calendar.Booking
pub type BookingId = work_calendar.BookingId
pub type Fraction = fraction.Fraction
pub type Interval = profile.Interval
pub type JobId = timeline.JobId
pub type Levels = speed_levels.Levels
pub type Overload = plan.Overload
pub type Pace = profile.Pace
pub type Profile = profile.Profile
pub type Run = worker_runs.Run
pub type Speed = speed_levels.Speed
pub type Tick = timeline.Tick
pub type Work = timeline.Work

// Work that may start at `release`, may be interrupted, and has to be done by `deadline`.
pub data Job { work: Int, release: Int, deadline: Int }

pub type Refusal =
  | overload(Overload)  // No schedule could stay under the top speed.
  | no_work(Job)        // The work is 0 or less.
  | no_time(Job)        // No working tick is left between the release and the deadline.
  | too_much_work       // The unfinished work of all jobs wouldn't fit in an Int.

Refusal is Shown {
  fn text(self) -> LogLine {
    match self {
      :overload(overload) => overload_text(overload)
      :no_work(job) => "a job's work is {job.work}, but has to be above 0"
      :no_time(job) => "no time is left between ticks {job.release} and {job.deadline}"
      :too_much_work => too_much_work_text()
    }
  }
}

fn overload_text(overload: Overload) -> LogLine {
  Overload { interval, top_speed } = overload
  (start, end, speed) = (interval.start, interval.end, interval.speed())
  "ticks {start} to {end} need a speed of {speed}, and the top speed is {top_speed}"
}

fn too_much_work_text() -> LogLine { "the unfinished work would be more than {Int.max_value()}" }

pub type Queue {
  pub readonly levels: Levels,
  pub readonly now: Tick,
  next_id: JobId,
  next_booking_id: BookingId,
  booked: List<Booking>,  // The bookings that were in force at the last replanning.
  plan: Plan,
  accepted: ProofOnly<List<Job>>,  // Every job, with its latest amount, at the position of its id.
  released: ProofOnly<List<Run>>,  // Every run that `advance_to` has returned.
}
  // No job is ever late.
  claim every task in @plan.tasks { task.work == 0 or @now < task.deadline }
  claim @plan.uses_only(@levels) and @plan.starts_from(@now, 1)
  claim @plan.tasks.sum(task => task.work) <= Int.max_value()
  // No two jobs have the same id, and no id is ever given again.
  claim ids_rise(@plan.tasks) and Int(@next_id) == @accepted.size
  claim every task in @plan.tasks { 0 <= task.id < @next_id }
  // However often the plan changes, a job keeps the window that it was submitted with.
  claim every task in @plan.tasks { keeps_window(task, @accepted[Int(task.id)], @now) }
  claim every task in @plan.tasks { task.work <= task.amount == @accepted[Int(task.id)].work }
  // What the worker was told to do for a job, and what's left of it, make up exactly its work.
  claim every at, job in @accepted {
    work_done(@released, JobId(at)).equals(whole(job.work - work_of(@plan.tasks, JobId(at))))
  }
  claim every run in @released { @allows(run) and run.lies_in(0, @now) }
  claim go_forward(@released)
  // Nothing is planned during downtime.
  claim every booking in @booked { @plan.avoids(booking) }
  claim are_numbered(@booked, @next_booking_id)
  // Only a correction changes a job that was accepted, which it does through `replan`.
  claim every method except [correct, replan] { (old @accepted).is_prefix_of(@accepted) }
  // The past stays as it was.
  claim every method {
    (old @released).is_prefix_of(@released)
      and @now >= old @now
      and @next_booking_id >= old @next_booking_id
      and @levels == old @levels
  }

pub fn Queue.new(take levels: Levels, now: Tick = 0) -> Queue {
  claim result.levels == old levels and result.now == now
  claim result.next_id == 0 and result.plan.tasks.is_empty()
  claim result.next_booking_id == 0 and result.bookings().is_empty()

  Queue {
    levels,
    now,
    next_id: 0,
    next_booking_id: 0,
    booked: [],
    plan: Plan.empty(),
    accepted: proof_only([]),
    released: proof_only([]),
  }
}

// Adds a job, replans all that's unfinished, and returns the job's id. A refusal changes nothing.
pub fn Queue.submit(edit self, job: Job) -> JobId fails Refusal {
  claim succeeds == (old self).can_submit([job])
  claim if fails refusal {
    identical(self, old self) and @is_right_to_refuse([job], refusal)
  }

  claim if succeeds {
    result == old @next_id and @accepted == old @accepted + [job] and @now == old @now
  }

  claim if succeeds {
    @is_planned_for((old self).tasks_with([job]), (old self).bookings())
  }

  claim never panics except [out_of_ids]
  claim terminates

  @submit_all([job])[0]
}

// Adds all of the jobs or none, and returns their ids in the same order. It replans only once,
// and an empty batch changes nothing.
pub fn Queue.submit_all(edit self, jobs: [Job]) -> List<JobId> fails Refusal {
  claim succeeds == (jobs.is_empty() or (old self).can_submit(jobs))
  claim if fails refusal {
    identical(self, old self) and @is_right_to_refuse(jobs, refusal)
  }

  // A submission that adds no job can't change what the worker was told to expect.
  claim if @accepted == old @accepted { identical(self, old self) }

  claim @bookings() == (old self).bookings() and @next_booking_id == old @next_booking_id

  // Ids count up, and only the jobs that are accepted use them.
  claim if succeeds {
    result.map(id => Int(id)) == range_list(Int(old @next_id), Int(@next_id))
      and result.size == jobs.size
      and @accepted == old @accepted + jobs
      and @released == old @released
      and @now == old @now
  }

  claim if succeeds and not jobs.is_empty() {
    @is_planned_for((old self).tasks_with(jobs), @bookings())
  }

  claim never panics except [out_of_ids]
  claim terminates

  if jobs.is_empty() { return [] }

  var draft = @draft(@bookings())
  draft.next_id = JobId(id_after(Int(@next_id), jobs.size))
  proof unfinished_work_fits(self, draft.bookings)
  var ids = List<JobId>(), total = draft.tasks.sum(task => task.work)
  for at, job in jobs {
    invariant @could_add(jobs[..at]) and draft.tasks == @tasks_with(jobs[..at])
    invariant total == draft.tasks.sum(task => task.work)
    invariant total
      == @plan.tasks.sum(task => task.work) + jobs[..at].sum(done => max(done.work, 0))
    invariant every id: JobId {
      work_of(draft.tasks, id)
        == work_of(@plan.tasks, id) + (jobs[..at].get(Int(id) - Int(@next_id))?.work else 0)
    }

    release = max(job.release, @now)
    proof uptime_is_bounded(draft.bookings, release, job.deadline)
    if job.work <= 0 { fail :no_work(job) }
    if job.deadline <= release or draft.calendar.working_ticks(release, job.deadline) == 0 {
      fail :no_time(job)
    }

    total = total.checked_add(job.work) else fail :too_much_work

    id = @next_id + JobId(at)
    draft.tasks.push(Task { id, amount: job.work, work: job.work, release, deadline: job.deadline })
    ids.push(id)
  }

  prove every id in @next_id..draft.next_id { work_done(@released, id) == whole(0) } by {
    never_ran(@released, id)
  }

  draft.accepted = proof_only(@accepted + jobs)
  @replan(draft) catch overload { fail :overload(overload) }
  ids
}

// Moves the clock on, and returns what the worker has to do from the old `now` until `tick`. The
// queue counts that work as done, so later arrivals can only change what comes after `tick`.
// A tick in the past counts as now, so it changes nothing.
pub fn Queue.advance_to(edit self, tick: Int) -> List<Run> {
  claim if tick <= old @now {
    result.is_empty() and identical(self, old self)
  } else {
    @now == tick
  }

  claim @levels == old @levels and only_work_fell(old @plan.tasks, @plan.tasks)
  claim @accepted == old @accepted and @released == old @released + result
  claim every run in result { is_in_own_window(run, old @plan.tasks) and @allows(run) }

  // The work that's counted as done is just what the runs do.
  claim do_the_difference(result, old @plan.tasks, @plan.tasks)

  // The worker does one thing at a time, and only between the two ticks.
  claim go_forward(result) and every run in result { run.lies_in(old @now, tick) }

  // No run overlaps downtime, and all that a booking loses is the time that has passed.
  claim every booking in (old self).bookings() {
    every run in result { run.avoids(booking) }
  }

  claim @bookings() == still_to_come((old self).bookings(), @now)
  claim @next_booking_id == old @next_booking_id

  // Idle time is never given as a run.
  claim every run in result { run.speed > 0 }

  claim every speed: Speed {
    if (old @plan).stays_under(speed) {
      @plan.stays_under(speed) and every run in result { run.speed <= speed }
    }
  }

  claim never panics
  claim terminates

  // Cutting the listed bookings at the new tick gives the same as cutting the stored ones there.
  proof time_passes_in_steps(@booked, @now, max(tick, @now))
  if tick <= @now { return [] }

  runs = @plan.run_until(tick)
  proof one_after_another(@released, runs, @now, tick)

  // Without this step, the search reaches its limit in a project that imports the package.
  prove every run in runs { @allows(run) } by {
    window_is_the_jobs(run, old @plan.tasks, @accepted, @now)
  }

  prove every at, job in @accepted {
    work_done(@released + runs, JobId(at)).equals(whole(job.work - work_of(@plan.tasks, JobId(at))))
  } by {
    id = JobId(at)
    (had, has) = (work_of(old @plan.tasks, id), work_of(@plan.tasks, id))
    whole_works_add_up(@released, runs, @released + runs, id, job.work - had, had - has)
  }

  @released = proof_only(@released + runs)
  @now = tick
  runs
}

// Returns all that the worker will do from now on, if the jobs and the bookings stay as they are.
pub fn Queue.upcoming(self) -> List<Run> {
  claim go_forward(result) and do_the_difference(result, @plan.tasks, [])
  claim every run in result { @allows(run) and run.lies_in(@now, Int.max_value()) }
  claim every run in result { run.speed > 0 }
  claim every booking in @bookings() {
    every run in result { run.avoids(booking) }
  }

  claim every speed: Speed {
    if @plan.stays_under(speed) {
      every run in result { run.speed <= speed }
    }
  }

  claim never panics
  claim terminates

  var rehearsal = copy @plan
  rehearsal.run_until(Int.max_value())
}

// Works out the ideal speeds for the unfinished work, before any rounding to levels.
pub fn Queue.profile(self) -> Profile {
  claim has_lowest_peak(result, @unfinished(), @bookings())
  claim never panics
  claim terminates

  proof unfinished_work_fits(self, @bookings())
  profile.profile_of(@unfinished(), Calendar(@bookings()))
}

// Returns the work that a job has left, which is 0 once it's done, or none if no job had that id.
pub fn Queue.remaining(self, id: JobId) -> Int? {
  claim (result is not none) == (0 <= id < @next_id)
  claim if result is some(work) { work == work_of(@plan.tasks, id) }
  claim never panics
  claim terminates

  if not (0 <= id < @next_id) { return none }

  // The tasks are in order of id, and finished ones are dropped at each replanning.
  at = @plan.tasks.partition_point(task => task.id < id)
  if @plan.tasks.get(at) is some(task) and task.id == id { task.work } else { 0 }
}

fn Queue.unfinished(self) -> List<Task> {
  claim result == still_to_do(@plan.tasks, @now)

  // Replanning neither loses nor repeats work.
  claim result.sum(task => task.work) == @plan.tasks.sum(task => task.work)
  claim every id: JobId { work_of(result, id) == work_of(@plan.tasks, id) }
  claim ids_rise(result) and every task in result { 0 <= task.id < @next_id }

  // All that a job's window loses is the time that has passed.
  claim every task in result {
    0 < task.work <= task.amount and is_part_of(task, @accepted[Int(task.id)], @now)
  }

  @plan.tasks
    .filter(task => task.work > 0)
    .map(task => Task { ..task, release: max(task.release, @now) })
}

// What's left at `now` of the tasks that aren't finished.
spec fn still_to_do(tasks: [Task], now: Tick) -> [Task] {
  require every task in tasks { task.work == 0 or now < task.deadline }

  tasks.filter(task => task.work > 0).map(task => Task { ..task, release: max(task.release, now) })
}

// The unfinished tasks, and then one for each new job, under the id that it would get.
spec fn Queue.tasks_with(self, jobs: [Job]) -> [Task] {
  require @could_add(jobs)
  claim result.sum(task => task.work)
    == @plan.tasks.sum(task => task.work) + jobs.sum(job => job.work)

  proof no_work_is_lost(@plan.tasks, @now)

  last = jobs.last() else return still_to_do(@plan.tasks, @now)
  earlier = jobs[..jobs.size - 1]
  added = Task {
    id: @next_id + JobId(earlier.size),
    amount: last.work,
    work: last.work,
    release: max(last.release, @now),
    deadline: last.deadline,
  }

  @tasks_with(earlier) + [added]
}

// Says that each job has some work, a working tick, and an id to be given.
spec fn Queue.could_add(self, jobs: [Job]) -> Bool {
  Int(@next_id) + jobs.size <= Int.max_value()
    and every job in jobs { job.work > 0 and @has_time_for(job) }
}

spec fn Queue.has_time_for(self, job: Job) -> Bool {
  release = max(job.release, @now)
  release < job.deadline and uptime(@bookings(), release, job.deadline) > 0
}

// Says that the tasks' work fits in an Int, and that no interval needs more than the top speed.
spec fn Queue.has_room_for(self, tasks: [Task], bookings: [Booking]) -> Bool {
  tasks.sum(task => task.work) <= Int.max_value() and fit_under(tasks, bookings, @levels.top(), 1)
}

// Says that the plan is for just these tasks and bookings, and uses no level above the lowest one
// that's enough for every interval.
spec fn Queue.is_planned_for(self, tasks: [Task], bookings: [Booking]) -> Bool {
  @plan.tasks == tasks and @bookings() == bookings and every speed in @levels.speeds {
    if fit_under(tasks, bookings, speed, 1) { @plan.stays_under(speed) }
  }
}

// Says that an overload is true, and that no other interval has more demand per working tick.
spec fn Queue.is_worst(self, overload: Overload, tasks: [Task], bookings: [Booking]) -> Bool {
  Overload { interval, top_speed } = overload
  top_speed == @levels.top()
    and is_true_of(interval, tasks, bookings)
    and interval.work > top_speed * interval.working_ticks
    and fit_under(tasks, bookings, interval.work, interval.working_ticks)
}

spec fn Queue.can_submit(self, jobs: [Job]) -> Bool {
  @could_add(jobs) and @has_room_for(@tasks_with(jobs), @bookings())
}

spec fn Queue.is_right_to_refuse(self, jobs: [Job], refusal: Refusal) -> Bool {
  match refusal {
    :overload(overload) => @could_add(jobs) and @is_worst(overload, @tasks_with(jobs), @bookings())
    :no_work(job) => jobs.has(job) and job.work <= 0
    :no_time(job) => jobs.has(job) and not @has_time_for(job)
    // A batch is refused at its first fault, so a later job's work may be negative. That mustn't
    // cancel the work of the jobs before it.
    :too_much_work =>
      @plan.tasks.sum(task => task.work) + jobs.sum(job => max(job.work, 0)) > Int.max_value()
  }
}

// Says that a run is at a permitted level, and in the window that its job was submitted with.
spec fn Queue.allows(self, run: Run) -> Bool {
  @levels.speeds.has(run.speed)
    and @accepted.get(Int(run.job)) is some(job)
    and run.start.is_between(job.release, job.deadline)
    and run.end.is_between(job.release, job.deadline)
}

spec fn keeps_window(task: Task, job: Job, now: Tick) -> Bool {
  job.release <= task.release <= max(job.release, now) and task.deadline == job.deadline
}

spec fn is_part_of(task: Task, job: Job, now: Tick) -> Bool {
  task.amount == job.work
    and task.release == max(job.release, now)
    and task.deadline == job.deadline
}

proof fn window_is_the_jobs(run: Run, tasks: [Task], jobs: [Job], now: Tick) {
  require is_in_own_window(run, tasks)
  require every task in tasks {
    0 <= Int(task.id) < jobs.size and keeps_window(task, jobs[Int(task.id)], now)
  }

  claim jobs.get(Int(run.job)) is some(job)
    and run.start.is_between(job.release, job.deadline)
    and run.end.is_between(job.release, job.deadline)
}
