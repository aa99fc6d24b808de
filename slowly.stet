// A deadline queue that also chooses the worker's speed, so that every job finishes on time at the
// gentlest pace.
//
//     var queue = Queue(Levels([1, 2, 4]))
//     backup = queue.submit(Job { work: 12, release: 0, deadline: 10 })
//     for run in queue.advance_to(5) { … }
//
// The queue reads no clock and runs nothing itself. The caller chooses the units of work and time.
//
// This file has the queue's type, and what always holds of it. The rest is in src/:
// - submission.stet, correction.stet and booking.stet have the calls that change what's planned.
// - replanning.stet has the step that those share.
// - advancing.stet has `advance_to`, and asking.stet has `upcoming`, `profile` and `remaining`.
// - terms.stet defines the words in the queue's claims.

pub module

part src/submission, src/correction, src/booking, src/replanning, src/advancing, src/asking
part src/terms, src/proofs/queue

import ./src/calendar as work_calendar {
  Calendar, fit_under, have_time, is_down, uptime, uptime_is_bounded,
}
import ./src/fraction
import ./src/levels as speed_levels
import ./src/plan {
  Plan, do_the_difference, is_in_own_window, only_remaining_fell, plan_shows_room,
}
import ./src/profile { has_lowest_peak, is_true_of }
import ./src/ratio { whole }
import ./src/runs as worker_runs {
  go_forward, never_ran, one_after_another, whole_works_add_up, work_done,
}
import ./src/timeline { Task, demand, ids_rise, remaining_of }

pub type BadLevels = speed_levels.BadLevels
pub type Booking = work_calendar.Booking
pub type BookingId = work_calendar.BookingId
pub type Fraction = fraction.Fraction
pub type Interval = profile.Interval
pub type JobId = timeline.JobId
pub type Levels = speed_levels.Levels
pub type Overload = plan.Overload
pub type Pace = profile.Pace
pub type Profile = profile.Profile
pub type Run = worker_runs.Run
pub type Speed = speed_levels.Speed
pub type Tick = timeline.Tick
pub type Work = timeline.Work

pub type Queue {
  pub readonly levels: Levels,
  pub readonly now: Tick,
  next_id: JobId,
  next_booking_id: BookingId,
  booked: List<Booking>,  // The bookings that were in force at the last replanning.
  plan: Plan,
  accepted: ProofOnly<List<Job>>,  // Every job, with its latest amount, at the position of its id.
  released: ProofOnly<List<Run>>,  // Every run that `advance_to` has returned.
}
  // No job is ever late.
  claim every task in @plan.tasks { task.remaining == 0 or @now < task.deadline }
  claim @plan.uses_only(@levels) and @plan.starts_from(@now, 1)
  claim @plan.tasks.sum(task => task.remaining) <= Int.max_value()
  // No two jobs have the same id, and no id is ever given again.
  claim ids_rise(@plan.tasks) and Int(@next_id) == @accepted.size
  claim every task in @plan.tasks { 0 <= task.id < @next_id }
  // However often the plan changes, a job keeps the window that it was submitted with.
  claim every task in @plan.tasks { keeps_window(task, @accepted[Int(task.id)], @now) }
  claim every task in @plan.tasks { task.remaining <= task.work == @accepted[Int(task.id)].work }
  // What the worker was told to do for a job, and what's left of it, make up exactly its work.
  claim every at, job in @accepted {
    work_done(@released, JobId(at)).equals(whole(job.work - remaining_of(@plan.tasks, JobId(at))))
  }
  claim every run in @released { @allows(run) and run.lies_in(0, @now) }
  claim go_forward(@released)
  // Nothing is planned during downtime.
  claim every booking in @booked { @plan.avoids(booking) }
  claim are_numbered(@booked, @next_booking_id)
  // Only a correction changes a job that was accepted, which it does through `replan`.
  claim every method except [correct, replan] { (old @accepted).is_prefix_of(@accepted) }
  // The past stays as it was.
  claim every method {
    (old @released).is_prefix_of(@released)
      and @now >= old @now
      and @next_booking_id >= old @next_booking_id
      and @levels == old @levels
  }

pub fn Queue.new(take levels: Levels, now: Tick = 0) -> Queue {
  claim result.levels == old levels and result.now == now
  claim result.next_id == 0 and result.plan.tasks.is_empty()
  claim result.next_booking_id == 0 and result.bookings().is_empty()

  Queue {
    levels,
    now,
    next_id: 0,
    next_booking_id: 0,
    booked: [],
    plan: Plan.empty(),
    accepted: proof_only([]),
    released: proof_only([]),
  }
}
