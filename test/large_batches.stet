// Runs batches of the size that README.md speaks of, as a caller would.

import random
import slowly { BookingId, Downtime, Fraction, Job, JobId, Levels, Queue }
import ./loads { batch_size, booking_count }

data Mistake { what: Text }

fn check(is_right: Bool, what: Str) {
  if not is_right { fail Mistake { what } }
}

// Runs a queue to its end, and checks the runs against the jobs and the downtime that it was given.
fn check_runs(edit queue: Queue, jobs: [Job], downtime: [Downtime] = []) {
  check(queue.advance_to(Int.min_value()).is_empty(), "a tick in the past released runs")
  var to_come = downtime.sorted_by(outage => -outage.start)
  var owed = jobs.map(job => Fraction(job.work)), reached = Fraction(queue.now)
  for run in queue.advance_to(Int.max_value()) {
    job = jobs[Int(run.job)]
    check(reached.compare(run.start) <= 0 and run.start.compare(run.end) < 0, "runs overlap")
    check(run.start.compare(Fraction(job.release)) >= 0, "a job ran early")
    check(run.end.compare(Fraction(job.deadline)) <= 0, "a job ran late")
    while to_come.last() is some(outage) and run.end.compare(Fraction(outage.start)) > 0 {
      check(run.start.compare(Fraction(outage.end)) >= 0, "a job ran in downtime")
      _ = to_come.pop()
    }

    reached = run.end
    owed[Int(run.job)] = owed[Int(run.job)].sub(run.work())
  }

  check(owed.all(work => work == Fraction(0)), "a job didn't get exactly its work")
}

fn check_scattered() {
  var rng = random.new(1), queue = loads.fast_queue()
  jobs = loads.scattered_jobs(edit rng)
  ids = queue.submit_all(jobs[..batch_size / 2]) + queue.submit_all(jobs[batch_size / 2..])
  check(ids == List.filled_by(batch_size, at => JobId(at)), "the ids don't count up")
  check_runs(edit queue, jobs)
}

// Each job is busier than the one around it, so it's left just its own first and last tick.
fn check_nested() {
  var queue = loads.fast_queue()
  jobs = loads.nested_jobs()
  _ = queue.submit_all(jobs)
  profile = queue.profile()
  check(profile.peak() == Fraction(batch_size * batch_size, 2), "the peak is wrong")
  check(profile.paces.size == 2 * batch_size - 1, "a pace is missing")
  for pace in profile.paces {
    job = jobs[min(pace.start, 2 * batch_size - pace.end)]
    check(pace.speed == Fraction(job.work, 2), "a pace is wrong")
  }

  check_runs(edit queue, jobs)
}

// The windows form one chain, and the jobs fill it at exactly the top speed.
fn check_full() {
  var queue = Queue(Levels([7]))
  jobs = List.filled_by(batch_size, at => {
    Job { work: 7, release: at, deadline: min(at + 3, batch_size) }
  })

  _ = queue.submit_all(jobs)
  _ = queue.submit(Job { work: 1, release: 0, deadline: batch_size }) catch :overload(overload) {
    interval = overload.interval
    check((interval.start, interval.end) == (0, batch_size), "the wrong interval is blamed")
    check(interval.jobs.size == batch_size + 1, "the wrong jobs are blamed")
    check_runs(edit queue, jobs)
    return
  }

  fail Mistake { what: "a full queue took one more unit" }
}

// A booking is too short to cover a window, but may cut into one, or overlap another booking.
fn check_downtime() {
  var rng = random.new(2), queue = loads.fast_queue()
  jobs = loads.wide_jobs(edit rng)
  downtime = loads.scattered_downtime(edit rng)
  _ = queue.submit_all(jobs)
  ids = queue.book_all(downtime)
  check(
    ids == List.filled_by(booking_count, at => BookingId(at)),
    "the bookings' ids don't count up",
  )
  queue.lift(0)
  check(queue.bookings().map(booking => booking.id) == ids[1..], "the wrong bookings are listed")
  check_runs(edit queue, jobs, downtime[1..])
}

// The windows form one chain, with a tick of downtime in every ten, and the jobs fill it at exactly
// the top speed. So one job can only grow by as much as another has shrunk.
fn check_corrections() {
  var queue = Queue(Levels([1, 7]))
  var jobs = List.filled_by(batch_size, at => {
    Job { work: 63, release: 10 * at, deadline: 10 * min(at + 3, batch_size) }
  })

  downtime = List.filled_by(batch_size, at => Downtime { start: 10 * at + 4, end: 10 * at + 5 })
  _ = queue.submit_all(jobs)
  _ = queue.book_all(downtime)
  for (at, amount) in [(batch_size - 1, 3), (0, 123), (batch_size - 2, 0), (1, 126)] {
    queue.correct(JobId(at), amount)
    jobs[at].work = amount
  }

  queue.correct(JobId(batch_size / 2), 64) catch :overload(overload) {
    // That's every job but the one that was stopped.
    check(overload.interval.jobs.size == batch_size - 1, "the wrong jobs are blamed")
    check_runs(edit queue, jobs, downtime)
    return
  }

  fail Mistake { what: "a full queue's job grew by one more unit" }
}

fn main() {
  check_scattered()
  check_nested()
  check_full()
  check_downtime()
  check_corrections()
}
