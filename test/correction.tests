// Correcting a job's amount of work, as a caller sees it.

import slowly {
  Booking, CorrectionRefusal, Downtime, Fraction, Interval, Job, Levels, Overload, Queue,
}
import ./helpers { described, job, queue_with }

test "a job can be corrected before it starts" {
  var queue = queue_with([job(12, 0, 10)])
  queue.correct(0, 15)
  expect queue.remaining(0) == 15 and queue.profile().peak() == Fraction(3, 2)
  expect described(queue.upcoming()) == ["job 0 at 2: 0..5", "job 0 at 1: 5..10"]
}

test "the amount includes the work that was released" {
  var queue = queue_with([job(12, 0, 10)])
  _ = queue.advance_to(4)
  expect queue.remaining(0) == 6
  queue.correct(0, 9)
  expect queue.remaining(0) == 3 and queue.profile().peak() == Fraction(1, 2)
  expect described(queue.upcoming()) == ["job 0 at 1: 4..7"]
}

test "a job can be corrected again" {
  var queue = queue_with([job(12, 0, 10)])
  _ = queue.advance_to(4)
  queue.correct(0, 18)
  expect queue.remaining(0) == 12 and described(queue.upcoming()) == ["job 0 at 2: 4..10"]
  _ = queue.advance_to(6)
  expect queue.remaining(0) == 8
  queue.correct(0, 16)
  expect queue.remaining(0) == 6
  expect described(queue.upcoming()) == ["job 0 at 2: 6..8", "job 0 at 1: 8..10"]
}

test "a corrected job keeps its place in a tie, and no id is used" {
  var queue = queue_with([job(4, 0, 8), job(4, 0, 8)])
  queue.correct(0, 12)
  expect described(queue.upcoming()) == ["job 0 at 2: 0..6", "job 1 at 2: 6..8"]
  expect queue.submit(job(1, 0, 8)) == 2
}

test "a correction is planned around downtime" {
  var queue = queue_with([job(12, 0, 10)])
  _ = queue.book(Downtime { start: 2, end: 6 })
  queue.correct(0, 18)
  expect queue.profile().peak() == Fraction(3)
  expect described(queue.upcoming())
    == ["job 0 at 4: 0..2", "job 0 at 4: 6..7", "job 0 at 2: 7..10"]
  expect queue.bookings() == [Booking { id: 0, start: 2, end: 6 }]
}

test "a job can be corrected during downtime, which can then be lifted" {
  var queue = queue_with([job(12, 0, 10)])
  _ = queue.book(Downtime { start: 2, end: 6 })
  _ = queue.advance_to(3)
  queue.correct(0, 9)
  expect queue.remaining(0) == 5
  expect queue.profile().busiest
    == Interval { start: 3, end: 10, working_ticks: 4, work: 5, jobs: [0] }
  expect described(queue.upcoming()) == ["job 0 at 2: 6..7", "job 0 at 1: 7..10"]
  expect queue.bookings() == [Booking { id: 0, start: 3, end: 6 }]

  queue.lift(0)
  expect queue.profile().peak() == Fraction(5, 7)
  expect described(queue.upcoming()) == ["job 0 at 1: 3..8"]
}

test "a correction can move the busiest interval" {
  var queue = queue_with([job(12, 0, 10), job(8, 4, 6)])
  expect queue.profile().peak() == Fraction(4)
  queue.correct(1, 2)
  expect queue.profile().peak() == Fraction(7, 5) and queue.remaining(0) == 12
  expect queue.profile().busiest
    == Interval { start: 0, end: 10, working_ticks: 10, work: 14, jobs: [0, 1] }
}

test "the amount that a job already has doesn't replan" {
  var queue = queue_with([job(1, 0, 2), job(1, 0, 4)])
  _ = queue.advance_to(1)
  expect described(queue.upcoming()) == ["job 1 at 1: 2..3"]
  queue.correct(1, 1)
  expect described(queue.upcoming()) == ["job 1 at 1: 2..3"]
}

test "the id is checked first, then that the job is unfinished, and then the amount" {
  var queue = queue_with([job(2, 0, 4), job(4, 6, 10)])
  _ = queue.advance_to(4)
  expect queue.correct(2, each(0, -1)) fails :unknown_job(2)
  expect queue.correct(-1, 0) fails :unknown_job(-1)
  expect queue.correct(0, each(2, 0, 1, 3, -1)) fails :finished(0)
  expect queue.correct(1, -1) fails :no_work(-1)
  expect queue.correct(1, -3) fails :no_work(-3)
  expect described(queue.upcoming()) == ["job 1 at 1: 6..10"]
}

test "released work can't be taken back" {
  var queue = queue_with([job(12, 0, 10)])
  _ = queue.advance_to(4)
  expect queue.correct(0, each(0, 1, 5)) fails :already_released(6)
  expect queue.correct(0, each(-1, Int.min_value())) fails :no_work(_)
  expect described(queue.upcoming()) == ["job 0 at 1: 4..10"]
}

test "an amount of just the released work finishes the job" {
  var queue = queue_with([job(12, 0, 10)])
  _ = queue.advance_to(4)
  _ = queue.submit(job(2, 6, 10))
  queue.correct(0, 6)
  expect queue.remaining(0) == 0 and described(queue.upcoming()) == ["job 1 at 1: 6..8"]
  expect queue.profile().busiest
    == Interval { start: 6, end: 10, working_ticks: 4, work: 2, jobs: [1] }
  expect queue.correct(0, each(6, 12)) fails :finished(0)
}

test "a job that hasn't started can be stopped, and its id isn't given again" {
  var queue = queue_with([job(12, 5, 10)])
  queue.correct(0, 0)
  expect queue.remaining(0) == 0 and queue.upcoming().is_empty()
  expect queue.profile().peak() == Fraction(0) and queue.profile().busiest is none
  expect queue.correct(0, each(0, 12)) fails :finished(0)
  expect queue.book(Downtime { start: 5, end: 10 }) == 0
  expect queue.submit(job(0, 0, 5)) fails :no_work(_)
  expect queue.submit(job(5, 0, 5)) == 1
}

test "an outage fits once the jobs that its refusals name are corrected" {
  var queue = queue_with([job(12, 0, 10), job(2, 3, 5)])
  outage = Downtime { start: 0, end: 8 }
  expect queue.book(outage) fails :no_time_for(1)
  queue.correct(1, 0)
  expect queue.book(outage) fails :overload(Overload {
    interval: Interval { start: 0, end: 10, working_ticks: 2, work: 12, jobs: [0] },
    top_speed: 4,
  })

  queue.correct(0, 8)
  expect queue.book(outage) == 0 and queue.advance_to(8).is_empty()
  expect described(queue.upcoming()) == ["job 0 at 4: 8..10"]
}

test "in an open window, only a job with no released work can be corrected to 0" {
  var queue = queue_with([job(4, 0, 8), job(4, 0, 8)])
  _ = queue.advance_to(2)
  expect queue.remaining(0) == 2 and queue.remaining(1) == 4
  expect queue.correct(0, 0) fails :already_released(2)
  expect queue.correct(0, -1) fails :no_work(-1)
  expect queue.correct(1, -1) fails :no_work(-1)
  queue.correct(1, 0)
  expect queue.profile().peak() == Fraction(1, 3)
  expect described(queue.upcoming()) == ["job 0 at 1: 2..4"]
}

test "a correction may meet the top speed exactly, and one unit more is refused with its interval" {
  var queue = queue_with([job(12, 0, 10)])
  _ = queue.advance_to(4)
  _ = queue.submit(job(2, 6, 10))
  _ = queue.book(Downtime { start: 5, end: 7 })
  announced = queue.upcoming()
  expect queue.correct(0, 21) fails :overload(Overload {
    interval: Interval { start: 4, end: 10, working_ticks: 4, work: 17, jobs: [0, 1] },
    top_speed: 4,
  })

  expect queue.upcoming() == announced and queue.remaining(0) == 6
  queue.correct(0, 20)
  expect queue.remaining(0) == 14 and queue.profile().peak() == Fraction(4)
}

test "only the work that's left counts toward the limit" {
  most = Int.max_value()
  var queue = Queue(Levels([1, most]))
  _ = queue.submit_all([job(4, 0, 4), job(2, 4, 6)])
  expect queue.correct(0, most - 1) fails :too_much_work
  _ = queue.advance_to(2)
  queue.correct(0, most)
  expect queue.remaining(0) == most - 2
  expect queue.correct(1, each(3, most)) fails :too_much_work
}

test "a correction's refusal says why" {
  interval = Interval { start: 4, end: 10, working_ticks: 4, work: 17, jobs: [0, 1] }
  expect "{CorrectionRefusal.unknown_job(2)}" == "no job was given the id 2"
  expect "{CorrectionRefusal.finished(0)}" == "job 0 is finished"
  expect "{CorrectionRefusal.no_work(-3)}" == "a job's work is -3, but can't be below 0"
  expect "{CorrectionRefusal.already_released(6)}"
    == "the amount is below the 6 that the worker was already given"
  expect "{CorrectionRefusal.too_much_work}"
    == "the unfinished work would be more than 9223372036854775807"
  expect "{CorrectionRefusal.overload(Overload { interval, top_speed: 4 })}"
    == "ticks 4 to 10 need a speed of 17/4, and the top speed is 4"
}
