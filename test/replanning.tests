// What's true of every kind of change, as a caller sees it.

import slowly { Booking, Interval, Overload, UnknownBooking }
import ./helpers { described, down, job, queue_with }

test "no kind of refusal replans, or uses an id" {
  var queue = queue_with([job(1, 0, 2), job(1, 0, 4)])
  _ = queue.advance_to(1)
  expect queue.submit(job(12, 1, 4)) fails :overload(Overload {
    interval: Interval { start: 1, end: 4, working_ticks: 3, work: 13, jobs: [1, 2] },
    top_speed: 4,
  })

  expect queue.book(down(1, 4)) fails :no_time_for(1)
  expect queue.correct(1, 13) fails :overload(Overload {
    interval: Interval { start: 1, end: 4, working_ticks: 3, work: 13, jobs: [1] },
    top_speed: 4,
  })

  expect queue.lift(0) fails UnknownBooking { id: 0 }
  expect described(queue.upcoming()) == ["job 1 at 1: 2..3"]
  expect queue.book(down(10, 12)) == 0
  expect described(queue.upcoming()) == ["job 1 at 1: 1..2"]
}

test "changing a copy of a queue leaves the first as it was" {
  var queue = queue_with([job(12, 0, 10)])
  _ = queue.book(down(2, 6))
  var other = copy queue
  other.lift(0)
  other.correct(0, 20)
  expect described(other.advance_to(5)) == ["job 0 at 2: 0..5"]

  expect queue.now == 0 and queue.bookings() == [Booking { id: 0, start: 2, end: 6 }]
  expect described(queue.upcoming()) == ["job 0 at 2: 0..2", "job 0 at 2: 6..10"]
  expect queue.submit(job(1, 0, 20)) == 1 and other.submit(job(1, 0, 20)) == 1
}
