// A clock that steps back, as a caller sees it.

import slowly { Booking, Downtime, Job, Levels, Queue }
import ./helpers { described }

test "advancing to the past releases nothing, and the queue carries on" {
  var queue = Queue(Levels([1, 2, 4]))
  upload = queue.submit(Job { work: 12, release: 0, deadline: 10 })
  service = queue.book(Downtime { start: 2, end: 6 })
  _ = queue.advance_to(3)
  expect queue.advance_to(1).is_empty()
  expect queue.now == 3 and queue.remaining(upload) == 8
  expect queue.bookings() == [Booking { id: service, start: 3, end: 6 }]
  expect described(queue.advance_to(7)) == ["job 0 at 2: 6..7"]
}

test "advancing to the past doesn't replan" {
  var queue = Queue(Levels([1, 2, 4]))
  _ = queue.submit(Job { work: 1, release: 0, deadline: 2 })
  _ = queue.submit(Job { work: 1, release: 0, deadline: 4 })
  _ = queue.advance_to(1)
  _ = queue.advance_to(0)
  expect described(queue.upcoming()) == ["job 1 at 1: 2..3"]
}

test "a tick before the queue's start counts as now, even if it's negative" {
  var queue = Queue(Levels([1, 2, 4]), now: 5)
  for tick in [0, -3, Int.min_value()] {
    expect queue.advance_to(tick).is_empty() and queue.now == 5
  }

  _ = queue.submit(Job { work: 10, release: 0, deadline: 10 })
  expect described(queue.upcoming()) == ["job 0 at 2: 5..10"]
}

test "advancing to the past doesn't bring back its ticks, or a booking that's over" {
  var queue = Queue(Levels([1, 2, 4]))
  _ = queue.submit(Job { work: 12, release: 0, deadline: 10 })
  _ = queue.book(Downtime { start: 2, end: 4 })
  _ = queue.advance_to(4)
  _ = queue.advance_to(1)
  expect queue.book(Downtime { start: 1, end: 3 }) fails :bad_end(Downtime { start: 1, end: 3 })
  expect queue.submit(Job { work: 1, release: 1, deadline: 3 }) fails :no_time(_)
  expect queue.bookings().is_empty()
  expect described(queue.upcoming()) == ["job 0 at 2: 4..6", "job 0 at 1: 6..10"]
}
