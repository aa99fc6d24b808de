// Downtime, as a caller sees it.

import slowly {
  Booking, BookingRefusal, Downtime, Fraction, Interval, Job, Levels, Overload, Queue,
  UnknownBooking,
}
import ./helpers { described, down, job, queue_with }

fn paces(queue: Queue) -> List<Text> {
  queue.profile().paces.map(pace => "{pace.speed}: {pace.start}..{pace.end}")
}

test "a booking moves the work to the working ticks" {
  var queue = queue_with([job(12, 0, 10)])
  expect queue.profile().peak() == Fraction(6, 5)
  expect queue.book(down(2, 6)) == 0
  expect queue.profile().peak() == Fraction(2)
  expect queue.profile().busiest
    == Interval { start: 0, end: 10, working_ticks: 6, work: 12, jobs: [0] }
  expect paces(queue) == ["2: 0..2", "2: 6..10"]
  expect described(queue.upcoming()) == ["job 0 at 2: 0..2", "job 0 at 2: 6..10"]
}

test "the faster level doesn't start afresh after downtime" {
  var queue = queue_with([])
  expect queue.book(down(2, 4)) == 0 and queue.submit(job(13, 0, 10)) == 0
  expect queue.profile().peak() == Fraction(13, 8)
  expect described(queue.upcoming())
    == ["job 0 at 2: 0..2", "job 0 at 2: 4..7", "job 0 at 1: 7..10"]
  expect described(queue.advance_to(3)) == ["job 0 at 2: 0..2"]
  expect queue.remaining(0) == 9 and queue.bookings() == [Booking { id: 0, start: 3, end: 4 }]
}

test "an overload counts only the working ticks" {
  var queue = queue_with([job(12, 0, 10)])
  announced = queue.upcoming()
  expect queue.book(down(1, 9)) fails :overload(Overload {
    interval: Interval { start: 0, end: 10, working_ticks: 2, work: 12, jobs: [0] },
    top_speed: 4,
  })

  expect queue.upcoming() == announced
  expect queue.book(down(1, 8)) == 0
  expect described(queue.upcoming()) == ["job 0 at 4: 0..1", "job 0 at 4: 8..10"]
  expect queue.submit(job(1, 7, 9)) fails :overload(Overload {
    interval: Interval { start: 0, end: 10, working_ticks: 3, work: 13, jobs: [0, 1] },
    top_speed: 4,
  })
}

test "bookings can't take a job's last working tick" {
  var queue = queue_with([job(2, 0, 10), job(2, 4, 6)])
  expect queue.book_all([down(3, 5), down(5, 7)]) fails :no_time_for(1)
  expect queue.bookings().is_empty()
  expect queue.book_all([down(3, 5), down(5, 7), down(9, 9)]) fails :bad_end(Downtime {
    start: 9,
    end: 9,
  })
}

test "a job that lies in downtime has no time" {
  var queue = queue_with([])
  expect queue.book_all([down(3, 5), down(5, 7)]) == [0, 1]
  expect queue.submit(job(2, 4, 6)) fails :no_time(Job { work: 2, release: 4, deadline: 6 })
}

test "the first bad end is reported, and then the lowest job with no time, before an overload" {
  var queue = queue_with([job(30, 0, 10), job(1, 6, 7), job(1, 2, 3)])
  expect queue.book_all([down(1, 9), down(-3, 0), down(5, 4)]) fails :bad_end(Downtime {
    start: -3,
    end: 0,
  })

  expect queue.book(down(1, 9)) fails :no_time_for(1)
}

test "a job that finished early doesn't stand in a booking's way" {
  var queue = queue_with([job(1, 0, 10)])
  _ = queue.advance_to(1)
  expect queue.book(down(Int.min_value(), Int.max_value())) == 0
  expect queue.upcoming().is_empty() and queue.profile().busiest is none
}

test "an interval's ends may fall in downtime" {
  var queue = queue_with([])
  _ = queue.book_all([down(0, 2), down(6, 8)])
  _ = queue.submit_all([job(8, 1, 7), job(4, 7, 10), job(3, 0, 13)])
  expect queue.profile().busiest
    == Interval { start: 1, end: 10, working_ticks: 6, work: 12, jobs: [0, 1] }
  expect paces(queue) == ["2: 2..6", "2: 8..10", "1: 10..13"]
  expect described(queue.upcoming())
    == ["job 0 at 2: 2..6", "job 1 at 2: 8..10", "job 2 at 1: 10..13"]
}

test "a booking's start in the past counts as now" {
  var queue = queue_with([job(12, 0, 10)])
  _ = queue.advance_to(4)
  expect queue.remaining(0) == 6
  expect queue.book(down(1, 4)) fails :bad_end(Downtime { start: 1, end: 4 })
  expect queue.book(down(1, 7)) == 0
  expect queue.bookings() == [Booking { id: 0, start: 4, end: 7 }]
  expect described(queue.upcoming()) == ["job 0 at 2: 7..10"]
}

test "a booking's length doesn't affect the cost" {
  end = each(1_000_000_000_000_000_000, Int.max_value() - 1)
  var queue = queue_with([])
  _ = queue.book(down(1, end))
  _ = queue.submit(job(2, 0, end + 1))
  expect queue.profile().peak() == Fraction(1)
  expect described(queue.upcoming()) == ["job 0 at 1: 0..1", "job 0 at 1: {end}..{end + 1}"]
}

// Returns a queue whose plan would change if it were replanned. Its one booking is over.
fn partly_done() -> Queue {
  var queue = Queue(Levels([2]))
  _ = queue.book(down(0, 1))
  _ = queue.submit_all([job(7, 1, 9), job(1, 5, 9)])
  _ = queue.advance_to(3)
  queue
}

test "an empty batch doesn't replan, but any booking does" {
  var queue = partly_done()
  announced = queue.upcoming()
  expect queue.book_all([]).is_empty() and queue.upcoming() == announced
  expect queue.book(down(50, 60)) == 1 and queue.upcoming() != announced
}

test "lifting a booking frees what no other covers" {
  var queue = queue_with([job(12, 0, 10)])
  expect queue.book(down(2, 6)) == 0 and queue.book(down(4, 8)) == 1
  expect queue.profile().peak() == Fraction(3)
  expect described(queue.upcoming()) == ["job 0 at 4: 0..2", "job 0 at 2: 8..10"]
  _ = queue.advance_to(3)
  expect queue.remaining(0) == 4

  // The second time changes nothing.
  for _ in 0..2 {
    queue.lift(0)
    expect queue.profile().peak() == Fraction(4, 3)
    expect described(queue.upcoming()) == ["job 0 at 2: 3..4", "job 0 at 1: 8..10"]
    expect queue.bookings() == [Booking { id: 1, start: 4, end: 8 }]
  }

  expect queue.lift(2) fails UnknownBooking { id: 2 }
  expect queue.lift(-1) fails UnknownBooking { id: -1 }
}

test "lifting a booking that's over doesn't replan" {
  var queue = partly_done()
  announced = queue.upcoming()
  queue.lift(0)
  expect queue.upcoming() == announced
}

test "a booking's refusal says why" {
  interval = Interval { start: 0, end: 10, working_ticks: 2, work: 12, jobs: [0] }
  expect "{BookingRefusal.overload(Overload { interval, top_speed: 4 })}"
    == "ticks 0 to 10 need a speed of 6, and the top speed is 4"
  expect "{BookingRefusal.bad_end(down(1, 4))}" == "no time is left to book between ticks 1 and 4"
  expect "{BookingRefusal.no_time_for(1)}" == "job 1 would have no working tick"
  expect "{UnknownBooking { id: 2 }}" == "no booking was given the id 2"
}

test "lifting a booking replans, even if it frees no tick" {
  var queue = queue_with([job(1, 0, 2), job(1, 0, 4)])
  expect queue.book(down(10, 12)) == 0 and queue.book(down(10, 12)) == 1
  _ = queue.advance_to(1)
  expect described(queue.upcoming()) == ["job 1 at 1: 2..3"]
  queue.lift(0)
  expect described(queue.upcoming()) == ["job 1 at 1: 1..2"]
  expect queue.bookings() == [Booking { id: 1, start: 10, end: 12 }]
}
