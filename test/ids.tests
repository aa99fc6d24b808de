// Ids, as a caller sees them. test/mixed_ids.sh checks that the two kinds don't mix.

import slowly { BookingId, Downtime, Job, JobId, Levels, Queue, UnknownBooking }

test "an id prints as its number, and can be turned into it and back" {
  var queue = Queue(Levels([1, 2, 4]))
  service = queue.book(Downtime { start: 2, end: 6 })
  upload = queue.submit(Job { work: 12, release: 0, deadline: 10 })
  expect "{service} {upload}" == "0 0"
  expect queue.remaining(JobId(Int(upload))) == 12
  queue.lift(BookingId(Int(service)))
  expect queue.upcoming().map(run => "{run.speed}: {run.start}..{run.end}")
    == ["2: 0..2", "1: 2..10"]
}

test "an id that's made from any other number was never given" {
  var queue = Queue(Levels([1, 2, 4]))
  _ = queue.book(Downtime { start: 2, end: 6 })
  _ = queue.submit(Job { work: 12, release: 0, deadline: 10 })
  number = each(1, -1, Int.min_value(), Int.max_value())
  expect queue.remaining(JobId(number)) is none
  expect queue.correct(JobId(number), 12) fails :unknown_job(_)
  expect queue.lift(BookingId(number)) fails UnknownBooking { .. }
}

test "jobs' ids can be compared, sorted and used as keys" {
  var queue = Queue(Levels([1, 2, 4]))
  ids = queue.submit_all(List.filled(12, Job { work: 1, release: 0, deadline: 10 }))
  expect ids[2] < ids[10] and ids[2] != ids[10] and ids.reversed().sorted() == ids
  expect Map.of(ids, id => (id, Int(id))).get(JobId(10)) == 10
}

test "bookings' ids can be compared, sorted and used as keys" {
  var queue = Queue(Levels([1, 2, 4]))
  ids = queue.book_all(List.filled(12, Downtime { start: 2, end: 6 }))
  expect ids[2] < ids[10] and ids[2] != ids[10] and ids.reversed().sorted() == ids
  expect Map.of(ids, id => (id, Int(id))).get(BookingId(10)) == 10
}
