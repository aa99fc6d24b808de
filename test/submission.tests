// Submitting jobs, as a caller sees it.

import slowly { Fraction, Interval, Job, JobId, Levels, Overload, Queue, Refusal }
import ./helpers { described }

test "an empty queue has nothing to do" {
  var queue = Queue(Levels([1]), now: 3)
  expect queue.submit_all([]).is_empty() and queue.profile().peak() == Fraction(0)
  expect queue.advance_to(9).is_empty() and queue.now == 9
  expect queue.remaining(0) is none and queue.remaining(-1) is none
}

test "an arrival changes the plan from now on" {
  var queue = Queue(Levels([1, 2, 4]))
  backup = queue.submit(Job { work: 12, release: 0, deadline: 10 })
  expect queue.profile().peak() == Fraction(6, 5)
  expect described(queue.advance_to(4)) == ["job 0 at 2: 0..2", "job 0 at 1: 2..4"]
  expect queue.remaining(backup) == 6

  photo = queue.submit(Job { work: 7, release: 4, deadline: 6 })
  expect queue.profile().peak() == Fraction(7, 2)
  expect described(queue.upcoming())
    == ["job 1 at 4: 4..11/2", "job 1 at 2: 11/2..6", "job 0 at 2: 6..8", "job 0 at 1: 8..10"]

  _ = queue.advance_to(6)
  expect queue.remaining(photo) == 0 and queue.remaining(backup) == 6
}

test "an empty batch leaves the plan as it was announced" {
  var queue = Queue(Levels([2]))
  _ = queue.submit(Job { work: 7, release: 0, deadline: 8 })
  _ = queue.submit(Job { work: 1, release: 4, deadline: 8 })
  _ = queue.advance_to(2)
  announced = described(queue.upcoming())
  expect queue.submit_all([]).is_empty()
  expect described(queue.advance_to(8)) == announced
}

test "work is done in whole units, so the peak can rise with no arrival" {
  var queue = Queue(Levels([1]))
  _ = queue.submit_all([
    Job { work: 1, release: 0, deadline: 3000 },
    Job { work: 1, release: 1, deadline: 1001 },
    Job { work: 1, release: 1000, deadline: 3000 },
  ])

  expect queue.profile().peak() == Fraction(1, 1000)
  expect described(queue.advance_to(1000)) == ["job 0 at 1: 0..1"]
  expect queue.profile().peak() == Fraction(1)
}

test "replanning doesn't start a job before its release" {
  var queue = Queue(Levels([1, 2]))
  _ = queue.submit(Job { work: 4, release: 6, deadline: 8 })
  expect queue.advance_to(1).is_empty()
  _ = queue.submit(Job { work: 1, release: 0, deadline: 2 })
  expect described(queue.upcoming()) == ["job 1 at 1: 1..2", "job 0 at 2: 6..8"]
}

test "the top speed may be met exactly, and one unit more is refused with its interval" {
  var queue = Queue(Levels([4]))
  _ = queue.submit(Job { work: 1, release: 0, deadline: 20 })
  _ = queue.submit(Job { work: 12, release: 2, deadline: 6 })
  interval = Interval { start: 2, end: 8, working_ticks: 6, work: 25, jobs: [1, 2] }
  expect queue.submit(Job { work: 13, release: 4, deadline: 8 }) fails :overload(Overload {
    interval: Interval { start: 2, end: 8, working_ticks: 6, work: 25, jobs: [1, 2] },
    top_speed: 4,
  })

  expect "{Refusal.overload(Overload { interval, top_speed: 4 })}"
    == "ticks 2 to 8 need a speed of 25/6, and the top speed is 4"

  expect queue.submit(Job { work: 12, release: 4, deadline: 8 }) == 2
}

test "of several overloaded intervals, the one with the most demand per tick is named" {
  var queue = Queue(Levels([1]))
  jobs = [0, 4, 8].map(release => Job { work: 3 + min(release, 1), release, deadline: release + 2 })
  expect queue.submit_all(jobs) fails :overload(Overload {
    interval: Interval { start: 4, end: 6, working_ticks: 2, work: 4, jobs: [1] },
    top_speed: 1,
  })
}

test "a job's runs aren't joined across idle time" {
  var queue = Queue(Levels([2]))
  _ = queue.submit(Job { work: 7, release: 0, deadline: 8 })
  _ = queue.submit(Job { work: 1, release: 4, deadline: 8 })
  expect described(queue.advance_to(8))
    == ["job 0 at 2: 0..2", "job 0 at 2: 4..11/2", "job 1 at 2: 11/2..6"]
}

test "a batch is refused as a whole" {
  var queue = Queue(Levels([1]))
  job = Job { work: 2, release: 0, deadline: 3 }
  expect queue.submit_all([job, job]) fails :overload(_)
  expect queue.submit_all([job, Job { ..job, work: each(0, -1) }]) fails :no_work(_)
  expect queue.upcoming().is_empty()
}

test "ids count up through batches, and a refusal uses none" {
  var queue = Queue(Levels([10]))
  jobs = [1, 2, 3].map(work => Job { work, release: 0, deadline: 2 })
  expect queue.submit_all(jobs) == [0, 1, 2]
  expect queue.submit_all(jobs + jobs + jobs) fails :overload(_)
  expect queue.submit_all(jobs) == [3, 4, 5] and queue.submit(jobs[1]) == 6
  expect List.filled_by(8, at => queue.remaining(JobId(at))) == [1, 2, 3, 1, 2, 3, 2, none]

  // The ids of finished jobs aren't used again, even once the queue is empty.
  _ = queue.advance_to(2)
  expect queue.submit(Job { work: 9, release: 2, deadline: 3 }) == 7
  expect queue.remaining(6) == 0 and queue.remaining(7) == 9
}

test "a job can't use time that has passed" {
  var queue = Queue(Levels([1]), now: 5)
  expect queue.submit(Job { work: 1, release: 0, deadline: 5 }) fails :no_time(_)
  expect queue.submit(Job { work: 1, release: 9, deadline: each(8, 9) }) fails :no_time(_)
  expect queue.submit(Job { work: 3, release: 0, deadline: 7 }) fails :overload(_)
  _ = queue.submit(Job { work: 2, release: -4, deadline: 7 })
  expect described(queue.upcoming()) == ["job 0 at 1: 5..7"]
}

test "a refusal names the job that's at fault" {
  var queue = Queue(Levels([1]), now: 2)
  good = Job { work: 1, release: 0, deadline: 3 }
  expect queue.submit_all([good, Job { ..good, work: 0 }]) fails :no_work(Job { work: 0, .. })
  expect queue.submit_all([good, Job { ..good, deadline: 2 }]) fails :no_time(Job {
    deadline: 2,
    ..,
  })

  expect "{Refusal.no_work(Job { ..good, work: -1 })}"
    == "a job's work is -1, but has to be above 0"
  expect "{Refusal.no_time(good)}" == "no time is left between ticks 0 and 3"
  expect "{Refusal.too_much_work}" == "the unfinished work would be more than 9223372036854775807"
}

test "a batch is refused for its first bad job, and for no work before no time or an overload" {
  var queue = Queue(Levels([1, 2, 4]))
  timeless = Job { work: 1, release: 3, deadline: 3 }
  workless = Job { work: 0, release: 0, deadline: 5 }
  expect queue.submit_all([timeless, workless]) fails :no_time(Job { work: 1, release: 3, .. })
  expect queue.submit_all([workless, timeless]) fails :no_work(Job { work: 0, release: 0, .. })
  expect queue.submit(Job { ..timeless, work: 0 }) fails :no_work(Job { work: 0, release: 3, .. })

  too_big = Job { work: 50, release: 0, deadline: 5 }
  expect queue.submit_all([too_big, workless]) fails :no_work(Job { work: 0, release: 0, .. })
}

test "a batch has too much work at the job that passes the limit, unless that job has no time" {
  var queue = Queue(Levels([1, 2, 4]))
  largest = Job { work: Int.max_value(), release: 0, deadline: 5 }
  batch = [largest, Job { ..largest, work: 1 }, Job { ..largest, work: 0 }]
  expect queue.submit_all(batch) fails :too_much_work

  timeless = Job { work: 1, release: 3, deadline: 3 }
  expect queue.submit_all([largest, timeless]) fails :no_time(Job { work: 1, release: 3, .. })
  expect queue.submit(Job { work: 5, release: 0, deadline: 5 }) == 0
}

test "work that's done no longer counts toward the limit" {
  most = Int.max_value()
  var queue = Queue(Levels([most]))
  _ = queue.submit(Job { work: most, release: 0, deadline: 1 })
  next = Job { work: most, release: 1, deadline: 2 }
  expect queue.submit(next) fails :too_much_work
  _ = queue.advance_to(1)
  expect queue.submit(next) == 1
}

test "the largest numbers stay exact" {
  most = Int.max_value()
  start = each(0, most - 2)
  var queue = Queue(Levels([each(1, 3, most - 1), most]), start)
  _ = queue.submit(Job { work: most - 5, release: start, deadline: most })
  _ = queue.submit(Job { work: 5, release: most - 1, deadline: most })
  expect queue.submit(Job { work: 1, release: start, deadline: most }) fails :too_much_work

  var done = [Fraction(0), Fraction(0)]
  for run in queue.advance_to(most) { done[Int(run.job)] = done[Int(run.job)].add(run.work()) }
  expect done == [Fraction(most - 5), Fraction(5)]
}
