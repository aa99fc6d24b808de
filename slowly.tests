fn described(runs: [Run]) -> List<Text> {
  runs.map(run => "job {run.job} at {run.speed}: {run.start}..{run.end}")
}

test "an empty queue has nothing to do" {
  var queue = Queue(Levels([1]), now: 3)
  expect queue.submit_all([]).is_empty() and queue.profile().peak() == Fraction(0)
  expect queue.advance_to(9).is_empty() and queue.now == 9
  expect queue.remaining(0) is none and queue.remaining(-1) is none
}

test "an arrival changes the plan from now on" {
  var queue = Queue(Levels([1, 2, 4]))
  backup = queue.submit(Job { work: 12, release: 0, deadline: 10 })
  expect queue.profile().peak() == Fraction(6, 5)
  expect described(queue.advance_to(4)) == ["job 0 at 2: 0..2", "job 0 at 1: 2..4"]
  expect queue.remaining(backup) == 6

  photo = queue.submit(Job { work: 7, release: 4, deadline: 6 })
  expect queue.profile().peak() == Fraction(7, 2)
  expect described(queue.upcoming())
    == ["job 1 at 4: 4..11/2", "job 1 at 2: 11/2..6", "job 0 at 2: 6..8", "job 0 at 1: 8..10"]

  _ = queue.advance_to(6)
  expect queue.remaining(photo) == 0 and queue.remaining(backup) == 6
}

test "the top speed may be met exactly, and one unit more is refused with its interval" {
  var queue = Queue(Levels([4]))
  _ = queue.submit(Job { work: 1, release: 0, deadline: 20 })
  _ = queue.submit(Job { work: 12, release: 2, deadline: 6 })
  interval = Interval { start: 2, end: 8, work: 25, jobs: [1, 2] }
  expect queue.submit(Job { work: 13, release: 4, deadline: 8 }) fails :overload(Overload {
    interval: Interval { start: 2, end: 8, work: 25, jobs: [1, 2] },
    top_speed: 4,
  })

  expect "{Refusal.overload(Overload { interval, top_speed: 4 })}"
    == "ticks 2 to 8 need a speed of 25/6, and the top speed is 4"

  expect queue.submit(Job { work: 12, release: 4, deadline: 8 }) == 2
}

test "a batch is refused as a whole" {
  var queue = Queue(Levels([1]))
  job = Job { work: 2, release: 0, deadline: 3 }
  expect queue.submit_all([job, job]) fails :overload(_)
  expect queue.submit_all([job, Job { ..job, work: each(0, -1) }]) fails :no_work(_)
  expect queue.upcoming().is_empty()
}

test "a job can't use time that has passed" {
  var queue = Queue(Levels([1]), now: 5)
  expect queue.submit(Job { work: 1, release: 0, deadline: 5 }) fails :no_time(_)
  expect queue.submit(Job { work: 1, release: 9, deadline: each(8, 9) }) fails :no_time(_)
  expect queue.submit(Job { work: 3, release: 0, deadline: 7 }) fails :overload(_)
  _ = queue.submit(Job { work: 2, release: -4, deadline: 7 })
  expect described(queue.upcoming()) == ["job 0 at 1: 5..7"]
}

test "the largest numbers stay exact" {
  most = Int.max_value()
  start = each(0, most - 2)
  var queue = Queue(Levels([each(1, 3, most - 1), most]), start)
  _ = queue.submit(Job { work: most - 5, release: start, deadline: most })
  _ = queue.submit(Job { work: 5, release: most - 1, deadline: most })
  expect queue.submit(Job { work: 1, release: start, deadline: most }) fails :too_much_work

  var done = [Fraction(0), Fraction(0)]
  for run in queue.advance_to(most) { done[run.job] = done[run.job].add(run.work()) }
  expect done == [Fraction(most - 5), Fraction(5)]
}
