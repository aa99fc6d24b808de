// What the callers' tests share.

import slowly { Downtime, Job, Levels, Queue, Run }

pub fn job(work: Int, release: Int, deadline: Int) -> Job { Job { work, release, deadline } }
pub fn down(start: Int, end: Int) -> Downtime { Downtime { start, end } }

// Returns a queue at tick 0, with levels 1, 2 and 4. A test that calls this runs twice, with the
// jobs submitted as a batch and one at a time.
pub fn queue_with(jobs: [Job]) -> Queue {
  var queue = Queue(Levels([1, 2, 4]))
  if each(true, false) {
    _ = queue.submit_all(jobs)
  } else {
    for next in jobs { _ = queue.submit(next) }
  }

  queue
}

pub fn described(runs: [Run]) -> List<Text> {
  runs.map(run => "job {run.job} at {run.speed}: {run.start}..{run.end}")
}
