// The large loads that bench/main.stet times, and test/large_batches.stet checks.

import random
import slowly { Downtime, Job, Levels, Queue }

pub const batch_size = 100_000
pub const booking_count = 10_000

// Returns an empty queue that's fast enough for any of these loads.
pub fn fast_queue() -> Queue { Queue(Levels(List.filled_by(62, power => 1 << power))) }

pub fn scattered_jobs(edit rng: random.Rng) -> List<Job> {
  List.filled_by(batch_size, _ => {
    release = rng.below(1_000_000_000)
    Job { work: 1 + rng.below(1_000_000), release, deadline: release + 1 + rng.below(50_000) }
  })
}

// Each of these runs at a speed of its own, so there are as many rounds as jobs.
pub fn nested_jobs() -> List<Job> {
  List.filled_by(batch_size, at => {
    Job { work: (at + 1) * (at + 1), release: at, deadline: 2 * batch_size - at }
  })
}

// Returns scattered jobs whose windows are too wide for `scattered_downtime` to cover.
pub fn wide_jobs(edit rng: random.Rng) -> List<Job> {
  List.filled_by(batch_size, _ => {
    release = rng.below(100_000_000)
    Job { work: 1 + rng.below(1_000_000), release, deadline: release + 50_000 + rng.below(50_000) }
  })
}

pub fn scattered_downtime(edit rng: random.Rng) -> List<Downtime> {
  List.filled_by(booking_count, _ => {
    start = rng.below(100_000_000)
    Downtime { start, end: start + 1 + rng.below(5000) }
  })
}
