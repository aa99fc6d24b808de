// Times the queue on large batches, and on a long stream of arrivals.

import random
import slowly { Downtime, Job, Levels, Queue }

const batch_size = 100_000
const booking_count = 10_000
const arrivals = 100_000

fn new_queue() -> Queue { Queue(Levels(List.filled_by(62, power => 1 << power))) }

fn time_batch(shape: Str, jobs: [Job]) {
  var queue = new_queue()
  started = Clock.monotonic()
  _ = queue.submit_all(jobs)
  planning = Clock.monotonic() - started
  runs = queue.advance_to(Int.max_value())
  Console.print("{jobs.size} {shape} jobs: planned in {planning.ms()} ms, {runs.size} runs")
}

fn time_bookings(edit rng: random.Rng) {
  var queue = new_queue()
  _ = queue.submit_all(List.filled_by(batch_size, _ => {
    release = rng.below(100_000_000)
    Job { work: 1 + rng.below(1_000_000), release, deadline: release + 50_000 + rng.below(50_000) }
  }))

  batch = List.filled_by(booking_count, _ => {
    start = rng.below(100_000_000)
    Downtime { start, end: start + 1 + rng.below(5000) }
  })

  started = Clock.monotonic()
  _ = queue.book_all(batch)
  planning = Clock.monotonic() - started
  Console.print("{booking_count} bookings among {batch_size} jobs: planned in {planning.ms()} ms")
  time_one_change(edit queue)
}

// A correction should cost no more than submitting one job.
fn time_one_change(edit queue: Queue) {
  started = Clock.monotonic()
  id = queue.submit(Job { work: 1000, release: 0, deadline: 100_000_000 })
  submitted = Clock.monotonic()
  queue.correct(id, 2000)
  (submitting, correcting) = (submitted - started, Clock.monotonic() - submitted)
  Console.print(
    "one more job: submitted in {submitting.ms()} ms, corrected in {correcting.ms()} ms"
  )
}

fn time_stream(edit rng: random.Rng) {
  var queue = new_queue()
  started = Clock.monotonic()
  for tick in 0..arrivals {
    _ = queue.submit(Job {
      work: 1 + rng.below(1000),
      release: tick,
      deadline: tick + 1 + rng.below(200),
    })

    _ = queue.advance_to(tick + 1)
  }

  Console.print("{arrivals} arrivals, one per tick: {(Clock.monotonic() - started).ms()} ms")
}

fn main() {
  var rng = random.new(1)
  time_batch("scattered", List.filled_by(batch_size, _ => {
    release = rng.below(1_000_000_000)
    Job { work: 1 + rng.below(1_000_000), release, deadline: release + 1 + rng.below(50_000) }
  }))

  // Each of these runs at a speed of its own, so there are as many rounds as jobs.
  time_batch("nested", List.filled_by(batch_size, at => {
    Job { work: (at + 1) * (at + 1), release: at, deadline: 2 * batch_size - at }
  }))

  time_stream(edit rng)
  time_bookings(edit rng)
}
