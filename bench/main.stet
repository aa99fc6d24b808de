// Times the queue on large batches, and on a long stream of arrivals.

import random
import slowly { Job, Queue }
import /test/loads { batch_size, booking_count }

const arrivals = 100_000

fn time_batch(shape: Str, jobs: [Job]) {
  var queue = loads.fast_queue()
  started = Clock.monotonic()
  _ = queue.submit_all(jobs)
  planning = Clock.monotonic() - started
  runs = queue.advance_to(Int.max_value())
  Console.print("{jobs.size} {shape} jobs: planned in {planning.ms()} ms, {runs.size} runs")
}

fn time_bookings(edit rng: random.Rng) {
  var queue = loads.fast_queue()
  _ = queue.submit_all(loads.wide_jobs(edit rng))
  batch = loads.scattered_downtime(edit rng)
  started = Clock.monotonic()
  _ = queue.book_all(batch)
  planning = Clock.monotonic() - started
  Console.print("{booking_count} bookings among {batch_size} jobs: planned in {planning.ms()} ms")
  time_one_change(edit queue)
}

// A correction should cost no more than submitting one job.
fn time_one_change(edit queue: Queue) {
  started = Clock.monotonic()
  id = queue.submit(Job { work: 1000, release: 0, deadline: 100_000_000 })
  submitted = Clock.monotonic()
  queue.correct(id, 2000)
  (submitting, correcting) = (submitted - started, Clock.monotonic() - submitted)
  Console.print(
    "one more job: submitted in {submitting.ms()} ms, corrected in {correcting.ms()} ms"
  )
}

fn time_stream(edit rng: random.Rng) {
  var queue = loads.fast_queue()
  started = Clock.monotonic()
  for tick in 0..arrivals {
    _ = queue.submit(Job {
      work: 1 + rng.below(1000),
      release: tick,
      deadline: tick + 1 + rng.below(200),
    })

    _ = queue.advance_to(tick + 1)
  }

  Console.print("{arrivals} arrivals, one per tick: {(Clock.monotonic() - started).ms()} ms")
}

fn main() {
  var rng = random.new(1)
  time_batch("scattered", loads.scattered_jobs(edit rng))
  time_batch("nested", loads.nested_jobs())
  time_stream(edit rng)
  time_bookings(edit rng)
}
