// The spec's method, done slowly: a tick at a time on small jobs, and a stretch at a time on any.

import random
import ./calendar { Booking, BookingId }
import ./fraction { Fraction }
import ./profile { Interval, Pace }
import ./runs { Run }
import ./timeline { JobId, Task }

pub const horizon = 24
pub const max_length = 12
pub const max_load = 20

type Start = Int where 0 <= it <= 12
type Length = Int where 1 <= it <= max_length
type Load = Int where 1 <= it <= max_load

pub data Sketch { start: Start, length: Length, work: Load }

// Returns a speed that's enough for `count` sketches, even if they all have the same single tick.
pub fn enough_speed(count: Size) -> Int { max_load * count }

// Returns a task with all of its work still to do.
pub fn new_task(id: Int, work: Int, release: Int, deadline: Int) -> Task {
  Task { id: JobId(id), work, remaining: work, release, deadline }
}

pub fn tasks_of(sketches: [Sketch]) -> List<Task> {
  List.filled_by(sketches.size, at => {
    Sketch { start, length, work } = sketches[at]
    new_task(at, work, release: start, deadline: start + length)
  })
}

// Leaves out the tasks that have no working tick, since a queue would refuse them.
pub fn tasks_with_time(sketches: [Sketch], bookings: [Booking]) -> List<Task> {
  tasks_of(sketches).filter(task => has_time(task, bookings))
}

type OutageStart = Int where 0 <= it <= 20
type OutageLength = Int where 1 <= it <= 4

pub data Outage { start: OutageStart, length: OutageLength }

pub fn bookings_of(outages: [Outage]) -> List<Booking> {
  booked(outages.map(outage => (Int(outage.start), outage.start + outage.length)))
}

// Returns a booking for each start and end.
pub fn booked(spans: [(Int, Int)]) -> List<Booking> {
  List.filled_by(spans.size, at => {
    Booking { id: BookingId(at), start: spans[at].0, end: spans[at].1 }
  })
}

pub fn is_working(bookings: [Booking], tick: Int) -> Bool {
  bookings.all(booking => tick < booking.start or tick >= booking.end)
}

// Returns the ideal speed in each tick up to the horizon.
pub fn ideal_speeds(tasks: [Task], bookings: [Booking] = []) -> List<Fraction> {
  var speeds = List.filled(horizon, Fraction(0))
  var is_free = List.filled_by(horizon, tick => is_working(bookings, tick))
  var left = copy tasks
  while not left.is_empty() {
    var best = (0, 0), best_work = 0, best_ticks = 1
    for start in 0..horizon {
      for end in start + 1..=horizon {
        ticks = is_free[start..end].count(free => free)
        work = work_inside(left, start, end)

        // On a tie the wider interval wins, so that it takes in the fixed time at its edges.
        if (work * best_ticks, end - start) > (best_work * ticks, best.1 - best.0) and work > 0 {
          best = (start, end)
          best_work = work
          best_ticks = ticks
        }
      }
    }

    for tick in best.0..best.1 {
      if is_free[tick] { speeds[tick] = Fraction(best_work, best_ticks) }
      is_free[tick] = false
    }

    left.retain(task => task.release < best.0 or task.deadline > best.1)
  }

  speeds
}

// The time between one edge of a window or a booking and the next. Its speed is none if the worker
// is idle or down.
pub data Stretch { start: Int, end: Int, is_working: Bool, speed: Fraction? = none }

fn Stretch.is_free(self) -> Bool { @is_working and @speed is none }

fn stretches_of(tasks: [Task], bookings: [Booking]) -> List<Stretch> {
  var ticks = Set.of(tasks.flat_map(task => [task.release, task.deadline].list()))
  for booking in bookings { ticks.extend([booking.start, booking.end]) }
  edges = ticks.keys().sorted()
  var stretches = List<Stretch>()
  for at in 1..edges.size {
    start = edges[at - 1]
    stretches.push(Stretch { start, end: edges[at], is_working: is_working(bookings, start) })
  }

  stretches
}

// Returns the ideal speeds for jobs of any size, by trying every pair of edges.
pub fn ideal_stretches(tasks: [Task], bookings: [Booking]) -> List<Stretch> {
  var stretches = stretches_of(tasks, bookings), left = copy tasks
  while not left.is_empty() {
    var best = (0, 0), best_work = 0, best_ticks = 1
    for first in 0..stretches.size {
      var ticks = 0
      for last in stretches[first..] {
        if last.is_free() { ticks += last.end - last.start }
        (start, end) = (stretches[first].start, last.end)
        work = work_inside(left, start, end)
        if (i128(work) * best_ticks, end - start) > (i128(best_work) * ticks, best.1 - best.0)
            and work > 0 {
          best = (start, end)
          best_work = work
          best_ticks = ticks
        }
      }
    }

    for edit stretch in stretches {
      if stretch.is_free() and best.0 <= stretch.start < best.1 {
        stretch.speed = Fraction(best_work, best_ticks)
      }
    }

    left.retain(task => task.release < best.0 or task.deadline > best.1)
  }

  stretches
}

pub fn ideal_paces(tasks: [Task], bookings: [Booking] = []) -> List<Pace> {
  var paces = List<Pace>()
  for stretch in ideal_stretches(tasks, bookings) {
    speed = stretch.speed else continue
    if paces.last() is some(last) and last.end == stretch.start and last.speed == speed {
      paces[paces.size - 1].end = stretch.end
    } else {
      paces.push(Pace { start: stretch.start, end: stretch.end, speed })
    }
  }

  paces
}

// Tries every interval from a release to a deadline. A tie goes to the earliest, and then to the
// longest.
pub fn busiest(tasks: [Task], bookings: [Booking]) -> Interval? {
  stretches = stretches_of(tasks, bookings)
  var best: Interval? = none
  for start in Set.of(tasks.map(task => task.release)).keys().sorted() {
    for end in Set.of(tasks.map(task => task.deadline)).keys().sorted().reversed() {
      inside = tasks.filter(task => start <= task.release and task.deadline <= end)
      if inside.all(task => task.release > start) or inside.all(task => task.deadline < end) {
        continue
      }

      working = stretches.filter(stretch => stretch.is_working and start <= stretch.start < end)
      interval = Interval {
        start,
        end,
        working_ticks: working.sum(stretch => stretch.end - stretch.start),
        work: inside.sum(task => task.remaining),
        jobs: inside.map(task => task.id),
      }

      if interval.speed().compare(best?.speed() else Fraction(0)) > 0 { best = interval }
    }
  }

  best
}

pub fn avoids(run: Run, bookings: [Booking]) -> Bool {
  bookings.all(booking => {
    run.end.compare(Fraction(booking.start)) <= 0 or run.start.compare(Fraction(booking.end)) >= 0
  })
}

pub fn energy_of(runs: [Run]) -> Fraction {
  var energy = Fraction(0)
  for run in runs { energy = energy.add(run.ticks().mul(power(run.speed))) }
  energy
}

pub fn least_energy(tasks: [Task], speeds: [Int], bookings: [Booking] = []) -> Fraction {
  var least = Fraction(0)
  for stretch in ideal_stretches(tasks, bookings) {
    ideal = stretch.speed else continue
    least = least.add(least_power(speeds, ideal).mul(Fraction(stretch.end - stretch.start)))
  }

  least
}

fn power(speed: Int) -> Fraction { Fraction(i128(speed) * speed).mul(Fraction(speed)) }

// If power is the cube of speed, the cheapest way to average `ideal` is on the straight line
// between the levels on each side of it.
pub fn least_power(speeds: [Int], ideal: Fraction) -> Fraction {
  slow = speeds.filter(speed => Fraction(speed).compare(ideal) <= 0).max() else panic("0 is there")
  if Fraction(slow) == ideal { return power(slow) }
  fast = speeds.filter(speed => speed > slow).min() else panic("the top is above any demand")
  slope = power(fast).sub(power(slow)).mul(Fraction(1, fast - slow))
  power(slow).add(ideal.sub(Fraction(slow)).mul(slope))
}

// Returns a number of up to `most_bits` bits, with each length as likely as any other.
pub fn any_magnitude(edit rng: random.Rng, most_bits: Int = 56) -> Int {
  bits = rng.below(most_bits + 1)
  1 + rng.below(1 << bits)
}

// A test that calls this runs twice, with each kind of tasks below.
pub fn large_tasks(edit rng: random.Rng) -> List<Task> {
  if each(false, true) { mixed_tasks(edit rng) } else { nearly_tied_tasks(edit rng) }
}

// Returns jobs that have huge and tiny numbers side by side.
fn mixed_tasks(edit rng: random.Rng) -> List<Task> {
  List.filled_by(1 + rng.below(24), at => {
    (work, release) = (any_magnitude(edit rng), any_magnitude(edit rng) - 1)
    new_task(at, work, release, deadline: release + any_magnitude(edit rng))
  })
}

// Returns small jobs that have been scaled up and nudged, so speeds differ only in their last bits.
fn nearly_tied_tasks(edit rng: random.Rng) -> List<Task> {
  (work_scale, time_scale) = (any_magnitude(edit rng, 54), 1 + any_magnitude(edit rng))
  List.filled_by(1 + rng.below(24), at => {
    (start, length) = (rng.below(16), 1 + rng.below(4))
    work = (1 + rng.below(4)) * work_scale + rng.below(2)
    release = start * time_scale + rng.below(2)
    new_task(at, work, release, deadline: (start + length) * time_scale + rng.below(2))
  })
}

// Returns bookings of any size, at or near the tasks' releases and deadlines, that leave each task
// a working tick.
pub fn bookings_among(tasks: [Task], edit rng: random.Rng) -> List<Booking> {
  var bookings = List<Booking>()
  for at, task in tasks {
    edge = if rng.below(2) == 0 { task.release } else { task.deadline }
    start = max(edge + 1 - any_magnitude(edit rng), 0)
    bookings.push(Booking { id: BookingId(at), start, end: start + any_magnitude(edit rng) })
    if not tasks.all(other => has_time(other, bookings)) { _ = bookings.pop() }
  }

  bookings
}

// A window's first working tick is at its release, or at the end of a booking.
pub fn has_time(task: Task, bookings: [Booking]) -> Bool {
  is_working(bookings, task.release) or bookings.any(booking => {
    task.release < booking.end < task.deadline and is_working(bookings, booking.end)
  })
}

pub fn work_inside(tasks: [Task], start: Int, end: Int) -> Int {
  tasks.sum(task => if start <= task.release and task.deadline <= end { task.remaining } else { 0 })
}
