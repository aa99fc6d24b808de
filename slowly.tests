// Drawn sessions, which are checked against a ledger and the slow model. They're here since they
// read the queue's private fields and modules. Examples that need only its calls go in test/.

import random
import ./src/model { Outage, Sketch, any_magnitude }

test "huge and tiny numbers may be mixed" {
  var rng = random.new(each(0..100))
  var queue = Queue(Levels([any_magnitude(edit rng), any_magnitude(edit rng), 1 << 62]))
  var owed = List<Fraction>(), runs = List<Run>()
  for _ in 0..40 {
    (work, release) = (any_magnitude(edit rng), queue.now + any_magnitude(edit rng) - 1)
    _ = queue.submit(Job { work, release, deadline: release + any_magnitude(edit rng) })
    owed.push(Fraction(work))
    runs.append(queue.advance_to(queue.now + any_magnitude(edit rng)))
  }

  var reached = Fraction(0)
  for run in runs + queue.upcoming() {
    expect reached.compare(run.start) <= 0 and run.start.compare(run.end) < 0
    reached = run.end
    owed[Int(run.job)] = owed[Int(run.job)].sub(run.work())
  }

  expect owed.all(work => work == Fraction(0))
}

type Wait = Int where 0 <= it <= 5
type Offset = Int where -2 <= it <= 16
type Length = Int where 0 <= it <= 5
type Age = Int where 0 <= it <= 4
type Change = Int where -12 <= it <= 24

type Step =
  | submit(Sketch)
  | wait(Wait)
  | step_back(Size)
  | book(List<(Offset, Length)>)
  | lift(Age)
  | correct(Age, Change)

// What a caller can know from the queue's answers alone: each job, with the work that it has left,
// and what's left of each booking.
type Ledger {
  queue: Queue,
  jobs: List<Task> = [],
  bookings: List<Booking> = [],
  booking_count: Int = 0,
  peak_at_replanning: Fraction = Fraction(0),
}

fn Ledger.check_unchanged(self, before: Queue) {
  expect (@queue.levels, @queue.now, @queue.next_id, @queue.plan)
    == (before.levels, before.now, before.next_id, before.plan)
  expect (@queue.next_booking_id, @queue.booked) == (before.next_booking_id, before.booked)
}

fn Ledger.check_overload(self, overload: Overload, tasks: [Task], bookings: [Booking]) {
  Overload { interval, top_speed } = overload
  expect top_speed == @queue.levels.top()
  expect tasks.all(task => model.has_time(task, bookings))
  expect interval == model.busiest(tasks, bookings)
  expect interval.work > top_speed * interval.working_ticks
}

fn Ledger.submit(edit self, sketch: Sketch) {
  release = @queue.now + sketch.start
  job = Job { work: sketch.work, release, deadline: release + sketch.length }
  task = model.new_task(@jobs.size, job.work, release, job.deadline)
  before = copy @queue
  id = @queue.submit(job) catch refusal {
    if refusal is :overload(overload) {
      @check_overload(overload, @known() + [task], @bookings)
      expect overload.interval.jobs.has(task.id)
    } else {
      expect refusal == :no_time(job) and not model.has_time(task, @bookings)
    }

    @check_unchanged(before)
    return
  }

  expect id == task.id
  @jobs.push(task)
  @peak_at_replanning = @queue.profile().peak()
}

// Each booking is given by its start, counted from now, and its length.
fn Ledger.book(edit self, spans: [(Offset, Length)]) {
  before = copy @queue
  now = before.now
  batch =
    spans.map(((offset, length)) => Downtime { start: now + offset, end: now + offset + length })
  if batch.first_where(downtime => downtime.end <= max(downtime.start, now)) is some(bad) {
    _ = @queue.book_all(batch) catch refusal {
      expect refusal == :bad_end(bad)
      @check_unchanged(before)
      return
    }

    panic("a bad end was accepted")
  }

  added = List.filled_by(batch.size, at => {
    Booking {
      id: BookingId(@booking_count + at),
      start: max(batch[at].start, now),
      end: batch[at].end,
    }
  })

  wanted = @bookings + added
  ids = @queue.book_all(batch) catch refusal {
    if refusal is :overload(overload) {
      @check_overload(overload, @known(), wanted)
    } else {
      stranded = @known().filter(task => not model.has_time(task, wanted))
      expect refusal == :no_time_for(stranded[0].id)
    }

    @check_unchanged(before)
    return
  }

  expect ids == added.map(booking => booking.id)
  @booking_count += added.size
  @set_bookings(wanted, before)
}

// An age of 1 is the latest booking.
fn Ledger.lift(edit self, age: Age) {
  before = copy @queue
  id = BookingId(@booking_count - age)
  if not (0 <= Int(id) < @booking_count) {
    expect @queue.lift(id) fails UnknownBooking { .. }
  } else {
    @queue.lift(id)
  }

  @set_bookings(@bookings.filter(booking => booking.id != id), before)
}

fn Ledger.set_bookings(edit self, take bookings: List<Booking>, before: Queue) {
  if bookings == @bookings {
    @check_unchanged(before)
  } else {
    @bookings = bookings
    @peak_at_replanning = @queue.profile().peak()
  }
}

// An age of 1 is the latest job, and the change is to its amount.
fn Ledger.correct(edit self, age: Age, change: Change) {
  before = copy @queue
  id = JobId(@jobs.size - age)
  if not (0 <= Int(id) < @jobs.size) {
    expect @queue.correct(id, change) fails :unknown_job(_)
    @check_unchanged(before)
    return
  }

  job = @jobs[Int(id)]
  (amount, left) = (job.work + change, job.remaining + change)
  reason: CorrectionRefusal? = if job.remaining == 0 {
    :finished(id)
  } else if amount < 0 {
    :no_work(amount)
  } else if left < 0 {
    :already_released(job.work - job.remaining)
  } else {
    none
  }

  @queue.correct(id, amount) catch refusal {
    if reason is none and refusal is :overload(overload) {
      wanted =
        @known().map(task => if task.id == id { Task { ..task, remaining: left } } else { task })
      @check_overload(overload, wanted, @bookings)
      expect change > 0 and overload.interval.jobs.has(id)
    } else {
      expect refusal == reason
    }

    @check_unchanged(before)
    return
  }

  expect reason is none
  @jobs[Int(id)] = Task { ..job, work: amount, remaining: left }
  expect @jobs.all(task => @queue.remaining(task.id) == task.remaining)
  if change == 0 { @check_unchanged(before) } else { @peak_at_replanning = @queue.profile().peak() }
}

fn Ledger.wait(edit self, ticks: Int) {
  until = @queue.now + ticks
  var reached = Fraction(@queue.now), done = Map<JobId, Fraction>()
  for run in @queue.advance_to(until) {
    expect run.speed > 0 and @queue.levels.speeds.has(run.speed)
    expect reached.compare(run.start) <= 0 and run.start.compare(run.end) < 0
    expect run.start.compare(Fraction(@jobs[Int(run.job)].release)) >= 0
    expect run.end.compare(Fraction(min(@jobs[Int(run.job)].deadline, until))) <= 0
    expect model.avoids(run, @bookings)
    for job in @jobs {
      // A job that's more urgent, or as urgent and older, is either done or not yet released.
      if job.remaining > 0 and (job.deadline, job.id) < (@jobs[Int(run.job)].deadline, run.job) {
        expect done.get(job.id) == Fraction(job.remaining)
          or run.end.compare(Fraction(job.release)) <= 0
      }
    }

    reached = run.end
    done[run.job] = run.work().add(done.get(run.job) else Fraction(0))
  }

  for edit job in @jobs {
    left = @queue.remaining(job.id) else panic("the queue gave this id")
    expect Fraction(job.remaining - left) == (done.get(job.id) else Fraction(0))
    expect left == 0 or until < job.deadline
    job.remaining = left
  }

  @bookings.retain(booking => booking.end > until)
  for edit booking in @bookings { booking.start = max(booking.start, until) }
}

fn Ledger.step_back(edit self, ticks: Size) {
  before = copy @queue
  expect @queue.advance_to(before.now - ticks).is_empty()
  @check_unchanged(before)
}

fn Ledger.known(self) -> List<Task> {
  @jobs
    .filter(job => job.remaining > 0)
    .map(job => Task { ..job, release: max(job.release, @queue.now) })
}

fn Ledger.check_peak(self) {
  known = @known()
  var peak = (0, 1)
  for start in @queue.now..@queue.now + model.horizon {
    var ticks = 0
    for end in start + 1..=@queue.now + model.horizon {
      if model.is_working(@bookings, end - 1) { ticks += 1 }
      work = model.work_inside(known, start, end)
      if work * peak.1 > peak.0 * ticks { peak = (work, ticks) }
    }
  }

  expect @queue.profile().peak() == Fraction(peak.0, peak.1)
}

// The plan stays the gentlest for what's left, even when it's partly done.
fn Ledger.check_gentleness(self) {
  (known, ideal) = (@known(), @queue.profile())
  speeds = @queue.levels.speeds.map(speed => Int(speed))
  expect ideal.paces == model.ideal_paces(known, @bookings)
  expect ideal.busiest == model.busiest(known, @bookings)
  expect model.energy_of(@queue.upcoming()) == model.least_energy(known, speeds, @bookings)

  // The peak is at most what it was at the last replanning, rounded up to a whole number.
  for speed in 0..=@queue.levels.top() {
    if @peak_at_replanning.compare(Fraction(speed)) <= 0 {
      expect ideal.peak().compare(Fraction(speed)) <= 0
    }
  }
}

// Takes the steps on a new queue, with every check after each, and then lets all its jobs finish.
fn check_session(speeds: [Int], steps: [Step]) -> Ledger {
  var ledger = Ledger { queue: Queue(Levels(speeds)) }
  for step in steps {
    match step {
      :submit(sketch) => ledger.submit(sketch)
      :wait(ticks) => ledger.wait(ticks)
      :step_back(ticks) => ledger.step_back(ticks)
      :book(spans) => ledger.book(spans)
      :lift(age) => ledger.lift(age)
      :correct(age, change) => ledger.correct(age, change)
    }

    expect ledger.queue.bookings() == ledger.bookings
    ledger.check_peak()
    ledger.check_gentleness()
  }

  ledger.wait(model.horizon)
  ledger
}

// Returns the arrival of a job that's released in one of the next `ticks` ticks.
fn any_arrival(edit rng: random.Rng, ticks: Int) -> Step {
  :submit(Sketch {
    start: rng.below(ticks),
    length: 1 + rng.below(model.max_length),
    work: 1 + rng.below(model.max_load),
  })
}

test "the rules hold through any arrivals, bookings, corrections and waits" (steps: List<Step>) {
  _ = check_session([2, 3, 7, 12], steps)
}

test "the rules hold through a long session that replans on every tick" {
  var steps = List<Step>(), rng = random.new(1)
  for _ in 0..600 {
    steps.push(any_arrival(edit rng, ticks: 4))
    steps.push(:wait(1))
  }

  ledger = check_session([2, 7, 12], steps)
  expect 300 < ledger.jobs.size < 600
}

test "the rules hold through a long session that books and lifts downtime" {
  var rng = random.new(each(0..4))
  steps = List<Step>.filled_by(600, _ => match rng.below(6) {
    0 | 1 => any_arrival(edit rng, ticks: 6)
    2 => :book(List.filled_by(1 + rng.below(2), _ => {
      (Offset(rng.below(16) - 2), Length(1 + rng.below(4)))
    }))
    3 => :lift(rng.below(5))
    else => :wait(rng.below(3))
  })

  ledger = check_session([2, 7, 12], steps)
  expect ledger.jobs.size > 100 and ledger.booking_count > 25
}

test "the rules hold through a long session that corrects jobs around downtime" {
  var rng = random.new(each(0..4))
  steps = List<Step>.filled_by(600, _ => match rng.below(10) {
    0 | 1 => any_arrival(edit rng, ticks: 3)
    2 => :book([(Offset(rng.below(12)), Length(1 + rng.below(2)))])
    3 | 4 => :wait(1 + rng.below(2))
    else => :correct(rng.below(5), rng.below(25) - 12)
  })

  ledger = check_session([1, 3, 6], steps)
  expect ledger.jobs.size > 50
}

test "any outage can be booked, by stopping the jobs that its refusals name" (
  sketches: List<Sketch>,
  elapsed: Wait,
  outage: Outage,
) {
  var ledger = Ledger { queue: Queue(Levels([1, 2, 4])) }
  for sketch in sketches { ledger.submit(sketch) }
  ledger.wait(elapsed)

  edit queue = ledger.queue
  start = queue.now + outage.start
  while queue.bookings().is_empty() {
    _ = queue.book(Downtime { start, end: start + outage.length }) catch refusal {
      id = match refusal {
        :no_time_for(stranded) => stranded
        :overload(overload) => overload.interval.jobs[0]
        :bad_end(_) => panic("the outage is still to come")
      }

      job = ledger.jobs[Int(id)]
      queue.correct(id, job.work - job.remaining)
      expect queue.remaining(id) == 0 and queue.upcoming().all(run => run.job != id)
      if queue.profile().busiest is some(interval) { expect not interval.jobs.has(id) }
    }
  }
}

test "advancing in steps does just what was announced" (
  sketches: List<Sketch>,
  waits: List<Wait>,
  outages: List<Outage>,
) {
  var queue = Queue(Levels([2, 3, 7, model.enough_speed(sketches.size)]))
  _ = queue.submit_all(sketches.map(sketch => Job {
    work: sketch.work,
    release: sketch.start,
    deadline: sketch.start + sketch.length,
  }))

  if each(false, true) {
    for outage in outages {
      _ = queue.book(Downtime {
        start: outage.start,
        end: outage.start + outage.length,
      }) catch :no_time_for(_) {
        continue
      }
    }
  }

  announced = queue.upcoming()

  var pieces = List<Run>(), joined = List<Run>()
  for ticks in waits { pieces.append(queue.advance_to(queue.now + ticks)) }
  for run in pieces + queue.upcoming() {
    if joined.last() is some(last)
        and (last.job, last.speed, last.end) == (run.job, run.speed, run.start) {
      joined[joined.size - 1].end = run.end
    } else {
      joined.push(run)
    }
  }

  expect joined == announced
}
