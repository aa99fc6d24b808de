import random
import ./src/model { Outage, Sketch, any_magnitude }
import ./test/helpers { described }

test "an empty queue has nothing to do" {
  var queue = Queue(Levels([1]), now: 3)
  expect queue.submit_all([]).is_empty() and queue.profile().peak() == Fraction(0)
  expect queue.advance_to(9).is_empty() and queue.now == 9
  expect queue.remaining(0) is none and queue.remaining(-1) is none
}

test "an arrival changes the plan from now on" {
  var queue = Queue(Levels([1, 2, 4]))
  backup = queue.submit(Job { work: 12, release: 0, deadline: 10 })
  expect queue.profile().peak() == Fraction(6, 5)
  expect described(queue.advance_to(4)) == ["job 0 at 2: 0..2", "job 0 at 1: 2..4"]
  expect queue.remaining(backup) == 6

  photo = queue.submit(Job { work: 7, release: 4, deadline: 6 })
  expect queue.profile().peak() == Fraction(7, 2)
  expect described(queue.upcoming())
    == ["job 1 at 4: 4..11/2", "job 1 at 2: 11/2..6", "job 0 at 2: 6..8", "job 0 at 1: 8..10"]

  _ = queue.advance_to(6)
  expect queue.remaining(photo) == 0 and queue.remaining(backup) == 6
}

test "an empty batch leaves the plan as it was announced" {
  var queue = Queue(Levels([2]))
  _ = queue.submit(Job { work: 7, release: 0, deadline: 8 })
  _ = queue.submit(Job { work: 1, release: 4, deadline: 8 })
  _ = queue.advance_to(2)
  announced = described(queue.upcoming())
  expect queue.submit_all([]).is_empty()
  expect described(queue.advance_to(8)) == announced
}

test "work is done in whole units, so the peak can rise with no arrival" {
  var queue = Queue(Levels([1]))
  _ = queue.submit_all([
    Job { work: 1, release: 0, deadline: 3000 },
    Job { work: 1, release: 1, deadline: 1001 },
    Job { work: 1, release: 1000, deadline: 3000 },
  ])

  expect queue.profile().peak() == Fraction(1, 1000)
  expect described(queue.advance_to(1000)) == ["job 0 at 1: 0..1"]
  expect queue.profile().peak() == Fraction(1)
}

test "replanning doesn't start a job before its release" {
  var queue = Queue(Levels([1, 2]))
  _ = queue.submit(Job { work: 4, release: 6, deadline: 8 })
  expect queue.advance_to(1).is_empty()
  _ = queue.submit(Job { work: 1, release: 0, deadline: 2 })
  expect described(queue.upcoming()) == ["job 1 at 1: 1..2", "job 0 at 2: 6..8"]
}

test "the top speed may be met exactly, and one unit more is refused with its interval" {
  var queue = Queue(Levels([4]))
  _ = queue.submit(Job { work: 1, release: 0, deadline: 20 })
  _ = queue.submit(Job { work: 12, release: 2, deadline: 6 })
  interval = Interval { start: 2, end: 8, working_ticks: 6, work: 25, jobs: [1, 2] }
  expect queue.submit(Job { work: 13, release: 4, deadline: 8 }) fails :overload(Overload {
    interval: Interval { start: 2, end: 8, working_ticks: 6, work: 25, jobs: [1, 2] },
    top_speed: 4,
  })

  expect "{Refusal.overload(Overload { interval, top_speed: 4 })}"
    == "ticks 2 to 8 need a speed of 25/6, and the top speed is 4"

  expect queue.submit(Job { work: 12, release: 4, deadline: 8 }) == 2
}

test "of several overloaded intervals, the one with the most demand per tick is named" {
  var queue = Queue(Levels([1]))
  jobs = [0, 4, 8].map(release => Job { work: 3 + min(release, 1), release, deadline: release + 2 })
  expect queue.submit_all(jobs) fails :overload(Overload {
    interval: Interval { start: 4, end: 6, working_ticks: 2, work: 4, jobs: [1] },
    top_speed: 1,
  })
}

test "a job's runs aren't joined across idle time" {
  var queue = Queue(Levels([2]))
  _ = queue.submit(Job { work: 7, release: 0, deadline: 8 })
  _ = queue.submit(Job { work: 1, release: 4, deadline: 8 })
  expect described(queue.advance_to(8))
    == ["job 0 at 2: 0..2", "job 0 at 2: 4..11/2", "job 1 at 2: 11/2..6"]
}

test "a batch is refused as a whole" {
  var queue = Queue(Levels([1]))
  job = Job { work: 2, release: 0, deadline: 3 }
  expect queue.submit_all([job, job]) fails :overload(_)
  expect queue.submit_all([job, Job { ..job, work: each(0, -1) }]) fails :no_work(_)
  expect queue.upcoming().is_empty()
}

test "ids count up through batches, and a refusal uses none" {
  var queue = Queue(Levels([10]))
  jobs = [1, 2, 3].map(work => Job { work, release: 0, deadline: 2 })
  expect queue.submit_all(jobs) == [0, 1, 2]
  expect queue.submit_all(jobs + jobs + jobs) fails :overload(_)
  expect queue.submit_all(jobs) == [3, 4, 5] and queue.submit(jobs[1]) == 6
  expect List.filled_by(8, at => queue.remaining(JobId(at))) == [1, 2, 3, 1, 2, 3, 2, none]

  // The ids of finished jobs aren't used again, even once the queue is empty.
  _ = queue.advance_to(2)
  expect queue.submit(Job { work: 9, release: 2, deadline: 3 }) == 7
  expect queue.remaining(6) == 0 and queue.remaining(7) == 9
}

test "a job can't use time that has passed" {
  var queue = Queue(Levels([1]), now: 5)
  expect queue.submit(Job { work: 1, release: 0, deadline: 5 }) fails :no_time(_)
  expect queue.submit(Job { work: 1, release: 9, deadline: each(8, 9) }) fails :no_time(_)
  expect queue.submit(Job { work: 3, release: 0, deadline: 7 }) fails :overload(_)
  _ = queue.submit(Job { work: 2, release: -4, deadline: 7 })
  expect described(queue.upcoming()) == ["job 0 at 1: 5..7"]
}

test "a refusal names the job that's at fault" {
  var queue = Queue(Levels([1]), now: 2)
  good = Job { work: 1, release: 0, deadline: 3 }
  expect queue.submit_all([good, Job { ..good, work: 0 }]) fails :no_work(Job { work: 0, .. })
  expect queue.submit_all([good, Job { ..good, deadline: 2 }]) fails :no_time(Job {
    deadline: 2,
    ..,
  })

  expect "{Refusal.no_work(Job { ..good, work: -1 })}"
    == "a job's work is -1, but has to be above 0"
  expect "{Refusal.no_time(good)}" == "no time is left between ticks 0 and 3"
  expect "{Refusal.too_much_work}" == "the unfinished work would be more than 9223372036854775807"
}

test "a batch is refused for its first bad job, and for no work before no time or an overload" {
  var queue = Queue(Levels([1, 2, 4]))
  timeless = Job { work: 1, release: 3, deadline: 3 }
  workless = Job { work: 0, release: 0, deadline: 5 }
  expect queue.submit_all([timeless, workless]) fails :no_time(Job { work: 1, release: 3, .. })
  expect queue.submit_all([workless, timeless]) fails :no_work(Job { work: 0, release: 0, .. })
  expect queue.submit(Job { ..timeless, work: 0 }) fails :no_work(Job { work: 0, release: 3, .. })

  too_big = Job { work: 50, release: 0, deadline: 5 }
  expect queue.submit_all([too_big, workless]) fails :no_work(Job { work: 0, release: 0, .. })
}

test "a batch has too much work at the job that passes the limit, unless that job has no time" {
  var queue = Queue(Levels([1, 2, 4]))
  largest = Job { work: Int.max_value(), release: 0, deadline: 5 }
  batch = [largest, Job { ..largest, work: 1 }, Job { ..largest, work: 0 }]
  expect queue.submit_all(batch) fails :too_much_work

  timeless = Job { work: 1, release: 3, deadline: 3 }
  expect queue.submit_all([largest, timeless]) fails :no_time(Job { work: 1, release: 3, .. })
  expect queue.submit(Job { work: 5, release: 0, deadline: 5 }) == 0
}

test "work that's done no longer counts toward the limit" {
  most = Int.max_value()
  var queue = Queue(Levels([most]))
  _ = queue.submit(Job { work: most, release: 0, deadline: 1 })
  next = Job { work: most, release: 1, deadline: 2 }
  expect queue.submit(next) fails :too_much_work
  _ = queue.advance_to(1)
  expect queue.submit(next) == 1
}

test "the largest numbers stay exact" {
  most = Int.max_value()
  start = each(0, most - 2)
  var queue = Queue(Levels([each(1, 3, most - 1), most]), start)
  _ = queue.submit(Job { work: most - 5, release: start, deadline: most })
  _ = queue.submit(Job { work: 5, release: most - 1, deadline: most })
  expect queue.submit(Job { work: 1, release: start, deadline: most }) fails :too_much_work

  var done = [Fraction(0), Fraction(0)]
  for run in queue.advance_to(most) { done[Int(run.job)] = done[Int(run.job)].add(run.work()) }
  expect done == [Fraction(most - 5), Fraction(5)]
}

test "huge and tiny numbers may be mixed" {
  var rng = random.new(each(0..100))
  var queue = Queue(Levels([any_magnitude(edit rng), any_magnitude(edit rng), 1 << 62]))
  var owed = List<Fraction>(), runs = List<Run>()
  for _ in 0..40 {
    (work, release) = (any_magnitude(edit rng), queue.now + any_magnitude(edit rng) - 1)
    _ = queue.submit(Job { work, release, deadline: release + any_magnitude(edit rng) })
    owed.push(Fraction(work))
    runs.append(queue.advance_to(queue.now + any_magnitude(edit rng)))
  }

  var reached = Fraction(0)
  for run in runs + queue.upcoming() {
    expect reached.compare(run.start) <= 0 and run.start.compare(run.end) < 0
    reached = run.end
    owed[Int(run.job)] = owed[Int(run.job)].sub(run.work())
  }

  expect owed.all(work => work == Fraction(0))
}

type Pause = Int where 0 <= it <= 5
type Offset = Int where -2 <= it <= 16
type Length = Int where 0 <= it <= 5
type Age = Int where 0 <= it <= 4
type Change = Int where -12 <= it <= 24

type Step =
  | submit(Sketch)
  | wait(Pause)
  | step_back(Size)
  | book(List<(Offset, Length)>)
  | lift(Age)
  | correct(Age, Change)

// What a caller can know from the queue's answers alone: each job, with the work that it has left,
// and what's left of each booking.
type Ledger {
  queue: Queue,
  jobs: List<Task> = [],
  bookings: List<Booking> = [],
  booking_count: Int = 0,
  peak_at_replanning: Fraction = Fraction(0),
}

fn Ledger.check_unchanged(self, before: Queue) {
  expect (@queue.levels, @queue.now, @queue.next_id, @queue.plan)
    == (before.levels, before.now, before.next_id, before.plan)
  expect (@queue.next_booking_id, @queue.booked) == (before.next_booking_id, before.booked)
}

fn Ledger.check_overload(self, overload: Overload, tasks: [Task], bookings: [Booking]) {
  Overload { interval, top_speed } = overload
  expect top_speed == @queue.levels.top()
  expect tasks.all(task => model.has_time(task, bookings))
  expect interval == model.busiest(tasks, bookings)
  expect interval.work > top_speed * interval.working_ticks
}

fn Ledger.submit(edit self, sketch: Sketch) {
  release = @queue.now + sketch.start
  job = Job { work: sketch.work, release, deadline: release + sketch.length }
  task = Task {
    id: JobId(@jobs.size),
    amount: job.work,
    work: job.work,
    release,
    deadline: job.deadline,
  }

  before = copy @queue
  id = @queue.submit(job) catch refusal {
    if refusal is :overload(overload) {
      @check_overload(overload, @known() + [task], @bookings)
      expect overload.interval.jobs.has(task.id)
    } else {
      expect refusal == :no_time(job) and not model.has_time(task, @bookings)
    }

    @check_unchanged(before)
    return
  }

  expect id == task.id
  @jobs.push(task)
  @peak_at_replanning = @queue.profile().peak()
}

// Each booking is given by its start, counted from now, and its length.
fn Ledger.book(edit self, spans: [(Offset, Length)]) {
  before = copy @queue
  now = before.now
  batch =
    spans.map(((offset, length)) => Downtime { start: now + offset, end: now + offset + length })
  if batch.first_where(downtime => downtime.end <= max(downtime.start, now)) is some(bad) {
    _ = @queue.book_all(batch) catch refusal {
      expect refusal == :bad_end(bad)
      @check_unchanged(before)
      return
    }

    panic("a bad end was accepted")
  }

  added = List.filled_by(batch.size, at => {
    Booking {
      id: BookingId(@booking_count + at),
      start: max(batch[at].start, now),
      end: batch[at].end,
    }
  })

  wanted = @bookings + added
  ids = @queue.book_all(batch) catch refusal {
    if refusal is :overload(overload) {
      @check_overload(overload, @known(), wanted)
    } else {
      stranded = @known().filter(task => not model.has_time(task, wanted))
      expect refusal == :no_time_for(stranded[0].id)
    }

    @check_unchanged(before)
    return
  }

  expect ids == added.map(booking => booking.id)
  @booking_count += added.size
  @set_bookings(wanted, before)
}

// An age of 1 is the latest booking.
fn Ledger.lift(edit self, age: Age) {
  before = copy @queue
  id = BookingId(@booking_count - age)
  if not (0 <= Int(id) < @booking_count) {
    expect @queue.lift(id) fails UnknownBooking { .. }
  } else {
    @queue.lift(id)
  }

  @set_bookings(@bookings.filter(booking => booking.id != id), before)
}

fn Ledger.set_bookings(edit self, take bookings: List<Booking>, before: Queue) {
  if bookings == @bookings {
    @check_unchanged(before)
  } else {
    @bookings = bookings
    @peak_at_replanning = @queue.profile().peak()
  }
}

// An age of 1 is the latest job, and the change is to its amount.
fn Ledger.correct(edit self, age: Age, change: Change) {
  before = copy @queue
  id = JobId(@jobs.size - age)
  if not (0 <= Int(id) < @jobs.size) {
    expect @queue.correct(id, change) fails :unknown_job(_)
    @check_unchanged(before)
    return
  }

  job = @jobs[Int(id)]
  (amount, left) = (job.amount + change, job.work + change)
  reason: CorrectionRefusal? = if job.work == 0 {
    :finished(id)
  } else if amount < 0 {
    :no_work(amount)
  } else if left < 0 {
    :already_released(job.amount - job.work)
  } else {
    none
  }

  @queue.correct(id, amount) catch refusal {
    if reason is none and refusal is :overload(overload) {
      wanted = @known().map(task => if task.id == id { Task { ..task, work: left } } else { task })
      @check_overload(overload, wanted, @bookings)
      expect change > 0 and overload.interval.jobs.has(id)
    } else {
      expect refusal == reason
    }

    @check_unchanged(before)
    return
  }

  expect reason is none
  @jobs[Int(id)] = Task { ..job, amount, work: left }
  expect @jobs.all(task => @queue.remaining(task.id) == task.work)
  if change == 0 { @check_unchanged(before) } else { @peak_at_replanning = @queue.profile().peak() }
}

fn Ledger.wait(edit self, ticks: Int) {
  until = @queue.now + ticks
  var reached = Fraction(@queue.now), done = Map<JobId, Fraction>()
  for run in @queue.advance_to(until) {
    expect run.speed > 0 and @queue.levels.speeds.has(run.speed)
    expect reached.compare(run.start) <= 0 and run.start.compare(run.end) < 0
    expect run.start.compare(Fraction(@jobs[Int(run.job)].release)) >= 0
    expect run.end.compare(Fraction(min(@jobs[Int(run.job)].deadline, until))) <= 0
    expect model.avoids(run, @bookings)
    for job in @jobs {
      // A job that's more urgent, or as urgent and older, is either done or not yet released.
      if job.work > 0 and (job.deadline, job.id) < (@jobs[Int(run.job)].deadline, run.job) {
        expect done.get(job.id) == Fraction(job.work) or run.end.compare(Fraction(job.release)) <= 0
      }
    }

    reached = run.end
    done[run.job] = run.work().add(done.get(run.job) else Fraction(0))
  }

  for edit job in @jobs {
    left = @queue.remaining(job.id) else panic("the queue gave this id")
    expect Fraction(job.work - left) == (done.get(job.id) else Fraction(0))
    expect left == 0 or until < job.deadline
    job.work = left
  }

  @bookings.retain(booking => booking.end > until)
  for edit booking in @bookings { booking.start = max(booking.start, until) }
}

fn Ledger.step_back(edit self, ticks: Size) {
  before = copy @queue
  expect @queue.advance_to(before.now - ticks).is_empty()
  @check_unchanged(before)
}

fn Ledger.known(self) -> List<Task> {
  @jobs
    .filter(job => job.work > 0)
    .map(job => Task { ..job, release: max(job.release, @queue.now) })
}

fn Ledger.check_peak(self) {
  known = @known()
  var peak = (0, 1)
  for start in @queue.now..@queue.now + model.horizon {
    var ticks = 0
    for end in start + 1..=@queue.now + model.horizon {
      if model.is_working(@bookings, end - 1) { ticks += 1 }
      work = model.work_inside(known, start, end)
      if work * peak.1 > peak.0 * ticks { peak = (work, ticks) }
    }
  }

  expect @queue.profile().peak() == Fraction(peak.0, peak.1)
}

// The plan stays the gentlest for what's left, even when it's partly done.
fn Ledger.check_gentleness(self) {
  (known, ideal) = (@known(), @queue.profile())
  speeds = @queue.levels.speeds.map(speed => Int(speed))
  expect ideal.paces == model.ideal_paces(known, @bookings)
  expect ideal.busiest == model.busiest(known, @bookings)
  expect model.energy_of(@queue.upcoming()) == model.least_energy(known, speeds, @bookings)

  // The peak is at most what it was at the last replanning, rounded up to a whole number.
  for speed in 0..=@queue.levels.top() {
    if @peak_at_replanning.compare(Fraction(speed)) <= 0 {
      expect ideal.peak().compare(Fraction(speed)) <= 0
    }
  }
}

test "the rules hold through any arrivals, bookings, corrections and pauses" (steps: List<Step>) {
  var ledger = Ledger { queue: Queue(Levels([2, 3, 7, 12])) }
  for step in steps {
    match step {
      :submit(sketch) => ledger.submit(sketch)
      :wait(ticks) => ledger.wait(ticks)
      :step_back(ticks) => ledger.step_back(ticks)
      :book(spans) => ledger.book(spans)
      :lift(age) => ledger.lift(age)
      :correct(age, change) => ledger.correct(age, change)
    }

    expect ledger.queue.bookings() == ledger.bookings
    ledger.check_peak()
    ledger.check_gentleness()
  }

  ledger.wait(model.horizon)
}

test "the rules hold through a long run that replans on every tick" {
  var ledger = Ledger { queue: Queue(Levels([2, 7, 12])) }, rng = random.new(1)
  for _ in 0..600 {
    ledger.submit(Sketch {
      start: rng.below(4),
      length: 1 + rng.below(12),
      work: 1 + rng.below(20),
    })

    ledger.wait(1)
    ledger.check_peak()
    ledger.check_gentleness()
  }

  ledger.wait(model.horizon)
  expect 300 < ledger.jobs.size < 600
}

test "the rules hold through a long run that books and lifts downtime" {
  var ledger = Ledger { queue: Queue(Levels([2, 7, 12])) }, rng = random.new(each(0..4))
  for _ in 0..600 {
    match rng.below(6) {
      0 | 1 => ledger.submit(Sketch {
        start: rng.below(6),
        length: 1 + rng.below(12),
        work: 1 + rng.below(20),
      })
      2 => ledger.book(List.filled_by(1 + rng.below(2), _ => {
        (Offset(rng.below(16) - 2), Length(1 + rng.below(4)))
      }))
      3 => ledger.lift(rng.below(5))
      else => ledger.wait(rng.below(3))
    }

    expect ledger.queue.bookings() == ledger.bookings
    ledger.check_peak()
    ledger.check_gentleness()
  }

  ledger.wait(model.horizon)
  expect ledger.jobs.size > 100 and ledger.booking_count > 25
}

test "the rules hold through a long run that corrects jobs around downtime" {
  var ledger = Ledger { queue: Queue(Levels([1, 3, 6])) }, rng = random.new(each(0..4))
  for _ in 0..600 {
    match rng.below(10) {
      0 | 1 => ledger.submit(Sketch {
        start: rng.below(3),
        length: 1 + rng.below(12),
        work: 1 + rng.below(20),
      })
      2 => ledger.book([(Offset(rng.below(12)), Length(1 + rng.below(2)))])
      3 | 4 => ledger.wait(1 + rng.below(2))
      else => ledger.correct(rng.below(5), rng.below(25) - 12)
    }

    expect ledger.queue.bookings() == ledger.bookings
    ledger.check_peak()
    ledger.check_gentleness()
  }

  ledger.wait(model.horizon)
  expect ledger.jobs.size > 50
}

test "any outage can be booked, by stopping the jobs that its refusals name" (
  sketches: List<Sketch>,
  pause: Pause,
  outage: Outage,
) {
  var ledger = Ledger { queue: Queue(Levels([1, 2, 4])) }
  for sketch in sketches { ledger.submit(sketch) }
  ledger.wait(pause)

  edit queue = ledger.queue
  start = queue.now + outage.start
  while queue.bookings().is_empty() {
    _ = queue.book(Downtime { start, end: start + outage.length }) catch refusal {
      id = match refusal {
        :no_time_for(stranded) => stranded
        :overload(overload) => overload.interval.jobs[0]
        :bad_end(_) => panic("the outage is still to come")
      }

      job = ledger.jobs[Int(id)]
      queue.correct(id, job.amount - job.work)
      expect queue.remaining(id) == 0 and queue.upcoming().all(run => run.job != id)
      if queue.profile().busiest is some(interval) { expect not interval.jobs.has(id) }
    }
  }
}

test "advancing in steps does just what was announced" (
  sketches: List<Sketch>,
  pauses: List<Pause>,
  outages: List<Outage>,
) {
  var queue = Queue(Levels([2, 3, 7, 20 * sketches.size]))
  _ = queue.submit_all(sketches.map(sketch => Job {
    work: sketch.work,
    release: sketch.start,
    deadline: sketch.start + sketch.length,
  }))

  if each(false, true) {
    for outage in outages {
      _ = queue.book(Downtime {
        start: outage.start,
        end: outage.start + outage.length,
      }) catch :no_time_for(_) {
        continue
      }
    }
  }

  announced = queue.upcoming()

  var pieces = List<Run>(), joined = List<Run>()
  for ticks in pauses { pieces.append(queue.advance_to(queue.now + ticks)) }
  for run in pieces + queue.upcoming() {
    if joined.last() is some(last)
        and (last.job, last.speed, last.end) == (run.job, run.speed, run.start) {
      joined[joined.size - 1].end = run.end
    } else {
      joined.push(run)
    }
  }

  expect joined == announced
}
