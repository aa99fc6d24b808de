import random
import ./fraction { Fraction }
import ./model { Outage, Sketch, booked, least_power, new_task }

type Level = Int where 1 <= it <= 60

test "a job isn't cut where nothing changes for it" {
  tasks: List<Task> = [
    new_task(7, work: 4, release: 0, deadline: 4),
    new_task(8, work: 4, release: 1, deadline: 4),
  ]

  var plan = Plan(tasks, Levels([2]), Calendar([]))
  expect plan.run_until(4) == [
    Run { job: 7, speed: 2, start: Fraction(0), end: Fraction(2) },
    Run { job: 8, speed: 2, start: Fraction(2), end: Fraction(4) },
  ]
}

test "jobs are refused just when the model's peak is above the top" (
  sketches: List<Sketch>,
  top: Level,
) {
  tasks = model.tasks_of(sketches)
  fits = model.ideal_speeds(tasks).all(speed => speed.compare(Fraction(top)) <= 0)
  _ = Plan(tasks, Levels([top]), Calendar([])) catch Overload(overload) {
    Interval { start, end, work, .. } = overload.interval
    expect not fits and work == model.work_inside(tasks, start, end) and work > top * (end - start)
    return
  }

  expect fits
}

test "each job gets its work in its window, for the least energy that the levels allow" (
  sketches: List<Sketch>,
  lower: List<Level>,
) {
  tasks = model.tasks_of(sketches)
  speeds = lower.map(level => Int(level)) + [0, model.enough_speed(tasks.size) + 1].list()
  var plan = Plan(tasks, Levels(speeds), Calendar([]))
  var done = List.filled(tasks.size, Fraction(0)), energy = Fraction(0), reached = Fraction(0)
  for run in plan.run_until(model.horizon) {
    expect speeds.has(run.speed) and run.start.compare(reached) >= 0
    expect run.start.compare(Fraction(tasks[Int(run.job)].release)) >= 0
    expect run.end.compare(Fraction(tasks[Int(run.job)].deadline)) <= 0
    reached = run.end
    done[Int(run.job)] = done[Int(run.job)].add(run.work())
    energy = energy.add(run.ticks().mul(Fraction(run.speed.pow(3))))
  }

  expect done == tasks.map(task => Fraction(task.remaining))

  var least = Fraction(0)
  for ideal in model.ideal_speeds(tasks) { least = least.add(least_power(speeds, ideal)) }
  expect energy == least
}

test "the least energy is used, however large the numbers" {
  var rng = random.new(each(0..40))
  tasks = model.large_tasks(edit rng)
  speeds = List.filled_by(6, _ => model.any_magnitude(edit rng)) + [0, Int.max_value()].list()
  var plan = Plan(tasks, Levels(speeds), Calendar([]))
  expect model.energy_of(plan.run_until(Int.max_value())) == model.least_energy(tasks, speeds)
}

test "the earlier of two deadlines in the same downtime runs first" {
  tasks: List<Task> = [
    new_task(0, work: 1, release: 0, deadline: 5),
    new_task(1, work: 1, release: 0, deadline: each(2, 3)),
  ]

  var plan = Plan(tasks, Levels([1]), Calendar(booked([(2, 5)])))
  expect plan.run_until(5).map(run => run.job) == [1, 0]
}

test "a worker that has finished early doesn't start again after downtime" {
  tasks: List<Task> = [new_task(0, work: 3, release: 0, deadline: 10)]
  var plan = Plan(tasks, Levels([2]), Calendar(booked([(1, 3), (5, 6)])))
  expect plan.run_until(10) == [
    Run { job: 0, speed: 2, start: Fraction(0), end: Fraction(1) },
    Run { job: 0, speed: 2, start: Fraction(3), end: Fraction(7, 2) },
  ]
}

test "around downtime, jobs are refused just when the model's peak is above the top" (
  sketches: List<Sketch>,
  outages: [Outage; 4],
  top: Level,
) {
  bookings = model.bookings_of(outages)
  tasks = model.tasks_with_time(sketches, bookings)
  fits = model.ideal_speeds(tasks, bookings).all(speed => speed.compare(Fraction(top)) <= 0)
  _ = Plan(tasks, Levels([top]), Calendar(bookings)) catch Overload(overload) {
    expect not fits and overload.interval == model.busiest(tasks, bookings)
    return
  }

  expect fits
}

test "the worker only speeds up once a release or a deadline has passed" (
  sketches: List<Sketch>,
  outages: [Outage; 4],
) {
  bookings = model.bookings_of(outages)
  tasks = model.tasks_with_time(sketches, bookings)
  edges = tasks.flat_map(task => [Fraction(task.release), Fraction(task.deadline)].list())
  var plan = Plan(tasks, Levels([1, 3, 7, model.enough_speed(tasks.size)]), Calendar(bookings))
  runs = plan.run_until(model.horizon)
  for at in 1..runs.size {
    (last, next) = (runs[at - 1], runs[at])
    expect next.speed <= last.speed
      or edges.any(edge => last.end.compare(edge) <= 0 and edge.compare(next.start) <= 0)
  }
}

test "runs avoid downtime and use the least energy, however large the numbers" {
  var rng = random.new(each(0..40))
  tasks = model.large_tasks(edit rng)
  bookings = model.bookings_among(tasks, edit rng)
  speeds = List.filled_by(6, _ => model.any_magnitude(edit rng)) + [0, Int.max_value()].list()
  var plan = Plan(tasks, Levels(speeds), Calendar(bookings))
  runs = plan.run_until(Int.max_value())
  expect runs.all(run => model.avoids(run, bookings))
  expect model.energy_of(runs) == model.least_energy(tasks, speeds, bookings)
}
