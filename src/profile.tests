import random
import ./model { Outage, Sketch, booked, new_task }

expect profile_of([], Calendar([])) == Profile { busiest: none, paces: [] }
expect profile_of([], Calendar([])).peak() == Fraction(0)

test "of equally busy intervals, the earliest is named, at its full length" {
  profile = profile_of(
    [
      new_task(0, work: 3, release: 8, deadline: 10),
      new_task(1, work: 3, release: 2, deadline: 4),
      new_task(2, work: 3, release: 0, deadline: 2),
    ],
    Calendar([]),
  )

  expect profile.busiest == Interval { start: 0, end: 4, working_ticks: 4, work: 6, jobs: [1, 2] }
  speed = Fraction(3, 2)
  expect profile.paces == [Pace { start: 0, end: 4, speed }, Pace { start: 8, end: 10, speed }]
}

test "the paces are the model's" (sketches: List<Sketch>) {
  tasks = model.tasks_of(sketches)
  var speeds = List.filled(model.horizon, Fraction(0)), reached = 0
  for pace in profile_of(tasks, Calendar([])).paces {
    expect reached <= pace.start < pace.end
    reached = pace.end
    for tick in pace.start..pace.end { speeds[tick] = pace.speed }
  }

  expect speeds == model.ideal_speeds(tasks)
}

test "the paces are the model's, however large the numbers" {
  var rng = random.new(each(0..60))
  tasks = model.large_tasks(edit rng)
  paces = model.ideal_paces(tasks)
  var fastest = paces[0]
  for pace in paces {
    if pace.speed.compare(fastest.speed) > 0 { fastest = pace }
  }

  profile = profile_of(tasks, Calendar([]))
  expect profile.paces == paces and profile.peak() == fastest.speed
  expect profile.busiest is some(busiest)
    and (busiest.start, busiest.end) == (fastest.start, fastest.end)
}

test "no interval demands more than the peak" (sketches: List<Sketch>) {
  tasks = model.tasks_of(sketches)
  peak = profile_of(tasks, Calendar([])).peak()
  for start in 0..model.horizon {
    for end in start + 1..=model.horizon {
      expect Fraction(model.work_inside(tasks, start, end), end - start).compare(peak) <= 0
    }
  }
}

test "equally busy stretches with only downtime between them make one interval" {
  tasks = [
    new_task(0, work: 4, release: 1, deadline: 4),
    new_task(1, work: 2, release: 7, deadline: 9),
  ]

  profile = profile_of(tasks, Calendar(booked([(0, 2), (4, 7), (8, 12)])))
  expect profile.busiest == Interval { start: 1, end: 9, working_ticks: 3, work: 6, jobs: [0, 1] }
  speed = Fraction(2)
  expect profile.paces == [Pace { start: 2, end: 4, speed }, Pace { start: 7, end: 8, speed }]
}

test "around downtime, the profile is the model's" (sketches: List<Sketch>, outages: [Outage; 4]) {
  bookings = model.bookings_of(outages)
  tasks = model.tasks_with_time(sketches, bookings)
  profile = profile_of(tasks, Calendar(bookings))
  expect profile.busiest == model.busiest(tasks, bookings)
  expect profile.paces == model.ideal_paces(tasks, bookings)
  for tick, speed in model.ideal_speeds(tasks, bookings) {
    current = profile.paces.first_where(pace => pace.start <= tick < pace.end)
    expect speed == (current?.speed else Fraction(0))
  }
}

test "around downtime, the profile is the model's, however large the numbers" {
  var rng = random.new(each(0..60))
  tasks = model.large_tasks(edit rng)
  bookings = model.bookings_among(tasks, edit rng)
  profile = profile_of(tasks, Calendar(bookings))
  expect profile.busiest == model.busiest(tasks, bookings)
  expect profile.paces == model.ideal_paces(tasks, bookings)
}
