import random
import ./model { Sketch }

expect profile_of([]) == Profile { busiest: none, paces: [] }
expect profile_of([]).peak() == Fraction(0)

test "of equally busy intervals, the earliest is named, at its full length" {
  profile = profile_of([
    Task { id: 0, work: 3, release: 8, deadline: 10 },
    Task { id: 1, work: 3, release: 2, deadline: 4 },
    Task { id: 2, work: 3, release: 0, deadline: 2 },
  ])

  expect profile.busiest == Interval { start: 0, end: 4, work: 6, jobs: [1, 2] }
  speed = Fraction(3, 2)
  expect profile.paces == [Pace { start: 0, end: 4, speed }, Pace { start: 8, end: 10, speed }]
}

test "the paces are the model's" (sketches: List<Sketch>) {
  tasks = model.tasks_of(sketches)
  var speeds = List.filled(model.horizon, Fraction(0)), reached = 0
  for pace in profile_of(tasks).paces {
    expect reached <= pace.start < pace.end
    reached = pace.end
    for tick in pace.start..pace.end { speeds[tick] = pace.speed }
  }

  expect speeds == model.ideal_speeds(tasks)
}

test "the paces are the model's, however large the numbers" {
  var rng = random.new(each(0..60))
  tasks = if each(false, true) {
    model.mixed_tasks(edit rng)
  } else {
    model.nearly_tied_tasks(edit rng)
  }

  paces = model.ideal_paces(tasks)
  var fastest = paces[0]
  for pace in paces {
    if pace.speed.compare(fastest.speed) > 0 { fastest = pace }
  }

  profile = profile_of(tasks)
  expect profile.paces == paces and profile.peak() == fastest.speed
  expect profile.busiest is some(busiest)
    and (busiest.start, busiest.end) == (fastest.start, fastest.end)
}

test "no interval demands more than the peak" (sketches: List<Sketch>) {
  tasks = model.tasks_of(sketches)
  peak = profile_of(tasks).peak()
  for start in 0..model.horizon {
    for end in start + 1..=model.horizon {
      expect Fraction(model.work_inside(tasks, start, end), end - start).compare(peak) <= 0
    }
  }
}
