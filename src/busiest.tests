import ./fraction { Fraction }
import ./model { Sketch, new_task }

expect find_tiers(Timeline([])).is_empty()

test "a long job is planned around a burst" {
  line = Timeline([
    new_task(0, work: 4, release: 0, deadline: 10),
    new_task(1, work: 6, release: 4, deadline: 6),
  ])

  expect line.cuts == [0, 4, 6, 10]
  expect find_tiers(line)
    == [Tier { cells: [1], work: 6, ticks: 2 }, Tier { cells: [0, 2], work: 4, ticks: 8 }]
}

test "the speeds are those that trying every interval gives" (sketches: List<Sketch>) {
  tasks = model.tasks_of(sketches)
  line = Timeline(tasks)
  var speeds = List.filled(model.horizon, Fraction(0))
  for tier in find_tiers(line) {
    for cell in tier.cells {
      for tick in line.cuts[cell]..line.cuts[cell + 1] {
        speeds[tick] = Fraction(tier.work, tier.ticks)
      }
    }
  }

  expect speeds == model.ideal_speeds(tasks)
}

test "each tier is slower than the one before" (sketches: List<Sketch>) {
  tiers = find_tiers(Timeline(model.tasks_of(sketches)))
  for at in 1..tiers.size {
    expect tiers[at].work * tiers[at - 1].ticks < tiers[at - 1].work * tiers[at].ticks
  }
}
