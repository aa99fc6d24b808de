test "the level may change inside a tick" {
  blend = Blend(Levels([1, 4]), 10, 13, 7)
  expect blend.runs(0, 0, 7) == [
    Run { job: 0, speed: 4, start: Fraction(10), end: Fraction(34, 3) },
    Run { job: 0, speed: 1, start: Fraction(34, 3), end: Fraction(13) },
  ]
}

test "below the lowest level, the worker finishes early and stops" {
  expect Blend(Levels([2]), 0, 10, 3).runs(0, 0, 3)
    == [Run { job: 0, speed: 2, start: Fraction(0), end: Fraction(3, 2) }]
}

test "every small blend can be cut at every tick, and each part does its work in its time" {
  levels = Levels([2, 3, 7])
  for end in 2..=6 {
    for work in 1..=7 * (end - 1) {
      blend = Blend(levels, 1, end, work)
      var total = Fraction(0)
      for tick in 0..=end {
        (from, to) = (blend.work_by(tick), blend.work_by(tick + 1))
        if from == to { continue }

        var reached = Fraction(tick)
        for run in blend.runs(0, from, to) {
          expect run.start == reached and run.end.compare(run.start) > 0
          reached = run.end
          total = total.add(run.work())
        }

        expect total == Fraction(to) and reached.compare(Fraction(tick + 1)) <= 0
      }

      expect total == Fraction(work)
    }
  }
}
