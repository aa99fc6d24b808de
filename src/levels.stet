// The speeds that the worker may run at, in work per tick.

pub type Speed = Int where it >= 0

// `speeds` rises from 0, since the worker may always stop.
pub type Levels { pub readonly speeds: List<Speed> }
  claim @speeds.size >= 2 and @speeds[0] == 0
  claim every j in 0..@speeds.size {
    every i in 0..j { @speeds[i] < @speeds[j] }
  }

pub type BadLevels = no_positive_speed | negative_speed(Int)

BadLevels is Shown {
  fn text(self) -> LogLine {
    match self {
      :no_positive_speed => "the worker needs a speed above 0"
      :negative_speed(speed) => "the speed {speed} is negative"
    }
  }
}

// The speeds may come in any order, and may repeat.
pub fn Levels.new(permitted: [Int]) -> Levels fails BadLevels {
  claim succeeds == (permitted.all(speed => speed >= 0) and permitted.any(speed => speed > 0))
  claim if fails problem {
    match problem {
      :no_positive_speed => permitted.all(speed => speed <= 0)
      :negative_speed(speed) => speed < 0 and permitted.has(speed)
    }
  }

  claim if succeeds {
    every speed in result.speeds { speed == 0 or permitted.has(speed) }
  }

  claim if succeeds {
    every speed in permitted {
      result.speeds.any(level => level == speed) and speed <= result.top()
    }
  }

  var speeds: List<Speed> = [0]
  for speed in permitted {
    if speed < 0 { fail :negative_speed(speed) }
    if speed > 0 { speeds.push(speed) }
  }

  if speeds.size == 1 { fail :no_positive_speed }
  spec unsorted = speeds
  prove every speed in permitted { unsorted.any(level => level == speed) }
  speeds.sort()
  speeds.dedup()

  // No speed was lost, so 0 is still the first.
  prove every speed in unsorted { speeds.has(speed) }
  prove speeds[0] == 0 by { prove speeds.has(0) }
  Levels { speeds }
}

pub fn Levels.top(self) -> Speed {
  claim @speeds.has(result) and every speed in @speeds { speed <= result }

  @speeds[@speeds.size - 1]
}

// Returns the fastest level that can't do `work` in `ticks`, and the slowest one that can.
pub fn neighbors(levels: Levels, work: Int, ticks: Int) -> (Speed, Speed) {
  require ticks > 0, 0 < work <= i128(levels.top()) * ticks
  claim levels.speeds.has(result.0) and levels.speeds.has(result.1)
  claim result.0 * ticks < work <= result.1 * ticks
  claim every speed in levels.speeds { speed <= result.0 or speed >= result.1 }

  at = levels.speeds.partition_point(speed => i128(speed) * ticks < work)
  (levels.speeds[at - 1], levels.speeds[at])
}
