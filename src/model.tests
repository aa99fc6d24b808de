// The spec's method, done slowly, a tick at a time, on jobs small enough for that.

import ./fraction { Fraction }
import ./timeline { Task }

pub const horizon = 24

type Start = Int where 0 <= it <= 12
type Length = Int where 1 <= it <= 12
type Load = Int where 1 <= it <= 20

pub data Sketch { start: Start, length: Length, work: Load }

pub fn tasks_of(sketches: [Sketch]) -> List<Task> {
  var tasks = List<Task>()
  for id, sketch in sketches {
    deadline = sketch.start + sketch.length
    tasks.push(Task { id, work: sketch.work, release: sketch.start, deadline })
  }

  tasks
}

// Returns the ideal speed in each tick up to the horizon.
pub fn ideal_speeds(tasks: [Task]) -> List<Fraction> {
  var speeds = List.filled(horizon, Fraction(0)), is_free = List.filled(horizon, true)
  var left = copy tasks
  while not left.is_empty() {
    var best = (0, 0), best_work = 0, best_ticks = 1
    for start in 0..horizon {
      for end in start + 1..=horizon {
        ticks = is_free[start..end].count(free => free)
        work = work_inside(left, start, end)

        // On a tie the wider interval wins, so that it takes in the fixed time at its edges.
        if (work * best_ticks, end - start) > (best_work * ticks, best.1 - best.0) and work > 0 {
          best = (start, end)
          best_work = work
          best_ticks = ticks
        }
      }
    }

    for tick in best.0..best.1 {
      if is_free[tick] { speeds[tick] = Fraction(best_work, best_ticks) }
      is_free[tick] = false
    }

    left.retain(task => task.release < best.0 or task.deadline > best.1)
  }

  speeds
}

pub fn work_inside(tasks: [Task], start: Int, end: Int) -> Int {
  tasks.sum(task => if start <= task.release and task.deadline <= end { task.work } else { 0 })
}
