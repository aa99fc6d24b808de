// The ideal speed over time, before it's rounded to levels.

part proofs/profile

import ./busiest { Tier, find_tiers }
import ./fraction { Fraction }
import ./timeline { JobId, Task, Tick, Timeline, Work, demand }

// The windows of `jobs` lie wholly between `start` and `end`, and they need `work` in all.
pub data Interval { start: Tick, end: Tick, work: Work, jobs: List<JobId> } where start < end

pub data Pace { start: Tick, end: Tick, speed: Fraction }

// The paces are in order of time, and leave out idle time. With no jobs, `busiest` is none.
pub data Profile { busiest: Interval?, paces: List<Pace> }

pub spec fn is_true_of(interval: Interval, tasks: [Task]) -> Bool {
  (start, end) = (interval.start, interval.end)
  interval.work == demand(tasks, start, end)
    and interval.jobs == tasks.filter(task => task.lies_in(start, end)).map(task => task.id)
}

// Returns the demand per tick.
pub fn Interval.speed(self) -> Fraction { Fraction(@work, @end - @start) }

// Returns the highest speed, which is 0 if there are no jobs.
pub fn Profile.peak(self) -> Fraction { @busiest?.speed() else Fraction(0) }

pub fn profile_of(tasks: [Task]) -> Profile {
  proved require tasks.sum(task => task.work) <= Int.max_value()

  line = Timeline(tasks)
  tiers = find_tiers(line)
  Profile { busiest: busiest_interval(tasks, line, tiers), paces: paces_of(line, tiers) }
}

// Returns the first unbroken run of the fastest tier. No job of that tier spans a gap in it, so
// each run's own jobs account for its speed.
pub fn busiest_interval(tasks: [Task], line: Timeline, tiers: [Tier]) -> Interval? {
  claim if result is some(interval) { is_true_of(interval, tasks) }

  cells = (try tiers.first()).cells
  var size = 1
  while size < cells.size and cells[size] == cells[0] + size { size += 1 }

  (start, end) = (line.cuts[cells[0]], line.cuts[cells[0] + size])
  inside = tasks.filter(task => start <= task.release and task.deadline <= end)
  work = inside.sum(task => task.work)

  // No schedule can stay below this interval's demand, so a plan that stays at it is the best.
  if tiers.any(tier => i128(tier.work) * (end - start) > i128(work) * tier.ticks) {
    panic("no tier is faster than the busiest interval demands")
  }

  Interval { start, end, work, jobs: inside.map(task => task.id) }
}

fn paces_of(line: Timeline, tiers: [Tier]) -> List<Pace> {
  var paces = List<Pace>()
  for tier in tiers {
    speed = Fraction(tier.work, tier.ticks)
    for at, cell in tier.cells {
      if at > 0 and tier.cells[at - 1] == cell - 1 {
        paces[paces.size - 1].end = line.cuts[cell + 1]
      } else {
        paces.push(Pace { start: line.cuts[cell], end: line.cuts[cell + 1], speed })
      }
    }
  }

  paces.sort_by_int(pace => pace.start)
  paces
}
