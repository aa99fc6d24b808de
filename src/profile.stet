// The ideal speed over time, before it's rounded to levels.

part proofs/profile, proofs/peak

import ./busiest { Tier, are_apart, are_fast_enough, are_ideal, find_tiers }
import ./cell_set { span }
import ./fraction { Fraction }
import ./sharing { asked_of }
import ./timeline { JobId, Task, Tick, Timeline, Work, demand, fit_under }

// The windows of `jobs` lie wholly between `start` and `end`, and they need `work` in all.
pub data Interval { start: Tick, end: Tick, work: Work, jobs: List<JobId> } where start < end

pub data Pace { start: Tick, end: Tick, speed: Fraction }

// The paces are in order of time, and leave out idle time. With no jobs, `busiest` is none.
pub data Profile { busiest: Interval?, paces: List<Pace> }

pub spec fn is_true_of(interval: Interval, tasks: [Task]) -> Bool {
  (start, end) = (interval.start, interval.end)
  interval.work == demand(tasks, start, end)
    and interval.jobs == tasks.filter(task => task.lies_in(start, end)).map(task => task.id)
}

// Says that the busiest interval's demand per tick is the most of any interval, and of any pace.
pub spec fn has_lowest_peak(profile: Profile, tasks: [Task]) -> Bool {
  interval =
    profile.busiest else return profile.paces.is_empty() and tasks.all(task => task.work == 0)
  ticks = interval.end - interval.start
  is_true_of(interval, tasks)
    and interval.work > 0
    and fit_under(tasks, interval.work, ticks)
    and every pace in profile.paces { pace.speed.is_at_most(interval.work, ticks) }
}

// Returns the demand per tick.
pub fn Interval.speed(self) -> Fraction {
  claim result.is_ratio(@work, @end - @start)

  Fraction(@work, @end - @start)
}

// Returns the highest speed, which is 0 if there are no jobs.
pub fn Profile.peak(self) -> Fraction {
  claim if @busiest is some(interval) {
    result.is_ratio(interval.work, interval.end - interval.start)
  } else {
    result.is_ratio(0, 1)
  }

  @busiest?.speed() else Fraction(0)
}

pub fn profile_of(tasks: [Task]) -> Profile {
  proved require tasks.sum(task => task.work) <= Int.max_value()
  claim has_lowest_peak(result, tasks)

  line = Timeline(tasks)
  tiers = find_tiers(line)
  (busiest, paces) = (busiest_interval(tasks, line, tiers), paces_of(line, tiers))
  proof if busiest is some(interval) {
    paces_are_no_faster(paces, tiers, interval.work, interval.end - interval.start)
  }

  Profile { busiest, paces }
}

// Returns the first unbroken run of the fastest tier. No job of that tier spans a gap in it, so
// each run's own jobs account for its speed.
pub fn busiest_interval(tasks: [Task], line: Timeline, tiers: [Tier]) -> Interval? {
  proved require line.is_of(tasks) and are_ideal(tiers, line)
  proved require tasks.sum(task => task.work) <= Int.max_value()

  // No schedule can stay below this interval's demand, so a plan that stays at it is the best.
  claim if result is some(interval) {
    is_true_of(interval, tasks)
      and interval.work > 0
      and fit_under(tasks, interval.work, interval.end - interval.start)
      and are_no_faster(tiers, interval.work, interval.end - interval.start)
  } else {
    tiers.is_empty() and tasks.all(task => task.work == 0)
  }

  claim never panics
  claim terminates

  proof no_tier_means_no_work(tasks, line, tiers)
  cells = (try tiers.first()).cells
  var size = 1
  while size < cells.size and cells[size] == cells[0] + size {
    invariant 1 <= size <= cells.size and every at in 0..size { cells[at] == cells[0] + at }

    size += 1
  }

  (start, end) = (line.cuts[cells[0]], line.cuts[cells[0] + size])
  inside = tasks.filter(task => start <= task.release and task.deadline <= end)
  prove inside.sum(task => task.work) == demand(tasks, start, end) <= Int.max_value()
  work = inside.sum(task => task.work)
  proof first_run_is_busiest(tasks, line, tiers, size)
  proof tiers_cover_demand(tasks, line, tiers, work, end - start)
  Interval { start, end, work, jobs: inside.map(task => task.id) }
}

pub spec fn are_no_faster(tiers: [Tier], work: Int, ticks: Int) -> Bool {
  every tier in tiers { tier.work * ticks <= work * tier.ticks }
}

fn paces_of(line: Timeline, tiers: [Tier]) -> List<Pace> {
  proved require every tier in tiers { tier.is_on(line) }
  claim every pace in result { is_of_a_tier(pace.speed, tiers) }

  var paces = List<Pace>()
  for tier in tiers {
    invariant every pace in paces { is_of_a_tier(pace.speed, tiers) }

    speed = Fraction(tier.work, tier.ticks)
    for at, cell in tier.cells {
      if at > 0 and tier.cells[at - 1] == cell - 1 {
        paces[paces.size - 1].end = line.cuts[cell + 1]
      } else {
        paces.push(Pace { start: line.cuts[cell], end: line.cuts[cell + 1], speed })
      }
    }
  }

  paces.sort_by_int(pace => pace.start)
  paces
}
