// The ideal speed over time, before it's rounded to levels.

part proofs/profile, proofs/peak

import ./busiest { Tier, are_apart, are_fast_enough, are_ideal, find_tiers }
import ./calendar {
  Booking, Calendar, fit_under, have_time, is_down, uptime, uptime_is_bounded, worked_by,
}
import ./cell_set { span }
import ./fraction { Fraction }
import ./sharing { asked_of }
import ./timeline { JobId, Task, Tick, Timeline, Work, demand }

// The windows of `jobs` reach from `start` to `end`, and they need `work` in all. `working_ticks`
// counts the ticks there that no booking covers.
pub data Interval { start: Tick, end: Tick, working_ticks: Int, work: Work, jobs: List<JobId> }
  where start < end and working_ticks > 0

pub data Pace { start: Tick, end: Tick, speed: Fraction }

// The paces are in order of time, and leave out idle time and downtime. With no jobs, `busiest` is
// none.
pub data Profile { busiest: Interval?, paces: List<Pace> }

pub spec fn is_true_of(interval: Interval, tasks: [Task], bookings: [Booking]) -> Bool {
  (start, end) = (interval.start, interval.end)
  interval.work == demand(tasks, start, end)
    and interval.working_ticks == uptime(bookings, start, end)
    and interval.jobs == tasks.filter(task => task.lies_in(start, end)).map(task => task.id)
}

// Says that the busiest interval's demand per tick is the most of any interval, and of any pace.
pub spec fn has_lowest_peak(profile: Profile, tasks: [Task], bookings: [Booking]) -> Bool {
  interval =
    profile.busiest else return profile.paces.is_empty() and tasks.all(task => task.remaining == 0)
  ticks = interval.working_ticks
  is_true_of(interval, tasks, bookings)
    and interval.work > 0
    and fit_under(tasks, bookings, interval.work, ticks)
    and every pace in profile.paces { pace.speed.is_at_most(interval.work, ticks) }
}

// Returns the demand per working tick.
pub fn Interval.speed(self) -> Fraction {
  claim result.is_ratio(@work, @working_ticks)

  Fraction(@work, @working_ticks)
}

// Returns the highest speed, which is 0 if there are no jobs.
pub fn Profile.peak(self) -> Fraction {
  claim if @busiest is some(interval) {
    result.is_ratio(interval.work, interval.working_ticks)
  } else {
    result.is_ratio(0, 1)
  }

  @busiest?.speed() else Fraction(0)
}

pub fn profile_of(tasks: [Task], calendar: Calendar) -> Profile {
  proved require tasks.sum(task => task.remaining) <= Int.max_value()
  proved require have_time(tasks, calendar.bookings)
  claim has_lowest_peak(result, tasks, calendar.bookings)

  line = Timeline(calendar.squeeze(tasks))
  tiers = find_tiers(line)
  (busiest, paces) = (busiest_interval(tasks, calendar, line, tiers), paces_of(line, tiers))
  proof if busiest is some(interval) {
    paces_are_no_faster(paces, tiers, interval.work, interval.working_ticks)
  }

  Profile { busiest, paces: in_real_time(paces, calendar) }
}

// Returns the first span of the fastest tier that only downtime breaks. No job of that tier spans
// any other gap in it, so each span's own jobs account for its speed.
pub fn busiest_interval(
  tasks: [Task],
  calendar: Calendar,
  line: Timeline,
  tiers: [Tier],
) -> Interval? {
  proved require is_line_of(line, tasks, calendar.bookings) and are_ideal(tiers, line)
  proved require tasks.sum(task => task.remaining) <= Int.max_value()

  // No schedule can stay below this interval's demand, so a plan that stays at it is the best.
  claim if result is some(interval) {
    is_true_of(interval, tasks, calendar.bookings)
      and interval.work > 0
      and fit_under(tasks, calendar.bookings, interval.work, interval.working_ticks)
      and are_no_faster(tiers, interval.work, interval.working_ticks)
  } else {
    tiers.is_empty() and tasks.all(task => task.remaining == 0)
  }

  claim never panics
  claim terminates

  proof no_tier_means_no_work(tasks, calendar.bookings, line, tiers)
  cells = (try tiers.first()).cells
  var size = 1
  while size < cells.size and cells[size] == cells[0] + size { size += 1 }

  (start, end) = (line.cuts[cells[0]], line.cuts[cells[0] + size])
  proof first_span_is_busiest(tasks, calendar.bookings, line, tiers, size)
  interval = interval_of(tasks, calendar, start, end)
  proof tiers_cover_demand(
    tasks, calendar.bookings, line, tiers, interval.work, interval.working_ticks,
  )
  interval
}

// Returns the interval that's spanned by the tasks that lie in the working time `from..to`.
fn interval_of(tasks: [Task], calendar: Calendar, from: Tick, to: Tick) -> Interval {
  spec bookings = calendar.bookings

  proved require tasks.sum(task => task.remaining) <= Int.max_value()
  proved require have_time(tasks, bookings) and working_demand(tasks, bookings, from, to) > 0
  claim is_true_of(result, tasks, bookings)
  claim result.work == working_demand(tasks, bookings, from, to)
    and result.working_ticks <= to - from
  claim never panics

  var start: Tick = Int.max_value(), end: Tick = 0, work: Work = 0, jobs = List<JobId>()
  for at, task in tasks {
    invariant work == working_demand(tasks[..at], bookings, from, to)
    invariant jobs
      == tasks[..at].filter(done => works_in(done, bookings, from, to)).map(done => done.id)
    invariant every done in tasks[..at] {
      if works_in(done, bookings, from, to) { done.lies_in(start, end) }
    }

    invariant if jobs.is_empty() {
      start == Int.max_value() and end == 0 and work == 0
    } else {
      start < end and from <= worked_by(bookings, start) < worked_by(bookings, end) <= to
    }

    if from <= calendar.working_time(task.release) and calendar.working_time(task.deadline) <= to {
      start = min(start, task.release)
      end = max(end, task.deadline)
      work += task.remaining
      jobs.push(task.id)
    }
  }

  prove every task in tasks {
    task.lies_in(start, end) == works_in(task, bookings, from, to)
  }

  Interval { start, end, working_ticks: calendar.working_ticks(start, end), work, jobs }
}

// Says that `line` is the timeline of `tasks` in working time.
pub spec fn is_line_of(line: Timeline, tasks: [Task], bookings: [Booking]) -> Bool {
  line.needs.size == tasks.size and every at, task in tasks {
    line.needs[at].remaining == task.remaining
      and line.cuts.get(line.needs[at].first) == worked_by(bookings, task.release)
      and line.cuts.get(line.needs[at].end) == worked_by(bookings, task.deadline)
  }
}

pub spec fn are_no_faster(tiers: [Tier], work: Int, ticks: Int) -> Bool {
  every tier in tiers { tier.work * ticks <= work * tier.ticks }
}

fn paces_of(line: Timeline, tiers: [Tier]) -> List<Pace> {
  proved require every tier in tiers { tier.is_on(line) }
  claim every pace in result { is_of_a_tier(pace.speed, tiers) }

  var paces = List<Pace>()
  for tier in tiers {
    invariant every pace in paces { is_of_a_tier(pace.speed, tiers) }

    speed = Fraction(tier.work, tier.ticks)
    for at, cell in tier.cells {
      if at > 0 and tier.cells[at - 1] == cell - 1 {
        paces[paces.size - 1].end = line.cuts[cell + 1]
      } else {
        paces.push(Pace { start: line.cuts[cell], end: line.cuts[cell + 1], speed })
      }
    }
  }

  paces.sort_by_int(pace => pace.start)
  paces
}

// Moves paces from working time to real time, and cuts them where the worker is down.
fn in_real_time(take paces: List<Pace>, calendar: Calendar) -> List<Pace> {
  claim every part in result {
    any pace in old paces { part.speed == pace.speed }
  }

  if not calendar.has_downtime() { return paces }

  var parts = List<Pace>()
  for pace in paces {
    for shift in calendar.shifts_during(pace.start, pace.end) {
      parts.push(Pace {
        start: shift.nearest_tick(pace.start),
        end: shift.nearest_tick(pace.end),
        speed: pace.speed,
      })
    }
  }

  parts
}
