// Why a plan is refused or made, and why its runs follow each other and add up.

part of plan

spec fn covers(speed: Int, busiest: Interval?) -> Bool {
  interval = busiest else return true
  interval.work <= speed * interval.working_ticks
}

// A speed that's enough for the busiest interval is enough for every interval and every tier.
proof fn busiest_decides(
  tasks: [Task],
  bookings: [Booking],
  tiers: [Tier],
  busiest: Interval?,
  speed: Speed,
) {
  require if busiest is some(interval) {
    is_true_of(interval, tasks, bookings)
      and fit_under(tasks, bookings, interval.work, interval.working_ticks)
      and are_no_faster(tiers, interval.work, interval.working_ticks)
  } else {
    tiers.is_empty() and tasks.all(task => task.remaining == 0)
  }

  claim fit_under(tasks, bookings, speed, 1) == covers(speed, busiest)
  claim if covers(speed, busiest) { tiers_need_at_most(tiers, speed) }

  if busiest is some(interval) and covers(speed, busiest) {
    ticks = interval.working_ticks
    prove every tier in tiers { tier.work <= speed * tier.ticks } by {
      at_most_in_turn(tier.work, tier.ticks, interval.work, ticks, speed, 1)
    }

    prove every start: Tick {
      every end: Tick {
        if start < end {
          demand(tasks, start, end) <= speed * uptime(bookings, start, end)
        }
      }
    } by {
      at_most_in_turn(
        demand(tasks, start, end),
        uptime(bookings, start, end),
        interval.work,
        ticks,
        speed,
        1,
      )
    }
  }
}

proof fn later_turns_wait(turn: Turn, later: [Turn], time: Int, per: Int) {
  require per > 0, every next in later { turn.precedes(next) }
  claim if turn.blend.has_not_passed(turn.from, time, per) {
    turn.blend.has_not_passed(turn.to, time, per)
  }

  claim if turn.blend.has_not_passed(turn.to, time, per) { all_wait_until(later, time, per) }

  if turn.blend.has_not_passed(turn.to, time, per) {
    moments_are_in_order(turn.blend, turn.to, time, per, turn.blend.end, 1)
  }
}

// A turn's runs, `more`, fit between the `earlier` runs and the `later` turns.
proof fn runs_fit_in(turn: Turn, more: [Run], earlier: [Run], later: [Turn], tick: Tick) {
  require every run in more { turn.blend.encloses(run, turn.from, turn.to) }
  require go_forward(earlier), go_forward(more), more.size > 0
  require turn.blend.has_reached(turn.to, tick, 1), every next in later { turn.precedes(next) }
  require if earlier.last() is some(last) {
    turn.blend.has_not_passed(turn.from, last.end.numerator.value(), last.end.denominator.value())
  }

  spec end = more[more.size - 1].end
  claim go_forward(earlier + more)
  claim all_wait_until(later, end.numerator.value(), end.denominator.value())
  claim every since: Tick {
    if turn.blend.has_not_passed(turn.from, since, 1) {
      all_wait_until(later, since, 1) and every run in more { run.lies_in(since, tick) }
    }
  } by {
    if turn.blend.has_not_passed(turn.from, since, 1) {
      later_turns_wait(turn, later, since, 1)
      prove every run in more { run.lies_in(since, tick) } by {
        moments_are_in_order(
          turn.blend,
          turn.from,
          since,
          1,
          run.start.numerator.value(),
          run.start.denominator.value(),
        )
        moments_are_in_order(
          turn.blend,
          turn.to,
          run.end.numerator.value(),
          run.end.denominator.value(),
          tick,
          1,
        )
      }
    }
  }

  later_turns_wait(turn, later, end.numerator.value(), end.denominator.value())
  if earlier.last() is some(last) {
    moments_are_in_order(
      turn.blend,
      turn.from,
      last.end.numerator.value(),
      last.end.denominator.value(),
      more[0].start.numerator.value(),
      more[0].start.denominator.value(),
    )
  }
}

// The `added` runs do `work` of one job, which has already been taken off the tasks `after`.
proof fn count_runs(
  earlier: [Run],
  added: [Run],
  both: [Run],
  before: [Task],
  after: [Task],
  id: JobId,
  work: Int,
) {
  require do_exactly(added, work)
  require every run in added { run.job == id }
  require do_the_same(both, earlier + added)
  require every job: JobId {
    work_done(earlier, job).equals(
      whole(remaining_of(before, job) - remaining_of(after, job) - if job == id { work } else { 0 })
    )
  }

  claim do_the_difference(both, before, after)

  prove every job: JobId {
    work_done(both, job).equals(whole(remaining_of(before, job) - remaining_of(after, job)))
  } by {
    gain = if job == id { work } else { 0 }
    only_one_job_gains(added, id, work, job)
    whole_works_add_up(
      earlier,
      added,
      both,
      job,
      remaining_of(before, job) - remaining_of(after, job) - gain,
      gain,
    )
  }
}
