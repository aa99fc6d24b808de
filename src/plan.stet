// Turns the ideal speeds into a timetable for the worker, and hands it out as time passes.

part proofs/plan, proofs/downtime, proofs/room

import ./blend { Blend, do_exactly, moments_are_in_order, one_blend_is_closest, only_one_job_gains }
import ./busiest { Tier, find_tiers }
import ./calendar {
  Booking, Calendar, Shift, are_squeezed, fit_under, have_time, no_bookings_lose_no_time, reach,
  uptime, uptime_is_bounded, worked_by,
}
import ./fraction { Fraction }
import ./levels { Levels, Speed }
import ./profile { Interval, are_no_faster, at_most_in_turn, busiest_interval, is_true_of }
import ./quotas { quotas_need_at_most, tiers_need_at_most, whole_quotas }
import ./ratio { whole }
import ./runs { Run, do_the_same, go_forward, join, whole_works_add_up, work_done }
import ./sharing { Amount, Share, given, room_is_enough, share_out }
import ./timeline { JobId, Task, Tick, Timeline, Work, demand, remaining_of }

// The task at position `task` gets the units `from..to` of a blend's work.
data Turn { task: Size, blend: Blend, from: Work, to: Work } where from < to <= blend.work

// Each task has the work that's still to do, and `turns` does it, in order of time.
pub type Plan { pub readonly tasks: List<Task>, turns: Deque<Turn> }
  // Every task is planned exactly its work,
  claim every at, task in @tasks { planned(@turns.items(), at) == task.remaining }
  // inside its own window,
  claim every turn in @turns.items() { turn.is_in_window(@tasks) }
  // and no two turns overlap.
  claim in_order(@turns.items())

// The jobs in `interval` need more than `top_speed`.
pub data Overload { interval: Interval, top_speed: Speed }

pub fn Plan.empty() -> Plan { Plan { tasks: [], turns: Deque() } }

pub fn Plan.new(take tasks: List<Task>, levels: Levels, calendar: Calendar) -> Plan fails Overload {
  spec bookings = calendar.bookings

  proved require have_time(tasks, bookings)
  proved require tasks.sum(task => task.remaining) <= Int.max_value()
  claim if succeeds { result.tasks == old tasks and result.uses_only(levels) }
  claim if succeeds {
    every booking in bookings { result.avoids(booking) }
  }

  claim every now: Tick {
    if succeeds and (old tasks).all(task => now <= task.release) { result.starts_from(now, 1) }
  }

  claim if fails Overload { interval, top_speed } {
    top_speed == levels.top()
      and is_true_of(interval, old tasks, bookings)
      and interval.work > top_speed * interval.working_ticks
      and fit_under(old tasks, bookings, interval.work, interval.working_ticks)
  }

  claim succeeds == fit_under(old tasks, bookings, levels.top(), 1)

  // No level is used if a lower one is enough for every interval.
  claim every speed in levels.speeds {
    if succeeds and fit_under(old tasks, bookings, speed, 1) { result.stays_under(speed) }
  }

  claim never panics
  claim terminates

  squeezed = calendar.squeeze(tasks)
  line = Timeline(squeezed)
  tiers = find_tiers(line)
  busiest = busiest_interval(tasks, calendar, line, tiers)
  prove every speed: Speed {
    fit_under(tasks, bookings, speed, 1) == covers(speed, busiest)
      and if covers(speed, busiest) { tiers_need_at_most(tiers, speed) }
  } by {
    busiest_decides(tasks, bookings, tiers, busiest, speed)
  }

  if busiest is some(interval) {
    if interval.work > i128(levels.top()) * interval.working_ticks {
      fail Overload { interval, top_speed: levels.top() }
    }
  }

  quotas = whole_quotas(line, tiers)

  // Deadlines with only downtime between them are equal in working time, so the real ones decide.
  sharing = share_out(line.needs, quotas, tasks.map(task => task.deadline))
  proof room_is_enough(sharing, line.needs, quotas)  // So no job is left short.

  var turns = Deque<Turn>()
  turns.reserve(sharing.shares.size)
  for at, share in sharing.shares {
    invariant turns.size == at
    invariant every i in 0..at {
      turns.items()[i].is_for(sharing.shares[i], line, quotas)
        and turns.items()[i].blend.is_closest(levels)
    }

    invariant every task in 0..tasks.size {
      planned(turns.items(), task) == given(sharing.shares[..at], task)
    }

    cell = share.cell
    prove 0 < quotas[cell] <= levels.top() * line.length(cell)
    blend = Blend(levels, line.cuts[cell], line.cuts[cell + 1], Int(quotas[cell]))
    turns.push_back(Turn { task: share.need, blend, from: Int(share.from), to: Int(share.to) })
  }

  prove every j in 0..turns.size {
    every i in 0..j { turns.items()[i].precedes(turns.items()[j]) }
  } by {
    if sharing.shares[i].cell == sharing.shares[j].cell {
      one_blend_is_closest(turns.items()[i].blend, turns.items()[j].blend, levels)
    }
  }

  prove every speed in levels.speeds {
    if quotas_need_at_most(quotas, speed, line) {
      every turn in turns.items() { turn.blend.fast <= speed }
    }
  }

  Plan { tasks: squeezed, turns }.in_real_time(tasks, calendar)
}

// Moves a plan from working time to real time, and cuts its turns where the worker is down. Both
// parts of a turn keep its whole blend, so the second carries on at the level that the first
// reached.
fn Plan.in_real_time(take self, take tasks: List<Task>, calendar: Calendar) -> Plan {
  proved require are_squeezed(@tasks, tasks, calendar.bookings)
  claim result.tasks == old tasks
  claim every booking in calendar.bookings { result.avoids(booking) }
  claim every levels: Levels {
    if (old self).uses_only(levels) { result.uses_only(levels) }
  }

  claim every speed: Speed {
    if (old self).stays_under(speed) { result.stays_under(speed) }
  }

  claim never panics
  claim terminates

  if not calendar.has_downtime() {
    proof no_bookings_lose_no_time(calendar.bookings)
    return Plan { tasks, turns: take @turns }
  }

  var turns = Deque<Turn>()
  for at, shift in calendar.shifts {
    invariant only_remaining_fell(old @tasks, @tasks)
      and @starts_from(reach(calendar.shifts, at), 1)
    invariant are_sound(turns.items(), tasks, calendar.bookings)
    invariant @follows(turns.items(), tasks, calendar.shifts.get(at - 1)?.delay else 0)
    invariant keeps_speeds(old self, turns.items()) and keeps_speeds(old self, @turns.items())
    invariant at == 0 or every task in @tasks {
      task.remaining == 0 or reach(calendar.shifts, at) < task.deadline
    }

    while @next_turn(shift.working_end()) is some(turn) {
      decreases @tasks.sum(task => task.remaining)
      invariant only_remaining_fell(old @tasks, @tasks) and @starts_from(shift.working_start(), 1)
      invariant are_sound(turns.items(), tasks, calendar.bookings)
      invariant @follows(turns.items(), tasks, shift.delay)
      invariant keeps_speeds(old self, turns.items()) and keeps_speeds(old self, @turns.items())

      proof later_turns_wait(turn, @turns.items(), shift.working_start(), 1)
      proof delay_keeps_window(turn, tasks[turn.task], shift, calendar.bookings)
      delayed = Turn { ..turn, blend: turn.blend.delayed(shift.delay) }
      proof shift_avoids_downtime(delayed, shift, calendar.bookings)
      turns.push_back(delayed)
    }
  }

  // The last shift reaches every deadline, so no turn is left.
  prove every at, task in tasks { @tasks[at].remaining == 0 } by {
    uptime_is_bounded(calendar.bookings, task.deadline, Int.max_value())
  }

  Plan { tasks, turns }
}

// Removes all that's planned before `tick`, counts it as done, and returns it.
pub fn Plan.run_until(edit self, tick: Tick) -> List<Run> {
  claim only_remaining_fell(old @tasks, @tasks)
  claim @tasks.sum(task => task.remaining) <= (old @tasks).sum(task => task.remaining)
  claim every task in @tasks { task.remaining == 0 or tick < task.deadline }
  claim every run in result { is_in_own_window(run, old @tasks) }
  claim every run in result { run.speed > 0 }
  claim every levels: Levels {
    if (old self).uses_only(levels) {
      @uses_only(levels) and every run in result { levels.speeds.has(run.speed) }
    }
  }

  claim every speed: Speed {
    if (old self).stays_under(speed) {
      @stays_under(speed) and every run in result { run.speed <= speed }
    }
  }

  claim every booking: Booking {
    if (old self).avoids(booking) {
      @avoids(booking) and every run in result { run.avoids(booking) }
    }
  }

  // The work that's counted as done is just what the runs do.
  claim do_the_difference(result, old @tasks, @tasks)

  // The runs go forward in time, from where the plan started to `tick`, where it now starts.
  claim go_forward(result) and @starts_from(tick, 1)
  claim every since: Tick {
    if (old self).starts_from(since, 1) {
      every run in result { run.lies_in(since, tick) }
    }
  }

  var runs = List<Run>()
  while @next_turn(tick) is some(turn) {
    decreases @tasks.sum(task => task.remaining)
    invariant go_forward(runs) and do_the_difference(runs, old @tasks, @tasks)
    invariant if runs.last() is some(last) {
      @starts_from(last.end.numerator.value(), last.end.denominator.value())
    }

    invariant every since: Tick {
      if (old self).starts_from(since, 1) {
        @starts_from(since, 1) and every run in runs { run.lies_in(since, tick) }
      }
    }

    // Runs are only joined where they touch, so none is joined across downtime.
    invariant every booking: Booking {
      if (old self).avoids(booking) {
        @avoids(booking) and every run in runs { run.avoids(booking) }
      }
    }

    invariant every run in runs { is_in_own_window(run, old @tasks) }

    more = turn.blend.runs(@tasks[turn.task].id, turn.from, turn.to)
    spec task = (old @tasks)[turn.task]
    prove every run in more { is_in_own_window(run, old @tasks) } by {
      prove run.start.is_between(task.release, task.deadline)
      prove run.end.is_between(task.release, task.deadline)
    }

    proof runs_fit_in(turn, more, runs, @turns.items(), tick)
    proof runs_avoid_downtime(turn, more)
    spec (earlier, added) = (runs, more)
    join(edit runs, more)
    proof count_runs(earlier, added, runs, old @tasks, @tasks, task.id, turn.to - turn.from)
  }

  runs
}

// Removes as much of the first turn as comes before `tick`, and counts it as done.
fn Plan.next_turn(edit self, tick: Tick) -> Turn? {
  claim only_remaining_fell(old @tasks, @tasks)
  claim if result is some(turn) {
    turn.is_in_window(@tasks) and every at, task in old @tasks {
      @tasks[at].remaining == task.remaining - planned([turn], at)
    }
  } else {
    @tasks == old @tasks and every task in @tasks { task.remaining == 0 or tick < task.deadline }
  }

  claim every levels: Levels {
    if (old self).uses_only(levels) {
      @uses_only(levels) and if result is some(turn) { turn.blend.uses_only(levels) }
    }
  }

  claim if result is some(turn) {
    every job: JobId {
      remaining_of(old @tasks, job) - remaining_of(@tasks, job)
        == if job == @tasks[turn.task].id { turn.to - turn.from } else { 0 }
    }
  }

  claim if result is some(turn) {
    turn.blend.has_reached(turn.to, tick, 1)
      and (old @turns).items().first() is some(first)
      and turn == Turn { ..first, to: turn.to }
      and every later in @turns.items() { turn.precedes(later) }
  } else {
    @starts_from(tick, 1) and @turns == old @turns
  }

  claim every speed: Speed {
    if (old self).stays_under(speed) { @stays_under(speed) }
  }

  claim every booking: Booking {
    if (old self).avoids(booking) {
      @avoids(booking) and if result is some(turn) { turn.avoids(booking) }
    }
  }

  turn = try @turns.first()
  reached = min(turn.to, turn.blend.work_by(tick))
  if reached <= turn.from {
    proof later_turns_wait(turn, @turns.items()[1..], tick, 1)
    return none
  }

  _ = @turns.pop_front()
  if reached < turn.to { @turns.push_front(Turn { ..turn, from: reached }) }
  @tasks[turn.task].remaining -= reached - turn.from
  Turn { ..turn, to: reached }
}

spec fn planned(turns: [Turn], task: Int) -> Int {
  turns.sum(turn => if turn.task == task { turn.to - turn.from } else { 0 })
}

spec fn Turn.is_in_window(self, tasks: [Task]) -> Bool {
  @task < tasks.size
    and tasks[@task].release <= @blend.start
    and @blend.end <= tasks[@task].deadline
}

spec fn Turn.precedes(self, later: Turn) -> Bool { @precedes_delayed(later, 0) }

// Says that the turn comes before `later`, once that's delayed by `delay` ticks.
spec fn Turn.precedes_delayed(self, later: Turn, delay: Int) -> Bool {
  start = later.blend.start + delay
  @blend.end <= start
    or (@blend.is_like(later.blend) and @blend.start <= start and @to <= later.from)
}

spec fn Turn.avoids(self, booking: Booking) -> Bool {
  @blend.has_reached(@to, booking.start, 1) or @blend.has_not_passed(@from, booking.end, 1)
}

spec fn in_order(turns: [Turn]) -> Bool {
  every j in 0..turns.size {
    every i in 0..j { turns[i].precedes(turns[j]) }
  }
}

spec fn Turn.is_for(self, share: Share, line: Timeline, quotas: [Amount]) -> Bool {
  @task == share.need
    and @from == share.from
    and @to == share.to
    and line.cuts.get(share.cell) == @blend.start
    and line.cuts.get(share.cell + 1) == @blend.end
    and quotas.get(share.cell) == @blend.work
}

pub spec fn Plan.uses_only(self, levels: Levels) -> Bool {
  every turn in @turns.items() { turn.blend.uses_only(levels) }
}

pub spec fn Plan.stays_under(self, speed: Int) -> Bool {
  every turn in @turns.items() { turn.blend.fast <= speed }
}

pub spec fn Plan.avoids(self, booking: Booking) -> Bool {
  every turn in @turns.items() { turn.avoids(booking) }
}

// Says that nothing is planned before the moment `time / per`.
pub spec fn Plan.starts_from(self, time: Int, per: Int) -> Bool {
  all_wait_until(@turns.items(), time, per)
}

spec fn all_wait_until(turns: [Turn], time: Int, per: Int) -> Bool {
  every turn in turns { turn.blend.has_not_passed(turn.from, time, per) }
}

// The work that, from `now` on, can only be done between `start` and `end`.
pub spec fn demand_from(now: Tick, tasks: [Task], start: Int, end: Int) -> Int {
  tasks.sum(task => if start <= max(task.release, now) and task.deadline <= end {
    task.remaining
  } else {
    0
  })
}

// Says that the runs do just the work that each job had `before` and doesn't have `after`.
pub spec fn do_the_difference(runs: [Run], before: [Task], after: [Task]) -> Bool {
  every job: JobId {
    work_done(runs, job).equals(whole(remaining_of(before, job) - remaining_of(after, job)))
  }
}

pub spec fn only_remaining_fell(before: [Task], after: [Task]) -> Bool {
  after.size == before.size and every at, task in before {
    after[at].remaining <= task.remaining
      and after[at] == Task { ..task, remaining: after[at].remaining }
  }
}

pub spec fn is_in_own_window(run: Run, tasks: [Task]) -> Bool {
  is_open_at(run.job, run.start, tasks) and is_open_at(run.job, run.end, tasks)
}

spec fn is_open_at(job: JobId, moment: Fraction, tasks: [Task]) -> Bool {
  opaque
  any task in tasks {
    task.id == job and moment.is_between(task.release, task.deadline)
  }
}
