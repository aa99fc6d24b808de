// Turns the ideal speeds into a timetable for the worker, and hands it out as time passes.

import ./blend { Blend, Run }
import ./busiest { Tier, find_tiers }
import ./levels { Levels, Speed }
import ./profile { Interval, busiest_interval }
import ./sharing { Amount, share_out }
import ./timeline { Task, Tick, Timeline, Work }

// The task at position `task` gets the units `from..to` of a blend's work.
data Turn { task: Size, blend: Blend, from: Work, to: Work } where from < to <= blend.work

// Each task has the work that's still to do, and `turns` does it, in order of time.
pub type Plan { pub readonly tasks: List<Task>, turns: Deque<Turn> }

// The jobs in `interval` need more than `top_speed`.
pub data Overload { interval: Interval, top_speed: Speed }

pub fn Plan.empty() -> Plan { Plan { tasks: [], turns: Deque() } }

// The total work has to fit in an Int.
pub fn Plan.new(take tasks: List<Task>, levels: Levels) -> Plan fails Overload {
  line = Timeline(tasks)
  tiers = find_tiers(line)
  if busiest_interval(tasks, line, tiers) is some(interval) {
    if interval.work > i128(levels.top()) * (interval.end - interval.start) {
      fail Overload { interval, top_speed: levels.top() }
    }
  }

  quotas = whole_quotas(line, tiers)
  sharing = share_out(line.needs, quotas)
  if sharing.unmet.any(amount => amount > 0) { panic("the ideal speeds leave no job short") }

  var turns = Deque<Turn>()
  for share in sharing.shares {
    cell = share.cell
    blend = Blend(levels, line.cuts[cell], line.cuts[cell + 1], Int(quotas[cell]))
    turns.push_back(Turn { task: share.need, blend, from: Int(share.from), to: Int(share.to) })
  }

  Plan { tasks, turns }
}

// Returns the work to do in each cell. It rounds up each tier's running total, so any stretch of
// the tier is less than one unit from its ideal work. A stretch's demand is whole and at most its
// ideal work, so it still fits, and each cell stays between the same two levels.
//
// That's why a job's leftover work is always whole, and replanning never makes numbers longer.
fn whole_quotas(line: Timeline, tiers: [Tier]) -> List<Amount> {
  var quotas = List<Amount>.filled(line.cell_count(), 0)
  for tier in tiers {
    var ticks = 0, given: i128 = 0
    for cell in tier.cells {
      ticks += line.ticks_in(cell)
      due = (i128(tier.work) * ticks + tier.ticks - 1) / tier.ticks
      quotas[cell] = due - given
      given = due
    }
  }

  quotas
}

// Removes all that's planned before `tick`, counts it as done, and returns it.
pub fn Plan.run_until(edit self, tick: Tick) -> List<Run> {
  var runs = List<Run>()
  while @next_turn(tick) is some(turn) {
    for run in turn.blend.runs(@tasks[turn.task].id, turn.from, turn.to) {
      push_or_extend(edit runs, run)
    }
  }

  runs
}

// Removes as much of the first turn as comes before `tick`, and counts it as done.
fn Plan.next_turn(edit self, tick: Tick) -> Turn? {
  turn = try @turns.first()
  reached = min(turn.to, turn.blend.work_by(tick))
  if reached <= turn.from { return none }

  _ = @turns.pop_front()
  if reached < turn.to { @turns.push_front(Turn { ..turn, from: reached }) }
  @tasks[turn.task].work -= reached - turn.from
  Turn { ..turn, to: reached }
}

fn push_or_extend(edit runs: List<Run>, take run: Run) {
  if runs.last() is some(last)
      and last.job == run.job
      and last.speed == run.speed
      and last.end == run.start {
    runs[runs.size - 1].end = run.end
  } else {
    runs.push(run)
  }
}
