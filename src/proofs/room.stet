// Why a plan, even one that's partly done, shows that its tasks fit in the working ticks. That's
// what lets a booking always be lifted.

part of plan

// No interval demands more than the plan's fastest level could do in its working ticks.
pub proof fn plan_shows_room(
  plan: Plan,
  bookings: [Booking],
  speed: Speed,
  now: Tick,
  start: Tick,
  end: Tick,
) {
  require start <= end, plan.starts_from(now, 1), plan.stays_under(speed)
  require every booking in bookings { plan.avoids(booking) }
  claim demand_from(now, plan.tasks, start, end) <= speed * uptime(bookings, start, end)

  turns = plan.turns.items()
  demand_is_planned_inside(plan, plan.tasks.size, now, start, end)
  uptime_limits_work(turns, bookings, speed, start, end)
}

// The units of its blend that are done by `tick`, if the blend is under way then.
spec fn Turn.progress(self, tick: Int) -> Int {
  min(@blend.fast * (tick - @blend.start), @blend.work - @blend.slow * (@blend.end - tick))
}

spec fn Turn.done_by(self, tick: Int) -> Int { max(min(@progress(tick), @to) - @from, 0) }

spec fn work_between(turns: [Turn], start: Int, end: Int) -> Int {
  turns.sum(turn => turn.done_by(end) - turn.done_by(start))
}

// The same, for only the first `count` tasks.
spec fn work_of_first(turns: [Turn], count: Int, start: Int, end: Int) -> Int {
  turns.sum(turn => if turn.task < count { turn.done_by(end) - turn.done_by(start) } else { 0 })
}

proof fn demand_is_planned_inside(plan: Plan, count: Int, now: Tick, start: Tick, end: Tick) {
  require 0 <= count <= plan.tasks.size, start <= end, plan.starts_from(now, 1)

  spec turns = plan.turns.items()
  claim demand_from(now, plan.tasks[..count], start, end) <= work_of_first(turns, count, start, end)

  if count > 0 { demand_is_planned_inside(plan, count - 1, now, start, end) }
}

proof fn uptime_limits_work(
  turns: [Turn],
  bookings: [Booking],
  speed: Speed,
  start: Tick,
  end: Int,
) {
  require start <= end, in_order(turns), every turn in turns { turn.blend.fast <= speed }
  require every booking in bookings {
    every turn in turns { turn.avoids(booking) }
  }

  claim work_between(turns, start, end) <= speed * uptime(bookings, start, end)
  decreases end

  if start < end {
    tick = end - 1
    uptime_limits_work(turns, bookings, speed, start, tick)
    if bookings.first_where(booking => booking.start <= tick < booking.end) is some(booking) {
      prove every turn in turns { turn.done_by(tick) == turn.done_by(tick + 1) }
    } else {
      speed_limits_tick(turns, speed, tick)
    }
  }
}

proof fn speed_limits_tick(turns: [Turn], speed: Speed, tick: Int) {
  require in_order(turns), every turn in turns { turn.blend.fast <= speed }
  claim work_between(turns, tick, tick + 1) <= speed
  decreases turns.size

  if turns.last() is some(last) {
    earlier = turns[..turns.size - 1]
    if last.done_by(tick) < last.done_by(tick + 1) {
      earlier_turns_share_tick(earlier, last, tick)
    } else {
      speed_limits_tick(earlier, speed, tick)
    }
  }
}

// Turns that work in the same tick as `next` have its blend, and do the units before its own.
proof fn earlier_turns_share_tick(turns: [Turn], next: Turn, tick: Int) {
  require in_order(turns), next.done_by(tick + 1) > 0, every turn in turns { turn.precedes(next) }
  claim work_between(turns, tick, tick + 1) <= max(next.from - next.progress(tick), 0)
  decreases turns.size

  if turns.last() is some(last) {
    earlier = turns[..turns.size - 1]
    if last.done_by(tick) < last.done_by(tick + 1) {
      earlier_turns_share_tick(earlier, last, tick)
    } else {
      earlier_turns_share_tick(earlier, next, tick)
    }
  }
}
