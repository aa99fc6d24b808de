// Why a plan keeps its rules when it's moved to real time, and why its runs then avoid downtime.

part of plan

spec fn are_sound(turns: [Turn], tasks: [Task], bookings: [Booking]) -> Bool {
  in_order(turns) and every turn in turns {
    turn.is_in_window(tasks) and every booking in bookings { turn.avoids(booking) }
  }
}

// Says that the plan has just the work that the `moved` turns leave, and that it comes after them
// if it's delayed by `delay` ticks.
spec fn Plan.follows(self, moved: [Turn], tasks: [Task], delay: Int) -> Bool {
  @tasks.size == tasks.size
    and (every at, task in tasks { planned(moved, at) + @tasks[at].remaining == task.remaining })
    and every turn in moved {
      every later in @turns.items() { turn.precedes_delayed(later, delay) }
    }
}

// Says that the turns keep to any levels, and under any speed, that the plan does.
spec fn keeps_speeds(plan: Plan, turns: [Turn]) -> Bool {
  (every levels: Levels {
    if plan.uses_only(levels) {
      every turn in turns { turn.blend.uses_only(levels) }
    }
  })
    and every speed: Speed {
      if plan.stays_under(speed) {
        every turn in turns { turn.blend.fast <= speed }
      }
    }
}

// A turn in a shift has at least the delay of its task's release, and at most that of its deadline.
proof fn delay_keeps_window(turn: Turn, task: Task, shift: Shift, bookings: [Booking]) {
  spec blend = turn.blend

  require shift.is_among(bookings)
  require worked_by(bookings, task.release) <= blend.start,
    blend.end <= worked_by(bookings, task.deadline)
  require blend.has_not_passed(turn.from, shift.working_start(), 1)
  require blend.has_reached(turn.to, shift.working_end(), 1)

  claim task.release <= blend.start + shift.delay and blend.end + shift.delay <= task.deadline

  // The turn takes some time, so its blend overlaps the shift.
  prove blend.start < shift.working_end() and shift.working_start() < blend.end
  uptime_is_bounded(bookings, task.release, shift.end)
  uptime_is_bounded(bookings, shift.start, task.deadline)
}

proof fn shift_avoids_downtime(turn: Turn, shift: Shift, bookings: [Booking]) {
  require shift.is_among(bookings)
  require turn.blend.has_not_passed(turn.from, shift.start, 1),
    turn.blend.has_reached(turn.to, shift.end, 1)
  claim every booking in bookings { turn.avoids(booking) }
}

proof fn runs_avoid_downtime(turn: Turn, runs: [Run]) {
  require every run in runs { turn.blend.encloses(run, turn.from, turn.to) }
  claim every booking: Booking {
    if turn.avoids(booking) {
      every run in runs { run.avoids(booking) }
    }
  } by {
    prove every run in runs { run.avoids(booking) } by {
      (start, end) = (run.start.value(), run.end.value())

      // The turn is over by the booking's start, or else waits for its end.
      if turn.blend.has_reached(turn.to, booking.start, 1) {
        moments_are_in_order(turn.blend, turn.to, end.top, end.bottom, booking.start, 1)
      } else {
        moments_are_in_order(turn.blend, turn.from, booking.end, 1, start.top, start.bottom)
      }
    }
  }
}
