// Why an interval's demand is a floor under the peak speed of every possible schedule. That's what
// makes a profile's peak the lowest, and a refusal unavoidable.

part of profile

// Part of anyone's schedule. Its times and its work have been multiplied by a common denominator,
// so a list of these can describe any schedule in fractions.
pub spec data Piece { task: Int, start: Int, end: Int, work: Int }

// If a schedule does all the work on time and outside downtime, and never runs faster than
// `limit / per`, then that speed is at least the interval's demand per working tick.
pub proof fn no_schedule_is_slower(
  tasks: [Task],
  bookings: [Booking],
  interval: Interval,
  schedule: [Piece],
  denominator: Int,
  limit: Int,
  per: Int,
) {
  require is_true_of(interval, tasks, bookings), denominator > 0, limit >= 0, per > 0
  require serves(schedule, tasks, denominator), is_one_worker(schedule, limit, per)
  require stops_for(schedule, bookings, denominator)
  claim interval.work * per <= limit * interval.working_ticks

  (start, end) = (interval.start * denominator, interval.end * denominator)
  demand_is_done_inside(tasks, tasks.size, interval, schedule, denominator)
  downtime_limits_work(
    schedule, bookings, denominator, interval.start, interval.end, interval.end, limit, per,
  )
  prove interval.work * denominator <= work_between(schedule, start, end)
}

// Each task gets its work inside its window.
pub spec fn serves(schedule: [Piece], tasks: [Task], denominator: Int) -> Bool {
  every at, task in tasks {
    work_for(schedule, at) == task.remaining * denominator
      and stays_between(schedule, at, task.release * denominator, task.deadline * denominator)
  }
}

// The pieces come one after another, and none is faster than `limit / per`.
pub spec fn is_one_worker(schedule: [Piece], limit: Int, per: Int) -> Bool {
  every j, piece in schedule {
    piece.start < piece.end
      and piece.work >= 0
      and piece.work * per <= limit * (piece.end - piece.start)
      and every i in 0..j { schedule[i].end <= piece.start }
  }
}

// No piece overlaps a booking.
pub spec fn stops_for(schedule: [Piece], bookings: [Booking], denominator: Int) -> Bool {
  every booking in bookings {
    every piece in schedule {
      piece.end <= booking.start * denominator or booking.end * denominator <= piece.start
    }
  }
}

spec fn work_for(schedule: [Piece], task: Int) -> Int {
  schedule.sum(piece => if piece.task == task { piece.work } else { 0 })
}

spec fn stays_between(schedule: [Piece], task: Int, start: Int, end: Int) -> Bool {
  every piece in schedule {
    if piece.task == task { start <= piece.start and piece.end <= end }
  }
}

spec fn work_between(schedule: [Piece], start: Int, end: Int) -> Int {
  schedule.sum(piece => if start <= piece.start and piece.end <= end { piece.work } else { 0 })
}

// The same, for only the first `count` tasks.
spec fn work_of_first(schedule: [Piece], count: Int, start: Int, end: Int) -> Int {
  schedule.sum(piece => if piece.task < count and start <= piece.start and piece.end <= end {
    piece.work
  } else {
    0
  })
}

proof fn demand_is_done_inside(
  tasks: [Task],
  count: Int,
  interval: Interval,
  schedule: [Piece],
  denominator: Int,
) {
  require 0 <= count <= tasks.size, denominator > 0, serves(schedule, tasks, denominator)
  require every piece in schedule { piece.work >= 0 }
  claim demand(tasks[..count], interval.start, interval.end) * denominator
    <= work_of_first(schedule, count, interval.start * denominator, interval.end * denominator)

  if count > 0 {
    demand_is_done_inside(tasks, count - 1, interval, schedule, denominator)
  }
}

proof fn speed_limits_work(schedule: [Piece], start: Int, end: Int, limit: Int, per: Int) {
  require start <= end, limit >= 0, is_one_worker(schedule, limit, per)
  claim work_between(schedule, start, end) * per <= limit * (end - start)
  decreases schedule.size

  if schedule.last() is some(last) {
    earlier = schedule[..schedule.size - 1]
    if start <= last.start and last.end <= end {
      speed_limits_work(earlier, start, last.start, limit, per)
    } else {
      speed_limits_work(earlier, start, end, limit, per)
    }
  }
}

// Each tick of downtime between `start` and `middle` is lost to the work between `start` and `end`.
proof fn downtime_limits_work(
  schedule: [Piece],
  bookings: [Booking],
  denominator: Int,
  start: Int,
  middle: Int,
  end: Int,
  limit: Int,
  per: Int,
) {
  require 0 <= start <= middle <= end, denominator > 0, limit >= 0
  require is_one_worker(schedule, limit, per), stops_for(schedule, bookings, denominator)

  spec (from, to) = (start * denominator, end * denominator)
  claim work_between(schedule, from, to) * per
    <= limit * (uptime(bookings, start, middle) + end - middle) * denominator

  decreases middle

  last = middle - 1
  if start == middle {
    // No downtime is left to count, so only the speed limits the work.
    speed_limits_work(schedule, from, to, limit, per)
  } else if is_down(bookings, last) {
    gap_parts_the_work(schedule, from, last * denominator, middle * denominator, to)
    downtime_limits_work(schedule, bookings, denominator, start, last, last, limit, per)
    speed_limits_work(schedule, middle * denominator, to, limit, per)
  } else {
    downtime_limits_work(schedule, bookings, denominator, start, last, end, limit, per)
  }
}

proof fn gap_parts_the_work(schedule: [Piece], start: Int, stop: Int, restart: Int, end: Int) {
  require start <= stop < restart <= end
  require every piece in schedule {
    piece.start < piece.end and (piece.end <= stop or restart <= piece.start)
  }

  claim work_between(schedule, start, end)
    == work_between(schedule, start, stop) + work_between(schedule, restart, end)
}
