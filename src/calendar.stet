// Says when the worker can work. Planning is done in working time, on a clock that stops during
// downtime, and a Calendar converts between that and real time.

part proofs/calendar

import ./timeline { Task, Tick, demand }

pub type BookingId = distinct Int

// The worker is down from `start` until `end`.
pub data Booking { id: BookingId, start: Tick, end: Tick } where start < end

// The worker can work from `start` until `end`, after `delay` ticks of downtime in all.
pub data Shift { start: Tick, end: Tick, delay: Tick } where delay <= start <= end

// These return a shift's ends in working time.
pub fn Shift.working_start(self) -> Tick { @start - @delay }
pub fn Shift.working_end(self) -> Tick { @end - @delay }

// Returns the tick of the shift whose working time is nearest to `time`.
pub fn Shift.nearest_tick(self, time: Tick) -> Tick {
  time.clamp(@working_start(), @working_end()) + @delay
}

pub spec fn is_down(bookings: [Booking], tick: Int) -> Bool {
  any booking in bookings { booking.start <= tick < booking.end }
}

// The number of ticks before `tick` that no booking covers.
pub spec fn worked_by(bookings: [Booking], tick: Int) -> Int {
  if tick <= 0 { return 0 }
  worked_by(bookings, tick - 1) + if is_down(bookings, tick - 1) { 0 } else { 1 }
}

pub spec fn uptime(bookings: [Booking], start: Int, end: Int) -> Int {
  worked_by(bookings, end) - worked_by(bookings, start)
}

// Says that no interval demands more than the speed `work / ticks` in its working ticks.
pub spec fn fit_under(tasks: [Task], bookings: [Booking], work: Int, ticks: Int) -> Bool {
  every start: Tick {
    every end: Tick {
      if start < end {
        demand(tasks, start, end) * ticks <= work * uptime(bookings, start, end)
      }
    }
  }
}

pub spec fn have_time(tasks: [Task], bookings: [Booking]) -> Bool {
  every task in tasks { uptime(bookings, task.release, task.deadline) > 0 }
}

// Says that `squeezed` are the same tasks, with their windows in working time.
pub spec fn are_squeezed(squeezed: [Task], tasks: [Task], bookings: [Booking]) -> Bool {
  squeezed.size == tasks.size and every at, task in tasks {
    squeezed[at].remaining == task.remaining
      and squeezed[at].release == worked_by(bookings, task.release)
      and squeezed[at].deadline == worked_by(bookings, task.deadline)
  }
}

spec fn is_clear(bookings: [Booking], start: Int, end: Int) -> Bool {
  every booking in bookings { end <= booking.start or booking.end <= start }
}

pub spec fn Shift.is_among(self, bookings: [Booking]) -> Bool {
  is_clear(bookings, @start, @end)
    and worked_by(bookings, @start) == @start - @delay
    and worked_by(bookings, @end) == @end - @delay
}

// The working time that the first `count` shifts reach.
pub spec fn reach(shifts: [Shift], count: Int) -> Int {
  if shifts.get(count - 1) is some(shift) { shift.end - shift.delay } else { 0 }
}

// Says that each shift carries on, in working time, from the one before.
spec fn carry_on(shifts: [Shift]) -> Bool {
  every at, shift in shifts {
    shift.start - shift.delay == reach(shifts, at)
      and (at == 0 or shifts[at - 1].delay <= shift.delay)
  }
}

// The shifts are in order of time. The last one ends at the last tick, and only it can be empty.
pub type Calendar {
  pub readonly shifts: List<Shift>,
  pub readonly bookings: ProofOnly<List<Booking>>,
}
  claim carry_on(@shifts) and every shift in @shifts { shift.is_among(@bookings) }
  claim @shifts.last() is some(last)
    and last.end == Int.max_value()
    and (last.delay > 0 or @bookings.is_empty())

// The bookings may come in any order, and may touch or overlap.
pub fn Calendar.new(bookings: [Booking]) -> Calendar {
  claim result.bookings == bookings
  claim never panics
  claim terminates

  var shifts = List<Shift>(), start: Tick = 0, delay: Tick = 0
  by_start = bookings.sorted_by(booking => booking.start)
  for booking in by_start {
    invariant carry_on(shifts)
      and every shift in shifts { shift.is_among(bookings) and shift.delay <= delay }
    invariant start - delay == worked_by(bookings, start) == reach(shifts, shifts.size)

    if start < booking.start {
      proof clear_time_works(bookings, start, booking.start)
      shifts.push(Shift { start, end: booking.start, delay })
    }

    if start < booking.end {
      // Working time stands still for the part that no earlier booking covered.
      proof booked_time_is_down(bookings, booking, max(booking.start, start), booking.end)
      delay += booking.end - max(booking.start, start)
      start = booking.end
    }
  }

  proof clear_time_works(bookings, start, Int.max_value())
  shifts.push(Shift { start, end: Int.max_value(), delay })
  Calendar { shifts, bookings: proof_only(bookings) }
}

pub fn Calendar.has_downtime(self) -> Bool {
  claim result or @bookings.is_empty()

  @shifts[@shifts.size - 1].delay > 0
}

// Returns the number of working ticks before `tick`.
pub fn Calendar.working_time(self, tick: Tick) -> Tick {
  claim result == worked_by(@bookings, tick)
  claim never panics

  next = @shifts[@shifts.partition_point(shift => shift.end < tick)]
  proof uptime_is_bounded(@bookings, next.start, tick)
  max(tick, next.start) - next.delay
}

pub fn Calendar.working_ticks(self, start: Tick, end: Tick) -> Int {
  claim result == uptime(@bookings, start, end)

  @working_time(end) - @working_time(start)
}

// Returns the shifts that have some of the working time `start..end`.
pub fn Calendar.shifts_during(self, start: Tick, end: Tick) -> [Shift] {
  later = @shifts[@shifts.partition_point(shift => shift.working_end() <= start)..]
  later[..later.partition_point(shift => shift.working_start() < end)]
}

// Returns the tasks with their windows in working time.
pub fn Calendar.squeeze(self, tasks: [Task]) -> List<Task> {
  proved require have_time(tasks, @bookings)
  claim are_squeezed(result, tasks, @bookings)
  claim result.sum(task => task.remaining) == tasks.sum(task => task.remaining)
  claim never panics

  tasks.map(task => Task {
    ..task,
    release: @working_time(task.release),
    deadline: @working_time(task.deadline),
  })
}
