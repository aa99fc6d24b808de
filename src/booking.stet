// The queue's calls for booking, lifting and listing the worker's downtime.

part of slowly

// The worker can't work from `start` until `end`.
pub data Downtime { start: Int, end: Int }

pub type BookingRefusal =
  | overload(Overload)  // No schedule could stay under the top speed.
  | bad_end(Downtime)   // The end isn't after both the start and the present tick.
  | no_time_for(JobId)  // This unfinished job would have no working tick.

BookingRefusal is Shown {
  fn text(self) -> LogLine {
    match self {
      :overload(overload) => "{Refusal.overload(overload)}"
      :bad_end(downtime) =>
        "no time is left to book between ticks {downtime.start} and {downtime.end}"
      :no_time_for(id) => "job {id} would have no working tick"
    }
  }
}

pub data UnknownBooking { id: BookingId }

UnknownBooking is Shown {
  fn text(self) -> LogLine { "no booking was given the id {@id}" }
}

// Books downtime, replans all that's unfinished, and returns the booking's id. A start in the past
// counts as now. A refusal changes nothing.
pub fn Queue.book(edit self, downtime: Downtime) -> BookingId fails BookingRefusal {
  @book_all([downtime])[0]
}

// Books all of the downtime or none, and returns the ids in the same order. It replans only once,
// and an empty batch changes nothing.
pub fn Queue.book_all(edit self, batch: [Downtime]) -> List<BookingId> fails BookingRefusal {
  if batch.is_empty() { return [] }

  added = @bookings_for(batch)
  @plan_around(@bookings() + added)
  @next_booking_id += added.size
  added.map(booking => booking.id)
}

// Frees what's left of a booking, except where another covers it, and replans. If it's over or
// already lifted, nothing changes.
pub fn Queue.lift(edit self, id: BookingId) fails UnknownBooking {
  if not (0 <= id < @next_booking_id) { fail UnknownBooking { id } }

  bookings = @bookings()
  if bookings.all(booking => booking.id != id) { return }
  @plan_around(bookings.filter(booking => booking.id != id)) catch _ {
    panic("work that fitted still fits with less downtime")
  }
}

// Returns what's still to come of each booking that's neither over nor lifted, in order of id.
pub fn Queue.bookings(self) -> List<Booking> {
  claim result == still_to_come(@booked, @now)
  claim every booking in result { @plan.avoids(booking) }

  @booked
    .filter(booking => booking.end > @now)
    .map(booking => Booking { ..booking, start: max(booking.start, @now) })
}

spec fn still_to_come(bookings: [Booking], now: Tick) -> [Booking] {
  // A tick stays booked until it has passed.
  claim every tick: Tick {
    is_down(result, tick) == (tick >= now and is_down(bookings, tick))
  }

  bookings
    .filter(booking => booking.end > now)
    .map(booking => Booking { ..booking, start: max(booking.start, now) })
}

fn Queue.bookings_for(self, batch: [Downtime]) -> List<Booking> fails BookingRefusal {
  _ = @next_booking_id.checked_add(batch.size) else out_of_ids()
  var added = List<Booking>()
  for at, downtime in batch {
    start = max(downtime.start, @now)
    if downtime.end <= start { fail :bad_end(downtime) }
    added.push(Booking { id: @next_booking_id + at, start, end: downtime.end })
  }

  added
}

// Puts just these bookings in force, and replans.
fn Queue.plan_around(edit self, take bookings: List<Booking>) fails BookingRefusal {
  (tasks, calendar) = (@unfinished(), Calendar(bookings))
  for task in tasks {
    if calendar.working_ticks(task.release, task.deadline) == 0 { fail :no_time_for(task.id) }
  }

  @plan = Plan(tasks, @levels, calendar) catch overload { fail :overload(overload) }
  @booked = bookings
}
