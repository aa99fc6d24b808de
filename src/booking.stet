// The queue's calls for booking, lifting and listing the worker's downtime.

part of slowly

// The worker can't work from `start` until `end`.
pub data Downtime { start: Int, end: Int }

pub type BookingRefusal =
  | overload(Overload)  // No schedule could stay under the top speed.
  | bad_end(Downtime)   // The end isn't after both the start and the present tick.
  | no_time_for(JobId)  // This unfinished job would have no working tick.

BookingRefusal is Shown {
  fn text(self) -> LogLine {
    match self {
      :overload(overload) => overload_text(overload)
      :bad_end(downtime) =>
        "no time is left to book between ticks {downtime.start} and {downtime.end}"
      :no_time_for(id) => "job {id} would have no working tick"
    }
  }
}

pub data UnknownBooking { id: BookingId }

UnknownBooking is Shown {
  fn text(self) -> LogLine { "no booking was given the id {@id}" }
}

// Books downtime, replans all that's unfinished, and returns the booking's id. A start in the past
// counts as now. A refusal changes nothing.
pub fn Queue.book(edit self, downtime: Downtime) -> BookingId fails BookingRefusal {
  claim if fails { identical(self, old self) }
  claim if downtime.is_empty_from(old @now) { fails :bad_end(bad) and bad == downtime }
  claim if (old self).bookings_for([downtime]) returns added {
    wanted = (old self).bookings() + added
    if fails refusal {
      @is_right_not_to_book(wanted, refusal)
    } else {
      succeeds and result == old @next_booking_id and @is_replanned(old self, wanted)
    }
  }

  claim never panics except [out_of_ids]
  claim terminates

  @book_all([downtime])[0]
}

// Books all of the downtime or none, and returns the ids in the same order. It replans only once,
// and an empty batch changes nothing.
pub fn Queue.book_all(edit self, batch: [Downtime]) -> List<BookingId> fails BookingRefusal {
  claim if fails or batch.is_empty() { identical(self, old self) }
  claim if batch.is_empty() { succeeds }

  // The first bad end is reported before anything else.
  claim if batch.first_where(downtime => downtime.is_empty_from(old @now)) is some(first) {
    fails :bad_end(bad) and bad == first
  }

  claim if not batch.is_empty() and (old self).bookings_for(batch) returns added {
    wanted = (old self).bookings() + added
    if fails refusal {
      @is_right_not_to_book(wanted, refusal)
    } else {
      @is_replanned(old self, wanted)
    }
  }

  // Ids count up, and only the bookings that are accepted use them.
  claim if succeeds {
    result.map(id => Int(id)) == range_list(Int(old @next_booking_id), Int(@next_booking_id))
      and result.size == batch.size
  }

  claim never panics except [out_of_ids]
  claim terminates

  if batch.is_empty() { return [] }

  next_booking_id = BookingId(id_after(Int(@next_booking_id), batch.size))
  added = @bookings_for(batch)
  @plan_around(@bookings() + added, next_booking_id)
  added.map(booking => booking.id)
}

// Frees what's left of a booking, except where another covers it, and replans. If it's over or
// already lifted, nothing changes.
pub fn Queue.lift(edit self, id: BookingId) fails UnknownBooking {
  spec others = (old self).bookings().filter(booking => booking.id != id)

  // A lift is never refused for demand.
  claim succeeds == (0 <= id < @next_booking_id) and @next_booking_id == old @next_booking_id
  claim if fails unknown { unknown.id == id }
  claim if (old self).bookings().any(booking => booking.id == id) {
    succeeds and @is_replanned(old self, others)
  } else {
    identical(self, old self)
  }

  claim never panics
  claim terminates

  if not (0 <= id < @next_booking_id) { fail UnknownBooking { id } }

  bookings = @bookings()
  if bookings.all(booking => booking.id != id) { return }
  kept = bookings.filter(booking => booking.id != id)
  proof unfinished_work_fits(self, kept)
  @plan_around(kept, @next_booking_id) catch _ {
    panic("work that fitted still fits with less downtime")
  }
}

// Returns what's still to come of each booking that's neither over nor lifted, in order of id.
pub fn Queue.bookings(self) -> List<Booking> {
  claim result == still_to_come(@booked, @now)
  claim every booking in result { booking.start >= @now and @plan.avoids(booking) }
  claim are_numbered(result, @next_booking_id)
  claim never panics
  claim terminates

  @booked
    .filter(booking => booking.end > @now)
    .map(booking => Booking { ..booking, start: max(booking.start, @now) })
}

fn Queue.bookings_for(self, batch: [Downtime]) -> List<Booking> fails BookingRefusal {
  claim if batch.first_where(downtime => downtime.is_empty_from(@now)) is some(first) {
    fails :bad_end(bad) and bad == first
  } else {
    succeeds and result.size == batch.size and every at, booking in result {
      booking.id == @next_booking_id + BookingId(at)
        and booking.start == max(batch[at].start, @now)
        and booking.end == batch[at].end
    }
  }

  var added = List<Booking>()
  for at, downtime in batch {
    start = max(downtime.start, @now)
    if downtime.end <= start { fail :bad_end(downtime) }
    added.push(Booking { id: @next_booking_id + BookingId(at), start, end: downtime.end })
  }

  added
}

// Puts just these bookings in force, and replans.
fn Queue.plan_around(edit self, take bookings: List<Booking>, next_booking_id: BookingId)
    fails BookingRefusal {
  proved require are_numbered(bookings, next_booking_id) and next_booking_id >= @next_booking_id
  proved require every booking in bookings { booking.start >= @now }
  claim if fails refusal {
    identical(self, old self) and @is_right_not_to_book(old bookings, refusal)
  } else {
    @is_replanned(old self, old bookings) and @next_booking_id == next_booking_id
  }

  claim never panics
  claim terminates

  var draft = @draft(@unfinished(), bookings)
  draft.next_booking_id = next_booking_id
  for task in draft.tasks {
    prove 0 < task.remaining <= demand(draft.tasks, task.release, task.deadline)
    if draft.calendar.working_ticks(task.release, task.deadline) == 0 { fail :no_time_for(task.id) }
  }

  @replan(draft) catch overload { fail :overload(overload) }
}
