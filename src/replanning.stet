// The one way in which a queue's plan is replaced. A call that changes the jobs or the bookings
// takes a draft, makes its change there, and replans from it. Only that last step touches the
// queue, so a refusal has nothing to undo.

part of slowly

// What a queue would hold if a change were accepted.
type Draft {
  tasks: List<Task>,
  bookings: List<Booking>,
  calendar: Calendar,
  next_id: JobId,
  next_booking_id: BookingId,
  accepted: ProofOnly<List<Job>>,
}

// Returns a draft with just these tasks and bookings, and the rest as it is in the queue.
fn Queue.draft(self, take tasks: List<Task>, take bookings: List<Booking>) -> Draft {
  calendar = Calendar(bookings)
  Draft {
    tasks,
    bookings,
    calendar,
    next_id: @next_id,
    next_booking_id: @next_booking_id,
    accepted: @accepted,
  }
}

// Plans the draft's tasks around its bookings, and keeps the draft if they fit.
fn Queue.replan(edit self, take draft: Draft) fails Overload {
  spec tasks = old draft.tasks
  spec bookings = old draft.bookings

  proved require @can_become(draft)
  claim succeeds == @has_room_for(tasks, bookings)
  claim if fails overload {
    identical(self, old self) and @is_worst(overload, tasks, bookings)
  } else {
    @is_planned_for(tasks, bookings)
      and @next_id == old draft.next_id
      and @next_booking_id == old draft.next_booking_id
      and @accepted == old draft.accepted
  }

  claim @now == old @now and @released == old @released
  claim never panics
  claim terminates

  @plan = Plan(draft.tasks, @levels, draft.calendar)
  @booked = draft.bookings
  @next_id = draft.next_id
  @next_booking_id = draft.next_booking_id
  @accepted = draft.accepted
}

// Returns the id that comes next, once `count` ids have been given from `first` on.
fn id_after(first: Int, count: Size) -> Int { first.checked_add(count) else out_of_ids() }

fn out_of_ids() -> never {
  panic("a queue takes fewer than 2^63 jobs, and as many bookings")
}

// More than one kind of refusal has these texts.
fn overload_text(overload: Overload) -> LogLine {
  Overload { interval, top_speed } = overload
  (start, end, speed) = (interval.start, interval.end, interval.speed())
  "ticks {start} to {end} need a speed of {speed}, and the top speed is {top_speed}"
}

fn too_much_work_text() -> LogLine { "the unfinished work would be more than {Int.max_value()}" }
