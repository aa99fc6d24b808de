// The one way in which a queue's plan is replaced. A call that changes the jobs or the bookings
// takes a draft, makes its change there, and replans from it. Only that last step touches the
// queue, so a refusal has nothing to undo.

part of slowly

// What a queue would hold if a change were accepted.
type Draft {
  tasks: List<Task>,
  bookings: List<Booking>,
  calendar: Calendar,
  next_id: JobId,
  next_booking_id: BookingId,
  accepted: ProofOnly<List<Job>>,
}

// Returns a draft of the unfinished work, with just these bookings in force.
fn Queue.draft(self, take bookings: List<Booking>) -> Draft {
  calendar = Calendar(bookings)
  Draft {
    tasks: @unfinished(),
    bookings,
    calendar,
    next_id: @next_id,
    next_booking_id: @next_booking_id,
    accepted: @accepted,
  }
}

// Plans the draft's tasks around its bookings, and keeps the draft if they fit.
fn Queue.replan(edit self, take draft: Draft) fails Overload {
  spec tasks = old draft.tasks
  spec bookings = old draft.bookings

  proved require @can_become(draft)
  claim succeeds == @has_room_for(tasks, bookings)
  claim if fails overload {
    identical(self, old self) and @is_worst(overload, tasks, bookings)
  } else {
    @is_planned_for(tasks, bookings)
      and @next_id == old draft.next_id
      and @next_booking_id == old draft.next_booking_id
      and @accepted == old draft.accepted
  }

  claim @now == old @now and @released == old @released
  claim never panics
  claim terminates

  @plan = Plan(draft.tasks, @levels, draft.calendar)
  @booked = draft.bookings
  @next_id = draft.next_id
  @next_booking_id = draft.next_booking_id
  @accepted = draft.accepted
}

// Returns the id that comes next, once `count` ids have been given from `first` on.
fn id_after(first: Int, count: Size) -> Int { first.checked_add(count) else out_of_ids() }

fn out_of_ids() -> never {
  panic("a queue takes fewer than 2^63 jobs, and as many bookings")
}

// More than one kind of refusal has these texts.
fn overload_text(overload: Overload) -> LogLine {
  Overload { interval, top_speed } = overload
  (start, end, speed) = (interval.start, interval.end, interval.speed())
  "ticks {start} to {end} need a speed of {speed}, and the top speed is {top_speed}"
}

fn too_much_work_text() -> LogLine { "the unfinished work would be more than {Int.max_value()}" }

// Says that the queue would keep its claims with any plan for the draft.
spec fn Queue.can_become(self, draft: Draft) -> Bool {
  (tasks, bookings) = (draft.tasks, draft.bookings)
  draft.calendar.bookings == bookings
    and are_numbered(bookings, draft.next_booking_id)
    and draft.next_booking_id >= @next_booking_id
    and (every booking in bookings { booking.start >= @now })
    and have_time(tasks, bookings)
    and tasks.sum(task => task.work) <= Int.max_value()
    and ids_rise(tasks)
    and Int(draft.next_id) == draft.accepted.size
    and draft.next_id >= @next_id
    and (every task in tasks {
      0 <= task.id < draft.next_id
        and task.work <= task.amount
        and is_part_of(task, draft.accepted[Int(task.id)], @now)
    })
    and (every at, job in @accepted {
      draft.accepted[at].release == job.release and draft.accepted[at].deadline == job.deadline
    })
    and every at, job in draft.accepted {
      work_done(@released, JobId(at)).equals(whole(job.work - work_of(tasks, JobId(at))))
    }
}
