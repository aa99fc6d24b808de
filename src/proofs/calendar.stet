// How working time follows real time.

part of calendar

pub proof fn uptime_is_bounded(bookings: [Booking], start: Int, end: Int) {
  claim if start <= end { 0 <= uptime(bookings, start, end) <= end - start }
  claim if end <= start { 0 <= uptime(bookings, end, start) <= start - end }
  decreases max(end - start, start - end)

  if start < end { uptime_is_bounded(bookings, start, end - 1) }
  if end < start { uptime_is_bounded(bookings, start - 1, end) }
}

proof fn clear_time_works(bookings: [Booking], start: Int, end: Int) {
  require 0 <= start <= end, is_clear(bookings, start, end)
  claim uptime(bookings, start, end) == end - start
  decreases end

  if start < end { clear_time_works(bookings, start, end - 1) }
}

proof fn booked_time_is_down(bookings: [Booking], booking: Booking, start: Int, end: Int) {
  require bookings.has(booking), booking.start <= start <= end <= booking.end
  claim uptime(bookings, start, end) == 0
  decreases end

  if start < end { booked_time_is_down(bookings, booking, start, end - 1) }
}

pub proof fn no_bookings_lose_no_time(bookings: [Booking]) {
  require bookings.is_empty()
  claim every tick: Tick { worked_by(bookings, tick) == tick }
}
