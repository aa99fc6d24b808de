import ./model { Outage, booked }

const last = Int.max_value()

expect Calendar([]).shifts == [Shift { start: 0, end: last, delay: 0 }]

test "bookings that touch, overlap or nest make one gap between shifts" {
  expect Calendar(booked([(12, 13), (5, 8), (2, 5), (3, 4), (7, 9)])).shifts == [
    Shift { start: 0, end: 2, delay: 0 },
    Shift { start: 9, end: 12, delay: 7 },
    Shift { start: 13, end: last, delay: 8 },
  ]
}

test "downtime may reach either end of time" {
  expect Calendar(booked([(0, last)])).working_time(each(0, 1, last)) == 0
  expect Calendar(booked([(0, last - 1)])).working_time(last) == 1
  expect Calendar(booked([(1, last)])).working_time(last) == 1
}

test "the working ticks are those that no booking covers" (outages: List<Outage>) {
  bookings = model.bookings_of(outages)
  calendar = Calendar(bookings)
  var count = 0
  for tick in 0..=model.horizon {
    expect calendar.working_time(tick) == count
    if model.is_working(bookings, tick) { count += 1 }
  }
}
