import ./example_rows { booking_at }

// Ida has one booking of an hour. Returns whether it's found near the hour from `start`.
fn is_found_near(booked: Minute, start: Minute) -> Bool {
  var state = State {}
  state.bookings.put(("ann", "0"), booking_at(booked))
  wanted = Span { start, end: start + 60 }
  booked_near(state, "ida", wanted, except: ("bo", "0")).has(booking_at(booked).span)
}

test "a booking is found from the other side of midnight" {
  midnight = 20_000 * 1_440
  expect is_found_near(midnight - 60, midnight + 14) and is_found_near(midnight, midnight - 74)
  expect is_found_near(midnight - 30, midnight + 44)
    and is_found_near(midnight - 30, midnight - 104)
}

test "a booking is upcoming until it ends, however far ahead it is" {
  var state = State {}
  start = each(100, 365 * 1_440 - 60, 131 * 365 * 1_440, 4_000_000_000)
  state.bookings.put(("ann", "0"), booking_at(start))
  for minute in [0, start + 59] { expect upcoming(state, "ida", minute) == [("ann", "0")] }

  expect upcoming(state, "ida", start + 60).is_empty()
  expect upcoming(state, "eva", 0).is_empty()
}
