import ./helpers { seen }

test "a journey at just the top speed is possible, and one meter more isn't" {
  // Five minutes, and the one for rounding, is 500 m at 5 km/h.
  start = seen("", minute: 100)
  expect not is_too_fast(start, seen("", east: 300, north: 400, minute: 105), 5)
  expect is_too_fast(start, seen("", east: 300, north: 401, minute: 105), 5)
  expect is_too_fast(start, seen("", east: 300, north: 401, minute: 95), 5)
  expect not is_too_fast(start, seen("", east: 300, north: 401, minute: 105), 6)
  expect speed_needed(start, seen("", east: 300, north: 400, minute: 105)) == 5.0
}

test "two cameras at one crossing can catch a cat in the same minute" {
  expect not is_too_fast(seen(""), seen("", east: 40), 5)
  expect is_too_fast(seen(""), seen("", east: 400), 5)
}

test "the ends of the grid and of the calendar don't overflow" {
  corner = 10_000_000
  expect is_too_fast(seen(""), seen("", east: corner, north: corner), 20)
  expect not is_too_fast(seen(""), seen("", east: corner, north: corner, minute: 5_000_000_000), 1)
}
