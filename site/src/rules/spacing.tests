import ./helpers { branch, joining }

test "a suitcase waits until it would clear the one that it merges with" {
  var bookings = Bookings()
  expect bookings.book(branch(0), 100)
  expect not bookings.book(joining(0), 100 + headway - 1)
  expect bookings.book(joining(0), 100 + headway)
}

test "it also waits for one that started earlier and further away" {
  var bookings = Bookings()
  expect bookings.book(branch(0), 0)
  expect not bookings.book(branch(0)[2..], 2 * ticks_per_belt - 1)
}

test "a booking that's refused holds nothing" {
  var bookings = Bookings()
  expect bookings.book(joining(0), 0)
  expect not bookings.book(branch(0), 0)
  expect bookings.book(branch(1), headway) and not bookings.book(branch(1), headway + 1)
}
