import ./helpers { branch, joining }

test "a suitcase waits until it would clear the ones that it merges with" {
  var bookings = Bookings()
  expect bookings.book(branch(0), 100) == 100
  expect bookings.book(joining(0), 100) == 101
  expect bookings.book(branch(1), 100) == 102
}

test "it also waits for one that started earlier and further away" {
  var bookings = Bookings()
  expect bookings.book(branch(0), 0) == 0
  bookings.forget_before(2 * ticks_per_belt)
  expect bookings.book(branch(0)[2..], 2 * ticks_per_belt) == 2 * ticks_per_belt + 1
}
