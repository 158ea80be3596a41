import ./grid { place }
import ./helpers { branch, joining }

fn from(journey: Int, departure: Int) -> Booking { Booking { journey, departure } }

test "a suitcase waits until it would clear the ones that it merges with" {
  var bookings = Bookings()
  expect bookings.book(branch(0), from(1, 100)).departure == 100
  expect bookings.book(joining(0), from(2, 100)).departure == 101
  expect bookings.book(branch(1), from(3, 100)).departure == 102
}

test "even an urgent one waits for one that has already left" {
  var bookings = Bookings()
  expect bookings.book(branch(0), from(1, 0)).departure == 0
  bookings.move_on_to(2 * ticks_per_belt)
  urgent = Booking { ..from(2, 2 * ticks_per_belt), is_urgent: true }
  expect bookings.book(branch(0)[2..], urgent).departure == 2 * ticks_per_belt + 1
}

test "an urgent one displaces one that's still waiting, unless that's urgent too" {
  var bookings = Bookings()
  ordinary = bookings.book(branch(0), from(1, 5))
  expect bookings.holds(branch(0), ordinary) and not bookings.holds(branch(1), ordinary)

  urgent = bookings.book(joining(0), Booking { ..from(2, 5), is_urgent: true })
  expect urgent.departure == 5 and not bookings.holds(branch(0), ordinary)
  expect bookings.book(branch(1), Booking { ..from(3, 5), is_urgent: true }).departure == 6
  expect bookings.holds(joining(0), urgent)
}

test "two routes that only meet at a gate, or only at a desk, still take turns there" {
  (end, west, north) = (place(0, 0), place(-1, 0), place(0, -1))
  for (one, other) in [([west, end], [north, end]), ([end, west], [end, north])] {
    var bookings = Bookings()
    expect bookings.book(grid.belts_through(one), from(1, 7)).departure == 7
    expect bookings.book(grid.belts_through(other), from(2, 7)).departure == 8
  }
}

test "a booking is forgotten once its last tick has gone" {
  var bookings = Bookings()
  _ = bookings.book(branch(0), from(1, 0))
  bookings.move_on_to(3 * ticks_per_belt)
  expect bookings.taken.size == 1
  bookings.move_on_to(3 * ticks_per_belt + 1)
  expect bookings.taken.is_empty()
}
