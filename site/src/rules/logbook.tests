import ./helpers { ask, bridge, row_of, sending, wait_ticks }

fn numbers(airport: Airport) -> List<Int> { entries(airport).map(entry => entry.journey) }

test "a journey is listed as Sending, then Arriving, and then Delivered" {
  var airport = Airport()
  journey = ask(edit airport, "A", "Phuket")
  expect row_of(airport, journey) == (:sending, 0, 0)
  wait_ticks(edit airport, 45)
  expect row_of(airport, journey) == (:sending, 15, 0)
  airport.tick()
  expect row_of(airport, journey) == (:arriving, 16, 0)

  while airport.sorter.delivered < 15 { airport.tick() }
  expect row_of(airport, journey) == (:arriving, 16, 15)
  wait_ticks(edit airport, 3)
  expect row_of(airport, journey) == (:delivered, 16, 16)
}

test "a journey that's cancelled reads Arriving until its suitcases are in, and then Cancelled" {
  var airport = Airport()
  journey = ask(edit airport, "A", "Phuket")
  wait_ticks(edit airport, 8)
  airport.cancel(journey)
  while airport.sorter.delivered < 3 {
    expect row_of(airport, journey) == (:arriving, 3, airport.sorter.delivered)
    airport.tick()
  }

  expect row_of(airport, journey) == (:cancelled, 3, 3)
  expect airport.sorter.tables.meanings.is_empty()
}

test "it's too late to cancel a journey once its last suitcase has left" {
  var airport = Airport()
  journey = ask(edit airport, "A", "Phuket")
  wait_ticks(edit airport, 46)
  airport.cancel(journey)
  wait_ticks(edit airport, 100)
  expect row_of(airport, journey) == (:delivered, 16, 16)
}

test "the five that finished last stay, however old they are, and all are listed oldest first" {
  var airport = Airport()
  for _ in 0..9 { ask(edit airport, "A", "Phuket") }
  for journey in [8, 3, 7, 6, 5] { airport.cancel(journey) }
  expect numbers(airport).size == 9
  for journey in [4, 0] { airport.cancel(journey) }
  expect numbers(airport) == [0, 1, 2, 4, 5, 6, 7]
}

test "the timetable's journeys aren't listed" {
  var airport = Airport()
  for _ in 0..2 { _ = airport.request(sending(:single, 0, 3)) }
  airport.cancel(0)
  wait_ticks(edit airport, 60)
  expect entries(airport).is_empty() and airport.logbook == Logbook()
}

test "a journey's answer keeps up with its belts, unless it was turned away" {
  var airport = Airport()
  _ = airport.erase([bridge])
  journeys = List.filled_by(13, _ => ask(edit airport, "A", "Phuket"))
  (started, cancelled, last) = (journeys[0], journeys[1], journeys[12])
  expect journeys.all(journey => standing(airport, journey).answer()?.plan == :unreachable)

  airport.cancel(cancelled)
  _ = airport.lay([bridge])
  expect standing(airport, started).answer()?.plan is some(:direct(_))
  expect standing(airport, cancelled) is :listed(entry) and entry.answer is none
  expect standing(airport, last) is :turned_away(answer) and answer.plan == :unreachable

  wait_ticks(edit airport, 400)
  expect standing(airport, cancelled) == :forgotten and standing(airport, last) is :turned_away(_)
}
