import ./helpers { load_the_bridge, sending }

fn run(edit airport: Airport, ticks: Int) -> List<Suitcase> {
  var delivered = List<Suitcase>()
  for _ in 0..ticks { delivered.extend(airport.tick().values()) }
  delivered
}

test "a journey delivers its suitcases to its gate, and then leaves nothing behind" {
  var airport = Airport()
  expect airport.request(sending(:short, 0, 10)).answer.plan is :direct(_)
  expect run(edit airport, 12).is_empty()
  expect airport.stands[10].is_occupied and airport.rides.size == 3

  delivered = run(edit airport, 50)
  expect delivered.size == 3
  expect delivered.all(suitcase => suitcase.top().belt.to == terminal.gates[10].at)
  expect airport.journeys.is_empty() and airport.sorter.tables.meanings.is_empty()
  expect airport.stands[10].was_ever_reached and not airport.stands[10].is_occupied
}

test "the bridge carries six destinations, refuses a seventh, and takes it once one has gone" {
  var airport = Airport()
  load_the_bridge(edit airport, :short, 6)
  expect airport.request(sending(:short, 7, 200)).answer.plan is :no_color(_)
  expect airport.refused == 1 and airport.overflows.all(overflow => overflow.was_refused)
  expect airport.overflows.size >= 14 and airport.stands[200].refused_at == 0

  // A second journey to one of those six shares its color.
  joined = airport.request(sending(:short, 9, 120)).answer
  expect 14 < joined.shared < (joined.plan.route()?.size else 0)
  expect run(edit airport, 120).size == 21
  expect airport.request(sending(:short, 7, 200)).answer.plan is :direct(_)
}

test "a journey isn't refused for the sake of one that was cancelled before it sent anything" {
  var airport = Airport()
  load_the_bridge(edit airport, :short, 6)
  airport.cancel(0)
  expect airport.request(sending(:short, 7, 200)).answer.plan.route() is not none
}

test "a desk whose nearer belt is full reroutes a journey by its other one" {
  var airport = Airport()
  for gate in 0..6 {
    expect airport.request(sending(:short, 2, gate)).answer.plan is :direct(_)
  }

  expect airport.request(sending(:short, 2, 6)).answer.plan is :rerouted(_, _)
  expect airport.rerouted == 1 and airport.refused == 0

  // The full belt flashes for a while, and not as a refusal.
  _ = run(edit airport, overflow_ticks - 1)
  expect airport.overflows.size > 0 and not airport.overflows.any(overflow => overflow.was_refused)
  airport.tick()
  expect airport.overflows.is_empty()
}

test "the share that's accepted forgets all but the latest hundred answers" {
  var airport = Airport()
  for k in 0..8 { _ = airport.request(sending(:short, k, 105 + 13 * k)) }
  expect airport.percent_accepted() == 75
  for _ in 0..99 { _ = airport.request(sending(:short, 0, 105)) }
  expect airport.percent_accepted() == 99
}

test "a new airport has all of the terminal's belts" {
  expect Airport().sorter.tables.belts == Set.of(terminal.first_belts())
}

test "an aircraft is loaded as its suitcase arrives, and finishes leaving before the next one lands" {
  var airport = Airport()
  _ = airport.request(sending(:single, 0, 10))
  while airport.tick().is_empty() { expect airport.now < 100 }
  expect airport.stands[10].loaded_at == airport.now and not airport.stands[10].is_occupied

  _ = airport.request(sending(:short, 0, 10))
  _ = run(edit airport, taxi_ticks - 1)
  expect not airport.stands[10].is_occupied
  airport.tick()
  expect airport.stands[10].is_occupied
}
