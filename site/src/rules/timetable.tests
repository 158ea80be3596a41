import ./choice { Choice }
import ./grid
import ./spacing

fn run(edit timetable: Timetable, edit airport: Airport, seconds: Int) {
  for _ in 0..(F64(seconds) / spacing.tick_seconds).to_int_clamped() {
    timetable.step(edit airport)
    airport.tick()
  }
}

test "six colors reach over a hundred gates at once, and all 210 in ten minutes" {
  var timetable = Timetable(1)
  var airport = timetable.open_airport()
  expect airport.stands.count(stand => stand.expected > 0) > 100

  run(edit timetable, edit airport, 600)
  expect airport.stands.count(stand => stand.expected > 0) > 100
  expect airport.stands.all(stand => stand.was_ever_reached)
  expect airport.rerouted > 0 and airport.refused > 0
}

test "left at Rush for three hours, it keeps over 100 destinations and over 250 suitcases" {
  set_time_limit(8m)
  var timetable = Timetable(each(1, 2, 3))
  var airport = timetable.open_airport()
  timetable.traffic = :rush
  for _ in 0..18 {
    run(edit timetable, edit airport, 600)
    expect airport.stands.count(stand => stand.expected > 0) > 100 and airport.rides.size > 250
  }
}

// The fewest destinations and suitcases that each level of traffic should have.
table liveliness(traffic: Traffic) -> (Int, Int) {
  :empty         => (0, 0)
  :quiet         => (45, 110)
  :busy or :rush => (101, 251)
}

test "whatever came before, the traffic spreads out again, and some journeys still share colors" {
  set_time_limit(8m)
  traffic = each(Traffic.quiet, :busy, :rush)
  var rng = random.new(10 * Int(traffic) + each(0..3))
  var timetable = Timetable(rng.below(1000))
  var airport = timetable.open_airport()
  for _ in 0..3 {
    // The viewer crowds one city, at any level of traffic.
    timetable.traffic = Traffic.all[rng.below(Traffic.all.size)]
    gate = rng.below(terminal.gates.size)
    for _ in 0..rng.below(60) {
      choice = Choice { desk: rng.below(terminal.desks.size), gate }
      _ = airport.request(choice.request() else panic("both ends were chosen"))
    }

    run(edit timetable, edit airport, rng.below(300))
  }

  timetable.traffic = traffic
  run(edit timetable, edit airport, 1800)
  (destinations, suitcases) = liveliness(traffic)
  expect airport.stands.count(stand => stand.expected > 0) >= destinations
  expect airport.rides.size >= suitcases

  stickers = airport.journeys.keys().sum(number => airport.sorter.stickers_of(number).size)
  expect airport.sorter.stickers_in_service().size < stickers
}

test "with no traffic, everything is delivered and every color comes free" {
  var timetable = Timetable(2)
  var airport = timetable.open_airport()
  run(edit timetable, edit airport, 10)
  timetable.traffic = :empty
  run(edit timetable, edit airport, 80)
  expect airport.sorter.delivered == airport.sorter.checked_in > 500
  expect airport.sorter.tables.meanings.is_empty() and airport.rides.is_empty()
  expect airport.stands.all(stand => stand.expected == 0 and not stand.is_occupied)
}

test "when the traffic is turned down, the oldest journeys end, and no more than it wants are open" {
  var timetable = Timetable(7)
  var airport = timetable.open_airport()
  newest = airport.journeys.keys().sorted().reversed()[..Traffic.quiet.journeys].sorted()
  timetable.traffic = :quiet
  for _ in 0..30 { timetable.step(edit airport) }
  expect airport.journeys.keys().sorted() == newest
}

test "the timetable never cancels one of the viewer's journeys" {
  var timetable = Timetable(3), airport = Airport()
  timetable.traffic = :empty
  _ = airport.request(Request { desk: 0, gate: 3, suitcases: 20, pause: 3, is_viewers: true })
  run(edit timetable, edit airport, 70)
  expect airport.sorter.delivered == 20
}

fn viewers(seed: Int) -> Request {
  Request { desk: seed % 24, gate: seed * 37 % 210, suitcases: 2, pause: 3, is_viewers: true }
}

test "the viewer's first suitcase leaves within five seconds of its start, however busy it is" {
  var timetable = Timetable(5)
  var airport = timetable.open_airport()
  timetable.traffic = :rush
  var started_at = Map<Int, Int>()
  for seed in 0..40 {
    reply = airport.request(viewers(seed))
    if reply.verdict == :accepted { started_at[reply.answer.journey] = airport.now }

    // Five seconds are eight ticks.
    for _ in 0..8 {
      timetable.step(edit airport)
      airport.tick()
      for number, journey in airport.journeys {
        if journey.request.is_viewers and journey.sent == 0 {
          expect airport.now - started_at.get_or_insert(number, airport.now) < 8
        }
      }
    }
  }
}

test "even with the viewer pushing in during the rush, a junction never has two suitcases at once" {
  var timetable = Timetable(4), last_passed = Map<grid.Place, Int>()
  var airport = timetable.open_airport()
  timetable.traffic = :rush
  for _ in 0..100 {
    timetable.step(edit airport)
    _ = airport.request(viewers(airport.now))
    airport.tick()
    for number, ride in airport.rides {
      if (airport.now - ride.left_at) % spacing.ticks_per_belt != 0 { continue }
      junction = airport.sorter.suitcases[number].top().belt.from
      expect last_passed.get(junction) != airport.now
      last_passed[junction] = airport.now
    }
  }
}

test "a gate that's refused again and again only waits in the deck once" {
  var timetable = Timetable(6)
  var airport = timetable.open_airport()
  timetable.traffic = :rush
  for _ in 0..20 {
    run(edit timetable, edit airport, 6)
    expect Set.of(timetable.deck).size == timetable.deck.size
  }
}

// The belts that aren't yet full, on the ways that the waiting journeys want.
fn room_wanted(airport: Airport) -> List<grid.Belt> {
  airport.waiting.values()
    .flat_map(journey => airport.plan_for(journey.request).obstacle()?.wanted else [])
    .filter(belt => not airport.sorter.tables.is_full(belt))
}

test "at Busy, the timetable fills no belt that's wanted, and nine in ten start within a minute" {
  set_time_limit(8m)
  var rng = random.new(8), waited = 0, started = 0
  for seed in 0..120 {
    var timetable = Timetable(seed)
    var airport = timetable.open_airport()
    run(edit timetable, edit airport, rng.between(60, 180))
    choice = Choice { desk: rng.below(terminal.desks.size), gate: rng.below(terminal.gates.size) }
    reply = airport.request(choice.request() else panic("both ends were chosen"))
    if reply.verdict == :accepted { continue }

    waited += 1
    for _ in 0..100 {
      room = room_wanted(airport)
      timetable.step(edit airport)
      if airport.waiting.is_empty() { break }
      expect not room.any(belt => airport.sorter.tables.is_full(belt))
      airport.tick()
    }

    if airport.waiting.is_empty() { started += 1 }
  }

  expect waited > 40 and 10 * started >= 9 * waited
}
