import random
import ./grid { Place, place }
import ./helpers {
  bridge, detour_round, divert_westward, east_along, load_the_bridge, second_bridge, sending,
  wait_ticks, with_detour,
}
import ./timetable { Timetable }

data Tally { changed: Int, skipped: Int = 0, moved: Int = 0, cut_off: Int = 0 }

fn tally(report: Report) -> Tally {
  (changed, skipped) = (report.changed, report.skipped)
  Tally { changed, skipped, moved: report.moved(), cut_off: report.cut_off() }
}

test "a second bridge takes the journey that the first refused" {
  var airport = Airport()
  load_the_bridge(edit airport, :long, 6)
  expect airport.request(sending(:long, 7, 160)).answer.plan is :no_color(_)
  expect airport.lay(second_bridge) == Report { changed: 17 }
  expect airport.request(sending(:long, 7, 160)).answer.plan.route()?.has(east_along(2, 0, 1)[0])
    == true
}

test "a belt can't run into a desk, out of a gate or across a gap" {
  var airport = Airport()
  (desk, gate) = (terminal.desks[0].at, terminal.gates[0].at)
  belts = [
    Belt { from: desk.neighbors()[0], to: desk },
    Belt { from: gate, to: gate.neighbors()[0] },
    Belt { from: place(0, 5), to: place(2, 5) },
    bridge,
  ]

  expect airport.lay(belts) == Report { skipped: 3 }
  expect airport.sorter.tables.belts == Airport().sorter.tables.belts and airport.closing.is_empty()
}

test "an erased belt carries the suitcases that were promised it, and only then goes" {
  var airport = Airport()
  _ = airport.request(sending(:long, 0, 150))
  wait_ticks(edit airport, 6)
  expect tally(airport.erase([bridge.reversed()])) == Tally { changed: 1, cut_off: 1 }
  expect airport.refused == 1 and airport.stands[150].refused_at == airport.now
  expect airport.journeys.is_empty()
    and airport.request(sending(:long, 0, 150)).answer.plan == :unreachable

  wait_ticks(edit airport, 10)
  expect airport.sorter.tables.belts.has(bridge)
  wait_ticks(edit airport, 100)
  expect not airport.sorter.tables.belts.has(bridge) and airport.sorter.delivered == 3
}

test "a journey moves to a detour when its belt is erased, and back when that's laid again" {
  var airport = Airport()
  answer = airport.request(sending(:long, 0, 150)).answer
  _ = airport.lay(detour_round(bridge))
  wait_ticks(edit airport, 4)
  expect tally(airport.erase([bridge])) == Tally { changed: 1, moved: 1 }
  expect not airport.route_of(answer.journey).has(bridge)

  wait_ticks(edit airport, 4)
  expect airport.lay([bridge]) == Report { changed: 1 }
  wait_ticks(edit airport, 1)
  expect airport.route_of(answer.journey).has(bridge)
  wait_ticks(edit airport, 200)
  expect airport.sorter.delivered == 30
}

test "journeys that have no suitcases out don't need a seventh color to move to a detour" {
  var airport = Airport()
  load_the_bridge(edit airport, :long, 6)

  // This one shares its color on the bridge, so that isn't free until both have let go of it.
  _ = airport.request(sending(:long, 7, 105))
  _ = airport.lay(detour_round(bridge))
  expect tally(airport.erase([bridge])) == Tally { changed: 1, moved: 7 }
}

test "when a detour hasn't colors for all, the viewer's journey isn't the one that's cut off" {
  var airport = Airport()
  load_the_bridge(edit airport, :long, 3)
  viewers = airport.request(sending(:long, 4, 170, is_viewers: true)).answer.journey

  // The suitcases that have left need four of the bridge's colors, which leaves two.
  wait_ticks(edit airport, 20)
  _ = airport.lay(detour_round(bridge))
  expect tally(airport.erase([bridge])) == Tally { changed: 1, moved: 2, cut_off: 2 }
  expect airport.journeys.has(viewers)
}

test "the viewer's journeys fare the same in a closure as if the timetable's had given up" (
  seed: u32,
) {
  var airport = Airport(), rng = random.new(seed)
  for _ in 0..8 {
    request = sending(:long, rng.below(12), 105 + 20 * rng.below(5))
    _ = airport.request(Request { ..request, is_viewers: rng.chance(0.4) })
  }

  wait_ticks(edit airport, rng.below(24))
  _ = airport.lay(detour_round(bridge))
  var alone = copy airport
  for number, journey in airport.journeys {
    if not journey.request.is_viewers { alone.cancel(number) }
  }

  _ = airport.erase([bridge])
  _ = alone.erase([bridge])
  expect airport.journeys.filter((_, journey) => journey.request.is_viewers) == alone.journeys
}

test "a belt that no suitcase was promised turns round at once" {
  var airport = Airport()
  _ = airport.request(sending(:long, 0, 150))
  _ = airport.lay([bridge.reversed()])
  expect airport.sorter.tables.belts.has(bridge.reversed())
}

test "every journey moves to a shortcut, even a small one that's far off, and the viewer's first" {
  var airport = with_detour()
  viewers = airport.request(sending(:endless, 0, 150, is_viewers: true)).answer.journey
  for k in 0..2 * shortcut_searches_per_tick { _ = airport.request(sending(:endless, k % 12, 150)) }
  _ = airport.lay([bridge])
  wait_ticks(edit airport, 1)
  expect airport.route_of(viewers).has(bridge)
  wait_ticks(edit airport, 2)
  expect airport.journeys.keys().count(journey => airport.route_of(journey).has(bridge)) == 49
}

test "journeys that are cancelled while they queue for shortcuts don't hold up the rest" {
  var airport = with_detour()
  for k in 0..8 { _ = airport.request(sending(:endless, k, 150)) }
  _ = airport.lay([bridge])
  for journey in 1..8 { airport.cancel(journey) }
  wait_ticks(edit airport, 1)
  expect airport.route_of(0).has(bridge)
}

test "a new journey goes a little further to share its colors" {
  var airport = with_detour()
  first = airport.request(sending(:endless, 0, 150)).answer
  _ = airport.lay([bridge])
  second = airport.request(sending(:endless, 0, 150)).answer
  expect second.plan == first.plan and second.shared == airport.route_of(second.journey).size
}

test "a journey stays where it is if the new way is longer, or only as short" {
  var airport = with_detour()
  journey = airport.request(sending(:endless, 0, 150)).answer.journey
  route = copy airport.route_of(journey)
  ways: List<List<Place>> = [[place(1, 0), place(2, 0)], [place(1, 0)]]
  for way in ways {
    _ = airport.lay(grid.belts_through([bridge.from] + way + [bridge.to]))
    wait_ticks(edit airport, 2)
    expect airport.route_of(journey) == route
  }
}

test "a journey moves to a belt that has turned round into a shortcut" {
  var airport = with_detour()

  // Suitcases from the east hall are led over the gap, going west, so that belt can't turn at once.
  divert_westward(edit airport)
  expect airport.request(sending(:long, 12, 10)).answer.plan.route()?.has(bridge.reversed()) == true
  journey = airport.request(sending(:endless, 0, 150)).answer.journey
  wait_ticks(edit airport, 4)

  expect tally(airport.lay([bridge])) == Tally { changed: 1, cut_off: 1 }
  wait_ticks(edit airport, 4)
  expect not airport.route_of(journey).has(bridge)
  wait_ticks(edit airport, 60)
  expect airport.route_of(journey).has(bridge)
}

test "a belt that's drawn backward turns round once it's clear" {
  var airport = Airport()
  _ = airport.request(sending(:long, 0, 150))
  wait_ticks(edit airport, 2)
  expect tally(airport.lay([bridge.reversed()])) == Tally { changed: 1, cut_off: 1 }
  expect not airport.sorter.tables.belts.has(bridge.reversed())
  wait_ticks(edit airport, 60)
  expect airport.sorter.tables.belts.has(bridge.reversed())
  expect not airport.sorter.tables.belts.has(bridge) and airport.closing.is_empty()
}

test "a journey isn't cut off if the stroke that closes its belt also turns idle ones into a way round" {
  var airport = Airport()
  journey = airport.request(sending(:long, 0, 150)).answer.journey
  _ = airport.lay(grid.belts_through([bridge.to, place(0, 2), bridge.from]))
  stroke = grid.belts_through([bridge.to, bridge.from, place(0, 2), bridge.to])
  expect tally(airport.lay(stroke)) == Tally { changed: 3, moved: 1 }
  expect airport.route_of(journey).has(stroke[1])
}

test "a belt that's erased while it waits to turn round doesn't come back" {
  var airport = Airport()
  _ = airport.request(sending(:long, 0, 150))
  wait_ticks(edit airport, 2)
  _ = airport.lay([bridge.reversed()])
  expect airport.erase([each(bridge, bridge.reversed())]) == Report { changed: 1 }
  expect airport.erase([bridge]) == Report {}
  wait_ticks(edit airport, 60)
  expect not airport.sorter.tables.belts.has(bridge.reversed())
  expect not airport.sorter.tables.belts.has(bridge) and airport.closing.is_empty()
}

test "a belt that's drawn its own way again while it waits to turn round stays as it is" {
  var airport = Airport()
  _ = airport.request(sending(:long, 0, 150))
  wait_ticks(edit airport, 2)
  _ = airport.lay([bridge.reversed()])
  expect airport.lay([bridge]) == Report { changed: 1 }
  wait_ticks(edit airport, 60)
  expect airport.sorter.tables.belts == Airport().sorter.tables.belts

  // Nor does it remember that it was going to turn.
  _ = airport.erase([bridge])
  expect not airport.sorter.tables.belts.has(bridge.reversed())
}

fn scribble(edit rng: random.Rng) -> List<Belt> {
  var places: List<Place> = [place(rng.between(-20, 20), rng.between(-5, 5))]
  for k in 0..8 { places.push(places[k].neighbors()[rng.below(6)]) }
  grid.belts_through(places)
}

test "however the viewer scribbles, each suitcase reaches its own gate and meets no other" {
  seed = each(1, 2, 3)
  var timetable = Timetable(seed), rng = random.new(seed)
  var airport = timetable.open_airport()
  for tick in 0..350 {
    if tick == 150 { timetable.traffic = :empty }
    if tick < 150 {
      _ = if tick % 4 == 0 {
        airport.erase(scribble(edit rng))
      } else {
        airport.lay(scribble(edit rng))
      }
    }

    timetable.step(edit airport)
    rides = copy airport.rides
    for number, suitcase in airport.tick() {
      expect suitcase.layers[0].belt.from == terminal.desks[rides[number].request.desk].at
      expect suitcase.top().belt.to == terminal.gates[rides[number].request.gate].at
    }

    spots = airport.rides.map((number, ride) => {
      (airport.sorter.suitcases[number].top().belt.from, (airport.now - ride.left_at) % 2)
    })

    expect Set.of(spots).size == spots.size
    expect not airport.sorter.tables.belts.any(
      belt => airport.sorter.tables.belts.has(belt.reversed())
    )
  }

  expect airport.rides.is_empty() and airport.closing.is_empty()
  expect airport.sorter.tables.meanings.is_empty()
}

// These few places are round the middle of the bridge, so that steps often touch the same belt.
const near_bridge = [bridge.from, bridge.to, place(0, 2), place(1, 0), place(1, 2), place(2, 1)]

type Corner = Int where 0 <= it < 6
type Step = ask(u8, Bool) | lay(Corner, Corner, Corner) | erase(Corner, Corner) | wait(u8)
type Steps = List<Step> where it.size <= 40

// The fewest belts from one place to another, found a ring at a time.
fn distance(belts: Set<Belt>, from: Place, to: Place) -> Int? {
  var seen = Set.of([from]), ring: List<Place> = [from], steps = 0
  while not ring.has(to) {
    if ring.is_empty() { return none }
    ahead =
      ring.flat_map(at => at.neighbors().filter(near => belts.has(Belt { from: at, to: near })))
    ring.clear()
    for at in ahead {
      if seen.add(at) { ring.push(at) }
    }

    steps += 1
  }

  steps
}

test "whatever is asked for and drawn, each journey sends all that it should, and the belts clear" (
  steps: Steps,
) {
  set_time_limit(2m)
  var airport = Airport(), owed = Map<Int, Int>()
  for step in steps {
    before = copy airport.journeys
    match step {
      :ask(n, is_viewers) => {
        request = Request {
          desk: n % 3,
          gate: 105 + n % 8,
          suitcases: 1 + n % 4,
          pause: 3,
          is_viewers,
        }

        reply = airport.request(request)
        if reply.verdict != :turned_away { owed[reply.answer.journey] = request.suitcases }
      }
      :lay(a, b, c) => _ = airport.lay(grid.belts_through([a, b, c].map(k => near_bridge[k])))
      :erase(a, b) => _ = airport.erase([Belt { from: near_bridge[a], to: near_bridge[b] }])
      :wait(ticks) => wait_ticks(edit airport, ticks % 16)
    }

    // One of the timetable's that's cut off only owes the suitcases that had left.
    for number, journey in before {
      if step is :wait(_) or journey.request.is_viewers { continue }
      if not airport.journeys.has(number) { owed[number] = journey.sent }
    }
  }

  // The viewer's may be waiting for the bridge.
  _ = airport.lay(east_along(1, 0, 2))
  wait_ticks(edit airport, 200 + 12 * owed.size)
  expect airport.sorter.delivered == owed.values().sum() and airport.journeys.is_empty()
  expect airport.waiting.is_empty()
  expect airport.closing.is_empty() and airport.sorter.tables.meanings.is_empty()
  expect airport.stands.all(stand => stand.expected == 0 and not stand.is_occupied)
}

test "once the viewer stops drawing, journeys with colors to spare are on their shortest routes" {
  var airport = Airport(), rng = random.new(each(1, 2, 3)), belts_saved = 0
  for _ in 0..20 {
    for journey in airport.journeys.keys() { airport.cancel(journey) }
    answers = List.filled_by(
      3,
      _ => airport.request(sending(:endless, rng.below(24), rng.below(210))).answer,
    )
    for _ in 0..4 { _ = airport.lay(scribble(edit rng)) }
    wait_ticks(edit airport, 100)
    belts = airport.sorter.tables.belts.difference(airport.closing)
    for answer in answers {
      route = airport.sorter.route_of(answer.journey) else continue
      expect distance(belts, route[0].from, route[route.size - 1].to) == route.size
      belts_saved += max((answer.plan.route()?.size else 0) - route.size, 0)
    }
  }

  expect belts_saved > 0
}
