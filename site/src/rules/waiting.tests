import ./grid { place }
import ./helpers { ask, bridge, east_along, row_of, wait_ticks, viewers_request, with_the_six }
import ./logbook { State }

fn state_of(airport: Airport, journey: Int) -> State? { logbook.entry(airport, journey)?.state }

// The heading's three figures.
fn counts(airport: Airport) -> (Int, Int, Int) {
  (airport.refused, airport.rerouted, airport.percent_accepted())
}

test "a journey that's refused waits, starts by itself, and only counts as refused once" {
  var airport = with_the_six()
  colors = copy airport.sorter.tables.meanings
  answer = airport.request(viewers_request("H", "Brunei"))
  expect answer.plan is :refused(_) and state_of(airport, answer.journey) == :waiting_for_colors
  expect airport.refused == 1 and airport.sorter.tables.meanings == colors

  (counted, gate) = (counts(airport), answer.request.gate)
  while airport.waiting.has(answer.journey) {
    expect airport.stands[gate].expected == 0 and not airport.stands[gate].is_occupied
    expect airport.plan_for(answer.request).route() is none and airport.now < 200
    airport.tick()
    expect airport.overflows.all(overflow => overflow.at == 0)
  }

  expect row_of(airport, answer.journey) == (:sending, 0, 0)
  var delivered = Set<Int>()
  for _ in 0..200 {
    airport.tick()
    delivered.extend(
      List.filled_by(7, k => k).filter(k => row_of(airport, k) == (:delivered, 16, 16))
    )
  }

  expect delivered.size == 7 and airport.sorter.delivered == 112
  expect counts(airport) == counted and airport.stands[gate].refused_at == 0
  expect logbook.entries(airport).size == 5
}

test "a cancellation gives its color to the oldest that's waiting, with no tick between" {
  var airport = with_the_six()
  (brunei, singapore) = (ask(edit airport, "H", "Brunei"), ask(edit airport, "G", "Singapore"))
  airport.close(3)
  expect state_of(airport, 3) == :cancelled and state_of(airport, brunei) == :sending
  expect state_of(airport, singapore) == :waiting_for_colors
  airport.close(0)
  expect state_of(airport, singapore) == :sending
}

test "a waiting journey that's cancelled never starts" {
  var airport = with_the_six()
  brunei = ask(edit airport, "H", "Brunei")
  airport.close(brunei)
  airport.close(0)
  expect row_of(airport, brunei) == (:cancelled, 0, 0) and airport.journeys.size == 5
}

test "a waiting journey doesn't hold up one that has a way" {
  var airport = with_the_six()
  brunei = ask(edit airport, "H", "Brunei")
  expect airport.request(viewers_request("H", "Beirut")).verdict == :accepted
  expect airport.request(viewers_request("G", "Vancouver")).verdict == :accepted
  expect state_of(airport, brunei) == :waiting_for_colors
}

test "a second bridge starts both of the journeys that were waiting, once each" {
  var airport = with_the_six()
  ask(edit airport, "H", "Brunei")
  ask(edit airport, "G", "Singapore")
  counted = counts(airport)
  expect airport.lay(east_along(2, -9, 8)) == Report { changed: 17 }
  expect logbook.entries(airport).map(entry => entry.state) == List.filled(8, State.sending)
  expect counts(airport) == counted
}

test "a journey that's cut off waits for belts, and then sends only what it owes" {
  var airport = Airport()
  journey = ask(edit airport, "A", "Phuket")
  wait_ticks(edit airport, 8)
  expect airport.erase([bridge]).cut_off() == 1 and airport.refused == 1
  expect row_of(airport, journey) == (:waiting_for_belts, 3, 0)

  wait_ticks(edit airport, 120)
  expect row_of(airport, journey) == (:waiting_for_belts, 3, 3)
  expect not airport.sorter.tables.belts.has(bridge) and airport.sorter.tables.meanings.is_empty()
  expect not airport.stands.any(stand => stand.is_occupied)

  _ = airport.lay([bridge])
  expect row_of(airport, journey) == (:sending, 3, 3)
  wait_ticks(edit airport, 150)
  expect row_of(airport, journey) == (:delivered, 16, 16)
  expect airport.sorter.delivered == 16 and airport.refused == 1
}

test "twelve can wait, and a journey that's cut off gets a place all the same" {
  var airport = Airport()
  vancouver = ask(edit airport, "G", "Vancouver")
  way_in = airport.route_of(vancouver).last() else panic("no route")
  _ = airport.erase([bridge])
  verdicts = List.filled_by(13, _ => airport.request(viewers_request("A", "Phuket")).verdict)
  expect verdicts == List.filled(12, Verdict.waiting) + [Verdict.refused]
  expect airport.refused == 13 and logbook.entries(airport).size == 13

  _ = airport.erase([way_in])
  expect state_of(airport, vancouver) == :waiting_for_belts and airport.waiting.size == 13
  _ = airport.lay([way_in])
  expect state_of(airport, vancouver) == :sending and airport.waiting.size == 12
  _ = airport.lay([bridge])
  expect airport.waiting.is_empty() and airport.journeys.size == 13
}

// ## Giving way

fn timetables(desk: Int, gate: Int) -> Request { Request { desk, gate, suitcases: 9, pause: 9 } }

test "the timetable gives way just where it would fill a wanted belt, and that isn't counted" {
  var airport = with_the_six(), verdicts = Set<Verdict>()
  brunei = ask(edit airport, "H", "Brunei")
  for k in 0..60 {
    request = timetables(12 + k % 12, 147 + k * 5 % 21)
    wanted = airport.plan_for(viewers_request("H", "Brunei")).obstacle()?.wanted else []
    room = wanted.filter(belt => not airport.sorter.tables.is_full(belt))
    var unhindered = copy airport
    unhindered.close(brunei)
    otherwise = unhindered.request(request)

    before = copy airport
    answer = airport.request(request)
    verdicts.add(answer.verdict)
    if room.any(belt => unhindered.sorter.tables.is_full(belt)) {
      expect answer.verdict == :gave_way and airport.sorter == before.sorter
      expect counts(airport) == counts(before) and airport.overflows == before.overflows
      expect airport.stands == before.stands
    } else {
      expect answer == otherwise
    }
  }

  expect verdicts.has(:gave_way) and verdicts.has(:accepted) and airport.waiting.size == 1
}

test "the timetable takes no shortcut that would fill a wanted belt, though the viewer may" {
  (is_viewers, is_wanted) = (each(false, true), each(false, true))
  var airport = Airport()
  _ = airport.lay(grid.belts_through([bridge.from, place(0, 2), bridge.to]))
  _ = airport.erase([bridge])
  detoured = airport.request(Request { ..timetables(0, 150), is_viewers }).journey

  // Desk H's own belts are filled, so that its journey waits while the bridge has one color left.
  for gate in 0..12 { _ = airport.request(timetables(7, 9 * gate)) }
  _ = airport.lay([bridge])
  for k in 1..5 { _ = airport.request(timetables(k, 100 + 20 * k)) }
  if is_wanted { ask(edit airport, "H", "Brunei") }

  airport.tick()
  expect airport.waiting.is_empty() != is_wanted
  expect airport.route_of(detoured).has(bridge) == (is_viewers or not is_wanted)
}
