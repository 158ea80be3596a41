import ./airport { Airport, Request }
import ./choice { Choice }
import ./grid { Belt, Place, place }
import ./logbook { State }
import ./terminal

pub fn desk_named(name: Str) -> Int {
  terminal.desks.find_where(desk => desk.name == name) else panic("no such desk")
}

pub fn gate_for(city: Str) -> Int {
  terminal.gates.find_where(gate => gate.city == city) else panic("no such city")
}

pub fn place_of_desk(name: Str) -> Place { terminal.desks[desk_named(name)].at }

pub fn place_of_gate(city: Str) -> Place { terminal.gates[gate_for(city)].at }

// These are four steps apart, and are both in view when the page opens. One belt leads to the gate.
pub const desk_h: Place = place_of_desk("H")
pub const anchorage: Place = place_of_gate("Anchorage")
pub const belt_to_anchorage = Belt { from: anchorage.plus(place(0, 1)), to: anchorage }

// Each of these routes begins with the same belt, the trunk, and then leaves for a gate of its
// own. So no two of them can share a color there.
pub fn branch(gate: Int) -> List<Belt> {
  grid.belts_through([place(0, 0), place(1, 0), place(2, gate), place(3, gate)])
}

// A route from another desk, which joins `branch(gate)` for its last two belts.
pub fn joining(gate: Int) -> List<Belt> {
  grid.belts_through([place(1, -1), place(1, 0), place(2, gate), place(3, gate)])
}

pub const trunk = Belt { from: place(0, 0), to: place(1, 0) }

pub fn east_along(row: Int, from: Int, to: Int) -> List<Belt> {
  grid.belts_through(List.filled_by(to - from + 1, k => place(from + k, row)))
}

// This is in the middle of the only lane from the west hall to the east.
pub const bridge = Belt { from: place(0, 1), to: place(1, 1) }

// The belt that ends at Junction 31·`column`, on the way east over the bridge.
pub fn belt_to(column: Int) -> Belt { east_along(1, column - 51, column - 50)[0] }

// A way round a belt that runs east, which is one belt longer.
pub fn detour_round(belt: Belt) -> List<Belt> {
  grid.belts_through([belt.from, belt.from.plus(place(0, 1)), belt.to])
}

// An airport whose bridge has a gap, and a detour round that.
pub fn with_detour() -> Airport {
  var airport = Airport()
  _ = airport.erase([bridge])
  _ = airport.lay(detour_round(bridge))
  airport
}

// Leads suitcases from the east hall west over the place of `bridge`, which then runs that way.
pub fn divert_westward(edit airport: Airport) {
  westward = [place(2, -1), place(1, 0), bridge.to, bridge.from, place(0, 0), place(0, -1)]
  _ = airport.lay(grid.belts_through(westward))
  _ = airport.erase(east_along(-1, 0, 1))
}

// Another lane from the west hall to the east.
pub const second_bridge: List<Belt> = east_along(2, -9, 8)

// How much a journey sends, and how fast.
pub table Load | suitcases: Int | pause: Int {
  single       | 1              | 1
  short        | 3              | 2
  slow         | 9              | 9
  long         | 30             | 2
  endless      | 1000           | 40
}

// A request with this load, which is the timetable's unless it says otherwise.
pub fn sending(load: Load, desk: Int, gate: Int, is_viewers: Bool = false) -> Request {
  Request { desk, gate, suitcases: load.suitcases, pause: load.pause, is_viewers }
}

// Each of these journeys has a desk and a gate of its own, so six of them fill the eastward bridge.
pub fn load_the_bridge(edit airport: Airport, load: Load, journeys: Int) {
  for k in 0..journeys {
    expect airport.request(sending(load, k, 105 + 15 * k)).answer.plan.route() is not none
  }
}

// The viewer's request, as the page makes it.
pub fn viewers_request(desk: Str, city: Str) -> Request {
  Choice { desk: desk_named(desk), gate: gate_for(city) }.request() else panic("both were chosen")
}

// Returns the journey's number.
pub fn ask(edit airport: Airport, desk: Str, city: Str) -> ignorable Int {
  airport.request(viewers_request(desk, city)).answer.journey
}

pub fn wait_ticks(edit airport: Airport, ticks: Int) {
  for _ in 0..ticks { airport.tick() }
}

// A journey's state in the list, and how many of its suitcases have left and have arrived.
pub fn row_of(airport: Airport, journey: Int) -> (State, Int, Int)? {
  entry = try logbook.entry(airport, journey)
  (entry.state, entry.sent, entry.arrived)
}

// These fill the eastward bridge, and their numbers in a new airport are 0 to 5.
pub const the_six: List<(Text, Text)> = [
  ("A", "Beirut"), ("B", "Samarkand"), ("C", "Bengaluru"), ("D", "Phuket"), ("E", "Dili"),
  ("F", "Taipei"),
]

pub fn with_the_six() -> Airport {
  var airport = Airport()
  for (desk, city) in the_six { ask(edit airport, desk, city) }
  airport
}
