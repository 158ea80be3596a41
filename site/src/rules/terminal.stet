// The building: two round halls with five piers each, and the belts that it opens with.
import ./grid { Belt, Place, place }

pub data Desk { at: Place, name: Text }

// A gate's pier points `pier` sixths of a circle clockwise from east. Its aircraft stands
// `side` twelfths further round than that.
pub data Gate { at: Place, code: Text, city: Text, hall: Int, pier: Size, side: Int }

// The halls' centers are this far to the west and the east of the origin.
pub const hall_offset = 12
pub const hall_radius = 5
pub const pier_length = 15

pub const desks: List<Desk> = all_desks()
pub const gates: List<Gate> = all_gates()

// Each line has an airport's code and its city. Each pier's cities are in one part of the world.
const cities: Str = embed "cities.txt"

pub fn desk_at(at: Place) -> Int? { desks.find_where(desk => desk.at == at) }

pub fn gate_at(at: Place) -> Int? { gates.find_where(gate => gate.at == at) }

// ## The plan
// Both halls are made of the same wedge, turned six ways. Below, the wedge is described as if its
// hall were at the origin and its pier pointed east.

type Wedge { hall: Int, turn: Size }

fn wedges() -> List<Wedge> { List.filled_by(12, k => Wedge { hall: k / 6, turn: k % 6 }) }

fn Wedge.put(self, at: Place) -> Place {
  at.turned(@turn).plus(place(if @hall == 0 { -hall_offset } else { hall_offset }, 0))
}

// The wedge that faces the other hall has the bridge between them, in place of a pier.
fn Wedge.has_pier(self) -> Bool { @turn != @hall * 3 }

// The same place on the other side of the pier.
fn mirrored(at: Place) -> Place { place(at.column + at.row, -at.row) }

fn lane(row: Int, from: Int, to: Int) -> List<Place> {
  List.filled_by(to - from + 1, k => place(from + k, row))
}

// A sixth of a ring, clockwise.
fn arc(radius: Int) -> List<Place> { List.filled_by(radius + 1, k => place(radius - k, k)) }

// Four rings turn in opposite directions, with the desks in the gap between them.
fn hall_runs() -> List<List<Place>> {
  [
    arc(1).reversed(),
    arc(2),
    arc(4).reversed(),
    arc(hall_radius),
    lane(0, 1, hall_radius),
    [place(2, 1), place(3, 1), place(4, 1)],
    [place(1, 2), place(1, 3), place(1, 4)],
    [place(2, 1), place(1, 1), place(1, 0)],
    [place(1, 2), place(1, 1)],
    [place(3, 2), place(2, 2)],
  ]
}

// Three lanes run out along a pier. The outer two feed the gates, and trade with the middle one.
fn pier_runs() -> List<List<Place>> {
  var half: List<List<Place>> = [lane(1, hall_radius - 1, pier_length - 1)]
  for at in side_gates() { half.push([place(at.column, 1), at]) }
  for column in [7, 10, 12] { half.push([place(column, 0), place(column, 1)]) }
  for column in [5, 8] { half.push([place(column, 1), place(column + 1, 0)]) }
  half + half.map(run => run.map(mirrored)) + [lane(0, hall_radius, pier_length)]
}

fn side_gates() -> List<Place> { lane(2, hall_radius, pier_length - 2) }

// Only one lane leads from each hall to the other, which is left for the viewer to put right.
fn bridge_runs() -> List<List<Place>> { [lane(1, hall_radius - 1, 2 * hall_offset - hall_radius)] }

pub fn first_belts() -> List<Belt> {
  wedges().flat_map(wedge => {
    runs = hall_runs() + (if wedge.has_pier() { pier_runs() } else { bridge_runs() })
    runs.flat_map(run => grid.belts_through(run.map(at => wedge.put(at))))
  })
}

fn all_desks() -> List<Desk> {
  places = wedges().flat_map(wedge => [wedge.put(place(2, 1)), wedge.put(place(1, 2))])
  List.filled_by(places.size, k => Desk { at: places[k], name: "{Char(u8('A' + k))}" })
}

fn all_gates() -> List<Gate> {
  half = side_gates().map(at => (at, 3)) + [(place(pier_length - 1, 1), 1)]
  stands =
    half.map(((at, side)) => (mirrored(at), -side)) + [(place(pier_length, 0), 0)] + half.reversed()
  lines = cities.lines()
  var found = List<Gate>()
  for wedge in wedges().filter(wedge => wedge.has_pier()) {
    for (at, side) in stands {
      (code, some(city)) = lines[found.size].cut(' ') else panic("a code has no city")
      found.push(Gate { at: wedge.put(at), code, city, hall: wedge.hall, pier: wedge.turn, side })
    }
  }

  found
}
