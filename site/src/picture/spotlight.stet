// What the viewer has picked out. The rest of the airport is dimmed, and these are drawn again.
import shading { Vec2, white }
import ../rules/airport { Airport }
import ../rules/grid { Place }
import ../rules/junction
import ../rules/tables { Sticker }
import ../rules/trip { Trip }
import ./marks { Mark }
import ./peel { Tag }
import ./threads { Thread }

// A desk or a gate is lit if it's one of the `places`. `suitcases` are by their numbers.
pub data Spotlight {
  threads: List<Thread> = [],
  places: Set<Place> = Set(),
  suitcases: List<Int> = [],
  suitcase_size: F32 = 1,
  tags: List<Tag> = [],
  marks: List<Mark> = [],
}

fn Spotlight.add(edit self, sticker: Sticker, next: Sticker?, strength: F32, half_width: F32) {
  @threads.push(Thread { ..Thread(sticker, next), strength, half_width })
  @places.extend([sticker.belt.from, sticker.belt.to])
}

// The way that it came is bold, and has its stickers laid along it. The way ahead is dashed.
pub fn on_trip(airport: Airport, trip: Trip, tapped_at: Vec2) -> Spotlight {
  var spotlight = Spotlight { tags: peel.tags(trip, tapped_at), suitcase_size: 1.7 }
  stickers = trip.layers + trip.ahead
  for k, sticker in stickers {
    spotlight.add(sticker, stickers.get(k + 1), 1, 0.024)
    spotlight.threads[k].is_dashed = k >= trip.layers.size
  }

  if airport.rides.has(trip.number) { spotlight.suitcases.push(trip.number) }
  spotlight
}

// These stickers and all that follow from them, with the suitcases that are on the way.
fn onward(airport: Airport, firsts: [Sticker]) -> Spotlight {
  var spotlight = Spotlight {}
  stickers = Set.of(firsts.flat_map(first => airport.sorter.tables.stickers_from(first)))
  for sticker in stickers {
    spotlight.add(sticker, airport.sorter.tables.meanings[sticker].next, 0.9, 0.017)
  }

  for number, suitcase in airport.sorter.suitcases {
    if stickers.has(suitcase.top()) { spotlight.suitcases.push(number) }
  }

  spotlight
}

pub fn on_junction(airport: Airport, at: Place) -> Spotlight {
  firsts = junction.lines_at(airport.sorter, at).map(line => line.sticker)
  Spotlight { ..onward(airport, firsts), marks: [marks.around_place(at, white)] }
}
