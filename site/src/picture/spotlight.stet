// What the viewer has picked out. The rest of the airport is dimmed, and these are drawn again.
import shading { Vec2 }
import ../rules/airport { Airport }
import ../rules/grid { Place }
import ../rules/tables { Sticker }
import ../rules/trip { Trip }
import ./marks { Mark }
import ./peel { Tag }
import ./threads { Thread }

// A desk or a gate is lit if it's one of the `places`. `suitcases` are by their numbers.
pub data Spotlight {
  threads: List<Thread> = [],
  places: Set<Place> = Set(),
  suitcases: List<Int> = [],
  tags: List<Tag> = [],
  marks: List<Mark> = [],
}

fn Spotlight.add(edit self, sticker: Sticker, next: Sticker?, strength: F32, half_width: F32) {
  @threads.push(Thread { ..Thread(sticker, next), strength, half_width })
  @places.extend([sticker.belt.from, sticker.belt.to])
}

// The way that it came is bold, and has its stickers laid along it. The way ahead is dashed.
pub fn on_trip(airport: Airport, trip: Trip, tapped_at: Vec2) -> Spotlight {
  var spotlight = Spotlight { tags: peel.tags(trip, tapped_at) }
  stickers = trip.layers + trip.ahead
  for k, sticker in stickers {
    spotlight.add(sticker, stickers.get(k + 1), 1, 0.024)
    spotlight.threads[k].is_dashed = k >= trip.layers.size
  }

  if airport.rides.has(trip.number) { spotlight.suitcases.push(trip.number) }
  spotlight
}
