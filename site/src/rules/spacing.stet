// Keeps suitcases apart. The belts never stop, so a desk knows when a suitcase would reach each
// junction, and books all of those moments before it lets one go. That can't end in a gridlock.
import ./grid { Belt, Place }

// A junction handles at most one suitcase in a tick.
pub const tick_seconds = 0.6
pub const ticks_per_belt = 2

// `taken` has the junctions that are booked for each tick.
pub type Bookings { taken: Map<Int, Set<Place>> = Map() }

pub fn Bookings.new() -> Bookings { Bookings {} }

// Books the first departure that has a clear run, from `earliest` on. It looks as far ahead as it
// has to, or short journeys would take every gap and a long one might never start.
pub fn Bookings.book(edit self, route: [Belt], earliest: Int) -> Int {
  require route.size > 0

  junctions = [route[0].from] + route.map(belt => belt.to)
  var departure = earliest
  while not @is_clear(junctions, departure) { departure += 1 }
  for k, junction in junctions {
    @taken.get_or_insert(departure + k * ticks_per_belt, Set()).add(junction)
  }

  departure
}

fn Bookings.is_clear(self, junctions: [Place], departure: Int) -> Bool {
  every k in 0..junctions.size {
    @taken.get(departure + k * ticks_per_belt)?.has(junctions[k]) != true
  }
}

pub fn Bookings.forget_before(edit self, now: Int) { @taken.retain((tick, _) => tick >= now) }
