// Keeps suitcases apart. The belts never stop, so a desk knows when a suitcase would reach each
// junction, and books all of those moments before it lets one go. That can't end in a gridlock.
import ./grid { Belt, Place }

// A junction handles at most one suitcase in a tick.
pub const tick_seconds = 0.6
pub const ticks_per_belt = 2

// One that `is_urgent` can take the place of an ordinary one whose suitcase hasn't left yet.
pub data Booking { journey: Int, departure: Int, is_urgent: Bool = false }

// `taken` says who has each junction at each tick.
pub type Bookings { taken: Map<Int, Map<Place, Booking>> = Map(), pub readonly now: Int = 0 }
  // Once a suitcase has left its desk, nothing takes a junction that's ahead of it.
  claim every method {
    every route: List<Belt> {
      every booking: Booking {
        if booking.departure <= old @now and (old self).has_clear_run(route, booking) {
          @has_clear_run(route, booking)
        }
      }
    }
  }

// The place that a suitcase has reached after this many belts of its route.
pub spec fn junction_after(belts: Int, route: [Belt]) -> Place {
  require 0 <= belts <= route.size and route.size > 0

  if belts == 0 { route[0].from } else { route[belts - 1].to }
}

// Whether the booking has each junction of the route that's still to come, from its desk to its
// gate.
pub spec fn Bookings.has_clear_run(self, route: [Belt], booking: Booking) -> Bool {
  opaque
  route.size > 0 and every belts in 0..=route.size {
    tick = booking.departure + belts * ticks_per_belt
    tick < @now
      or (tick <= Int.max_value() and @holder(tick, junction_after(belts, route)) == booking)
  }
}

// Two bookings can't both have a junction at the same tick.
pub proof fn never_meet(bookings: Bookings, a: Booking, one: [Belt], b: Booking, other: [Belt]) {
  require a != b and bookings.has_clear_run(one, a) and bookings.has_clear_run(other, b)
  claim every j in 0..=one.size {
    every k in 0..=other.size {
      if a.departure + j * ticks_per_belt == b.departure + k * ticks_per_belt >= bookings.now {
        junction_after(j, one) != junction_after(k, other)
      }
    }
  }
}

pub fn Bookings.new() -> Bookings { Bookings {} }

pub fn Bookings.move_on_to(edit self, now: Int) {
  proved require now >= @now
  claim @now == now

  @now = now
  @taken.retain((tick, _) => tick >= now)
}

// Books the first departure that has a clear run, from the wanted one on. It looks as far ahead as
// it has to, or short journeys would take every gap and a long one might never start.
pub fn Bookings.book(edit self, route: [Belt], wanted: Booking) -> Booking {
  claim result == Booking { ..wanted, departure: result.departure }
    and result.departure >= wanted.departure
  claim @has_clear_run(route, result) and @now == old @now

  var booking = wanted
  while not @is_open_to(route, booking) { booking.departure += 1 }
  run = passes(route, booking.departure)
  for k, (tick, junction) in run {
    invariant every done in run[..k] { @holder(done.0, done.1) == booking }

    @taken.get_or_insert(tick, Map())[junction] = booking
  }

  booking
}

// This is false if the booking has been displaced, or was made for another route.
pub fn Bookings.holds(self, route: [Belt], booking: Booking) -> Bool {
  claim if booking.departure >= @now { result == @has_clear_run(route, booking) }

  passes(route, booking.departure).all(((tick, junction)) => @holder(tick, junction) == booking)
}

fn Bookings.is_open_to(self, route: [Belt], booking: Booking) -> Bool {
  passes(route, booking.departure).all(((tick, junction)) => {
    other = @holder(tick, junction) else return true
    booking.is_urgent and not other.is_urgent and other.departure > @now
  })
}

fn Bookings.holder(self, tick: Int, junction: Place) -> Booking? { @taken.get(tick)?.get(junction) }

// The junctions of a route, each with the tick at which a suitcase would be there.
fn passes(route: [Belt], departure: Int) -> List<(Int, Place)> {
  require route.size > 0
  claim result.size == route.size + 1
  claim every k in 0..=route.size {
    result[k].0 == departure + k * ticks_per_belt and result[k].1 == junction_after(k, route)
  }

  List.filled_by(route.size + 1, k => {
    (departure + k * ticks_per_belt, if k == 0 { route[0].from } else { route[k - 1].to })
  })
}
