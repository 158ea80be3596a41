// Keeps suitcases apart. The belts never stop, so a desk knows when a suitcase would reach each
// junction, and holds it back until all of those moments are free. That can't end in a gridlock.
import ./grid { Belt, Place }

pub const ticks_per_second = 10
pub const ticks_per_belt = 12

// A junction is left this many ticks between one suitcase and the next.
pub const headway = 5

pub type Bookings { times: Map<Place, List<Int>> = Map() }

pub fn Bookings.new() -> Bookings { Bookings {} }

// Books a suitcase that leaves now through every junction of a route, or else through none.
pub fn Bookings.book(edit self, route: [Belt], now: Int) -> Bool {
  for k, belt in route {
    if @is_taken(belt.to, arrival(now, k)) { return false }
  }

  if route.first() is some(first) {
    if @is_taken(first.from, now) { return false }
    @add(first.from, now, now)
  }

  for k, belt in route { @add(belt.to, arrival(now, k), now) }
  true
}

fn arrival(departure: Int, belt_index: Int) -> Int { departure + (belt_index + 1) * ticks_per_belt }

fn Bookings.is_taken(self, at: Place, time: Int) -> Bool {
  @times.get(at) is some(times) and times.any(other => (other - time).abs() < headway)
}

fn Bookings.add(edit self, at: Place, time: Int, now: Int) {
  edit times = @times.get_or_insert(at, [])
  times.retain(other => other + headway > now)
  times.push(time)
}
