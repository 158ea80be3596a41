// Peeling a suitcase.
import ../picture/shapes { position }
import ../rules/grid { Place }
import ../rules/trip { Trip }
import ./subject
import ./taps
import ./viewport
import ./world

pub fn start(suitcase: Int) {
  if not world.current.rides.has(suitcase) { return }
  trip = Trip(world.current, suitcase)
  viewport.show(belts: world.current.sorter.suitcases[suitcase].ticket)
  subject.turn_to(:suitcase(trip, taps.where_is(suitcase)))
}

pub fn start_on_the_nearest(at: Place) { start(taps.suitcase_nearest(position(at)) else return) }

pub fn start_on_the_thickest() {
  suitcases = world.current.sorter.suitcases
  start(suitcases.keys().max_by(number => suitcases[number].layers.size) else return)
}

// The belts all but stop during a peel, so that the suitcase doesn't get away.
pub fn slowness() -> F64 {
  if subject.current is :suitcase(trip, _) and subject.seconds_since_tap < trip.peel_seconds() {
    0.05
  } else {
    1.0
  }
}
