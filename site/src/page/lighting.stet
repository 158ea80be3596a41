// Lights up the subject, and dims the rest of the airport.
import ../picture/spotlight { Spotlight }
import ./subject
import ./world

// How dark the rest of the airport is, from 0 to 1.
pub var dimming = 0.0

// Someone who `is_building` needs to see the belts that are there, so it's not as dark for them.
pub fn step(seconds: F64, is_building: Bool = false) {
  wanted = if subject.current is :everything { 0.0 } else if is_building { 0.5 } else { 0.86 }
  @dimming += (wanted - @dimming).clamp(seconds * -4.0, seconds * 4.0)
}

pub fn lit() -> Spotlight {
  match subject.current {
    :everything => Spotlight {}
    :suitcase(trip, tapped_at) => spotlight.on_trip(world.current, trip, tapped_at)
    :junction(at) => spotlight.on_junction(world.current, at)
    :journey(choice) => spotlight.on_choice(world.current, choice)
    :journey_list => spotlight.on_viewers_journeys(world.current)
  }
}
