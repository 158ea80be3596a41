// What the viewer has picked out, which the panel describes and the picture lights up.
import shading { Vec2 }
import ../rules/choice { Choice }
import ../rules/grid { Place }
import ../rules/sorter { Suitcase }
import ../rules/trip { Trip }
import ./world

pub type Subject =
  | everything
  | suitcase(trip: Trip, tapped_at: Vec2)
  | junction(Place)
  | journey(Choice)
  | journey_list

pub var current = Subject.everything
pub var seconds_since_tap = 0.0

pub fn turn_to(take next: Subject) {
  (@current, @seconds_since_tap) = (next, 0.0)
  world.touch()
}

// This also gives the panel the keyboard's focus, so that Tab goes straight to what's in it.
pub fn enter(take next: Subject) {
  turn_to(next)
  focus_the_panel()
}

pub fn focus_the_panel() { Window.focus("details") }

pub fn clear() { turn_to(:everything) }

pub fn pass_time(seconds: F64) { @seconds_since_tap += seconds }

// Call this after each tick, with the suitcases that it delivered.
pub fn catch_up(delivered: Map<Int, Suitcase>) {
  if edit @current is :suitcase(trip, _) { trip.catch_up(world.current, delivered) }
}
