// What the viewer has tapped, which the panel describes and the picture lights up.
import shading { Vec2 }
import ../picture/shapes { position }
import ../picture/spotlight { Spotlight }
import ../picture/suitcases { Case }
import ../rules/choice { Choice }
import ../rules/grid { Place }
import ../rules/junction
import ../rules/logbook
import ../rules/sorter { Suitcase }
import ../rules/terminal
import ../rules/trip { Trip }
import ./viewport
import ./world

pub type Focus =
  | everything
  | suitcase(trip: Trip, tapped_at: Vec2)
  | junction(Place)
  | journey(Choice)
  | journey_list

pub var subject = Focus.everything
pub var seconds_since_tap = 0.0

// How dark the rest of the airport is, from 0 to 1.
pub var dimming = 0.0

fn turn_to(take next: Focus) {
  (@subject, @seconds_since_tap) = (next, 0.0)
  world.touch()
}

pub fn clear() { turn_to(:everything) }

// ## Tapping

fn where_is(number: Int) -> Vec2 { Case(world.current, number).pose(F32(world.fraction)).at }

fn is_on_a_sign(at: Vec2) -> Bool {
  place = shapes.nearest_place(at)
  (terminal.desk_at(place) is not none or terminal.gate_at(place) is not none)
    and (position(place) - at).length() < 0.4
}

fn suitcase_nearest(at: Vec2) -> Int? {
  world.current.rides.keys().min_by(number => (where_is(number) - at).length())
}

// A suitcase is small and moving, so a tap that's only near one will do.
pub fn suitcase_near(at: Vec2) -> Int? {
  if is_on_a_sign(at) { return none }
  nearest = try suitcase_nearest(at)
  reach = max(0.3, 14 / viewport.eye.zoom)
  if (where_is(nearest) - at).length() < reach { nearest } else { none }
}

pub fn peel(number: Int) {
  if not world.current.rides.has(number) { return }
  trip = Trip(world.current, number)
  viewport.show(
    (trip.layers + trip.ahead)
      .flat_map(sticker => [sticker.belt.from, sticker.belt.to])
      .map(position)
  )
  turn_to(:suitcase(trip, where_is(number)))
}

pub fn peel_the_nearest(at: Place) { peel(suitcase_nearest(position(at)) else return) }

pub fn peel_the_thickest() {
  suitcases = world.current.sorter.suitcases
  peel(suitcases.keys().max_by(number => suitcases[number].layers.size) else return)
}

pub fn choose(at: Place) {
  if terminal.desk_at(at) is some(desk) { return choose_desk(desk) }
  if terminal.gate_at(at) is some(gate) { return choose_gate(gate) }
  if not junction.is_at(world.current.sorter, at) { return clear() }
  turn_to(:junction(at))
  Window.focus("details")
}

// ## Journeys

fn choice_so_far() -> Choice {
  if @subject is :journey(choice) { choice } else { Choice {} }
}

pub fn start_journey() { turn_to(:journey(Choice {})) }

pub fn choose_desk(desk: Int) { ask(choice_so_far().with_desk(desk)) }

pub fn pass_over_desk(desk: Int) { turn_to(:journey(choice_so_far().passing(desk))) }

// Asks for the journey that's in the panel. Returns false if there's none to ask for.
pub fn confirm() -> Bool {
  choice = choice_so_far()
  if choice.is_ready() { ask(choice) }
  choice.is_ready()
}

pub fn choose_gate(gate: Int) { ask(choice_so_far().with_gate(gate)) }

pub fn type_city(typed: Str) { turn_to(:journey(choice_so_far().with_typed(typed))) }

// A gate that's typed may be out of sight, unlike one that's tapped. The field gives up the focus,
// so that the shortcuts work again and a phone puts its keyboard away.
pub fn find_gate(gate: Int) {
  choose_gate(gate)
  Window.focus("details")
  choice = choice_so_far()
  if choice.desk is not none { return }
  stickers =
    choice.similar(world.current).flat_map(number => world.current.sorter.stickers_of(number))
  viewport.show_if_hidden(
    (choice.ends() + stickers.map(sticker => sticker.belt.from)).map(position)
  )
}

// Repeats the request that's in the panel, if the waiting list had no room for it.
pub fn ask_again() {
  choice = choice_so_far()
  asked = choice.asked else return
  if logbook.standing(world.current, asked.journey) is :turned_away(_) { ask(choice) }
}

fn ask(choice: Choice) {
  request = choice.request() else return turn_to(:journey(choice))
  answer = world.request(request)
  belts = (answer.plan.route() else []) + (answer.plan.obstacle()?.wanted else [])
  viewport.show_if_hidden((choice.ends() + belts.map(belt => belt.to)).map(position))
  turn_to(:journey(Choice.asked_for(answer.journey, request)))
}

// The panel takes the keyboard's focus, so that Tab goes straight to what's in it.
pub fn list_journeys() {
  turn_to(:journey_list)
  Window.focus("details")
}

pub fn show_journey(number: Int) {
  entry = logbook.entry(world.current, number) else return
  choice = Choice.asked_for(number, entry.request)
  viewport.show((choice.ends() + entry.belts(world.current).map(belt => belt.to)).map(position))
  turn_to(:journey(choice))
  Window.focus("details")
}

// ## Time

// The belts all but stop during a peel, so that the suitcase doesn't get away.
pub fn slowness() -> F64 {
  if @subject is :suitcase(trip, _) and @seconds_since_tap < trip.peel_seconds() {
    0.05
  } else {
    1.0
  }
}

// Someone who `is_building` needs to see the belts that are there, so it's not as dark for them.
pub fn step(seconds: F64, is_building: Bool = false) {
  @seconds_since_tap += seconds
  wanted = if @subject is :everything { 0.0 } else if is_building { 0.5 } else { 0.86 }
  @dimming += (wanted - @dimming).clamp(seconds * -4.0, seconds * 4.0)
}

pub fn catch_up(delivered: Map<Int, Suitcase>) {
  if edit @subject is :suitcase(trip, _) { trip.catch_up(world.current, delivered) }
}

pub fn lit() -> Spotlight {
  match @subject {
    :everything => Spotlight {}
    :suitcase(trip, tapped_at) => spotlight.on_trip(world.current, trip, tapped_at)
    :junction(at) => spotlight.on_junction(world.current, at)
    :journey(choice) => spotlight.on_choice(world.current, choice)
    :journey_list => spotlight.on_viewers_journeys(world.current)
  }
}
