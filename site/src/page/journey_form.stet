// Putting a journey together and asking for it, by taps or by the panel's two fields.
import ../rules/choice { Choice }
import ../rules/logbook
import ./subject
import ./viewport
import ./world

fn choice_so_far() -> Choice {
  if subject.current is :journey(choice) { choice } else { Choice {} }
}

fn fill_in(take choice: Choice) { subject.turn_to(:journey(choice)) }

pub fn start() { fill_in(Choice {}) }

pub fn choose_desk(desk: Int) { ask(choice_so_far().with_desk(desk)) }

pub fn pass_over_desk(desk: Int) { fill_in(choice_so_far().passing(desk)) }

pub fn choose_gate(gate: Int) { ask(choice_so_far().with_gate(gate)) }

pub fn type_city(typed: Str) { fill_in(choice_so_far().with_typed(typed)) }

// A gate that's typed may be out of sight, unlike one that's tapped. The field gives up the focus,
// so that the shortcuts work again and a phone puts its keyboard away.
pub fn find_gate(gate: Int) {
  choose_gate(gate)
  subject.focus_the_panel()
  choice = choice_so_far()
  if choice.desk is not none { return }
  routes = choice.similar(world.current).flat_map(number => world.current.route_of(number))
  viewport.show_if_hidden(places: choice.ends(), belts: routes)
}

// Asks for the journey that's in the panel. Returns false if there's none to ask for.
pub fn confirm() -> Bool {
  choice = choice_so_far()
  if not choice.is_ready() { return false }
  ask(choice)
  true
}

// Repeats the request that's in the panel, if the waiting list had no room for it.
pub fn ask_again() {
  choice = choice_so_far()
  asked = choice.asked else return
  if logbook.standing(world.current, asked.journey) is :turned_away(_) { ask(choice) }
}

// A choice that lacks a desk or a gate is only filled in.
fn ask(choice: Choice) {
  request = choice.request() else return fill_in(choice)
  answer = world.request(request)
  belts = (answer.plan.route() else []) + (answer.plan.obstacle()?.wanted else [])
  viewport.show_if_hidden(places: choice.ends(), belts: belts)
  fill_in(Choice.asked_for(answer.journey, request))
}

// Brings up a journey from the list.
pub fn recall(journey: Int) {
  entry = logbook.entry(world.current, journey) else return
  choice = Choice.asked_for(journey, entry.request)
  viewport.show(places: choice.ends(), belts: entry.belts(world.current))
  subject.enter(:journey(choice))
}
