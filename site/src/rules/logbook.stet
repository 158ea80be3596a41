// The list of the viewer's journeys, and how each is getting on.
import ./airport { Airport, Answer, Ride }
import ./grid { Belt }

const finished_kept = 5

// Journeys are known by their numbers. `answers` has the latest for each that's listed, and
// `totals` has how many suitcases were sent by those that will send no more. `finished` is in the
// order that they finished.
pub type Logbook {
  pub readonly answers: Map<Int, Answer> = Map(),
  totals: Map<Int, Int> = Map(),
  finished: List<Int> = [],
}

pub fn Logbook.new() -> Logbook { Logbook {} }

pub fn Logbook.note(edit self, answer: Answer) {
  if answer.request.is_viewers { @answers[answer.journey] = answer }
}

pub fn Logbook.close(edit self, journey: Int, sent: Int) {
  if @answers.has(journey) { @totals[journey] = sent }
}

// A journey has finished once it's closed and has no suitcase on the belts.
pub fn Logbook.forget_old_journeys(edit self, rides: Map<Int, Ride>) {
  for journey, _ in @totals {
    if not @finished.has(journey) and riding(rides, journey) == 0 { @finished.push(journey) }
  }

  while @finished.size > finished_kept {
    journey = @finished.remove(0)
    _ = @answers.swap_remove(journey)
    _ = @totals.swap_remove(journey)
  }
}

fn riding(rides: Map<Int, Ride>, journey: Int) -> Int {
  rides.count((_, ride) => ride.journey == journey)
}

// ## Reading it

pub table State      | label: Str           | can_cancel: Bool {
  waiting_for_colors | "Waiting for colors" | true
  waiting_for_belts  | "Waiting for belts"  | true
  sending            | "Sending"            | true
  arriving           | "Arriving"           | false
  delivered          | "Delivered"          | false
  cancelled          | "Cancelled"          | false
}

// A waiting journey's `answer` is the one that it would get now, with the belts that block it.
pub data Entry { answer: Answer, state: State, sent: Int, arrived: Int }

// Oldest first.
pub fn entries(airport: Airport) -> List<Entry> {
  airport.logbook.answers.keys().sorted().filter_map(journey => entry(airport, journey))
}

// This is none if the journey isn't listed.
pub fn entry(airport: Airport, journey: Int) -> Entry? {
  var answer = copy try airport.logbook.answers.get(journey)
  out = riding(airport.rides, journey)
  (state, sent) = if airport.journeys.get(journey) is some(open) {
    (State.sending, open.sent)
  } else if airport.waiting.get(journey) is some(held) {
    answer = Answer {
      journey,
      request: held.request,
      verdict: :waiting,
      plan: airport.plan_for(held.request),
    }

    (
      if answer.plan is :unreachable { State.waiting_for_belts } else { :waiting_for_colors },
      held.sent,
    )
  } else {
    total = airport.logbook.totals[journey]
    (state_once_closed(out > 0, total < answer.request.suitcases), total)
  }

  Entry { answer, state, sent, arrived: sent - out }
}

table state_once_closed(has_suitcases_out: Bool, stopped_short: Bool) -> State {
  true  | _     => :arriving
  false | true  => :cancelled
  false | false => :delivered
}

// The answer that says why a journey waits, or which way it took. One that was cancelled while it
// waited has none.
pub fn Entry.standing_answer(self) -> Answer? {
  if @answer.verdict == :waiting and not @state.can_cancel { none } else { @answer }
}

// The belts that the journey takes or wants, and those that its suitcases were promised.
pub fn Entry.belts(self, airport: Airport) -> List<Belt> {
  var belts = copy airport.sorter.route_of(@answer.journey) else []
  belts.extend(@standing_answer()?.plan.obstacle()?.wanted else [])
  for number, ride in airport.rides {
    if ride.journey == @answer.journey { belts.extend(airport.sorter.suitcases[number].ticket) }
  }

  belts
}
