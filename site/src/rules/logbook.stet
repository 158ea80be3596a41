// The list of the viewer's journeys, and how each is getting on.
import ./airport { Airport, Answer, Ride }

const finished_kept = 5

// Journeys are known by their numbers. `answers` has the latest for each that's listed, and
// `totals` has how many suitcases were sent by those that will send no more. `finished` is in the
// order that they finished.
pub type Logbook {
  pub readonly answers: Map<Int, Answer> = Map(),
  totals: Map<Int, Int> = Map(),
  finished: List<Int> = [],
}

pub fn Logbook.new() -> Logbook { Logbook {} }

pub fn Logbook.note(edit self, answer: Answer) {
  if answer.request.is_viewers { @answers[answer.journey] = answer }
}

pub fn Logbook.close(edit self, journey: Int, sent: Int) {
  if @answers.has(journey) { @totals[journey] = sent }
}

// A journey has finished once it's closed and has no suitcase on the belts.
pub fn Logbook.forget_old_journeys(edit self, rides: Map<Int, Ride>) {
  for journey, _ in @totals {
    if not @finished.has(journey) and riding(rides, journey) == 0 { @finished.push(journey) }
  }

  while @finished.size > finished_kept {
    journey = @finished.remove(0)
    _ = @answers.swap_remove(journey)
    _ = @totals.swap_remove(journey)
  }
}

fn riding(rides: Map<Int, Ride>, journey: Int) -> Int {
  rides.count((_, ride) => ride.journey == journey)
}

// ## Reading it

pub table State | label: Str  | can_cancel: Bool {
  sending       | "Sending"   | true
  arriving      | "Arriving"  | false
  delivered     | "Delivered" | false
  cancelled     | "Cancelled" | false
}

pub data Entry { answer: Answer, state: State, sent: Int, arrived: Int }

// Oldest first.
pub fn entries(airport: Airport) -> List<Entry> {
  airport.logbook.answers.keys().sorted().filter_map(journey => entry(airport, journey))
}

// This is none if the journey isn't listed.
pub fn entry(airport: Airport, journey: Int) -> Entry? {
  answer = try airport.logbook.answers.get(journey)
  (state, sent) = if airport.journeys.get(journey) is some(open) {
    (State.sending, open.sent)
  } else {
    total = airport.logbook.totals[journey]
    (state_once_closed(riding(airport.rides, journey) > 0, total < answer.request.suitcases), total)
  }

  Entry { answer, state, sent, arrived: sent - riding(airport.rides, journey) }
}

table state_once_closed(has_suitcases_out: Bool, stopped_short: Bool) -> State {
  true  | _     => :arriving
  false | true  => :cancelled
  false | false => :delivered
}
