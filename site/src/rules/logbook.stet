// The viewer's journeys, and how each is getting on. This is the only place that keeps their
// answers, and `standing` gives the one that holds now.
import ./airport { Airport, Answer, Request, Ride }
import ./grid { Belt }

const finished_kept = 5

// Journeys are known by their numbers. `answers` has the one that each listed journey got when it
// was asked for or last started. `turned_away` has the answer to the latest request that found the
// waiting list full, which isn't listed. `totals` has how many suitcases were sent by those that
// will send no more, and `finished` is in the order that they finished.
pub type Logbook {
  pub readonly answers: Map<Int, Answer> = Map(),
  turned_away: Answer? = none,
  totals: Map<Int, Int> = Map(),
  finished: List<Int> = [],
}

pub fn Logbook.new() -> Logbook { Logbook {} }

pub fn Logbook.note(edit self, answer: Answer) {
  if answer.request.is_viewers { @answers[answer.journey] = answer }
}

pub fn Logbook.note_turned_away(edit self, answer: Answer) {
  if answer.request.is_viewers { @turned_away = answer }
}

// Call this when a journey will send no more.
pub fn Logbook.note_total(edit self, journey: Int, sent: Int) {
  if @answers.has(journey) { @totals[journey] = sent }
}

// A journey has finished once it has ended and has no suitcase on the belts.
pub fn Logbook.forget_old_journeys(edit self, rides: Map<Int, Ride>) {
  for journey, _ in @totals {
    if not @finished.has(journey) and riding(rides, journey) == 0 { @finished.push(journey) }
  }

  while @finished.size > finished_kept {
    journey = @finished.remove(0)
    _ = @answers.swap_remove(journey)
    _ = @totals.swap_remove(journey)
  }
}

fn riding(rides: Map<Int, Ride>, journey: Int) -> Int {
  rides.count((_, ride) => ride.journey == journey)
}

// ## Reading it

pub table State      | label: Str           | can_cancel: Bool {
  waiting_for_colors | "Waiting for colors" | true
  waiting_for_belts  | "Waiting for belts"  | true
  sending            | "Sending"            | true
  arriving           | "Arriving"           | false
  delivered          | "Delivered"          | false
  cancelled          | "Cancelled"          | false
}

// `answer` says which way the journey took. While it waits, that's the one that it would get now,
// with the belts that block it. One that was cancelled before it ever started has none.
pub data Entry {
  journey: Int,
  request: Request,
  answer: Answer?,
  state: State,
  sent: Int,
  arrived: Int,
}

// What has become of a request of the viewer's. A journey is forgotten once it has left the list.
pub type Standing = turned_away(Answer) | listed(Entry) | forgotten

pub fn standing(airport: Airport, journey: Int) -> Standing {
  if airport.logbook.turned_away is some(answer) and answer.journey == journey {
    return :turned_away(answer)
  }

  :listed(entry(airport, journey) else return :forgotten)
}

pub fn Standing.answer(self) -> read Answer? {
  match self {
    :turned_away(answer) => answer
    :listed(entry) => entry.answer
    :forgotten => none
  }
}

// Oldest first.
pub fn entries(airport: Airport) -> List<Entry> {
  airport.logbook.answers.keys().sorted().filter_map(journey => entry(airport, journey))
}

// This is none if the journey isn't listed.
pub fn entry(airport: Airport, journey: Int) -> Entry? {
  noted = try airport.logbook.answers.get(journey)
  request = noted.request
  out = riding(airport.rides, journey)
  (answer, state, sent) = if airport.journeys.get(journey) is some(open) {
    (some(copy noted), State.sending, open.sent)
  } else if airport.waiting.get(journey) is some(held) {
    plan = airport.plan_for(request)
    waits_for = if plan is :unreachable { State.waiting_for_belts } else { :waiting_for_colors }
    (some(Answer { journey, request, plan }), waits_for, held.sent)
  } else {
    total = airport.logbook.totals[journey]
    taken = if noted.plan.route() is none { none } else { some(copy noted) }
    (taken, state_once_ended(out > 0, total < request.suitcases), total)
  }

  Entry { journey, request, answer, state, sent, arrived: sent - out }
}

table state_once_ended(has_suitcases_out: Bool, stopped_short: Bool) -> State {
  true  | _     => :arriving
  false | true  => :cancelled
  false | false => :delivered
}

// The belts that the journey takes or wants, and those that its suitcases were promised.
pub fn Entry.belts(self, airport: Airport) -> List<Belt> {
  var belts = copy airport.sorter.route_of(@journey) else []
  belts.extend(@answer?.plan.obstacle()?.wanted else [])
  for number, ride in airport.rides {
    if ride.journey == @journey { belts.extend(airport.sorter.suitcases[number].ticket) }
  }

  belts
}
