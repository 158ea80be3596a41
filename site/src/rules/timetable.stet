// Asks for journeys of its own, so that the airport is alive before the viewer has done anything.
import random
import ./airport { Airport, Request }
import ./terminal

// It tries to keep `journeys` open, and makes at most `requests` in a tick. A gate that has a
// `crowd` of open journeys only gets another in its turn.
pub table Traffic | label: Str   | journeys: Int | requests: Int | crowd: Int {
  empty           | "No traffic" | 0             | 0             | 0
  quiet           | "Quiet"      | 60            | 1             | 6
  busy            | "Busy"       | 190           | 2             | 6
  rush            | "Rush"       | 300           | 5             | 3
}

// `deck` has the gates that haven't yet had their turn in this round.
pub type Timetable { pub traffic: Traffic = :busy, deck: List<Int> = [], rng: random.Rng }

pub fn Timetable.new(seed: Int) -> Timetable { Timetable { rng: random.new(seed) } }

// An airport that's been open for a while. Its first journeys are cut short by different amounts,
// or they would all end together.
pub fn Timetable.open_airport(edit self) -> Airport {
  var airport = Airport()
  for _ in 0..@traffic.journeys {
    request = @pick_request(airport)
    _ = airport.request(Request { ..request, suitcases: @rng.between(3, request.suitcases) })
  }

  for _ in 0..36 { airport.tick() }
  airport
}

// Call this at each tick.
pub fn Timetable.step(edit self, edit airport: Airport) {
  own = airport.journeys.keys().filter(number => not airport.journeys[number].request.is_viewers)
  for _ in 0..min(@traffic.journeys - own.size, @traffic.requests) {
    request = @pick_request(airport)
    reply = airport.request(request)
    if reply.answer.plan is :no_color(_) or reply.verdict == :gave_way {
      @ask_again_soon(request.gate)
    }
  }

  // When the traffic is turned down, the oldest journeys end early.
  if own.size > @traffic.journeys {
    for number in own.sorted()[..(own.size - @traffic.journeys).ceil_div(4)] {
      airport.cancel(number)
    }
  }
}

// A gate that's refused, or has to give way, doesn't lose its turn, or a hard one could go unserved
// for many rounds.
fn Timetable.ask_again_soon(edit self, gate: Int) {
  turns_to_wait = 20
  if @deck.size > turns_to_wait and not @deck.has(gate) {
    @deck.insert(@deck.size - turns_to_wait, gate)
  }
}

fn Timetable.pick_request(edit self, airport: Airport) -> Request {
  gate = @pick_gate(airport)
  Request {
    desk: @pick_desk(terminal.gates[gate]),
    gate,
    suitcases: @rng.between(7, 16),
    pause: @rng.between(8, 16),
  }
}

// Some journeys go to an aircraft that's already loading, and those are the ones that can share.
// They're seldom refused, and they last longer for queueing at one gate, so without a limit a few
// gates would come to have them all. That's quickest at Rush, where most others are refused.
fn Timetable.pick_gate(edit self, airport: Airport) -> Int {
  if not airport.journeys.is_empty() and @rng.chance(0.22) {
    loading = airport.journeys.value_at(@rng.below(airport.journeys.size)).request.gate
    bound_there = airport.journeys.count((_, journey) => journey.request.gate == loading)
    if bound_there < @traffic.crowd { return loading }
  }

  if @deck.is_empty() {
    @deck = List.filled_by(terminal.gates.size, gate => gate)
    @rng.shuffle(edit @deck)
  }

  @deck.pop() else panic("the deck was just filled")
}

// Most travelers find a desk on the right side of the right hall, and a few are in the wrong hall.
fn Timetable.pick_desk(edit self, gate: terminal.Gate) -> Int {
  if @rng.chance(0.24) { return @rng.below(terminal.desks.size) }
  per_hall = terminal.desks.size / 2
  choices = List.filled_by(3, _ => gate.hall * per_hall + @rng.below(per_hall))
  choices.min_by(desk => terminal.desks[desk].at.steps_to(gate.at)) else panic("there are three")
}
