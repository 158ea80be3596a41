// A journey that the viewer is putting together, from a desk and a gate that come in either order.
import ./airport { Airport, Request }
import ./grid { Place }
import ./names
import ./terminal

const suitcases = 16
const pause = 3

// A request that has been made. The logbook has its answer, under the journey's number.
pub data Asked { journey: Int, request: Request }

// `typed` is what has been typed for a city that's still to be picked. So a city is never picked
// while there are other words in its place, and an answer only stays with its own desk and city.
pub data Choice { desk: Int? = none, gate: Int? = none, typed: Text = "", asked: Asked? = none }
  where (gate is none or typed.is_empty())
    and (asked is none or (asked?.request.desk == desk and asked?.request.gate == gate))

pub fn Choice.asked_for(journey: Int, request: Request) -> Choice {
  Choice { desk: request.desk, gate: request.gate, asked: Asked { journey, request } }
}

// A new desk starts afresh once there's been an answer.
pub fn Choice.with_desk(self, desk: Int) -> Choice {
  if @asked is none { Choice { ..self, desk } } else { Choice { desk } }
}

// A desk that's only being passed over keeps the city.
pub fn Choice.passing(self, desk: Int) -> Choice { Choice { ..self, desk, asked: none } }

// The desk is kept, so that the viewer can send to one gate after another until its belts are full.
pub fn Choice.with_gate(self, gate: Int) -> Choice { Choice { desk: @desk, gate } }

pub fn Choice.with_typed(self, typed: Str) -> Choice { Choice { desk: @desk, typed } }

// What the city's field says.
pub fn Choice.city(self) -> Text { @gate.map(names.of_gate) else @typed }

pub fn Choice.request(self) -> Request? {
  Request { desk: try @desk, gate: try @gate, suitcases, pause, is_viewers: true }
}

// Whether it has both ends, but hasn't been asked for.
pub fn Choice.is_ready(self) -> Bool { @request() is not none and @asked is none }

pub fn Choice.ends(self) -> List<Place> {
  var ends = List<Place>()
  if @desk is some(desk) { ends.push(terminal.desks[desk].at) }
  if @gate is some(gate) { ends.push(terminal.gates[gate].at) }
  ends
}

// The numbers of the open journeys that have its desk or its gate.
pub fn Choice.similar(self, airport: Airport) -> List<Int> {
  airport.journeys.keys().filter(number => {
    request = airport.journeys[number].request
    request.desk == @desk or request.gate == @gate
  })
}

test "a request takes a desk and a gate, in either order" {
  expect Choice {}.with_desk(3).request() is none and Choice {}.with_gate(9).request() is none
  expect Choice {}.with_desk(3).with_gate(9) == Choice {}.with_gate(9).with_desk(3)
  request = Choice {}.with_desk(3).with_gate(9).request() else panic("no request")
  expect request.desk == 3 and request.gate == 9 and request.is_viewers
  expect Choice { desk: 3, gate: 9 }.ends() == [terminal.desks[3].at, terminal.gates[9].at]

  answered = Choice.asked_for(0, request)
  expect answered.with_gate(10) == Choice { desk: 3, gate: 10 }
  expect answered.with_desk(4) == Choice { desk: 4 }
}
