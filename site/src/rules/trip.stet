// One suitcase's story, which can still be read after it's been delivered.
import ./airport { Airport, Request }
import ./sorter { Suitcase }
import ./tables { Sticker }

// `peeled` is how many layers it had when the viewer tapped it. `ahead` has the stickers that the
// tables will give it from here on.
pub data Trip {
  number: Int,
  request: Request,
  layers: List<Sticker>,
  peeled: Int,
  ahead: List<Sticker>,
  is_delivered: Bool = false,
}

pub fn Trip.new(airport: Airport, number: Int) -> Trip {
  suitcase = airport.sorter.suitcases[number]
  Trip {
    number,
    request: airport.rides[number].request,
    layers: suitcase.layers,
    peeled: suitcase.layers.size,
    ahead: airport.sorter.tables.stickers_from(suitcase.top())[1..],
  }
}

// Call this after each tick, with the suitcases that it delivered.
pub fn Trip.catch_up(edit self, airport: Airport, delivered: Map<Int, Suitcase>) {
  if delivered.get(@number) is some(suitcase) {
    (@layers, @ahead, @is_delivered) = (suitcase.layers, [], true)
  } else if not @is_delivered {
    self = Trip { ..Trip(airport, @number), peeled: @peeled }
  }
}

// ## The peel
// Layers come off from the top, one after another. A thick stack is peeled faster.

pub const flight_seconds = 0.7

// When a layer lifts off, in seconds after the tap. One that was pasted on since then never does.
pub fn Trip.lifts_at(self, layer: Int) -> F64? {
  if layer >= @peeled { return none }
  0.4 + F64(@peeled - 1 - layer) * min(0.25, 3.0 / F64(@peeled))
}

pub fn Trip.peel_seconds(self) -> F64 { (@lifts_at(0) else 0.0) + flight_seconds }

test "a trip is followed to its gate, and gets just the stickers that were foretold" {
  var airport = Airport()
  _ = airport.request(Request { desk: 0, gate: 10, suitcases: 1, pause: 1 })
  for _ in 0..7 { airport.tick() }
  var trip = Trip(airport, 0)
  foretold = trip.layers + trip.ahead
  expect trip.layers.size == 4 and trip.lifts_at(3) == 0.4 and trip.lifts_at(0) == 1.15

  for _ in 0..60 {
    delivered = airport.tick()
    trip.catch_up(airport, delivered)
    expect trip.layers == foretold[..trip.layers.size]
      and trip.ahead == foretold[trip.layers.size..]
  }

  expect trip.is_delivered and trip.ahead.is_empty() and trip.lifts_at(4) is none
}
