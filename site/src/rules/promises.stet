// The terms in which the airport's claims are written. None of this is compiled.
part of airport

// ## Journeys

spec fn serves(route: [Belt], request: Request) -> Bool {
  terminal.desks.get(request.desk) is some(desk)
    and terminal.gates.get(request.gate) is some(gate)
    and runs_between(route, desk.at, gate.at)
}

// Whether any route at all could take this request now.
spec fn Airport.has_way_for(self, request: Request) -> Bool {
  terminal.desks.get(request.desk) is some(desk)
    and terminal.gates.get(request.gate) is some(gate)
    and any route: List<Belt> {
      is_way(route, @sorter.tables, @closing, desk.at, gate.at)
        and has_colors(route, @sorter.tables)
    }
}

// Whether its stickers show that it came all the way from the desk to the gate.
spec fn has_arrived(suitcase: Suitcase, request: Request) -> Bool {
  suitcase.layers[0].belt.from == terminal.desks.get(request.desk)?.at
    and suitcase.top().belt.to == terminal.gates.get(request.gate)?.at
}

// Whether another journey, or another journey's suitcase, has still to take this way to its gate.
// Just one sticker means each such way, so then it uses that sticker.
spec fn Airport.is_used_by_others(self, way: [Belt], journey: Int) -> Bool {
  (any other, _ in @journeys {
    other != journey and @sorter.route_of(other) is some(route) and route.ends_with(way)
  })
    or any number, ride in @rides {
      ride.journey != journey
        and @sorter.suitcases.get(number) is some(suitcase)
        and suitcase.ticket[suitcase.layers.size - 1..].ends_with(way)
    }
}

// A journey that has suitcases to send, whether it's open or waiting.
spec fn Airport.pending(self, number: Int) -> Journey? {
  if @journeys.has(number) { @journeys.get(number) } else { @waiting.get(number) }
}

spec fn is_unfinished(number: Int, journey: Journey) -> Bool {
  0 <= journey.sent < journey.request.suitcases
    and journey.booking.journey == number
    and journey.booking.is_urgent == journey.request.is_viewers
}

// What the airport's own claims need of a journey that's about to be opened.
spec fn Airport.may_open(self, number: Int, journey: Journey) -> Bool {
  number < @requests
    and not @journeys.has(number)
    and is_unfinished(number, journey)
    and every _, ride in @rides {
      ride.journey != number or journey.booking.departure > ride.left_at
    }
}

// No journey comes back once it has ended, or has its request changed.
spec fn keeps_requests(before: Airport, after: Airport) -> Bool {
  every number: Int {
    if after.pending(number) is some(journey) { before.pending(number)?.request == journey.request }
  }
}

spec fn keeps_others(before: Airport, after: Airport, number: Int) -> Bool {
  identical(after.closing, before.closing)
    and after.requests == before.requests
    and keeps_other_journeys(before.sorter, after.sorter, number)
    and every other: Int {
      other == number
        or (after.journeys.get(other) == before.journeys.get(other)
          and after.waiting.get(other) == before.waiting.get(other))
    }
}

spec fn only_counts(before: Airport, after: Airport) -> Bool {
  identical(after.sorter, before.sorter)
    and identical(after.journeys, before.journeys)
    and identical(after.waiting, before.waiting)
    and identical(after.closing, before.closing)
    and identical(after.turning, before.turning)
    and after.requests == before.requests
    and after.now == before.now
}

// A suitcase keeps its ride, and a new one has a number that's never been used.
spec fn keeps_rides(before: Airport, after: Airport) -> Bool {
  after.sorter.checked_in >= before.sorter.checked_in and every number, ride in after.rides {
    if number < before.sorter.checked_in {
      before.rides.get(number) == ride
    } else {
      before.journeys.get(ride.journey)?.request == ride.request and ride.left_at == after.now
    }
  }
}

spec fn lengthens_no_route(before: Airport, after: Airport) -> Bool {
  every number: Int {
    if after.sorter.route_of(number) is some(route) and not before.waiting.has(number) {
      before.sorter.route_of(number) is some(was) and (route == was or route.size < was.size)
    }
  }
}

// ## Waiting

// How many suitcases a journey has still to send. That's only 0 if it's neither open nor waiting.
spec fn Airport.owed(self, number: Int) -> Int {
  journey = @pending(number) else return 0
  journey.request.suitcases - journey.sent
}

spec fn keeps_promises(before: Airport, after: Airport) -> Bool {
  every number: Int {
    if before.pending(number) is some(journey) and journey.request.is_viewers {
      after.owed(number) == before.owed(number)
    }
  }
}

spec fn as_waiting(journey: Journey) -> Journey? {
  if journey.request.is_viewers { journey } else { none }
}

// No journey sends two in one tick, as `left_one_by_one` says.
spec fn Airport.has_just_sent(self, number: Int) -> Bool {
  any _, ride in @rides { ride.journey == number and ride.left_at == @now }
}

spec fn pays_by_sending(before: Airport, after: Airport) -> Bool {
  every number: Int {
    after.owed(number) == before.owed(number) - (if after.has_just_sent(number) { 1 } else { 0 })
  }
}

spec fn Airport.starts_what_it_can(self) -> Bool {
  every _, journey in @waiting { not @has_way_for(journey.request) }
}

// The belts of the ways that the waiting journeys want now, which are drawn as pale lines.
spec fn Airport.is_wanted(self, belt: Belt) -> Bool {
  any _, journey in @waiting {
    @plan_for(journey.request).obstacle() is some(obstacle) and obstacle.wanted.has(belt)
  }
}

spec fn Airport.would_hold_up(self, route: [Belt]) -> Bool {
  any belt: Belt {
    @is_wanted(belt) and takes_last_color(route, belt, @sorter.tables)
  }
}

spec fn fills_no_wanted_belt(before: Airport, after: Airport) -> Bool {
  every belt: Belt {
    if before.is_wanted(belt) and after.sorter.tables.is_full(belt) {
      before.sorter.tables.is_full(belt)
    }
  }
}

// Taking colors never opens a way for a journey that had none.
spec fn opens_no_way(before: Airport, after: Airport) -> Bool {
  every request: Request {
    if after.has_way_for(request) { before.has_way_for(request) }
  }
}

// Whether this answer gives the journey's request, and the route that it has now, if any.
spec fn Airport.is_told(self, number: Int, answer: Answer) -> Bool {
  answer.journey == number
    and @pending(number)?.request == answer.request
    and @sorter.route_of(number) == answer.plan.route()
}

// Some of the waiting journeys may have started, and nothing else has happened to any journey.
spec fn only_starts(before: Airport, after: Airport) -> Bool {
  after.requests == before.requests and every number: Int {
    if before.waiting.has(number) and after.journeys.has(number) {
      after.journeys[number].request == before.waiting[number].request
        and after.journeys[number].sent == before.waiting[number].sent
    } else {
      after.waiting.get(number) == before.waiting.get(number)
        and after.journeys.get(number) == before.journeys.get(number)
        and after.sorter.route_of(number) == before.sorter.route_of(number)
    }
  }
}

// ## Belts

// A belt joins neighbors, and neither runs into a desk nor out of a gate.
spec fn is_allowed(belt: Belt) -> Bool {
  belt.is_one_step()
    and (every desk in terminal.desks { desk.at != belt.to })
    and every gate in terminal.gates { gate.at != belt.from }
}

// Whether the belt will be there once all that's closing has cleared.
spec fn Airport.is_drawn(self, belt: Belt) -> Bool {
  (@sorter.tables.belts.has(belt) and not @closing.has(belt)) or @turning.has(belt.reversed())
}

proof fn draws_no_closing_belt(airport: Airport) {
  claim every belt in airport.closing { not airport.is_drawn(belt) }
}

// Where a stroke goes along a line more than once, it's the last direction that counts.
spec fn is_drawn_after(stroke: [Belt], belt: Belt, was_drawn: Bool) -> Bool {
  last = stroke.last() else return was_drawn
  if is_allowed(last) and (last == belt or last == belt.reversed()) { return last == belt }
  is_drawn_after(stroke[..stroke.size - 1], belt, was_drawn)
}

spec fn keeps_off(route: [Belt], closing: Set<Belt>) -> Bool {
  every belt in route { not closing.has(belt) }
}

spec fn Airport.avoids_closing_belts(self) -> Bool {
  every number, _ in @journeys {
    @sorter.route_of(number) is some(route) and keeps_off(route, @closing)
  }
}

// A journey whose belts are all staying is still open, along the same route.
spec fn spares_other_journeys(before: Airport, after: Airport) -> Bool {
  every number: Int {
    if before.sorter.route_of(number) is some(route)
        and every belt in route { after.is_drawn(belt) } {
      after.sorter.route_of(number) == route
    }
  }
}

// A journey that has been cut off would be refused if it were asked for now.
spec fn cuts_off_no_more_than_it_must(before: Airport, after: Airport) -> Bool {
  every number, journey in before.journeys {
    after.journeys.has(number) or not after.has_way_for(journey.request)
  }
}

// Each journey either has the route that it had, or has a new answer that gives its route now.
spec fn tells_of_each_change(before: Airport, after: Airport, answers: Map<Int, Answer>) -> Bool {
  every number, journey in before.journeys {
    match answers.get(number) {
      some(answer) => answer.journey == number
        and answer.request == journey.request
        and after.sorter.route_of(number) == answer.plan.route()
      none => after.sorter.route_of(number) == before.sorter.route_of(number)
    }
  }
}

// Each stranded journey that has an answer is open again, or else has no way. No other has changed.
spec fn has_reopened(
  before: Airport,
  after: Airport,
  stranded: Map<Int, Journey>,
  answers: Map<Int, Answer>,
) -> Bool {
  every number: Int {
    after.waiting.get(number) == before.waiting.get(number) and match answers.get(number) {
      some(answer) => stranded.get(number) is some(journey)
        and answer.journey == number
        and answer.request == journey.request
        and after.sorter.route_of(number) == answer.plan.route()
        and (if after.journeys.has(number) {
          after.journeys.get(number) == journey
        } else {
          not after.has_way_for(journey.request)
        })
      none => after.journeys.get(number) == before.journeys.get(number)
        and after.sorter.route_of(number) == before.sorter.route_of(number)
    }
  }
}

// A closing belt only stays for as long as a color means something on it.
spec fn Airport.lifts_what_it_can(self) -> Bool {
  every belt in @closing { is_in_use(belt, @sorter) }
}

spec fn is_in_use(belt: Belt, sorter: Sorter) -> Bool {
  any sticker, _ in sorter.tables.meanings { sticker.belt == belt }
}

// ## Spacing

spec fn Ride.booking(self) -> Booking {
  Booking { journey: @journey, departure: @left_at, is_urgent: @request.is_viewers }
}

// Whether it has gained a layer at each of the ticks when it was due at a junction.
spec fn is_on_time(suitcase: Suitcase, ride: Ride, now: Int) -> Bool {
  0 <= now - ride.left_at - (suitcase.layers.size - 1) * ticks_per_belt < ticks_per_belt
}

spec fn are_on_time(suitcases: Map<Int, Suitcase>, rides: Map<Int, Ride>, now: Int) -> Bool {
  opaque
  every number, ride in rides {
    suitcases.get(number) is some(suitcase) and is_on_time(suitcase, ride, now)
  }
}

spec fn have_clear_runs(
  suitcases: Map<Int, Suitcase>,
  rides: Map<Int, Ride>,
  bookings: Bookings,
) -> Bool {
  opaque
  every number, ride in rides {
    suitcases.get(number) is some(suitcase)
      and ride.left_at <= bookings.now
      and bookings.has_clear_run(suitcase.ticket, ride.booking())
  }
}

// No journey sent two suitcases in one tick, so no two have the same booking.
spec fn left_one_by_one(rides: Map<Int, Ride>) -> Bool {
  opaque
  every a, first in rides {
    every b, second in rides {
      a == b or first.journey != second.journey or first.left_at != second.left_at
    }
  }
}

// The junction that a suitcase is leaving at this tick, if it isn't partway along a belt.
spec fn Airport.leaving(self, number: Int) -> Place? {
  (ride, suitcase) = (try @rides.get(number), try @sorter.suitcases.get(number))
  if (@now - ride.left_at) % ticks_per_belt == 0 { suitcase.top().belt.from } else { none }
}

// The junction or gate that it will reach next, and how many ticks it has been on its belt.
spec fn Airport.nearing(self, number: Int) -> (Place, Int)? {
  (ride, suitcase) = (try @rides.get(number), try @sorter.suitcases.get(number))
  (suitcase.top().belt.to, (@now - ride.left_at) % ticks_per_belt)
}

// No two suitcases leave a desk or a junction together, or reach a junction or a gate together.
pub proof fn keeps_suitcases_apart(airport: Airport, a: Int, b: Int) {
  require a != b and airport.rides.has(a) and airport.rides.has(b)
  claim airport.leaving(a) is none or airport.leaving(a) != airport.leaving(b)
  claim airport.nearing(a) != airport.nearing(b)

  (one, other) = (airport.sorter.suitcases[a], airport.sorter.suitcases[b])
  (first, second) = (airport.rides[a], airport.rides[b])
  prove is_on_time(one, first, airport.now) and is_on_time(other, second, airport.now)
  prove one.top().belt == one.ticket[one.layers.size - 1]
    and other.top().belt == other.ticket[other.layers.size - 1]

  // Their bookings differ, so they can't both have the junction behind, or the one ahead.
  prove first.booking() != second.booking()
  spacing.never_meet(airport.bookings, first.booking(), one.ticket, second.booking(), other.ticket)
  if airport.leaving(a) is not none and airport.leaving(b) is not none {
    prove junction_after(one.layers.size - 1, one.ticket)
      != junction_after(other.layers.size - 1, other.ticket)
  }
}
