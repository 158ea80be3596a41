// The airport from one tick to the next. Desks send suitcases, belts carry them, and aircraft wait
// for them.
import ./grid { Belt, Place, runs_between }
import ./logbook { Logbook }
import ./router { Aim, Plan, is_way }
import ./sorter { Repaint, Sorter, Suitcase, follows_pick, keeps_other_journeys, wastes_no_color }
import ./spacing { Booking, Bookings, junction_after, ticks_per_belt }
import ./tables { Color, Sticker, has_colors, keeps_meanings, only_fills_for, takes_last_color }
import ./terminal

part promises
part waiting
part works

// `desk` and `gate` are positions in the terminal's lists. `pause` is the fewest ticks from one
// suitcase to the next.
pub data Request { desk: Int, gate: Int, suitcases: Int, pause: Int, is_viewers: Bool = false }
  where suitcases >= 1 and pause >= 1

// `booking` is for its next suitcase. While a journey waits, that's only the earliest it may leave.
pub data Journey { request: Request, sent: Int = 0, booking: Booking }

// What's known of a suitcase apart from its stickers.
pub data Ride { journey: Int, request: Request, left_at: Int }

// An aircraft stays at its gate while any journey or suitcase is `expected` there. The times are
// those of the latest such events.
pub data Stand {
  expected: Int = 0,
  is_occupied: Bool = false,
  changed_at: Int = long_ago,
  loaded_at: Int = long_ago,
  refused_at: Int = long_ago,
  was_ever_reached: Bool = false,
}

// A belt that was asked for a seventh color.
pub data Overflow { belt: Belt, at: Int, was_refused: Bool }

// What a search found for a journey. `shared` is how many of its route's stickers other journeys,
// or their suitcases, were using.
pub data Answer { journey: Int, request: Request, plan: Plan, shared: Int = 0 }

// What was done with a new request. One that has no way is waiting, or else is turned away. Only
// the viewer's journeys wait, and only the timetable's give way.
pub type Verdict = accepted | waiting | turned_away | gave_way

pub data Reply { verdict: Verdict, answer: Answer }

const long_ago = -1000

// The ticks that an aircraft takes to land or to leave, and that an overflow is remembered for.
pub const taxi_ticks = 12
pub const overflow_ticks = 8

// Journeys are numbered in the order that they were asked for, and `journeys` has those that are
// open. Belts that are `closing` take no new journeys, and those of them that are `turning` will be
// laid again the other way. `shortcut_queue` has the journeys that haven't yet looked for a
// shortcut over the newest belts.
pub type Airport {
  pub readonly sorter: Sorter,
  pub readonly now: Int = 0,
  pub readonly journeys: Map<Int, Journey> = Map(),
  pub readonly waiting: Map<Int, Journey> = Map(),
  pub readonly rides: Map<Int, Ride> = Map(),
  pub readonly stands: List<Stand> = List.filled(terminal.gates.size, Stand {}),
  pub readonly overflows: List<Overflow> = [],
  pub readonly rerouted: Int = 0,
  pub readonly refused: Int = 0,
  pub readonly closing: Set<Belt> = Set(),
  pub readonly logbook: Logbook = Logbook(),
  turning: Set<Belt> = Set(),
  shortcut_queue: List<Int> = [],
  requests: Int = 0,
  latest_accepted: List<Bool> = [],
  bookings: Bookings = Bookings(),
}
  // The airport and its sorter know of the same journeys and the same suitcases.
  claim every number: Int { @journeys.has(number) == @sorter.starts.has(number) }
  claim every number: Int { @rides.has(number) == @sorter.suitcases.has(number) }
  // Only the viewer's journeys wait, and one that's waiting isn't open, so it starts no color.
  claim every number, journey in @waiting {
    journey.request.is_viewers and not @journeys.has(number)
  }
  claim every number, journey in @journeys { number < @requests and is_unfinished(number, journey) }
  claim every number, journey in @waiting { number < @requests and is_unfinished(number, journey) }
  // Every journey's route, and every suitcase's ticket, runs from the desk to the gate that were
  // asked for.
  claim every number, journey in @journeys {
    @sorter.route_of(number) is some(route) and serves(route, journey.request)
  }
  claim every number, ride in @rides {
    @sorter.suitcases.get(number) is some(suitcase) and serves(suitcase.ticket, ride.request)
  }
  // What was asked for never changes, and a suitcase is given its own journey's request.
  claim every method except [request, start, open, reopen_all, reopen] {
    keeps_requests(old self, self)
  }
  claim every method { keeps_rides(old self, self) }
  // The viewer's journeys owe as many suitcases as they did. `cancel` and `tick` say when they
  // don't.
  claim every method except [cancel, end, start, tick, send_all_due, send] {
    keeps_promises(old self, self)
  }
  // No journey is left waiting while it has a way, so a new request never gets ahead of one.
  claim every pub method {
    if (old self).starts_what_it_can() { @starts_what_it_can() }
  }
  // Nothing is counted when a waiting journey is tried again or starts, in a tick or a
  // cancellation.
  claim every method except [request, record, lay, erase, move_off_closing_belts] {
    @refused == old @refused
      and @rerouted == old @rerouted
      and @latest_accepted == old @latest_accepted
  }
  // Only the passing of time touches a suitcase, whatever is asked for, drawn or erased.
  claim every method except [tick, run_belts, send_all_due, send] {
    identical(@sorter.suitcases, old @sorter.suitcases) and identical(@rides, old @rides)
  }
  // Belts keep to the rules of the floor, and no two run against each other.
  claim every belt in @sorter.tables.belts {
    is_allowed(belt) and not @sorter.tables.belts.has(belt.reversed())
  }
  claim every belt in @closing { @sorter.tables.belts.has(belt) }
  claim every belt in @turning { @closing.has(belt) and is_allowed(belt.reversed()) }
  // Only the viewer changes the layout, so an erased belt never comes back by itself.
  claim every method except [lay, lay_one, erase, erase_one] {
    every belt: Belt { @is_drawn(belt) == (old self).is_drawn(belt) }
  }
  // No journey is left on a belt that's closing, and none is put on one.
  claim every method except [lay_one, erase_one] {
    if (old self).avoids_closing_belts() { @avoids_closing_belts() }
  }
  // No color is kept once nothing depends on it, so nobody is turned away for the sake of one.
  claim every method except [end, run_belts, send_all_due, send] {
    if wastes_no_color(old @sorter) { wastes_no_color(@sorter) }
  }
  // A journey is only moved to a longer route when its own has been closed.
  claim every method except [
    request,
    lay,
    erase,
    move_off_closing_belts,
    start,
    open,
    reopen_all,
    reopen,
  ] { lengthens_no_route(old self, self) }
  // Each suitcase moves at the belts' speed, with a booking of its own for every junction ahead.
  // `keeps_suitcases_apart` concludes from these that no two ever meet.
  claim @bookings.now == @now
  claim are_on_time(@sorter.suitcases, @rides, @now)
  claim have_clear_runs(@sorter.suitcases, @rides, @bookings)
  claim left_one_by_one(@rides)
  claim every _, ride in @rides {
    ride.journey < @requests
      and (if @journeys.get(ride.journey) is some(open) { open.booking.departure > ride.left_at })
      and if @waiting.get(ride.journey) is some(held) { held.booking.departure > ride.left_at }
  }

pub fn Airport.new() -> Airport {
  claim result.avoids_closing_belts()
    and wastes_no_color(result.sorter)
    and result.starts_what_it_can()

  var airport = Airport { sorter: Sorter() }
  _ = airport.lay(terminal.first_belts())
  airport
}

// ## Journeys

pub fn Airport.request(edit self, request: Request) -> Reply {
  spec has_way = (old self).has_way_for(request)
  spec has_place = request.is_viewers and old @waiting.size < 12

  claim result.answer.request == request and result.answer.journey == old @requests
  claim match result.verdict {
    :accepted => has_way
    :waiting => not has_way and has_place
    :turned_away => not has_way and not has_place
    :gave_way => not request.is_viewers
      and result.answer.plan.route() is some(route)
      and (old self).would_hold_up(route)
  }

  claim request.is_viewers or fills_no_wanted_belt(old self, self)

  claim @journeys.has(result.answer.journey) == (result.verdict == :accepted)
  claim @waiting.has(result.answer.journey) == (result.verdict == :waiting)
  claim (result.answer.plan.route() is not none) == has_way
  claim if result.verdict == :accepted {
    @sorter.route_of(result.answer.journey) == result.answer.plan.route()
  } else {
    identical(@sorter, old @sorter)
  }

  claim if @pending(result.answer.journey) is some(journey) {
    journey.request == request and journey.sent == 0
  }

  claim @refused == old @refused + (if has_way { 0 } else { 1 })
  claim every other, journey in old @journeys {
    @journeys.get(other) == journey and @sorter.route_of(other) == (old @sorter).route_of(other)
  }

  number = @requests
  @requests += 1
  answer = @answer(number, request)
  if @must_give_way(request, answer.plan.route() else []) {
    return Reply { verdict: :gave_way, answer }
  }

  @record(answer)
  booking = Booking { journey: number, departure: @now + 1, is_urgent: request.is_viewers }
  verdict = if answer.plan.route() is some(route) {
    @start(number, Journey { request, booking }, route)
    Verdict.accepted
  } else if request.is_viewers and @waiting.size < max_waiting {
    @waiting[number] = Journey { request, booking }
    :waiting
  } else {
    :turned_away
  }

  if verdict == :turned_away { @logbook.note_turned_away(answer) } else { @logbook.note(answer) }
  Reply { verdict, answer }
}

// Opens a journey that's new or has been waiting. It has no departure yet, or one that may have
// gone by, so this books its next suitcase.
fn Airport.start(edit self, number: Int, journey: Journey, route: [Belt]) {
  proved require @may_open(number, journey) and serves(route, journey.request)
  proved require @sorter.tables.can_write(route) and keeps_off(route, @closing)
  claim @journeys.get(number) is some(open)
    and open.request == journey.request
    and open.sent == journey.sent
  claim @sorter.route_of(number) == route and keeps_others(old self, self, number)
  claim opens_no_way(old self, self) and keeps_meanings(old @sorter.tables, @sorter.tables)
  claim only_fills_for(route, old @sorter.tables, @sorter.tables)

  _ = @waiting.swap_remove(number)
  wanted = Booking { ..journey.booking, departure: max(journey.booking.departure, @now + 1) }
  @open(number, Journey { ..journey, booking: @bookings.book(route, wanted) }, route)
}

// Gives a journey its colors, and calls its aircraft. `end` undoes this.
fn Airport.open(edit self, number: Int, journey: Journey, route: [Belt]) {
  proved require @may_open(number, journey) and not @waiting.has(number)
  proved require serves(route, journey.request)
  proved require @sorter.tables.can_write(route) and keeps_off(route, @closing)
  claim @journeys.get(number) == journey and not @waiting.has(number)
  claim @sorter.route_of(number) == route and keeps_others(old self, self, number)
  claim opens_no_way(old self, self) and keeps_meanings(old @sorter.tables, @sorter.tables)
  claim only_fills_for(route, old @sorter.tables, @sorter.tables)

  put_on_route(edit @sorter, number, route)
  proof tables.makes_no_room(old @sorter.tables, @sorter.tables)
  @journeys[number] = journey
  @stands[journey.request.gate].expected += 1
}

// Decides on a route, but leaves it to the caller to count the outcome and to open the journey.
fn Airport.answer(self, journey: Int, request: Request) -> Answer {
  // The stickers that are said to be shared are the last ones, and just those that others use.
  claim if result.plan.route() is some(route) {
    0 <= result.shared <= route.size and every k in 0..route.size {
      (k >= route.size - result.shared) == @is_used_by_others(route[k..], journey)
    }
  }

  plan = @plan_for(request)
  route = plan.route() else return Answer { journey, request, plan }
  Answer { journey, request, plan, shared: @stickers_shared(route, journey) }
}

// The tables can't say, since a line may only be there for this journey's own suitcases.
fn Airport.stickers_shared(self, route: [Belt], journey: Int) -> Int {
  claim 0 <= result <= route.size and every k in 0..route.size {
    (k >= route.size - result) == @is_used_by_others(route[k..], journey)
  }

  var shared = 0
  for other, _ in @journeys {
    if other != journey and @sorter.route_of(other) is some(way) {
      shared = max(shared, grid.common_ending(route, way))
    }
  }

  for number, ride in @rides {
    if ride.journey == journey { continue }
    suitcase = @sorter.suitcases[number]
    shared = max(shared, grid.common_ending(route, suitcase.ticket[suitcase.layers.size - 1..]))
  }

  shared
}

pub fn Airport.plan_for(self, request: Request, aim: Aim = :sharing) -> Plan {
  claim (result.route() is not none) == @has_way_for(request)
  claim if result.route() is some(route) {
    serves(route, request) and @sorter.tables.can_write(route) and keeps_off(route, @closing)
  }

  (desk, gate) = (terminal.desks[request.desk], terminal.gates[request.gate])
  router.plan(@sorter.tables, @closing, desk.at, gate.at, aim: aim)
}

fn put_on_route(edit sorter: Sorter, journey: Int, route: [Belt]) {
  // The router never proposes a route that the tables won't take.
  proved require sorter.tables.can_write(route)

  _ = sorter.open(journey, route)
}

pub fn Airport.route_of(self, journey: Int) -> List<Belt> {
  @sorter.route_of(journey) else panic("an open journey has a route")
}

fn Airport.record(edit self, answer: Answer) {
  claim @refused == old @refused + (if answer.plan.route() is none { 1 } else { 0 })
  claim only_counts(old self, self)

  (request, plan) = (answer.request, answer.plan)
  was_refused = plan.route() is none
  @latest_accepted.push(not was_refused)
  if @latest_accepted.size > 100 { _ = @latest_accepted.remove(0) }
  if plan is :rerouted(_, _) { @rerouted += 1 }
  if was_refused {
    @refused += 1
    @stands[request.gate].refused_at = @now
  }

  for belt in plan.full_belts() { @overflows.push(Overflow { belt, at: @now, was_refused }) }
}

// The share of the latest hundred answers that had a route, which the viewer's belts can raise.
pub fn Airport.percent_accepted(self) -> Int {
  if @latest_accepted.is_empty() { return 100 }
  100 * @latest_accepted.count(was_accepted => was_accepted) / @latest_accepted.size
}

// Cancels a journey that's open or waiting. Its desk sends no more suitcases, and those that have
// started still arrive.
pub fn Airport.cancel(edit self, journey: Int) {
  claim @pending(journey) is none
  claim every other: Int { other == journey or @owed(other) == (old self).owed(other) }

  cancelled = @waiting.swap_remove(journey) else copy @journeys.get(journey) else return
  @logbook.note_total(journey, cancelled.sent)
  @end(journey)
  @settle()
  @logbook.forget_old_journeys(@rides)
}

// The caller has to sweep up its colors.
fn Airport.end(edit self, journey: Int) {
  ended = @journeys.swap_remove(journey) else return
  @sorter.end(journey)
  @stands[ended.request.gate].expected -= 1
}

// ## Colors

// A belt has as many free colors afterward, so no waiting journey needs to be tried again.
pub fn Airport.repaint(edit self, line: Sticker, color: Color) -> Repaint {
  claim follows_pick(old @sorter, @sorter, line, color, result)

  // No journey changes its route or its state, and nothing that's counted changes.
  claim identical(self, Airport { ..old self, sorter: @sorter })
  claim every number: Int { @sorter.route_of(number) == (old @sorter).route_of(number) }
  claim every request: Request { @has_way_for(request) == (old self).has_way_for(request) }
  claim @sorter.delivered == old @sorter.delivered

  outcome = @sorter.repaint(line, color)
  if outcome == :done {
    proof tables.keeps_room(old @sorter.tables, @sorter.tables, line, Sticker { ..line, color })
  }

  outcome
}

// ## Time

// Returns the suitcases that were delivered, by their numbers.
pub fn Airport.tick(edit self) -> ignorable Map<Int, Suitcase> {
  claim @lifts_what_it_can() and @starts_what_it_can()

  // A journey only ends by sending its last suitcase, and never sends more than it owes.
  claim pays_by_sending(old self, self)

  // A suitcase stays on the belts until it's delivered, and that's at the gate that was asked for.
  claim every number, _ in old @rides { @rides.has(number) or result.has(number) }
  claim every number, suitcase in result {
    (old @rides).get(number) is some(ride) and has_arrived(suitcase, ride.request)
  }

  delivered = @run_belts()
  @send_all_due()
  @settle()
  @look_for_shortcuts()
  @move_aircraft()
  @logbook.forget_old_journeys(@rides)
  now = @now
  @overflows.retain(overflow => now - overflow.at < overflow_ticks)
  delivered
}

// Moves the clock on, and takes each suitcase that's due through its junction.
fn Airport.run_belts(edit self) -> Map<Int, Suitcase> {
  claim every number, _ in old @rides { @rides.has(number) or result.has(number) }
  claim every number, suitcase in result {
    (old @rides).get(number) is some(ride) and has_arrived(suitcase, ride.request)
  }

  @now += 1
  @bookings.move_on_to(@now)
  var delivered = Map<Int, Suitcase>()
  for number, ride in @rides {
    invariant every other, before in old @sorter.suitcases {
      if _rest.has(other) { @sorter.suitcases.get(other) == before }
    }

    invariant every other: Int {
      @sorter.suitcases.has(other) == (@rides.has(other) and not delivered.has(other))
    }

    invariant every other, suitcase in @sorter.suitcases {
      (old @sorter.suitcases).get(other)?.ticket == suitcase.ticket
    }

    invariant every other, suitcase in @sorter.suitcases {
      _rest.has(other) or (@rides.get(other) is some(its) and is_on_time(suitcase, its, @now))
    }

    invariant every done, suitcase in delivered {
      @rides.get(done) is some(its) and has_arrived(suitcase, its.request)
    }

    if (@now - ride.left_at) % ticks_per_belt != 0 { continue }
    prove @sorter.suitcases.get(number) is some(s) and serves(s.ticket, ride.request)
    suitcase = @sorter.pass_junction(number) else continue
    prove serves(suitcase.ticket, ride.request)
    prove has_arrived(suitcase, ride.request)
    delivered[number] = suitcase
    edit stand = @stands[ride.request.gate]
    stand.expected -= 1
    (stand.loaded_at, stand.was_ever_reached) = (@now, true)
  }

  for number, _ in delivered {
    invariant every other: Int {
      is_gone = delivered.has(other) and not _rest.has(other)
      @rides.get(other) == if is_gone { none } else { (old @rides).get(other) }
    }

    _ = @rides.swap_remove(number)
  }

  delivered
}

fn Airport.send_all_due(edit self) {
  proved require every _, ride in @rides { ride.left_at < @now }
  claim pays_by_sending(old self, self)
  claim every number, _ in old @rides { @rides.has(number) }

  for number in @journeys.keys() {
    invariant keeps_requests(old self, self) and keeps_rides(old self, self)
    invariant pays_by_sending(old self, self) and @now == old @now

    if @journeys[number].booking.departure == @now { @send(number) }
  }
}

// Sends the suitcase that's due, unless it has lost its booking, and books the next departure.
fn Airport.send(edit self, number: Int) {
  proved require @journeys.get(number)?.booking.departure == @now
  claim every suitcase, _ in old @rides { @rides.has(suitcase) }
  claim @owed(number) == (old self).owed(number) - (if @has_just_sent(number) { 1 } else { 0 })
  claim every other: Int {
    other == number
      or (@owed(other) == (old self).owed(other)
        and @has_just_sent(other) == (old self).has_just_sent(other))
  }

  route = @route_of(number)
  var journey = copy @journeys[number], pause = 1
  if @bookings.holds(route, journey.booking) {
    suitcase = @sorter.check_in(number) else panic("an open journey takes suitcases")
    @rides[suitcase] = Ride { journey: number, request: journey.request, left_at: @now }
    @stands[journey.request.gate].expected += 1
    journey.sent += 1
    pause = journey.request.pause
  }

  @journeys[number].booking.departure = @now + pause
  if journey.sent >= journey.request.suitcases {
    @logbook.note_total(number, journey.sent)
    return @end(number)
  }

  @journeys[number] = Journey {
    ..journey,
    booking: @bookings.book(route, @journeys[number].booking),
  }
}

fn Airport.move_aircraft(edit self) {
  for edit stand in @stands {
    is_wanted = stand.expected > 0
    if stand.is_occupied != is_wanted and @now - stand.changed_at >= taxi_ticks {
      (stand.is_occupied, stand.changed_at) = (is_wanted, @now)
    }
  }
}
