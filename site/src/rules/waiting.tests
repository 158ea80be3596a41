import random
import ./choice { Choice }
import ./helpers {
  ask, bridge, divert_westward, row_of, second_bridge, sending, the_six, viewers_request,
  wait_ticks, with_detour, with_the_six,
}
import ./logbook { State }

fn state_of(airport: Airport, journey: Int) -> State? { logbook.entry(airport, journey)?.state }

// The heading's three figures.
fn counts(airport: Airport) -> (Int, Int, Int) {
  (airport.refused, airport.rerouted, airport.percent_accepted())
}

test "a journey that's refused waits, starts by itself, and only counts as refused once" {
  var airport = with_the_six()
  colors = copy airport.sorter.tables.meanings
  answer = airport.request(viewers_request("H", "Brunei")).answer
  expect answer.plan is :no_color(_) and state_of(airport, answer.journey) == :waiting_for_colors
  expect airport.refused == 1 and airport.sorter.tables.meanings == colors

  (counted, gate) = (counts(airport), answer.request.gate)
  while airport.waiting.has(answer.journey) {
    expect airport.stands[gate].expected == 0 and not airport.stands[gate].is_occupied
    expect airport.plan_for(answer.request).route() is none and airport.now < 200
    airport.tick()
    expect airport.overflows.all(overflow => overflow.at == 0)
  }

  expect row_of(airport, answer.journey) == (:sending, 0, 0)
  var delivered = Set<Int>()
  for _ in 0..200 {
    airport.tick()
    delivered.extend(
      List.filled_by(7, k => k).filter(k => row_of(airport, k) == (:delivered, 16, 16))
    )
  }

  expect delivered.size == 7 and airport.sorter.delivered == 112
  expect counts(airport) == counted and airport.stands[gate].refused_at == 0
  expect logbook.entries(airport).size == 5
}

test "a cancellation gives its color to the oldest that's waiting, with no tick between" {
  var airport = with_the_six()
  (brunei, singapore) = (ask(edit airport, "H", "Brunei"), ask(edit airport, "G", "Singapore"))
  airport.cancel(3)
  expect state_of(airport, 3) == :cancelled and state_of(airport, brunei) == :sending
  expect state_of(airport, singapore) == :waiting_for_colors
  airport.cancel(0)
  expect state_of(airport, singapore) == :sending
}

test "a waiting journey that's cancelled never starts" {
  var airport = with_the_six()
  brunei = ask(edit airport, "H", "Brunei")
  airport.cancel(brunei)
  airport.cancel(0)
  expect row_of(airport, brunei) == (:cancelled, 0, 0) and airport.journeys.size == 5
}

test "a waiting journey doesn't hold up one that has a way" {
  var airport = with_the_six()
  brunei = ask(edit airport, "H", "Brunei")
  expect airport.request(viewers_request("H", "Beirut")).verdict == :accepted
  expect airport.request(viewers_request("G", "Vancouver")).verdict == :accepted
  expect state_of(airport, brunei) == :waiting_for_colors
}

test "a second bridge starts both of the journeys that were waiting, once each" {
  var airport = with_the_six()
  ask(edit airport, "H", "Brunei")
  ask(edit airport, "G", "Singapore")
  counted = counts(airport)
  expect airport.lay(second_bridge) == Report { changed: 17 }
  expect logbook.entries(airport).map(entry => entry.state) == List.filled(8, State.sending)
  expect counts(airport) == counted
}

test "a journey that's cut off waits for belts, and then sends only what it owes" {
  var airport = Airport()
  journey = ask(edit airport, "A", "Phuket")
  wait_ticks(edit airport, 8)
  expect airport.erase([bridge]).cut_off() == 1 and airport.refused == 1
  expect row_of(airport, journey) == (:waiting_for_belts, 3, 0)

  wait_ticks(edit airport, 120)
  expect row_of(airport, journey) == (:waiting_for_belts, 3, 3)
  expect not airport.sorter.tables.belts.has(bridge) and airport.sorter.tables.meanings.is_empty()
  expect not airport.stands.any(stand => stand.is_occupied)

  _ = airport.lay([bridge])
  expect row_of(airport, journey) == (:sending, 3, 3)
  wait_ticks(edit airport, 150)
  expect row_of(airport, journey) == (:delivered, 16, 16)
  expect airport.sorter.delivered == 16 and airport.refused == 1
}

test "twelve can wait, and a journey that's cut off gets a place all the same" {
  var airport = Airport()
  vancouver = ask(edit airport, "G", "Vancouver")
  way_in = airport.route_of(vancouver).last() else panic("no route")
  _ = airport.erase([bridge])
  verdicts = List.filled_by(13, _ => airport.request(viewers_request("A", "Phuket")).verdict)
  expect verdicts == List.filled(12, Verdict.waiting) + [Verdict.turned_away]
  expect airport.refused == 13 and logbook.entries(airport).size == 13

  _ = airport.erase([way_in])
  expect state_of(airport, vancouver) == :waiting_for_belts and airport.waiting.size == 13
  _ = airport.lay([way_in])
  expect state_of(airport, vancouver) == :sending and airport.waiting.size == 12
  _ = airport.lay([bridge])
  expect airport.waiting.is_empty() and airport.journeys.size == 13
}

// ## Who chooses first

test "after a stroke the viewer's choose oldest first, waiting or displaced, and then the timetable's" {
  var airport = Airport()
  _ = airport.request(sending(:slow, 0, 190))
  for (desk, city) in the_six[..5] { ask(edit airport, desk, city) }
  brunei = ask(edit airport, "H", "Brunei")
  singapore = ask(edit airport, "G", "Singapore")
  sharing = ask(edit airport, "H", "Beirut")

  // This one stroke lays a second bridge and turns the first round. Its sixth color goes to the
  // older of the two that were waiting, and the youngest can still share.
  report = airport.lay(second_bridge + [bridge.reversed()])
  expect airport.journeys.keys().sorted() == [1, 2, 3, 4, 5, brunei, sharing]
  expect airport.waiting.keys() == [singapore]
  expect report.moved() == 6 and report.cut_off() == 1 and airport.refused == 3
}

test "a journey that's cut off keeps its age, and goes before those that have waited longer" {
  var airport = with_the_six()
  brunei = ask(edit airport, "H", "Brunei")
  _ = airport.erase([bridge])
  _ = airport.lay([bridge])
  expect airport.journeys.size == 6 and airport.waiting.keys() == [brunei]
}

test "a waiting journey has a freed color before one that could use it for a shortcut" {
  var airport = with_detour()
  for (desk, city) in the_six[..5] { ask(edit airport, desk, city) }
  _ = airport.request(Request { ..sending(:slow, 5, 180), suitcases: 1 })
  brunei = ask(edit airport, "H", "Brunei")

  // Drawing the belt again has them all look for it in the next tick.
  var is_drawn = false
  while airport.waiting.has(brunei) {
    var ahead = copy airport
    ahead.tick()
    if not ahead.waiting.has(brunei) { is_drawn = airport.lay([bridge]).changed == 1 }
    airport.tick()
    expect airport.waiting.has(brunei) == ahead.waiting.has(brunei)
  }

  expect is_drawn
}

test "a journey starts in the tick that its belt turns round" {
  var airport = Airport()
  _ = airport.lay([bridge.reversed()])
  divert_westward(edit airport)
  _ = airport.request(sending(:slow, 12, 10))
  airport.tick()

  _ = airport.lay([bridge])
  journey = ask(edit airport, "A", "Phuket")
  while not airport.sorter.tables.belts.has(bridge) {
    expect state_of(airport, journey) == :waiting_for_belts
    airport.tick()
  }

  expect state_of(airport, journey) == :sending and airport.now > 10
}

// ## Giving way

test "the timetable gives way just where it would fill a wanted belt, and that isn't counted" {
  var airport = with_the_six(), verdicts = Set<Verdict>()
  brunei = ask(edit airport, "H", "Brunei")
  for k in 0..60 {
    request = sending(:slow, 12 + k % 12, 147 + k * 5 % 21)
    wanted = airport.plan_for(viewers_request("H", "Brunei")).obstacle()?.wanted else []
    room = wanted.filter(belt => not airport.sorter.tables.is_full(belt))
    var unhindered = copy airport
    unhindered.cancel(brunei)
    otherwise = unhindered.request(request)

    before = copy airport
    reply = airport.request(request)
    verdicts.add(reply.verdict)
    if room.any(belt => unhindered.sorter.tables.is_full(belt)) {
      expect reply.verdict == :gave_way and airport.sorter == before.sorter
      expect counts(airport) == counts(before) and airport.overflows == before.overflows
      expect airport.stands == before.stands
    } else {
      expect reply == otherwise
    }
  }

  expect verdicts.has(:gave_way) and verdicts.has(:accepted) and airport.waiting.size == 1
}

test "the timetable takes no shortcut that would fill a wanted belt, though the viewer may" {
  (is_viewers, is_wanted) = (each(false, true), each(false, true))
  var airport = with_detour()
  detoured = airport.request(sending(:slow, 0, 150, is_viewers: is_viewers)).answer.journey

  // Desk H's own belts are filled, so that its journey waits while the bridge has one color left.
  for gate in 0..12 { _ = airport.request(sending(:slow, 7, 9 * gate)) }
  _ = airport.lay([bridge])
  for k in 1..5 { _ = airport.request(sending(:slow, k, 100 + 20 * k)) }
  if is_wanted { ask(edit airport, "H", "Brunei") }

  airport.tick()
  expect airport.waiting.is_empty() != is_wanted
  expect airport.route_of(detoured).has(bridge) == (is_viewers or not is_wanted)
}

// ## Anything at all

// The viewer's own account of a journey, from watching the belts.
data Account { left: Int = 0, arrived: Int = 0, is_cancelled: Bool = false }

fn Account.is_over(self) -> Bool { (@is_cancelled or @left == 16) and @arrived == @left }

fn check_accounts(airport: Airport, accounts: Map<Int, Account>) {
  for number, account in accounts {
    expect account.left <= 16
    (state, left, arrived) = row_of(airport, number) else {
      expect account.is_over()
      continue
    }

    expect (left, arrived) == (account.left, account.arrived)
    expect match state {
      :delivered => arrived == 16
      :cancelled => account.is_cancelled and account.is_over()
      :arriving => (account.is_cancelled or left == 16) and not account.is_over()
      else => not account.is_cancelled and left < 16
    }
  }

  over = accounts.count((_, account) => account.is_over())
  expect airport.logbook.answers.size == accounts.size - max(over - 5, 0)
  expect airport.waiting.all((_, journey) => airport.plan_for(journey.request).route() is none)
}

fn tick_and_watch(edit airport: Airport, edit accounts: Map<Int, Account>) {
  before = copy airport.rides
  for number, _ in airport.tick() {
    if edit accounts.get(before[number].journey) is some(account) { account.arrived += 1 }
  }

  for number, ride in airport.rides {
    if not before.has(number) and edit accounts.get(ride.journey) is some(account) {
      expect not account.is_cancelled
      account.left += 1
    }
  }
}

// Makes a change, and expects that the younger of the waiting journeys made no odds to the older.
fn change_in_turn(edit airport: Airport, change: fn(edit Airport)) {
  var without_younger = copy airport
  queue = airport.waiting.keys().sorted()
  for number in queue[queue.size / 2..] { without_younger.cancel(number) }
  change(edit without_younger)

  suitcases = copy airport.sorter.suitcases
  change(edit airport)
  expect airport.sorter.suitcases == suitcases
  for number in queue[..queue.size / 2] {
    expect airport.sorter.route_of(number) == without_younger.sorter.route_of(number)
  }
}

test "whatever the viewer does, each journey waits its turn, and the list tells what happened" {
  set_time_limit(4m)
  var rng = random.new(each(0..12)), airport = Airport(), accounts = Map<Int, Account>()
  lines = [[bridge], [bridge.reversed()], second_bridge, second_bridge[8..9]]
  for _ in 0..120 {
    (desk, gate, line) = (rng.below(12), 105 + 7 * rng.below(14), lines[rng.below(lines.size)])
    match rng.below(10) {
      0..=2 => {
        reply = airport.request(Choice { desk, gate }.request() else panic("both were chosen"))
        if reply.verdict != :turned_away { accounts[reply.answer.journey] = Account {} }
      }
      3 => _ = airport.request(sending(:slow, desk, gate))
      4 if not accounts.is_empty() => {
        number = accounts.key_at(rng.below(accounts.size))
        change_in_turn(edit airport, (edit it) => it.cancel(number))
        if accounts[number].left < 16 { accounts[number].is_cancelled = true }
      }
      5 => change_in_turn(edit airport, (edit it) => { _ = it.lay(line) })
      6 => change_in_turn(edit airport, (edit it) => { _ = it.erase(line) })
      else => for _ in 0..rng.below(12) {
        tick_and_watch(edit airport, edit accounts)
        check_accounts(airport, accounts)
      }
    }

    check_accounts(airport, accounts)
  }

  _ = airport.lay([bridge])
  while not accounts.all((_, account) => account.is_over()) {
    expect airport.now < 2000
    tick_and_watch(edit airport, edit accounts)
  }

  check_accounts(airport, accounts)
}
