import test_tabs { BrowserTab, TestColor, becomes_true, css, open_tab, wait }
import ./looking {
  airport_after, brightness, drag, first_airport, hold_still, ink_of, lane_of, look, open_page,
  pixel, pixels_across, spot_of, spot_on, tap,
}
import ./rules/airport { Airport, Answer, Request }
import ./rules/grid { Belt, place }
import ./rules/terminal

with test_tabs

test "without a GPU, the page says what it needs" {
  tab = open_tab("/")
  expect tab.is_visible("This page needs WebGPU.")
}

test "belts lie on a lit floor, with the dark apron outside" {
  set_time_limit(8m)
  tab = open_page()
  floor = pixel(tab, spot_of(place(-6, 0)).plus(8.0, 8.0))
  expect 60 < brightness(floor) < 110
  expect brightness(pixel(tab, spot_of(place(-7, 4)))) < brightness(floor) - 10
  expect brightness(pixel(tab, spot_of(place(-7, 1)).plus(0.0, 12.0))) < brightness(floor) - 15
}

test "each color that's in service has a thread in its own lane" {
  set_time_limit(8m)
  tab = open_page()
  sorter = first_airport().sorter
  covered = sorter.suitcases.values().map(suitcase => suitcase.top().belt)
  lanes = sorter.stickers_in_service()
    .keys()
    .filter(sticker => lane_of(sticker).is_in_window() and not covered.has(sticker.belt))
  expect lanes.size > 200
  for k in 0..lanes.size by 12 {
    expect ink_of(pixel(tab, lane_of(lanes[k]))) == lanes[k].color
  }
}

test "a suitcase shows its top sticker, and has the next one on after a junction" {
  set_time_limit(8m)
  tab = open_page()
  var airport = first_airport()
  for _ in 0..2 {
    // Those that left an odd number of ticks ago are in the middle of their belts.
    tops = airport.rides.keys()
      .filter(number => (airport.now - airport.rides[number].left_at) % 2 == 1)
      .map(number => airport.sorter.suitcases[number].top())
      .filter(top => spot_on(top.belt, 0.5).is_in_window())
    expect tops.size > 30
    for top in tops[..20] {
      seen = pixel(tab, spot_on(top.belt, 0.53))
      expect ink_of(seen) == top.color and brightness(seen) > 200
    }

    wait(1160ms)
    look(tab)
    for _ in 0..2 { airport.tick() }
  }
}

test "a desk is a bright plate with a dark letter" {
  set_time_limit(8m)
  tab = open_page()
  desk = spot_of(terminal.desks[7].at)
  expect brightness(pixel(tab, desk.plus(-13.0, 0.0))) > 180
  expect pixels_across(tab, desk, 3).all(seen => brightness(seen) < 90)  // It's the bar of the H.
}

test "a gate's code is lit if suitcases are expected there, and gray if not" {
  set_time_limit(8m)
  tab = open_page()
  airport = first_airport()
  var kinds = Set<Bool>()
  for k, stand in airport.stands {
    gate = spot_of(terminal.gates[k].at)
    if not gate.is_in_window() or airport.now - stand.refused_at < 5 { continue }
    letter = pixels_across(tab, gate, 8).max_by(brightness) else panic("no pixels")
    expect if stand.expected > 0 { letter.r > letter.b + 40 } else { letter.b > letter.r + 15 }
    kinds.add(stand.expected > 0)
  }

  expect kinds.size == 2
}

test "an aircraft stands at each gate that's loading, and at no other" {
  set_time_limit(8m)
  tab = open_page()
  airport = first_airport()
  var kinds = Set<Bool>()
  for k in 58..63 {
    // These gates are along the north side of the west pier.
    stand = airport.stands[k]
    if airport.now - stand.changed_at < 12 { continue }
    seen = pixel(tab, spot_of(terminal.gates[k].at).plus(0.0, -55.0))
    expect if stand.is_occupied { brightness(seen) > 180 } else { brightness(seen) < 90 }
    kinds.add(stand.is_occupied)
  }

  expect kinds.size == 2
}

test "a belt that's asked for a seventh color is outlined in red" {
  set_time_limit(8m)
  var ticks = 1
  while newly_refused(ticks).is_empty() { ticks += 1 }
  edge = spot_on(newly_refused(ticks)[0], 0.5, right: 0.22)

  tab = open_page()
  expect ink_of(pixel(tab, edge)) != :red
  wait(600ms * ticks)
  look(tab)
  expect ink_of(pixel(tab, edge)) == :red
}

fn newly_refused(ticks: Int) -> List<Belt> {
  airport = airport_after(ticks)
  airport.overflows
    .filter(overflow => overflow.was_refused and overflow.at == airport.now - 1)
    .map(overflow => overflow.belt)
    .filter(belt => spot_on(belt, 0.5).is_in_window())
}

test "the heading counts what happens, which the buttons can pause and hurry" {
  set_time_limit(8m)
  tab = open_page()
  wait(1200ms)
  expect tab.texts(css("header dd")) == counts(airport_after(2))
  tab.click("Pause")
  wait(1200ms)
  expect tab.texts(css("header dd")) == counts(airport_after(2))
  tab.click("Fast forward")
  wait(1s)
  expect tab.texts(css("header dd")) == counts(airport_after(7))
}

fn counts(airport: Airport) -> List<Text> {
  gates = airport.journeys.values().map(journey => journey.request.gate)
    + airport.rides.values().map(ride => ride.request.gate)
  figures = [airport.rides.size, airport.sorter.delivered, airport.rerouted, airport.refused]
  ["{Set.of(gates).size}/210"]
    + figures.map(figure => "{figure}")
    + ["{airport.percent_accepted()}%"]
}

test "the airport goes on from where it was when a lost GPU comes back" {
  set_time_limit(8m)
  tab = open_page()
  wait(1200ms)
  tab.click("Pause")
  tab.lose_gpu(1s)
  tab.set_gpu_drawing(true)
  tab.set_frame_rate(1)
  wait(6s)
  expect tab.texts(css("header dd")) == counts(airport_after(2))
  expect brightness(pixel(tab, spot_of(terminal.desks[7].at).plus(-13.0, 0.0))) > 180
}

// A suitcase that's in the middle of a belt, and has the most layers of those that are in view.
fn well_traveled(airport: Airport) -> Int {
  airport.rides.keys()
      .filter(number => (airport.now - airport.rides[number].left_at) % 2 == 1)
      .filter(
        number => airport.sorter.suitcases[number].ticket.all(
          belt => spot_of(belt.to).is_in_window()
        )
      )
      .max_by(number => airport.sorter.suitcases[number].layers.size)
    else panic("no suitcase is in view")
}

test "tapping a suitcase peels each sticker back to its belt, and lists them from the top" {
  set_time_limit(8m)
  airport = first_airport()
  number = well_traveled(airport)
  layers = airport.sorter.suitcases[number].layers
  expect layers.size >= 5

  tab = open_page()
  tap(tab, spot_on(layers[layers.size - 1].belt, 0.5))
  hold_still(tab)
  city = terminal.gates[airport.rides[number].request.gate].city
  expect tab.has_text(css("aside h2"), " to {city}")
  listed = tab.texts(css("aside li")).map(row => Text(row.trim().cut(',').0))
  expect listed == layers.reversed().map(sticker => Text(sticker.color.name))

  // A sticker is wider than its thread, so this looks on the side that's away from its lane.
  beside = layers[..layers.size - 1].map(
    sticker => spot_on(sticker.belt, 0.5, right: if Int(sticker.color) < 3 { 0.05 } else { -0.05 })
  )
  wait(300ms)
  look(tab)
  expect beside.all(spot => brightness(pixel(tab, spot)) < 200)
  wait(600ms + 250ms * layers.size)
  look(tab)
  for k, spot in beside {
    expect ink_of(pixel(tab, spot)) == layers[k].color and brightness(pixel(tab, spot)) > 200
  }
}

test "a peeled suitcase is followed to its gate, while the rest of the airport is dimmed" {
  set_time_limit(8m)
  tab = open_page()
  floor = spot_of(place(-6, 0)).plus(8.0, 8.0)
  before = brightness(pixel(tab, floor))
  tab.set_frame_rate(5)
  tab.click("Peel")
  hold_still(tab)
  expect tab.has_text(css("aside p"), "to come.")
  tab.click("Fast forward")
  expect becomes_true(20s, () => tab.has_text(css("aside p"), "has been delivered."))

  tab.set_frame_rate(60)
  look(tab)
  expect brightness(pixel(tab, floor)) < before * 2 / 3
  tab.click("Close")
  wait(300ms)
  look(tab)
  expect brightness(pixel(tab, floor)) == before and tab.count(css("aside")) == 0
}

test "tapping a junction shows its table, and lights the threads that leave it" {
  set_time_limit(8m)
  sorter = first_airport().sorter
  at = place(-19, 0)
  (east, lines) = (place(-18, 0), sorter.tables.meanings.entry_list())
  from_hall = lines
    .filter(line => line.key.belt == Belt { from: east, to: at })
    .sorted_by(line => Int(line.key.color))
  expect from_hall.size > 2

  tab = open_page()
  tap(tab, spot_of(at))
  expect tab.texts(css("aside h2")) == ["Junction 30·31"]
  expect tab.count(css("aside tbody tr")) == lines.count(line => line.key.belt.to == at)
  for k, line in from_hall {
    next = line.value.next else panic("a junction isn't a gate")
    row = "aside tbody tr:nth-child({k + 1})"
    expect tab.attribute(css("{row} td:nth-child(2) span"), "aria-label") == line.key.color.name
    expect tab.attribute(css("{row} td:nth-child(4) span"), "aria-label") == next.color.name
    arrow = match next.belt.to.row {
      0 => "←"
      1 => "↙"
      else => "↖"
    }

    expect tab.texts(css("{row} td:nth-child(1), {row} td:nth-child(3)")) == ["←", arrow]
    gate = terminal.gates.first_where(gate => gate.at == line.value.route.last()?.to)
    expect tab.has_text(css(row), gate?.city else "no gate")
  }

  wait(250ms)
  look(tab)
  expect brightness(pixel(tab, spot_of(at).plus(0.0, -25.0))) > 200
  covered = sorter.suitcases.values().map(suitcase => suitcase.top().belt)
  exits = from_hall.filter_map(line => line.value.next).filter(next => not covered.has(next.belt))
  expect exits.size > 1
  for next in exits {
    seen = pixel(tab, lane_of(next))
    expect ink_of(seen) == next.color and brightness(seen) > 190
  }
}

// Plays out a request of the viewer's on a copy of the page's first airport.
fn answer_to(desk: Int, gate: Int) -> (Airport, Answer) {
  var airport = first_airport()
  answer = airport.request(Request { desk, gate, suitcases: 16, pause: 3, is_viewers: true })
  (airport, answer)
}

// The first desk and gate in view for which a request gets an answer of this kind.
fn pair_in_view(is_wanted: fn(Answer) -> Bool) -> (Int, Int) {
  airport = first_airport()
  for desk in 2..9 {
    for gate, place in terminal.gates {
      if not spot_of(place.at).is_in_window() or spot_of(place.at).x > 600.0 { continue }
      var trial = copy airport
      if is_wanted(trial.request(Request { desk, gate, suitcases: 1, pause: 1 })) {
        return (desk, gate)
      }
    }
  }

  panic("no request gets such an answer")
}

test "tapping a desk and a gate opens a journey, which is lit and goes round the full belts" {
  set_time_limit(8m)
  (desk, gate) = pair_in_view(answer => answer.plan is :rerouted(_, _) and answer.shared > 0)
  (airport, answer) = answer_to(desk, gate)
  stickers = airport.sorter.stickers_of(answer.journey)

  tab = open_page()
  tab.click("Pause")
  tap(tab, spot_of(terminal.gates[gate].at))
  expect tab.has_text(css("aside"), "Tap a desk to join them.")
  tap(tab, spot_of(terminal.desks[desk].at))
  hold_still(tab)
  expect tab.has_text(css("aside"), "Rerouted.")
  expect tab.has_text(
    css("aside"),
    "Of its {stickers.size} stickers, {answer.shared} could be shared",
  )
  expect tab.count(css("aside .sticker")) == stickers.size

  wait(250ms)
  look(tab)
  for sticker in stickers.filter(sticker => lane_of(sticker).is_in_window()) {
    seen = pixel(tab, lane_of(sticker))
    expect ink_of(seen) == sticker.color and brightness(seen) > 210
  }

  edge = pixel(tab, spot_on(answer.plan.full_belts()[0], 0.5, right: 0.22))
  expect ink_of(edge) is some(:orange | :yellow) and brightness(edge) > 200

  :rerouted(route, obstacle) = answer.plan else panic("not rerouted")
  passed_over =
    obstacle.wanted.first_where(belt => not route.has(belt) and not obstacle.full.has(belt))
  pale = pixel(tab, spot_on(passed_over else panic("every belt was full"), 0.5))
  expect brightness(pale) > 130 and ink_of(pale) is none
}

test "a city can be typed, and a refusal says how many belts were full" {
  set_time_limit(8m)
  tokyo = terminal.gates.find_where(gate => gate.city == "Tokyo") else panic("no Tokyo")
  desk = List.filled_by(12, k => k).first_where(k => answer_to(k, tokyo).1.plan is :refused(_))
    else panic("every desk can reach Tokyo")
  (airport, answer) = answer_to(desk, tokyo)

  tab = open_page()
  tab.click("Journey")
  tab.type("Desk", "Desk {terminal.desks[desk].name}")
  tab.type("Destination", "hnd")
  tab.press("enter")
  expect tab.value("Destination") == "Tokyo (HND)"
  expect tab.has_text(
    css("aside"),
    "Refused. It would need a seventh color on {answer.plan.full_belts().size} belt",
  )
  expect tab.texts(css(".refused dd")) == ["{airport.refused}"]
  tab.click("Ask again")
  expect tab.texts(css(".refused dd")) == ["{airport.refused + 1}"]
}

// The brightest pixel along the middle of a belt that runs east or west, which is one of its
// treads.
fn tread_of(tab: BrowserTab, belt: Belt, right: F64 = 0.0) -> TestColor {
  pixels_across(tab, spot_on(belt, 0.5, right: right), 7).max_by(brightness) else panic("no pixels")
}

test "a belt is sketched as it's drawn, laid on letting go, and erased by a tap" {
  set_time_limit(8m)
  belt = Belt { from: place(-5, -3), to: place(-4, -3) }
  tab = open_page()
  tab.click("Pause")
  apron = tread_of(tab, belt)
  tab.click("Draw")
  drag(tab, place(-7, -3), place(-4, -3))
  look(tab)
  expect brightness(tread_of(tab, belt)) > 220

  tab.pointer_up()
  look(tab)
  expect tab.is_visible("3 belts laid.")
  expect 100 < tread_of(tab, belt).r < 180

  tab.click("Erase")
  tap(tab, spot_on(belt, 0.4, right: 0.1))
  look(tab)
  expect tab.is_visible("1 belt closed.") and tread_of(tab, belt) == apron
}

test "a busy belt that's erased runs red, and the viewer is told what became of its journeys" {
  set_time_limit(8m)
  bridge = Belt { from: place(-7, 1), to: place(-6, 1) }
  var airport = first_airport()
  report = airport.erase([bridge])
  expect report.cut_off > 1 and report.moved == 0

  tab = open_page()
  tab.click("Erase")
  drag(tab, bridge.to, bridge.from)
  tab.pointer_up()
  look(tab)
  expect tab.is_visible("1 belt closed. {report.cut_off} journeys cut off.")
  expect pixels_across(tab, spot_on(bridge, 0.5, right: 0.145), 10)
    .any(seen => ink_of(seen) == :red)
}

test "drawing a way for a refused journey gets it accepted" {
  set_time_limit(8m)
  gate = terminal.gates[62]
  way_in = Belt { from: gate.at.plus(place(0, 1)), to: gate.at }
  expect first_airport().sorter.tables.belts.has(way_in)

  tab = open_page()
  tab.click("Erase")
  tap(tab, spot_on(way_in, 0.5))
  tab.click("Look")
  tap(tab, spot_of(terminal.desks[7].at))
  tap(tab, spot_of(gate.at))
  expect tab.has_text(css("aside"), "Refused. No belts lead there.")

  tab.click("Draw")
  drag(tab, terminal.desks[7].at, gate.at)
  tab.pointer_up()
  expect tab.has_text(css("aside"), "Accepted.")
  expect tab.has_text(css("aside"), "Of its 4 stickers, 0 could be shared")
  wait(2s)
  expect tab.has_text(css("aside"), "1 of your 16 white suitcases")
}

test "a drag moves the view, and so do two fingers while drawing, which lay nothing" {
  set_time_limit(8m)
  plate = spot_of(terminal.desks[7].at).plus(-13.0, 0.0)
  tab = open_page()
  drag(tab, place(-12, 0), place(-10, 0))
  tab.pointer_up()
  look(tab)
  expect pixel(tab, plate.plus(102.0, 10.0)).r == 206

  tab.click("Draw")
  for finger in 1..=2 {
    tab.finger_down(css("canvas"), 300.0 * F64(finger), 200.0, finger: finger)
  }

  for finger in 1..=2 {
    tab.finger_move(css("canvas"), 300.0 * F64(finger), 300.0, finger: finger)
  }

  for finger in 1..=2 { tab.finger_up(finger: finger) }
  look(tab)
  expect pixel(tab, plate.plus(102.0, 110.0)).r == 206 and tab.count(css(".toast")) == 0
}

test "the keys pick tools, pause, and open the help" {
  tab = open_tab("/")
  tab.press("d")
  tab.press("k")
  expect tab.texts(css("[aria-pressed=true]:not(.icon)")) == ["Draw"]
  expect tab.attribute("Pause", "aria-pressed") == "true"
  tab.press("j")
  expect tab.is_visible("Request a journey") and tab.attribute("Look", "aria-pressed") == "true"
  tab.press("escape")
  expect not tab.is_visible("Request a journey")

  tab.press("?")
  expect tab.is_visible("How six colors reach 210 cities")
  tab.click("Back to the belts")
  expect not tab.is_visible("How six colors reach 210 cities")
}

test "on a phone the controls fit, and one button shows both halls" {
  set_time_limit(8m)
  tab = open_page()
  tab.resize(390, 800)
  for box in tab.bounding_boxes(css("header, .bar")) {
    expect box.x >= 0.0 and box.x + box.width <= 390.0
  }

  tab.click("Journey")
  expect not tab.bounding_box(css("aside")).overlaps(tab.bounding_box("Draw"))
  tab.click("Close")

  tab.click("See the whole airport")
  wait(2s)
  look(tab)

  // The middle of the bridge is now the middle of the window, and there's only apron far above it.
  expect brightness(tab.color_at(css("canvas"), 195.0, 400.0)) > 65
  expect brightness(tab.color_at(css("canvas"), 195.0, 360.0)) < 50
}

test "turning the traffic off empties the belts, and then there's nothing to peel" {
  set_time_limit(8m)
  tab = open_page()
  tab.set_frame_rate(4)
  tab.type("Traffic", "No traffic")
  tab.click("Fast forward")
  wait(30s)
  expect tab.texts(css("header dd"))[..2] == ["0/210", "0"]
  tab.click("Peel")
  expect tab.count(css("aside")) == 0
}

test "clicking and typing at random breaks nothing" {
  set_time_limit(8m)
  open_tab("/").run_random_steps(60)
}
