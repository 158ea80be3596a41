import test_tabs { becomes_true, css, open_tab, wait }
import ./looking {
  airport_after, brightness, first_airport, ink_of, lane_of, look, open_page, pixel, pixels_across,
  plate_of, press_each, spot_of, spot_on, type_request,
}
import ./rules/airport { Airport }
import ./rules/grid { Belt, place }
import ./rules/helpers { desk_h }
import ./rules/tables { Meaning, Sticker }
import ./rules/terminal

with test_tabs

test "without a GPU, the page says what it needs" {
  tab = open_tab("/")
  expect tab.is_visible("This page needs WebGPU.")
}

test "the example in README.md runs as it's shown" {
  set_time_limit(8m)
  tab = open_page()
  tab.set_frame_rate(4)
  tab.type("Traffic", "No traffic")
  tab.click("Fast forward")
  expect becomes_true(30s, () => tab.texts(css("header dd"))[0] == "0/210")
  tab.click("Fast forward")

  type_request(tab, "A", "Phuket")
  expect tab.has_text(css("aside"), "Accepted. Every belt has a color for it.")
  expect tab.is_visible("Of its 33 stickers, 0 could be shared with other journeys.")

  wait(15s)
  tab.click("Peel")
  expect tab.texts(css("aside h2")) == ["Desk A to Phuket"]
  layers = tab.texts(css("aside li"))
  expect 10 <= layers.size <= 14
  expect layers.last()?.trim() == "violet, going east Desk A"
}

test "belts lie on a lit floor, with the dark apron outside" {
  set_time_limit(8m)
  tab = open_page()
  floor = pixel(tab, spot_of(place(-6, 0)).plus(8.0, 8.0))
  expect 60 < brightness(floor) < 110
  expect brightness(pixel(tab, spot_of(place(-7, 4)))) < brightness(floor) - 10
  expect brightness(pixel(tab, spot_of(place(-7, 1)).plus(0.0, 12.0))) < brightness(floor) - 15
}

test "each color that's in service has a thread in its own lane" {
  set_time_limit(8m)
  tab = open_page()
  sorter = first_airport().sorter
  covered = sorter.suitcases.values().map(suitcase => suitcase.top().belt)
  lanes = sorter.stickers_in_service()
    .keys()
    .filter(sticker => lane_of(sticker).is_in_window() and not covered.has(sticker.belt))
  expect lanes.size > 200
  for k in 0..lanes.size by 12 {
    expect ink_of(pixel(tab, lane_of(lanes[k]))) == lanes[k].color
  }
}

test "an idle belt's arrows stand out and point its way, but are dimmer than a thread" {
  set_time_limit(8m)
  tab = open_page()
  sorter = first_airport().sorter
  used = sorter.tables.meanings.keys().map(sticker => sticker.belt)
  near_suitcases = sorter.suitcases.values()
    .flat_map(suitcase => [suitcase.top().belt.from, suitcase.top().belt.to])
  idle = sorter.tables.belts.keys().filter(belt => {
    spot_on(belt, 0.5).is_in_window()
      and not used.has(belt)
      and not near_suitcases.has(belt.from)
      and not near_suitcases.has(belt.to)
  })

  expect idle.size > 3
  for belt in idle {
    // This stops short of a gate's sign, which covers the last third of its belt.
    alongs = List.filled_by(14, k => 0.34 + F64(k) * 0.018)
    tip = alongs.max_by(along => brightness(pixel(tab, spot_on(belt, along)))) else panic("none")
    expect 110 < brightness(pixel(tab, spot_on(belt, tip))) < 130

    // An arrow's arms trail behind its tip.
    expect brightness(pixel(tab, spot_on(belt, tip - 0.06, right: 0.09))) > 80
    expect brightness(pixel(tab, spot_on(belt, tip + 0.06, right: 0.09))) < 50
  }

  threads = uncovered_lines(first_airport())
    .keys()
    .filter(sticker => sorter.stickers_in_service().has(sticker))
  expect threads.count(sticker => brightness(pixel(tab, lane_of(sticker))) > 130)
    > threads.size * 9 / 10
}

test "a suitcase shows its top sticker, and has the next one on after a junction" {
  set_time_limit(8m)
  tab = open_page()
  var airport = first_airport()
  for _ in 0..2 {
    // Those that left an odd number of ticks ago are in the middle of their belts.
    tops = airport.rides.keys()
      .filter(number => (airport.now - airport.rides[number].left_at) % 2 == 1)
      .map(number => airport.sorter.suitcases[number].top())
      .filter(top => spot_on(top.belt, 0.5).is_in_window())
    expect tops.size > 30
    for top in tops[..20] {
      seen = pixel(tab, spot_on(top.belt, 0.53))
      expect ink_of(seen) == top.color and brightness(seen) > 200
    }

    wait(1160ms)
    look(tab)
    for _ in 0..2 { airport.tick() }
  }
}

// The lines in view whose belts have no suitcase on or near them.
fn uncovered_lines(airport: Airport) -> Map<Sticker, Meaning> {
  tops = airport.sorter.suitcases.values().map(suitcase => suitcase.top().belt)
  airport.sorter.tables.meanings.filter((sticker, _) => {
    lane_of(sticker).is_in_window()
      and spot_of(sticker.belt.to).is_in_window()
      and not tops.any(top => top.from == sticker.belt.from or top.from == sticker.belt.to)
  })
}

test "a thread is dashed while it drains" {
  set_time_limit(8m)
  tab = open_page()
  airport = first_airport()
  in_service = airport.sorter.stickers_in_service()
  for is_draining in [false, true] {
    stickers =
      uncovered_lines(airport).keys().filter(sticker => in_service.has(sticker) != is_draining)
    expect not stickers.is_empty()
    for sticker in stickers[..min(stickers.size, 5)] {
      along =
        [0.42, 0.44, 0.46, 0.54, 0.56, 0.58].map(part => pixel(tab, lane_of(sticker, along: part)))
      expect along.any(seen => ink_of(seen) != sticker.color) == is_draining
    }
  }
}

test "a thread takes on its next color inside the junction" {
  set_time_limit(8m)
  tab = open_page()
  airport = first_airport()
  in_service = airport.sorter.stickers_in_service()
  var checked = 0
  for sticker, meaning in uncovered_lines(airport) {
    // In a quiet junction, no other thread crosses over this one as it leaves.
    sharing = airport.sorter.tables.meanings.count((other, _) => other.belt.to == sticker.belt.to)
    if sharing <= 3 and in_service.has(sticker) and meaning.next is some(next) {
      expect ink_of(pixel(tab, lane_of(next, along: 0.23))) == next.color
      checked += 1
    }
  }

  expect checked > 3
}

test "a suitcase glides between ticks, with its older stickers showing under the top one" {
  set_time_limit(8m)
  airport = first_airport()
  thick = airport.sorter.suitcases.filter((number, suitcase) => {
    (airport.now - airport.rides[number].left_at) % 2 == 0
      and suitcase.layers.size > 6
      and suitcase.layers.size < suitcase.ticket.size
      and spot_on(suitcase.top().belt, 0.5).is_in_window()
  })

  tab = open_page()
  wait(400ms)
  look(tab)
  var older_seen = 0
  for _, suitcase in thick {
    top = suitcase.top()
    expect ink_of(pixel(tab, spot_on(top.belt, 0.38))) == top.color
    edges = [0.24, 0.52].flat_map(
      along => [-0.05, 0.05].map(right => spot_on(top.belt, along, right: right))
    )

    // Leather could pass for the warmer three colors.
    cool = edges.filter_map(spot => ink_of(pixel(tab, spot))).filter(color => Int(color) >= 3)
    if cool.any(color => color != top.color) { older_seen += 1 }
  }

  expect thick.size > 5 and older_seen > 2
}

test "a desk is a bright plate with a dark letter" {
  set_time_limit(8m)
  tab = open_page()
  expect brightness(pixel(tab, plate_of(desk_h))) > 180
  bar_of_the_h = pixels_across(tab, spot_of(desk_h), 3)
  expect bar_of_the_h.all(seen => brightness(seen) < 90)
}

test "a gate's code is lit if suitcases are expected there, and gray if not" {
  set_time_limit(8m)
  tab = open_page()
  airport = first_airport()
  var kinds = Set<Bool>()
  for k, stand in airport.stands {
    gate = spot_of(terminal.gates[k].at)
    if not gate.is_in_window() or airport.now - stand.refused_at < 5 { continue }
    letter = pixels_across(tab, gate, 8).max_by(brightness) else panic("no pixels")
    expect if stand.expected > 0 { letter.r > letter.b + 40 } else { letter.b > letter.r + 15 }
    kinds.add(stand.expected > 0)
  }

  expect kinds.size == 2
}

test "an aircraft stands at each gate that's loading, and at no other" {
  set_time_limit(8m)
  tab = open_page()
  airport = first_airport()
  var kinds = Set<Bool>()
  for k in 58..63 {
    // These gates are along the north side of the west pier.
    stand = airport.stands[k]
    if airport.now - stand.changed_at < 12 { continue }
    seen = pixel(tab, spot_of(terminal.gates[k].at).plus(0.0, -55.0))
    expect if stand.is_occupied { brightness(seen) > 180 } else { brightness(seen) < 90 }
    kinds.add(stand.is_occupied)
  }

  expect kinds.size == 2
}

test "a belt that's asked for a seventh color is outlined in red" {
  set_time_limit(8m)
  var ticks = 1
  while newly_refused(ticks).is_empty() { ticks += 1 }
  edge = spot_on(newly_refused(ticks)[0], 0.5, right: 0.22)

  tab = open_page()
  expect ink_of(pixel(tab, edge)) != :red
  wait(600ms * ticks)
  look(tab)
  expect ink_of(pixel(tab, edge)) == :red
}

fn newly_refused(ticks: Int) -> List<Belt> {
  airport = airport_after(ticks)
  airport.overflows
    .filter(overflow => overflow.was_refused and overflow.at == airport.now - 1)
    .map(overflow => overflow.belt)
    .filter(belt => spot_on(belt, 0.5).is_in_window())
}

test "the heading counts what happens, which the buttons can pause and hurry" {
  set_time_limit(8m)
  tab = open_page()
  wait(1200ms)
  expect tab.texts(css("header dd")) == counts(airport_after(2))
  tab.click("Pause")
  wait(1200ms)
  expect tab.texts(css("header dd")) == counts(airport_after(2))
  tab.click("Fast forward")
  wait(1s)
  expect tab.texts(css("header dd")) == counts(airport_after(7))
}

fn counts(airport: Airport) -> List<Text> {
  gates = airport.journeys.values().map(journey => journey.request.gate)
    + airport.rides.values().map(ride => ride.request.gate)
  figures = [airport.rides.size, airport.sorter.delivered, airport.rerouted, airport.refused]
  ["{Set.of(gates).size}/210"]
    + figures.map(figure => "{figure}")
    + ["{airport.percent_accepted()}%"]
}

test "the airport goes on from where it was when a lost GPU comes back" {
  set_time_limit(8m)
  tab = open_page()
  wait(1200ms)
  tab.click("Pause")
  tab.lose_gpu(1s)
  tab.set_gpu_drawing(true)
  tab.set_frame_rate(1)
  wait(6s)
  expect tab.texts(css("header dd")) == counts(airport_after(2))
  expect brightness(pixel(tab, plate_of(desk_h))) > 180
}

test "the keys pick tools, pause, and open the help" {
  tab = open_tab("/")
  tab.press("d")
  tab.press("k")
  expect tab.texts(css("[aria-pressed=true]:not(.icon)")) == ["Draw"]
  expect tab.attribute("Pause", "aria-pressed") == "true"
  tab.press("j")
  expect tab.is_visible("Request a journey") and tab.attribute("Look", "aria-pressed") == "true"
  tab.press("escape")
  expect not tab.is_visible("Request a journey")

  tab.press("?")
  expect tab.is_visible("How six colors reach 210 cities")
  expect tab.has_text(css("dialog"), "press a sticker under Reads to repaint that line")
  tab.click("Back to the belts")
  expect not tab.is_visible("How six colors reach 210 cities")
}

// The cursor appears in the middle of the window, two steps west of the hall's empty center.
test "the keys alone can draw and erase belts" {
  tab = open_tab("/")
  press_each(tab, "d c right c right right c")
  expect tab.is_visible("2 belts laid.")
  press_each(tab, "e c left c")
  expect tab.is_visible("1 belt closed.")
}

test "the keys alone can read a junction's table, and peel the suitcase that's there" {
  tab = open_tab("/")
  press_each(tab, "c left left left left left left c")
  expect tab.texts(css("aside h2")) == ["Junction 30·30"]

  airport = first_airport()
  there = airport.rides.keys().filter(number => {
    (airport.now - airport.rides[number].left_at) % 2 == 0
      and airport.sorter.suitcases[number].top().belt.from == place(-20, 0)
  })

  tab.press("p")
  expect tab.has_text(css("aside p"), "Suitcase {there[0]} has")
}

test "on a phone the controls fit, and one button shows both halls" {
  set_time_limit(8m)
  tab = open_page()
  tab.resize(390, 800)
  for box in tab.bounding_boxes(css("header, .bar")) {
    expect box.x >= 0.0 and box.x + box.width <= 390.0
  }

  tab.click("Journey")
  expect not tab.bounding_box(css("aside")).overlaps(tab.bounding_box("Draw"))
  tab.click("Close")

  tab.click("See the whole airport")
  wait(2s)
  look(tab)

  // The middle of the bridge is now the middle of the window, and there's only apron far above it.
  expect brightness(tab.color_at(css("canvas"), 195.0, 400.0)) > 65
  expect brightness(tab.color_at(css("canvas"), 195.0, 360.0)) < 50
}

test "turning the traffic off empties the belts, and then there's nothing to peel" {
  set_time_limit(8m)
  tab = open_page()
  tab.set_frame_rate(4)
  tab.type("Traffic", "No traffic")
  tab.click("Fast forward")
  wait(30s)
  expect tab.texts(css("header dd"))[..2] == ["0/210", "0"]
  tab.click("Peel")
  expect tab.count(css("aside")) == 0
}

test "clicking and typing at random breaks nothing" {
  set_time_limit(8m)
  open_tab("/").run_random_steps(60)
}
