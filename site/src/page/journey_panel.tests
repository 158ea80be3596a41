// What a journey's panel says, and what the picture shows beside it.
import test_tabs { becomes_true, css, wait }
import ../looking {
  airport_after, brightness, drag, first_airport, framed, framed_zoom, hold_still, ink_of,
  is_ringed, lane_of, list_journeys, look, open_empty_page, open_page, pixel, spot_of, spot_on, tap,
  type_request,
}
import ../rules/airport { Airport, Answer, Request }
import ../rules/grid { Place }
import ../rules/helpers { anchorage, belt_to_anchorage, desk_h, gate_for, the_six }
import ../rules/terminal

with test_tabs

// Plays out a request of the viewer's on a copy of the page's first airport.
fn answer_to(desk: Int, gate: Int) -> (Airport, Answer) {
  var airport = first_airport()
  answer = airport.request(Request { desk, gate, suitcases: 16, pause: 3, is_viewers: true }).answer
  (airport, answer)
}

// The first desk and gate in view for which a request gets an answer of this kind.
fn pair_in_view(is_wanted: fn(Answer) -> Bool) -> (Int, Int) {
  airport = first_airport()
  for desk in 2..9 {
    for gate, place in terminal.gates {
      if not spot_of(place.at).is_in_window() or spot_of(place.at).x > 600.0 { continue }
      var trial = copy airport
      if is_wanted(trial.request(Request { desk, gate, suitcases: 1, pause: 1 }).answer) {
        return (desk, gate)
      }
    }
  }

  panic("no request gets such an answer")
}

test "tapping a desk and a gate opens a journey, which is lit and goes round the full belts" {
  set_time_limit(8m)
  (desk, gate) = pair_in_view(answer => answer.plan is :rerouted(_, _) and answer.shared > 0)
  (airport, answer) = answer_to(desk, gate)
  stickers = airport.sorter.stickers_of(answer.journey)

  tab = open_page()
  tab.click("Pause")
  tap(tab, spot_of(terminal.gates[gate].at))
  expect tab.has_text(css("aside"), "One journey goes there. Tap a desk to join it.")
  tap(tab, spot_of(terminal.desks[desk].at))
  hold_still(tab)
  expect tab.has_text(css("aside"), "Rerouted.")
  expect tab.has_text(
    css("aside"),
    "Of its {stickers.size} stickers, {answer.shared} could be shared",
  )
  expect tab.count(css("aside .sticker")) == stickers.size

  wait(250ms)
  look(tab)
  for sticker in stickers.filter(sticker => lane_of(sticker).is_in_window()) {
    seen = pixel(tab, lane_of(sticker))
    expect ink_of(seen) == sticker.color and brightness(seen) > 210
  }

  edge = pixel(tab, spot_on(answer.plan.full_belts()[0], 0.5, right: 0.22))
  expect ink_of(edge) is some(:orange | :yellow) and brightness(edge) > 200

  :rerouted(route, obstacle) = answer.plan else panic("not rerouted")
  passed_over =
    obstacle.wanted.first_where(belt => not route.has(belt) and not obstacle.full.has(belt))
  pale = pixel(tab, spot_on(passed_over else panic("every belt was full"), 0.5))
  expect brightness(pale) > 130 and ink_of(pale) is none
}

test "a city can be typed, and a refusal says how many belts were full" {
  set_time_limit(8m)
  tokyo = gate_for("Tokyo")
  desk = List.filled_by(12, k => k).first_where(k => answer_to(k, tokyo).1.plan is :no_color(_))
    else panic("every desk can reach Tokyo")
  (airport, answer) = answer_to(desk, tokyo)

  tab = open_page()
  tab.click("Journey")
  tab.type("Desk", "Desk {terminal.desks[desk].name}")
  tab.type("Destination", "hnd")
  tab.press("enter")
  expect tab.value("Destination") == "Tokyo (HND)"
  expect tab.has_text(
    css("aside"),
    "Refused. It would need a seventh color on {answer.plan.full_belts().size} belt",
  )
  expect tab.texts(css(".refused dd")) == ["{airport.refused}"]
  expect tab.has_text(css("aside"), "Waiting for colors.") and not tab.is_visible("Ask again")

  // Twelve can wait, and the next has to be asked for again.
  for _ in 0..12 {
    expect not tab.has_text(css("aside"), "The waiting list is full")
    tab.type("Destination", "hnd")
    tab.press("enter")
  }

  expect tab.has_text(css("aside"), "Refused. It would need a seventh color")
  expect tab.has_text(css("aside"), "The waiting list is full")
  tab.click("Ask again")
  expect tab.texts(css(".refused dd")) == ["{airport.refused + 13}"]

  // A stroke doesn't ask again for it, or count those that go on waiting.
  for key in ["d", "c", "right", "c", "right", "c"] { tab.press(key) }
  expect tab.is_visible("1 belt laid.")
  expect tab.texts(css(".refused dd")) == ["{airport.refused + 13}"]
  expect tab.is_visible("Your journeys 12 waiting")
}

test "a journey that's cut off is shown as refused, and starts again once there's a way" {
  set_time_limit(8m)
  tab = open_page()
  tab.click("Pause")
  tab.click("Draw")
  drag(tab, desk_h, anchorage)
  tab.pointer_up()
  tab.click("Look")
  tap(tab, spot_of(desk_h))
  tap(tab, spot_of(anchorage))
  expect tab.has_text(css("aside"), "Accepted.")

  tab.click("Erase")
  tap(tab, spot_on(belt_to_anchorage, 0.5))
  drag(tab, desk_h, anchorage)
  tab.pointer_up()
  expect tab.has_text(css("aside"), "Refused. No belts lead there.")
  expect tab.has_text(css("aside"), "Waiting for belts.")

  tab.click("Draw")
  drag(tab, desk_h, anchorage)
  tab.pointer_up()
  expect tab.has_text(css("aside"), "Accepted.") and tab.has_text(css("aside"), "Sending.")
  expect tab.has_text(css("aside"), "0 of your 16 white suitcases")
}

test "the panel says when its journey has taken a shortcut" {
  set_time_limit(8m)
  tab = open_page()
  tab.type("Traffic", "No traffic")
  tap(tab, spot_of(desk_h))
  tap(tab, spot_of(anchorage))
  hold_still(tab)
  expect tab.count(css("aside .sticker")) > 4 and not tab.has_text(css("aside"), "shortcut")

  tab.click("Draw")
  drag(tab, desk_h, anchorage)
  tab.pointer_up()
  wait(700ms)
  expect tab.has_text(css("aside"), "It has since taken a shortcut, and needs 4.")
  expect tab.count(css("aside .sticker")) == 4
}

test "a journey is cancelled from its panel, and a notice says when a waiting one starts" {
  set_time_limit(8m)
  tab = open_empty_page()
  for (desk, city) in the_six { type_request(tab, desk, city) }
  tab.click("Cancel journey")
  expect tab.has_text(css("aside"), "Cancelled.") and not tab.is_visible("Cancel journey")
  expect tab.count(css(".toast")) == 0

  // One that's cancelled as it waits hasn't started, and is no longer refused for anything.
  type_request(tab, "F", "Taipei")
  type_request(tab, "G", "Singapore")
  expect tab.has_text(css("aside"), "Refused.")
  tab.click("Cancel journey")
  expect tab.has_text(css("aside"), "Cancelled.") and not tab.has_text(css("aside"), "Refused.")
  expect tab.count(css(".toast")) == 0

  type_request(tab, "H", "Brunei")
  tab.click("Fast forward")
  expect becomes_true(40s, () => tab.is_visible("Desk H to Brunei has started."))
  expect tab.has_text(css("aside"), "Accepted.") and tab.has_text(css("aside"), "Sending.")
}

test "a journey's panel says when it's been delivered, and then when it has left the list" {
  set_time_limit(8m)
  tab = open_empty_page()
  for _ in 0..5 { type_request(tab, "A", "Phuket") }
  type_request(tab, "G", "Vancouver")
  tab.click("Fast forward")
  wait(15s)
  expect tab.is_visible("Delivered.")
  wait(45s)
  expect tab.texts(css("aside [role=status] p"))
    == ["The journey has finished, and is no longer in your list."]
  expect list_journeys(tab) == List<Text>.filled(5, "A to Phuket, 16, 16, Delivered")
}

test "a city that's typed with no desk is brought into view, with its journeys or word of none" {
  set_time_limit(8m)
  airport = first_airport()
  city = each("Tokyo", "Seoul")
  gate = gate_for(city)
  bound = airport.journeys.keys().filter(number => airport.journeys[number].request.gate == gate)
  stickers = bound.flat_map(number => airport.sorter.stickers_of(number))
  places = [terminal.gates[gate].at] + stickers.map(sticker => sticker.belt.from)
  expect bound.is_empty() == (city == "Seoul") and not spot_of(places[0]).is_in_window()

  tab = open_page()
  tab.click("Pause")
  tab.click("Journey")
  tab.type("Destination", city)
  tab.press("enter")
  expect tab.has_text(css("aside"), "No journey goes there now.") == bound.is_empty()
  expect tab.has_text(css("aside"), "One journey goes there.") == (bound.size == 1)
  expect tab.has_text(css("aside"), "These journeys share a color") == (bound.size > 1)

  wait(3s)
  look(tab)
  expect is_ringed(tab, framed(spot_of(places[0]), places), belt_pixels: framed_zoom(places))
}

test "the panel says that one journey goes to a typed city, and that two share a color" {
  set_time_limit(8m)
  tab = open_empty_page()
  for desk in ["A", "H"] {
    type_request(tab, desk, "Phuket")
    tab.click("Close")
    tab.click("Journey")
    tab.type("Destination", "Phuket")
    tab.press("enter")
    expect tab.has_text(css("aside"), "One journey goes there.") == (desk == "A")
    expect tab.has_text(css("aside"), "These journeys share a color") == (desk == "H")
  }
}

// A gate that two colors lead to from one belt, so that its journeys meet there and part later.
fn reached_two_ways(airport: Airport) -> Place? {
  ways = airport.sorter.stickers_in_service()
    .keys()
    .map(sticker => (sticker.belt, airport.sorter.tables.meanings[sticker].route.last()?.to))
  ways.first_where(way => ways.count(other => other == way) > 1)?.1
}

test "journeys to a city that meet and then part aren't said to share a color from there" {
  set_time_limit(8m)
  var ticks = 0
  while reached_two_ways(airport_after(ticks)) is none { ticks += 5 }
  gate = reached_two_ways(airport_after(ticks)) else panic("it was just found")

  tab = open_page()
  tab.set_frame_rate(5)
  wait(600ms * ticks + 200ms)
  tab.click("Pause")
  tab.click("Journey")
  tab.type("Destination", names.of_place(gate))
  tab.press("enter")
  expect tab.has_text(css("aside"), "share a color once the rest of their way is the same.")
}
