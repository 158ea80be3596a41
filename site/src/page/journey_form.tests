// Which journeys the panel's two fields ask for, and when.
import random
import test_tabs { BrowserTab, css, open_tab, wait }
import ../looking {
  Spot, ask_in_place, go_to_bridge, list_journeys, notices, open_empty_page, press_each, spot_of,
  stroke_on_bridge, tap, type_request,
}
import ../rules/grid { Place }
import ../rules/helpers { belt_to, desk_h, place_of_gate }
import ../rules/terminal

with test_tabs

// The desk, the city, and the first word of any answer.
fn shown(tab: BrowserTab) -> (Text, Text, Text) {
  desk = tab.value("Desk").to_int() else panic("a desk's value is its number")
  (
    terminal.desks.get(desk)?.name else "",
    tab.value("Destination"),
    tab.texts(css("aside [role=status] strong")).first() else "",
  )
}

// The names of the journeys in the list, which takes the place of the panel.
fn listed(tab: BrowserTab) -> List<Text> { list_journeys(tab).map(row => Text(row.cut(',').0)) }

// Where a place is while the whole airport is in view.
fn from_afar(at: Place) -> Spot {
  scale = 0.45 * 1000.0 / 29.0 / 56.0
  Spot { x: 500.0, y: 320.0 }.plus(
    (spot_of(at).x - 1256.0) * scale,
    (spot_of(at).y - 320.0) * scale,
  )
}

test "a city that's typed over is unpicked, so a desk asks for nothing until another is picked" {
  set_time_limit(8m)
  is_tapped = each(false, true)
  tab = open_empty_page()
  if is_tapped {
    tab.click("See the whole airport")
    wait(3s)
    tap(tab, from_afar(place_of_gate("Tokyo")))
  } else {
    tab.click("Journey")
    tab.type("Destination", "Tokyo")
    tab.press("enter")
  }

  expect shown(tab) == ("", "Tokyo (HND)", "")
  tab.type("Destination", "Paris")
  if is_tapped { tap(tab, from_afar(desk_h)) } else { tab.type("Desk", "Desk H") }

  expect shown(tab) == ("H", "Paris", "")
  tab.click("Destination")
  tab.press("down")
  tab.press("enter")
  expect shown(tab) == ("H", "Paris (CDG)", "Accepted.")
  expect listed(tab) == ["H to Paris"]
}

test "typing over a city takes its answer off the panel, but keeps the desk and the journey" {
  set_time_limit(8m)
  tab = open_empty_page()
  type_request(tab, "A", "Tokyo")
  expect shown(tab) == ("A", "Tokyo (HND)", "Accepted.")
  tab.type("Destination", "Paris")
  expect shown(tab) == ("A", "Paris", "")
  tab.press("enter")
  expect listed(tab) == ["A to Tokyo", "A to Paris"]
  expect tab.texts(css("aside .state")) == ["Sending", "Sending"]
}

test "passing over desks by the keys asks for nothing, and then Enter asks for the one that's shown" {
  set_time_limit(8m)
  keys = each("down down down down down down down down", "d e s k space h")
  tab = open_empty_page()
  tab.press("j")
  tab.type("Destination", "Tokyo")

  // The panel has the focus once a city is picked, and Close comes before Desk.
  press_each(tab, "enter tab tab")
  expect tab.is_focused("Desk")

  press_each(tab, keys)
  expect shown(tab) == ("H", "Tokyo (HND)", "") and tab.has_text(css("aside"), "Press Enter")
  tab.press("enter")
  expect shown(tab) == ("H", "Tokyo (HND)", "Accepted.")
  expect tab.has_text(css("aside"), "Of its 35 stickers")
  expect not tab.has_text(css("aside"), "Press Enter")
  expect listed(tab) == ["H to Tokyo"]
}

test "leaving a list of desks that a key opened asks for nothing, and the pointer still asks at once" {
  set_time_limit(8m)
  tab = open_tab("/")
  tab.click("Journey")
  tab.type("Destination", "Tokyo")
  press_each(tab, "enter tab tab space down down escape")
  expect shown(tab) == ("B", "Tokyo (HND)", "")

  tab.click("Desk")
  tab.type("Desk", "Desk H")
  expect listed(tab) == ["H to Tokyo"]
}

test "a code that's typed picks its own city, and not one that has those letters in its name" {
  tab = open_tab("/")
  tab.click("Journey")
  tab.type("Desk", "Desk A")
  tab.type("Destination", "SIN")
  tab.press("enter")
  expect tab.value("Destination") == "Singapore (SIN)"
}

test "a city with no flights asks for nothing, and a desk that's chosen after an answer starts afresh" {
  set_time_limit(8m)
  tab = open_empty_page()
  tab.click("Journey")
  tab.type("Desk", "Desk A")
  tab.type("Destination", "Atlantis")
  expect tab.is_visible("No flights go there.")
  tab.press("enter")
  expect shown(tab) == ("A", "Atlantis", "")

  tab.type("Destination", "Tokyo")
  tab.press("enter")
  tab.click("Desk")
  tab.type("Desk", "Desk H")
  expect shown(tab) == ("H", "", "")
  expect tab.is_visible("These are the desk's journeys so far. Tap a gate to add one.")
  expect listed(tab) == ["A to Tokyo"]
}

test "a request that finds the waiting list full stays refused until it's asked for again" {
  set_time_limit(8m)
  tab = open_empty_page()
  go_to_bridge(tab)
  stroke_on_bridge(tab, "Erase", [belt_to(45)])
  for _ in 0..13 {
    expect not tab.is_visible("Ask again")
    ask_in_place(tab, "A", "Phuket")
  }

  expect tab.is_visible("The waiting list is full, so this one won't start by itself.")
  wait(4s)
  stroke_on_bridge(tab, "Draw", [belt_to(45)])
  expect notices(tab) == ["12 waiting journeys have started.", "1 belt laid."]
  expect shown(tab) == ("A", "Phuket (HKT)", "Refused.")

  tab.click("Ask again")
  expect shown(tab) == ("A", "Phuket (HKT)", "Accepted.")
  expect tab.is_visible("Of its 33 stickers, 33 could be shared with other journeys.")
  expect list_journeys(tab).size == 13
}

// ## Anything at all

type Step = write | enter | choose | pass_over | confirm | start_again

test "whatever is done in the panel, the journeys are just those that it showed as they were asked for" {
  set_time_limit(8m)
  var rng = random.new(each(0..3)), asked = List<Text>()
  tab = open_tab("/")
  tab.click("Journey")

  // Twelve are sure of a place in the list, even if they all have to wait.
  while asked.size < 12 {
    // There are few of each, so that a step often repeats an earlier one.
    (desk, city) = (["A", "B", "C"][rng.below(3)], ["Tokyo", "Paris", "Lima"][rng.below(3)])
    (had_desk, had_city, had_answer) = shown(tab)

    // Only a city that has been picked has its code after it.
    is_picked = had_city.ends_with(")")
    is_ready = is_picked and not had_desk.is_empty() and had_answer.is_empty()
    expect tab.has_text(css("aside"), "Press Enter") == is_ready
    match Step.all[rng.below(Step.all.size)] {
      :write => {
        tab.type("Destination", city)
        expect shown(tab) == (had_desk, city, "")
      }
      :enter => {
        tab.type("Destination", city)
        tab.press("enter")
        expect shown(tab).0 == had_desk and shown(tab).1.starts_with("{city} (")
        expect shown(tab).2.is_empty() == had_desk.is_empty()
      }
      :choose => {
        if desk == had_desk { continue }
        tab.type("Desk", "Desk {desk}")
        asks = is_picked and had_answer.is_empty()
        expect shown(tab).0 == desk and shown(tab).2.is_empty() != asks
      }
      :pass_over => {
        tab.press_in("Desk", if had_desk == "C" { "up" } else { "down" })
        expect shown(tab).0 != had_desk and shown(tab).1 == had_city and shown(tab).2.is_empty()
      }
      :confirm => {
        tab.press_in(["Desk", "Destination"][rng.below(2)], "enter")

        // With nothing to ask for, Enter opens the list of desks.
        if tab.count(css("select:open")) > 0 { tab.press("escape") }
        if not is_ready and shown(tab) == (had_desk, had_city, had_answer) { continue }

        // In the city's field, Enter may pick a city that has only been typed.
        expect had_answer.is_empty() and shown(tab).1.starts_with(had_city)
        expect shown(tab).0 == had_desk and shown(tab).2.is_empty() == had_desk.is_empty()
      }
      :start_again => {
        tab.click("Journey")
        expect shown(tab) == ("", "", "")
      }
    }

    (from, to, answer) = shown(tab)
    if not answer.is_empty() { asked.push("{from} to {to.cut('(').0.trim()}") }
  }

  expect listed(tab) == asked
}
