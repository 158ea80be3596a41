// Which journeys the panel's two fields ask for, and when.
import test_tabs { BrowserTab, css, wait }
import ../looking { Spot, open_empty_page, spot_of, tap, type_request }
import ../rules/grid { Place }
import ../rules/helpers { viewers_request }

with test_tabs

// The desk, the city, and the first word of any answer.
fn shown(tab: BrowserTab) -> (Text, Text, Text) {
  desk = tab.value("Desk").to_int() else panic("a desk's value is its number")
  (
    terminal.desks.get(desk)?.name else "",
    tab.value("Destination"),
    tab.texts(css("aside [role=status] strong")).first() else "",
  )
}

// This puts the list in place of the panel.
fn listed(tab: BrowserTab) -> List<Text> {
  tab.click(css(".yours"))
  tab.texts(css("aside .row-link"))
}

// Where a place is while the whole airport is in view.
fn from_afar(at: Place) -> Spot {
  scale = 0.45 * 1000.0 / 29.0 / 56.0
  Spot { x: 500.0, y: 320.0 }.plus(
    (spot_of(at).x - 1256.0) * scale,
    (spot_of(at).y - 320.0) * scale,
  )
}

test "a city that's typed over is unpicked, so a desk asks for nothing until another is picked" {
  set_time_limit(8m)
  (is_tapped, request) = (each(false, true), viewers_request("H", "Tokyo"))
  tab = open_empty_page()
  if is_tapped {
    tab.click("See the whole airport")
    wait(3s)
    tap(tab, from_afar(terminal.gates[request.gate].at))
  } else {
    tab.click("Journey")
    tab.type("Destination", "Tokyo")
    tab.press("enter")
  }

  expect shown(tab) == ("", "Tokyo (HND)", "")
  tab.type("Destination", "Paris")
  if is_tapped {
    tap(tab, from_afar(terminal.desks[request.desk].at))
  } else {
    tab.type("Desk", "Desk H")
  }

  expect shown(tab) == ("H", "Paris", "")
  tab.click("Destination")
  tab.press("down")
  tab.press("enter")
  expect shown(tab) == ("H", "Paris (CDG)", "Accepted.")
  expect listed(tab) == ["H to Paris"]
}

test "typing over a city takes its answer off the panel, but keeps the desk and the journey" {
  set_time_limit(8m)
  tab = open_empty_page()
  type_request(tab, "A", "Tokyo")
  expect shown(tab) == ("A", "Tokyo (HND)", "Accepted.")
  tab.type("Destination", "Paris")
  expect shown(tab) == ("A", "Paris", "")
  tab.press("enter")
  expect listed(tab) == ["A to Tokyo", "A to Paris"]
  expect tab.texts(css("aside .state")) == ["Sending", "Sending"]
}
