import test_tabs { BrowserTab, becomes_true, css, open_tab, wait }
import ../looking {
  ask_in_place, brightness, framed, hold_still, ink_of, is_plate, is_ringed, look, open_empty_page,
  pixel, plate_of, press_each, ringed_sides, rows, spot_of, spot_on, tap, type_request,
}
import ../rules/airport { Airport }
import ../rules/grid { Belt, place }
import ../rules/helpers {
  anchorage, ask, belt_to, belt_to_anchorage, desk_h, place_of_desk, the_six, viewers_request,
  with_the_six,
}

with test_tabs

test "the list begins empty, and its button has no count" {
  tab = open_tab("/")
  tab.click("Your journeys")
  expect tab.is_visible("None yet. Tap a desk and a gate to ask for one.")
}

test "rows are cancelled, and the oldest that's waiting starts, while the airport is paused" {
  set_time_limit(8m)
  tab = open_empty_page()
  for (desk, city) in the_six { type_request(tab, desk, city) }
  type_request(tab, "H", "Brunei")
  type_request(tab, "G", "Singapore")
  tab.click("Your journeys 2 waiting")
  expect rows(tab)
    == the_six.map(((desk, city)) => "{desk} to {city}, 0, 0, Sending")
      + ["H to Brunei, 0, 0, Waiting for colors", "G to Singapore, 0, 0, Waiting for colors"]

  tab.click("Cancel D to Phuket")
  expect rows(tab)[3] == "D to Phuket, 0, 0, Cancelled" and not tab.is_visible("Cancel D to Phuket")
  expect rows(tab)[6..]
    == ["H to Brunei, 0, 0, Sending", "G to Singapore, 0, 0, Waiting for colors"]
  expect tab.is_visible("Desk H to Brunei has started.")
    and tab.is_visible("Your journeys 1 waiting")
  tab.click("Cancel A to Beirut")
  expect rows(tab)[7] == "G to Singapore, 0, 0, Sending" and tab.count(css(".count")) == 0

  tab.click("Fast forward")
  expect becomes_true(30s, () => rows(tab)[1].starts_with("B to Samarkand, 16, "))
  expect rows(tab)[1].ends_with("Arriving") and not rows(tab)[1].contains("16, 16")
  wait(40s)
  expect rows(tab).size == 5 and rows(tab).all(row => row.ends_with(", 16, 16, Delivered"))
}

test "the keys alone can list the journeys, cancel one and open another" {
  tab = open_tab("/")
  type_request(tab, "A", "Tokyo")
  type_request(tab, "B", "Sydney")
  tab.click("Close")

  // Close and the table itself come before the first row.
  press_each(tab, "y tab tab tab")
  expect tab.is_focused("A to Tokyo")
  press_each(tab, "tab enter")
  expect rows(tab)[0] == "A to Tokyo, 0, 0, Cancelled" and tab.is_focused("A to Tokyo")
  press_each(tab, "tab enter")
  expect tab.value("Destination") == "Sydney (SYD)" and tab.is_focused("Details")
  press_each(tab, "tab tab tab tab enter y")
  expect rows(tab)[1] == "B to Sydney, 0, 0, Cancelled"
}

test "on a phone the rows fit, with their Cancel buttons" {
  set_time_limit(8m)
  tab = open_tab("/")
  tab.resize(360, 740)
  type_request(tab, "A", "Antananarivo")
  type_request(tab, "A", "Ho Chi Minh City")
  tab.click(css(".yours"))
  expect not tab.overflows_horizontally(css(".journeys"))
  for box in tab.bounding_boxes(css(".bar, aside button")) {
    expect box.x >= 0.0 and box.x + box.width <= 360.0
  }

  tab.click("Cancel A to Ho Chi Minh City")
  expect rows(tab)[1] == "A to Ho Chi Minh City, 0, 0, Cancelled"
}

test "choosing a row brings its journey into view, and lights it" {
  set_time_limit(8m)
  var airport = Airport()
  route = copy airport.sorter.route_of(ask(edit airport, "X", "Tokyo")) else panic("refused")
  places = [route[0].from] + route.map(belt => belt.to)

  tab = open_empty_page()
  ask_in_place(tab, "X", "Tokyo")
  ask_in_place(tab, "G", "Vancouver")
  tab.click("Your journeys")
  tab.click("X to Tokyo")
  expect tab.value("Destination") == "Tokyo (HND)" and tab.has_text(css("aside"), "Sending.")
  wait(3s)
  tab.set_frame_rate(30)
  wait(300ms)
  look(tab)
  for belt in route {
    across = List.filled_by(13, k => framed(spot_on(belt, 0.5, right: F64(k - 6) * 0.02), places))
    expect across.any(spot => brightness(pixel(tab, spot)) > 200)
  }
}

// Whether a belt has a red outline, which is neither dimmed nor a thread.
fn is_outlined(tab: BrowserTab, belt: Belt) -> Bool {
  edge = pixel(tab, spot_on(belt, 0.5, right: 0.22))
  ink_of(edge) == :red and brightness(edge) > 200
}

test "a waiting journey shows the belts that block it now, and the view stays put as it starts" {
  set_time_limit(8m)
  (first, last) =
    (Belt { from: place(-8, 1), to: place(-7, 1) }, Belt { from: place(-6, 1), to: place(-5, 1) })
  tab = open_empty_page()
  for (desk, city) in the_six { ask_in_place(tab, desk, city) }
  ask_in_place(tab, "H", "Brunei")
  tab.click("Your journeys 1 waiting")
  tab.click("H to Brunei")
  hold_still(tab)
  tab.set_frame_rate(30)
  wait(600ms)
  look(tab)
  expect is_outlined(tab, first) and is_outlined(tab, last)

  // The colors come free from west to east, behind the last suitcases.
  reason = tab.texts(css("aside [role=status] p"))[0]
  tab.click("Pause")
  expect becomes_true(60s, () => tab.has_text(css("aside"), "seventh color on 12 belts"))
  look(tab)
  expect not reason.contains("12 belts") and not is_outlined(tab, first)

  expect becomes_true(30s, () => tab.is_visible("Desk H to Brunei has started."))
  wait(1s)
  look(tab)
  expect is_plate(tab, plate_of(desk_h))
}

fn show_list(tab: BrowserTab) {
  tab.click(css(".yours"))
  tab.set_frame_rate(30)
  wait(600ms)
  look(tab)
}

test "the list shows the pale line of a journey that waits for colors, until it's cancelled" {
  set_time_limit(8m)
  var airport = with_the_six()
  obstacle = airport.request(viewers_request("H", "Brunei")).answer.plan.obstacle()
    else panic("it has a way")
  used = airport.sorter.tables.meanings.keys().map(sticker => sticker.belt)
  spots = obstacle.wanted.filter(belt => not used.has(belt)).map(belt => spot_on(belt, 0.5))
  (west, east) = (
    spots.filter(spot => spot.is_in_window()),
    spots.map(spot => spot.plus(-1200.0, -448.0)).filter(spot => spot.is_in_window()),
  )
  expect west.size > 2 and east.size > 2

  tab = open_empty_page()
  for (desk, city) in the_six { ask_in_place(tab, desk, city) }
  ask_in_place(tab, "H", "Brunei")
  show_list(tab)
  expect west
    .map(spot => pixel(tab, spot))
    .all(seen => brightness(seen) > 130 and ink_of(seen) is none)
  expect is_outlined(tab, belt_to(43)) and ringed_sides(tab, spot_of(desk_h)) == 0

  for _ in 0..12 { tab.press("right") }
  for _ in 0..7 { tab.press("down") }
  look(tab)
  expect east
    .map(spot => pixel(tab, spot))
    .all(seen => brightness(seen) > 130 and ink_of(seen) is none)
  tab.click("Cancel H to Brunei")
  look(tab)
  expect east.all(spot => brightness(pixel(tab, spot)) < 80)
}

test "the list rings the desk and gate of a journey that waits for belts, and no others" {
  set_time_limit(8m)
  tab = open_empty_page()
  tab.click("Erase")
  tap(tab, spot_on(belt_to_anchorage, 0.5))
  ask_in_place(tab, "H", "Anchorage")
  ask_in_place(tab, "G", "Vancouver")
  show_list(tab)
  expect rows(tab) == ["H to Anchorage, 0, 0, Waiting for belts", "G to Vancouver, 0, 0, Sending"]
  expect is_ringed(tab, spot_of(desk_h)) and is_ringed(tab, spot_of(anchorage))
  expect ringed_sides(tab, spot_of(place_of_desk("G"))) == 0
}
