// Drawing, erasing and moving the view.
import test_tabs { BrowserTab, TestColor, css, wait }
import ../looking {
  Spot, brightness, drag, first_airport, ink_of, is_plate, is_ringed, look, open_page, pixel,
  pixels_across, plate_of, spot_of, spot_on, tap,
}
import ../rules/grid { Belt, place }
import ../rules/helpers { anchorage, belt_to_anchorage, desk_h, place_of_desk }

with test_tabs

// The brightest pixel along the middle of a belt that runs east or west, which is one of its
// treads.
fn tread_of(tab: BrowserTab, belt: Belt, right: F64 = 0.0) -> TestColor {
  pixels_across(tab, spot_on(belt, 0.5, right: right), 7).max_by(brightness) else panic("no pixels")
}

test "a belt is sketched as it's drawn, laid on letting go, and erased by a tap" {
  set_time_limit(8m)
  belt = Belt { from: place(-5, -3), to: place(-4, -3) }
  tab = open_page()
  tab.click("Pause")
  apron = tread_of(tab, belt)
  tab.click("Draw")
  drag(tab, place(-7, -3), place(-4, -3))
  look(tab)
  expect brightness(tread_of(tab, belt)) > 220

  tab.pointer_up()
  look(tab)
  expect tab.is_visible("3 belts laid.")
  expect 100 < tread_of(tab, belt).r < 180

  tab.click("Erase")
  tap(tab, spot_on(belt, 0.4, right: 0.1))
  look(tab)
  expect tab.is_visible("1 belt closed.") and tread_of(tab, belt) == apron
}

test "a new belt's treads run the way that it was drawn, as fast as a suitcase" {
  set_time_limit(8m)
  middle = spot_on(Belt { from: place(-5, -3), to: place(-4, -3) }, 0.5)
  tab = open_page()
  tab.click("Draw")
  drag(tab, place(-7, -3), place(-4, -3))
  tab.pointer_up()
  look(tab)
  before = pixels_across(tab, middle, 7).map(seen => seen.r)
  tread = middle.plus(F64((before.find(before.max() else 0) else 0) - 7), 0.0)

  // A tenth of a second is a twelfth of a belt.
  wait(60ms)
  look(tab)
  expect pixel(tab, tread.plus(4.7, 0.0)).r > 100 and pixel(tab, tread.plus(-4.7, 0.0)).r < 40
}

test "a busy belt that's erased runs red, and the viewer is told what became of its journeys" {
  set_time_limit(8m)
  bridge = Belt { from: place(-7, 1), to: place(-6, 1) }
  var airport = first_airport()
  report = airport.erase([bridge])
  expect report.cut_off() > 1 and report.moved() == 0

  tab = open_page()
  tab.click("Erase")
  drag(tab, bridge.to, bridge.from)
  tab.pointer_up()
  look(tab)
  expect tab.is_visible("1 belt closed. {report.cut_off()} journeys cut off.")
  expect pixels_across(tab, spot_on(bridge, 0.5, right: 0.145), 10)
    .any(seen => ink_of(seen) == :red)
}

test "drawing a way for a refused journey gets it accepted" {
  set_time_limit(8m)
  expect first_airport().sorter.tables.belts.has(belt_to_anchorage)

  tab = open_page()
  tab.click("Erase")
  tap(tab, spot_on(belt_to_anchorage, 0.5))
  tab.click("Look")
  tap(tab, spot_of(desk_h))
  tap(tab, spot_of(anchorage))
  expect tab.has_text(css("aside"), "Refused. No belts lead there.")
  look(tab)
  expect pixels_across(tab, spot_of(anchorage), 8)
    .any(seen => ink_of(seen) == :red and seen.r > 200)

  tab.click("Draw")
  drag(tab, desk_h, anchorage)
  tab.pointer_up()
  expect tab.has_text(css("aside"), "Accepted.")
  expect tab.is_visible("Desk H to Anchorage has started.")
  expect tab.has_text(css("aside"), "Of its 4 stickers, 0 could be shared")
  wait(2s)
  expect tab.has_text(css("aside"), "1 of your 16 white suitcases")

  // It's somewhere on the first two belts, and its white edge is clear of any sticker.
  look(tab)
  edge = pixels_across(tab, spot_of(place(-14, -2)).plus(0.0, 8.5), 40)
  expect edge.count(seen => seen.b > 190 and ink_of(seen) is none) > 8
}

test "a drag moves the view, and so do two fingers while drawing, which lay nothing" {
  set_time_limit(8m)
  plate = plate_of(desk_h)
  tab = open_page()
  drag(tab, place(-12, 0), place(-10, 0))
  tab.pointer_up()
  look(tab)
  expect is_plate(tab, plate.plus(102.0, 10.0))

  tab.click("Draw")
  for finger in 1..=2 {
    tab.finger_down(css("canvas"), 300.0 * F64(finger), 200.0, finger: finger)
  }

  for finger in 1..=2 {
    tab.finger_move(css("canvas"), 300.0 * F64(finger), 300.0, finger: finger)
  }

  for finger in 1..=2 { tab.finger_up(finger: finger) }
  look(tab)
  expect is_plate(tab, plate.plus(102.0, 110.0)) and tab.count(css(".toast")) == 0
}

test "a city at the edge that's been brought into view stops against a drag, and follows one back" {
  set_time_limit(8m)
  tab = open_page()
  tab.resize(1280, 800)
  tab.click("Pause")
  tab.click("Journey")
  tab.type("Destination", "Sharjah")
  tab.press("enter")
  wait(3s)
  expect tab.has_text(css("aside"), "No journey goes there now.")

  // It's in the middle of what the panel leaves clear.
  sharjah = Spot { x: 458.0, y: 400.0 }
  look(tab)
  expect is_ringed(tab, sharjah, belt_pixels: 70.0)
  for (pull, moved) in [(-10.0, 0.0), (10.0, 10.0)] {
    tab.point_at(css("canvas"), 300.0, 300.0)
    tab.pointer_down()
    tab.point_at(css("canvas"), 300.0 + pull, 300.0)
    tab.pointer_up()
    look(tab)
    expect is_ringed(tab, sharjah.plus(moved, 0.0), belt_pixels: 70.0)
  }
}

test "the arrows still move the view after a button has been pressed" {
  set_time_limit(8m)
  plate = plate_of(desk_h)
  tab = open_page()
  tab.click("Pause")
  tab.press("left")
  look(tab)
  expect is_plate(tab, plate.plus(100.0, 0.0))
}

test "an arrow moves the view whichever button has the focus, but not from a field" {
  set_time_limit(8m)
  tab = open_page()
  tab.click("Journey")
  tab.press_in("Destination", "right")
  var buttons = 0
  for _ in 0..tab.count(css("button, select, input")) {
    tab.press("shift+tab")
    if tab.count(css("button:focus")) == 0 { continue }
    tab.press("right")
    buttons += 1
  }

  // Each press is a tenth of the window, which brings the east hall into view.
  look(tab)
  plate = plate_of(place_of_desk("T")).plus(-100.0 * F64(buttons), 0.0)
  expect buttons == tab.count(css("button")) and is_plate(tab, plate)
}

test "the cursor is a ring, whose line is sketched, and Escape takes both away" {
  set_time_limit(8m)
  belt = Belt { from: place(-13, 0), to: place(-12, 0) }
  ring = spot_of(belt.to).plus(16.8, 0.0)
  tab = open_page()
  for key in ["k", "d", "c", "right", "c", "right"] { tab.press(key) }
  look(tab)
  expect brightness(pixel(tab, ring)) > 200 and brightness(tread_of(tab, belt)) > 220
  expect tab.has_text(css(".hint"), "C again lays it")

  tab.press("escape")
  look(tab)
  expect brightness(pixel(tab, ring)) < 120 and brightness(tread_of(tab, belt)) < 120
  expect tab.count(css(".toast")) == 0
}
