// Peeling a suitcase, in the panel and in the picture.
import test_tabs { becomes_true, css, wait }
import ../looking {
  brightness, first_airport, hold_still, ink_of, look, open_page, pixel, spot_of, spot_on, tap,
}
import ../rules/airport { Airport }
import ../rules/grid { place }
import ../rules/terminal

with test_tabs

// A suitcase that's in the middle of a belt, and has the most layers of those that are in view.
fn well_traveled(airport: Airport) -> Int {
  airport.rides.keys()
      .filter(number => (airport.now - airport.rides[number].left_at) % 2 == 1)
      .filter(
        number => airport.sorter.suitcases[number].ticket.all(
          belt => spot_of(belt.to).is_in_window()
        )
      )
      .max_by(number => airport.sorter.suitcases[number].layers.size)
    else panic("no suitcase is in view")
}

test "tapping a suitcase peels each sticker back to its belt, and lists them from the top" {
  set_time_limit(8m)
  airport = first_airport()
  number = well_traveled(airport)
  layers = airport.sorter.suitcases[number].layers
  expect layers.size >= 5

  tab = open_page()
  tap(tab, spot_on(layers[layers.size - 1].belt, 0.5))
  hold_still(tab)
  city = terminal.gates[airport.rides[number].request.gate].city
  expect tab.has_text(css("aside h2"), " to {city}")
  listed = tab.texts(css("aside li")).map(row => Text(row.trim().cut(',').0))
  expect listed == layers.reversed().map(sticker => Text(sticker.color.name))

  // A sticker is wider than its thread, so this looks on the side that's away from its lane.
  beside = layers[..layers.size - 1].map(
    sticker => spot_on(sticker.belt, 0.5, right: if Int(sticker.color) < 3 { 0.05 } else { -0.05 })
  )
  wait(300ms)
  look(tab)
  expect beside.all(spot => brightness(pixel(tab, spot)) < 200)
  wait(600ms + 250ms * layers.size)
  look(tab)
  for k, spot in beside {
    expect ink_of(pixel(tab, spot)) == layers[k].color and brightness(pixel(tab, spot)) > 200
  }
}

test "a peeled suitcase is followed to its gate, while the rest of the airport is dimmed" {
  set_time_limit(8m)
  tab = open_page()
  floor = spot_of(place(-6, 0)).plus(8.0, 8.0)
  before = brightness(pixel(tab, floor))
  tab.set_frame_rate(5)
  tab.click("Peel")
  hold_still(tab)
  expect tab.has_text(css("aside p"), "to come.")
  tab.click("Fast forward")
  expect becomes_true(20s, () => tab.has_text(css("aside p"), "has been delivered."))

  tab.set_frame_rate(60)
  look(tab)
  expect brightness(pixel(tab, floor)) < before * 2 / 3
  tab.click("Close")
  wait(300ms)
  look(tab)
  expect brightness(pixel(tab, floor)) == before and tab.count(css("aside")) == 0
}
