import test_tabs { css, open_tab, wait }
import ./looking {
  brightness, first_airport, ink_of, lane_of, look, open_page, pixel, spot_of, spot_on,
}
import ./rules/grid { Belt, place }

with test_tabs

test "without a GPU, the page says what it needs" {
  tab = open_tab("/")
  expect tab.is_visible("This page needs WebGPU.")
}

test "belts lie on a lit floor, with the dark apron outside" {
  tab = open_page()
  floor = pixel(tab, spot_of(place(-6, 0)).plus(8.0, 8.0))
  expect 60 < brightness(floor) < 110
  expect brightness(pixel(tab, spot_of(place(-7, 4)))) < brightness(floor) - 10
  expect brightness(pixel(tab, spot_of(place(-7, 1)).plus(0.0, 12.0))) < brightness(floor) - 15
}

test "each color that's in service has a thread in its own lane" {
  tab = open_page()
  sorter = first_airport().sorter
  covered = sorter.suitcases.values().map(suitcase => suitcase.top().belt)
  lanes = sorter.stickers_in_service()
    .keys()
    .filter(sticker => lane_of(sticker).is_in_window() and not covered.has(sticker.belt))
  expect lanes.size > 200
  for k in 0..lanes.size by 12 {
    expect ink_of(pixel(tab, lane_of(lanes[k]))) == lanes[k].color
  }
}

test "a suitcase shows its top sticker, and has the next one on after a junction" {
  tab = open_page()
  var airport = first_airport()
  for _ in 0..2 {
    // Those that left an odd number of ticks ago are in the middle of their belts.
    tops = airport.rides.keys()
      .filter(number => (airport.now - airport.rides[number].left_at) % 2 == 1)
      .map(number => airport.sorter.suitcases[number].top())
      .filter(top => spot_on(top.belt, 0.5).is_in_window())
    expect tops.size > 30
    for top in tops[..20] {
      seen = pixel(tab, spot_on(top.belt, 0.53))
      expect ink_of(seen) == top.color and brightness(seen) > 200
    }

    wait(1160ms)
    look(tab)
    for _ in 0..2 { airport.tick() }
  }
}
