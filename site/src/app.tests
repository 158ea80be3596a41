import test_tabs { css, open_tab, wait }
import ./looking {
  brightness, first_airport, ink_of, lane_of, look, open_page, pixel, spot_of, spot_on,
}
import ./rules/grid { Belt, place }

with test_tabs

test "without a GPU, the page says what it needs" {
  tab = open_tab("/")
  expect tab.is_visible("This page needs WebGPU.")
}

test "belts lie on a lit floor, with the dark apron outside" {
  tab = open_page()
  floor = pixel(tab, spot_of(place(-6, 0)).plus(8.0, 8.0))
  expect 60 < brightness(floor) < 110
  expect brightness(pixel(tab, spot_of(place(-7, 4)))) < brightness(floor) - 10
  expect brightness(pixel(tab, spot_of(place(-7, 1)).plus(0.0, 12.0))) < brightness(floor) - 15
}

test "each color that's in service has a thread in its own lane" {
  tab = open_page()
  lanes = first_airport().sorter
    .stickers_in_service()
    .keys()
    .filter(sticker => lane_of(sticker).is_in_window())
  expect lanes.size > 300
  for k in 0..lanes.size by 12 {
    expect ink_of(pixel(tab, lane_of(lanes[k]))) == lanes[k].color
  }
}
