// The notices that tell what a change to the airport has done.
import test_tabs { css, wait }
import ../looking {
  ask_in_place, go_to_bridge, hold_still, notices, open_empty_page, spot_of, stroke,
  stroke_on_bridge,
}
import ../rules/grid { place }
import ../rules/helpers { belt_to, detour_round }

with test_tabs

test "journeys that an erased belt cuts off wait, and are said to start when it's drawn again" {
  set_time_limit(8m)
  tab = open_empty_page()
  for desk in ["A", "H"] { ask_in_place(tab, desk, "Phuket") }
  tab.click("Your journeys")
  tab.click("A to Phuket")
  hold_still(tab)
  go_to_bridge(tab)
  stroke_on_bridge(tab, "Erase", [belt_to(45)])
  expect notices(tab) == ["1 belt closed. 2 journeys cut off."]
  expect tab.is_visible("Waiting for belts.")
  expect tab.has_text(css("aside"), "It will start by itself, once it has a way.")

  wait(4s)
  stroke_on_bridge(tab, "Draw", [belt_to(45)])
  expect notices(tab) == ["2 waiting journeys have started.", "1 belt laid."]
}

test "a journey that has a way round an erased belt is said to have moved, and not to have started" {
  set_time_limit(8m)
  belt = belt_to(45)
  tab = open_empty_page()
  ask_in_place(tab, "A", "Phuket")
  go_to_bridge(tab)
  stroke_on_bridge(tab, "Draw", detour_round(belt))
  expect notices(tab) == ["2 belts laid."]

  wait(4s)
  stroke_on_bridge(tab, "Erase", [belt])
  expect notices(tab) == ["1 belt closed. 1 journey moved."]
}

test "a belt that's drawn into a desk isn't laid, and the only notice says why" {
  set_time_limit(8m)
  (junction, desk) = (place(-13, -1), place(-14, -1))
  expect names.of_place(junction) == "Junction 29·37" and names.of_place(desk) == "Desk G"

  tab = open_empty_page()
  stroke(tab, "Draw", [spot_of(junction), spot_of(desk)])
  expect notices(tab) == ["A belt can't run into a desk or out of a gate."]
}
