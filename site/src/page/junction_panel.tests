// Reading a junction's table, and repainting its lines.
import test_tabs { BrowserTab, becomes_true, css, wait }
import ../looking {
  ask_in_place, brightness, first_airport, go_to_bridge, hold_still, ink_of, lane_of, look,
  on_bridge, open_empty_page, open_page, pixel, press_each, spot_of, tap, type_request,
}
import ../rules/grid { Belt, place }
import ../rules/helpers { bridge, the_six }
import ../rules/names
import ../rules/tables { Color, Sticker }
import ../rules/terminal

with test_tabs

// The first airport with these journeys, and its view moved east to the middle of the bridge.
fn open_bridge(journeys: [(Text, Text)]) -> BrowserTab {
  tab = open_empty_page()
  for (desk, city) in journeys { ask_in_place(tab, desk, city) }
  tab.click("Close")
  go_to_bridge(tab)
  tab
}

// Opens the table of Junction 31·`column`.
fn tap_junction(tab: BrowserTab, column: Int) {
  tap(tab, on_bridge(spot_of(place(column - 50, 1))))
  expect tab.texts(css("aside h2")) == ["Junction 31·{column}"]
}

// The colors of the stickers that a selector finds, which are all children of one element.
fn stickers_in(tab: BrowserTab, parent: Str) -> List<Text> {
  List.filled_by(
    tab.count(css("{parent} > .sticker")),
    k => color_of(tab, "{parent} > :nth-child({k + 1})"),
  )
}

fn color_of(tab: BrowserTab, selector: Str) -> Text {
  tab.attribute(css(selector), "aria-label") else "none"
}

// What each line reads and pastes, and where it leads.
fn lines(tab: BrowserTab) -> List<Text> {
  List.filled_by(tab.count(css("aside tbody tr")), k => {
    cell = "aside tbody tr:nth-child({k + 1}) td"
    reads = color_of(tab, "{cell}:nth-child(2) .sticker[role=img]:not([aria-hidden])")
    pastes = color_of(tab, "{cell}:nth-child(4) .sticker")
    "{reads} to {pastes}, {tab.texts(css("{cell}:nth-child(5)"))[0]}"
  })
}

fn open_menu(tab: BrowserTab, color: Str) { tab.click("Repaint {color}, going east") }

fn offered(tab: BrowserTab) -> List<Text> { tab.texts(css("[role=menuitem]")) }

fn pick(tab: BrowserTab, color: Str) { tab.click(css("[role=menuitem]", text: color)) }

fn journeys_stickers(tab: BrowserTab, journey: Str) -> List<Text> {
  tab.click(css(".yours"))
  tab.click(journey)
  hold_still(tab)
  stickers_in(tab, ".stickers")
}

fn has_thread(tab: BrowserTab, color: Color) -> Bool {
  seen = pixel(tab, on_bridge(lane_of(Sticker { belt: bridge, color })))
  ink_of(seen) == color and brightness(seen) > 190
}

test "tapping a junction shows its table, and lights the threads that leave it" {
  set_time_limit(8m)
  sorter = first_airport().sorter
  at = place(-19, 0)
  (east, lines) = (place(-18, 0), sorter.tables.meanings.entry_list())
  from_hall = lines
    .filter(line => line.key.belt == Belt { from: east, to: at })
    .sorted_by(line => Int(line.key.color))
  expect from_hall.size > 2

  tab = open_page()
  tap(tab, spot_of(at))
  expect tab.texts(css("aside h2")) == ["Junction 30·31"]
  expect tab.count(css("aside tbody tr")) == lines.count(line => line.key.belt.to == at)
  for k, line in from_hall {
    next = line.value.next else panic("a junction isn't a gate")
    row = "aside tbody tr:nth-child({k + 1})"
    expect tab.attribute(css("{row} td:nth-child(2) span"), "aria-label") == line.key.color.name
    expect tab.attribute(css("{row} td:nth-child(4) span"), "aria-label") == next.color.name
    arrow = match next.belt.to.row {
      0 => "←"
      1 => "↙"
      else => "↖"
    }

    expect tab.texts(css("{row} td:nth-child(1), {row} td:nth-child(3)")) == ["←", arrow]
    gate = terminal.gates.first_where(gate => gate.at == line.value.route.last()?.to)
    expect tab.has_text(css(row), gate?.city else "no gate")
  }

  wait(250ms)
  look(tab)
  expect brightness(pixel(tab, spot_of(at).plus(0.0, -25.0))) > 200
  covered = sorter.suitcases.values().map(suitcase => suitcase.top().belt)
  exits = from_hall.filter_map(line => line.value.next).filter(next => not covered.has(next.belt))
  expect exits.size > 1
  for next in exits {
    seen = pixel(tab, lane_of(next))
    expect ink_of(seen) == next.color and brightness(seen) > 190
  }
}

test "an arriving journey's line is draining, and a tap where there's no belt closes the table" {
  set_time_limit(8m)
  tab = open_empty_page()
  ask_in_place(tab, "A", "Phuket")
  tab.click("Pause")
  wait(30s)
  tab.click("Pause")
  expect tab.is_visible("Arriving.")
    and tab.has_text(
      css("aside"),
      "Its colors come free behind its last suitcase. "
        + "16 of your 16 white suitcases have left the desk, and 0 arrived.",
    )

  go_to_bridge(tab)
  tap_junction(tab, 44)
  expect tab.texts(css("aside tbody td:nth-child(5)")) == ["Phuket draining"]
  tap(tab, on_bridge(spot_of(place(-6, 2))))
  expect tab.count(css("aside")) == 0
}

test "a line is repainted while paused, and so are its thread and one sticker of its journey" {
  set_time_limit(8m)
  tab = open_bridge([("A", "Phuket")])
  var stickers = journeys_stickers(tab, "A to Phuket")
  heading = tab.texts(css("header dd"))
  tap_junction(tab, 51)
  expect lines(tab) == ["red to yellow, Phuket"]
  tab.set_frame_rate(30)
  wait(600ms)
  look(tab)
  expect has_thread(tab, :red) and not has_thread(tab, :blue)

  open_menu(tab, "red")
  expect offered(tab) == ["orange", "yellow", "green", "blue", "violet"]
  for color in offered(tab) {
    expect tab.texts(css("[role=menuitem]:has(.sticker-{color})")) == [color]
  }

  pick(tab, "blue")
  expect tab.is_visible("The line now reads blue, and red is free on its belt.")
  expect lines(tab) == ["blue to yellow, Phuket"] and tab.texts(css("header dd")) == heading
  look(tab)
  expect has_thread(tab, :blue) and not has_thread(tab, :red)

  tap_junction(tab, 50)
  expect lines(tab) == ["violet to blue, Phuket"]
  tap_junction(tab, 49)
  expect lines(tab) == ["blue to violet, Phuket"]
  expect stickers.size == 33 and stickers[10] == "red"
  stickers[10] = "blue"
  expect journeys_stickers(tab, "A to Phuket") == stickers
}

test "a shared line is repainted for both of its journeys" {
  set_time_limit(8m)
  tab = open_bridge([("A", "Phuket"), ("H", "Phuket")])
  tap_junction(tab, 42)
  expect lines(tab).sorted() == ["green to yellow, Phuket", "red to yellow, Phuket"]
  tap_junction(tab, 43)
  open_menu(tab, "yellow")
  pick(tab, "blue")
  expect lines(tab).size == 1
    and lines(tab)[0].starts_with("blue")
    and lines(tab)[0].ends_with("shared by 2")
  tap_junction(tab, 42)
  expect lines(tab).sorted() == ["green to blue, Phuket", "red to blue, Phuket"]
}

test "a color that one line has left is offered to another" {
  set_time_limit(8m)
  tab = open_bridge([("A", "Phuket"), ("A", "Beirut")])
  tap_junction(tab, 51)
  open_menu(tab, "red")
  expect offered(tab) == ["orange", "green", "blue", "violet"]
  press_each(tab, "end enter")

  // Its row has moved below Beirut's, and has taken the focus with it.
  expect lines(tab)[1] == "violet to yellow, Phuket"
    and tab.is_focused("Repaint violet, going east")
  open_menu(tab, "yellow")
  expect offered(tab) == ["red", "orange", "green", "blue"]
  pick(tab, "red")
  expect lines(tab)[0].starts_with("red") and lines(tab)[0].ends_with("Beirut")
  tap_junction(tab, 50)
  expect lines(tab).has("violet to violet, Phuket")
}

test "on a full belt each line says that no color is free" {
  set_time_limit(8m)
  tab = open_bridge(the_six + [("H", "Brunei")])
  tap_junction(tab, 51)
  before = lines(tab)
  for color in Color.all {
    open_menu(tab, color.name)
    expect offered(tab) == ["No color is free on this belt."]
    tab.press("enter")
    tab.press("escape")
  }

  expect before.size == 6 and lines(tab) == before and tab.count(css(".toast")) == 0
}

test "the timetable's lines are repainted too, unless a suitcase is wearing the color" {
  set_time_limit(8m)
  sorter = first_airport().sorter
  tops = sorter.suitcases.values().map(suitcase => suitcase.top())
  is_worn = each(false, true)

  // A tap on the junction mustn't catch a suitcase that's just leaving it.
  line = sorter.tables.meanings.keys().first_where(sticker => {
    spot_of(sticker.belt.to).is_in_window()
      and sorter.tables.meanings[sticker].next is not none
      and not sorter.tables.is_full(sticker.belt)
      and not tops.any(top => top.belt.from == sticker.belt.to)
      and tops.has(sticker) == is_worn
  }) else panic("no such line")

  (was, wanted) = (line.color.name, sorter.tables.free_colors(line.belt)[0].name)
  way = names.heading_of(line.belt).name

  tab = open_page()
  tab.click("Pause")
  tap(tab, spot_of(line.belt.to))
  tab.click("Repaint {was}, going {way}")
  pick(tab, wanted)
  expect tab.is_visible("Repaint {was}, going {way}") == is_worn
  expect tab.is_visible("Repaint {wanted}, going {way}") != is_worn
  expect tab.is_visible(
    "Not repainted. A suitcase on that belt still needs {was}, so try again once it has passed."
  ) == is_worn
}

// Lets time run after A to Phuket's 11th sticker has been made blue.
fn expect_blue_deliveries(tab: BrowserTab) {
  press_each(tab, "escape f")
  wait(8s)
  tab.press("p")
  layers = tab.texts(css("aside li")).reversed()
  expect layers[10].trim().starts_with("blue, going east")
    and layers[10].ends_with("Junction 31·50")

  tab.press("y")
  expect becomes_true(40s, () => tab.has_text(css("aside"), "Delivered"))
  expect tab.texts(css("aside tbody td"))[..3] == ["A to Phuket", "16", "16"]
}

test "the keys alone can repaint a line, and those that work its menu do nothing else" {
  set_time_limit(8m)
  tab = open_empty_page()
  press_each(tab, "j tab tab tab tab tab down tab")
  expect tab.is_focused("Destination")
  press_each(tab, "p h u k e t enter")
  hold_still(tab)
  press_each(tab, "shift+tab shift+tab enter c down")
  for _ in 0..15 { tab.press("right") }

  // Close and the table itself come before the first row.
  press_each(tab, "c tab tab tab")
  expect tab.texts(css("aside h2")) == ["Junction 31·51"]
    and tab.is_focused("Repaint red, going east")

  // Outside the menu, Y would open the list and Escape would close the table.
  press_each(tab, "enter y")
  expect tab.texts(css("[role=menuitem]:focus")) == ["yellow"]
  press_each(tab, "escape")
  expect lines(tab) == ["red to yellow, Phuket"] and offered(tab).is_empty()
  press_each(tab, "enter down down down enter")
  expect lines(tab) == ["blue to yellow, Phuket"] and tab.is_focused("Repaint blue, going east")
  press_each(tab, "left c")
  expect lines(tab) == ["violet to blue, Phuket"]
  expect_blue_deliveries(tab)
}

test "on a phone the colors fit in the window, and a finger can pick one" {
  set_time_limit(8m)
  tab = open_empty_page()
  tab.resize(390, 800)
  type_request(tab, "A", "Phuket")
  tab.click("Close")
  tab.click("See the whole airport")
  wait(3s)

  // A belt is now 6 pixels long, and the middle of the bridge is the middle of the window.
  tab.finger_down(css("canvas"), 204.0, 405.0)
  tab.finger_up()
  expect tab.texts(css("aside h2")) == ["Junction 31·51"]
    and not tab.overflows_horizontally(css("aside"))
  tab.tap("Repaint red, going east")
  expect offered(tab).size == 5
  for box in tab.bounding_boxes(css("[role=menuitem], aside tbody button")) {
    expect box.x >= 0.0 and box.x + box.width <= 390.0 and box.y + box.height <= 800.0
    expect box.width >= 24.0 and box.height >= 24.0
  }

  tab.tap(css("[role=menuitem]", text: "blue"))
  expect lines(tab) == ["blue to yellow, Phuket"]
  expect not tab.bounding_box(css(".toast")).overlaps(tab.bounding_box(css("aside")))
  expect_blue_deliveries(tab)
}

test "a menu stays open as time runs, and goes when its line does" {
  set_time_limit(8m)
  tab = open_bridge([("A", "Phuket")])
  tap_junction(tab, 51)
  tab.click("Fast forward")
  open_menu(tab, "red")
  wait(10s)
  expect offered(tab).size == 5
  expect becomes_true(20s, () => tab.is_visible("No color means anything here yet."))
  expect offered(tab).is_empty()
  tab.press("escape")
  expect tab.count(css("aside")) == 0
}
