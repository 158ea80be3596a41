// Helpers for tests that look at the page. They work out where things should be for themselves, and
// don't borrow the picture's geometry.
import test_tabs { BrowserTab, TestColor, css, open_blank_tab, wait }
import ./rules/airport { Airport }
import ./rules/grid { Belt, Place }
import ./rules/tables { Color, Sticker }
import ./rules/timetable { Timetable }

const window_width = 1000
const window_height = 640

// The page opens with the point (-13.5, 0) in the middle of the window, at this many pixels to a
// belt.
const zoom = 56.0

pub data Spot { x: F64, y: F64 }

pub fn Spot.plus(self, right: F64, down: F64) -> Spot { Spot { x: @x + right, y: @y + down } }

pub fn spot_of(at: Place) -> Spot {
  Spot {
    x: window_width / 2.0 + (F64(at.column) + F64(at.row) / 2.0 + 13.5) * zoom,
    y: window_height / 2.0 + F64(at.row) * 0.8660254 * zoom,
  }
}

// A spot that's part of the way along a belt, and some fraction of its length to the right of it.
pub fn spot_on(belt: Belt, along: F64, right: F64 = 0.0) -> Spot {
  (from, to) = (spot_of(belt.from), spot_of(belt.to))
  (dx, dy) = (to.x - from.x, to.y - from.y)
  from.plus(dx * along - dy * right, dy * along + dx * right)
}

pub fn lane_of(sticker: Sticker, along: F64 = 0.5) -> Spot {
  spot_on(sticker.belt, along, right: (F64(Int(sticker.color)) - 2.5) * 0.047)
}

// How far the spots of these places reach, as the top left and the bottom right.
fn bounds_of(places: [Place]) -> (Spot, Spot) {
  (xs, ys) = (places.map(at => spot_of(at).x).sorted(), places.map(at => spot_of(at).y).sorted())
  (Spot { x: xs[0], y: ys[0] }, Spot { x: xs[xs.size - 1], y: ys[ys.size - 1] })
}

// How many pixels long a belt is once the view has moved to show these places, with a belt's length
// round them, in the part of the window that the controls leave clear.
pub fn framed_zoom(places: [Place]) -> F64 {
  (low, high) = bounds_of(places)
  (width, height) = ((high.x - low.x) / zoom, (high.y - low.y) / zoom)
  min(min(636.0 / (width + 2.0), 440.0 / (height + 2.0)), 70.0)
}

// Where a spot is then.
pub fn framed(spot: Spot, places: [Place]) -> Spot {
  (low, high) = bounds_of(places)
  scale = framed_zoom(places) / zoom
  Spot { x: 318.0, y: 320.0 }.plus(
    (spot.x - (low.x + high.x) / 2.0) * scale,
    (spot.y - (low.y + high.y) / 2.0) * scale,
  )
}

pub fn Spot.is_in_window(self) -> Bool {
  30.0 < @x < window_width - 30.0 and 30.0 < @y < window_height - 30.0
}

// The airport as the page has it when it opens.
pub fn first_airport() -> Airport { airport_after(0) }

// The airport as the page has it so many ticks later, if it's left alone.
pub fn airport_after(ticks: Int) -> Airport {
  var schedule = Timetable(1)
  var airport = schedule.open_airport()
  for _ in 0..ticks {
    schedule.step(edit airport)
    airport.tick()
  }

  airport
}

// The GPU is drawn in software, so after the first frames it only draws when a test looks.
pub fn open_page() -> BrowserTab {
  tab = open_blank_tab()
  tab.add_gpu()
  tab.resize(window_width, window_height)
  tab.visit("/")
  look(tab)
  tab
}

pub fn look(tab: BrowserTab) {
  tab.set_gpu_drawing(true)
  wait(40ms)
  tab.set_gpu_drawing(false)
}

pub fn pixel(tab: BrowserTab, spot: Spot) -> TestColor {
  tab.color_at(css("canvas"), spot.x, spot.y)
}

pub fn brightness(seen: TestColor) -> Int { max(seen.r, max(seen.g, seen.b)) }

// Which of the six colors a pixel has, or none if it's dark or gray.
pub fn ink_of(seen: TestColor) -> Color? {
  if brightness(seen) - min(seen.r, min(seen.g, seen.b)) < 40 { return none }
  (r, g, b) = (F64(seen.r), F64(seen.g), F64(seen.b))
  hue = (1.732 * (g - b)).atan2(2.0 * r - g - b) * 57.3
  hues = [-5.0, 31.0, 52.0, 146.0, -156.0, -93.0]
  Color.all.min_by(color => (hues[Int(color)] - hue).abs())
}

// The pixels in a row that's centered on a spot.
pub fn pixels_across(tab: BrowserTab, spot: Spot, half_width: Int) -> List<TestColor> {
  List.filled_by(2 * half_width + 1, k => pixel(tab, spot.plus(F64(k - half_width), 0.0)))
}

// A spot on a desk's bright plate, to the left of its letter.
pub fn plate_of(desk: Place) -> Spot { spot_of(desk).plus(-13.0, 0.0) }

// A plate has exactly this much red, so finding one shows just where the view is.
pub fn is_plate(tab: BrowserTab, spot: Spot) -> Bool { pixel(tab, spot).r == 206 }

// On how many of its four sides a spot has the white ring that goes round a chosen place, while a
// belt is `belt_pixels` long.
pub fn ringed_sides(tab: BrowserTab, middle: Spot, belt_pixels: F64 = zoom) -> Int {
  radius = 0.45 * belt_pixels
  [(radius, 0.0), (-radius, 0.0), (0.0, radius), (0.0, -radius)].count(((right, down)) => {
    seen = pixel(tab, middle.plus(right, down))
    brightness(seen) > 220 and ink_of(seen) is none
  })
}

pub fn is_ringed(tab: BrowserTab, middle: Spot, belt_pixels: F64 = zoom) -> Bool {
  ringed_sides(tab, middle, belt_pixels: belt_pixels) == 4
}

pub fn tap(tab: BrowserTab, spot: Spot) {
  tab.point_at(css("canvas"), spot.x, spot.y)
  tab.pointer_down()
  tab.pointer_up()
}

pub fn press_each(tab: BrowserTab, keys: Str) {
  for key in keys.split(' ') { tab.press(key) }
}

// A turn of the wheel that goes nowhere stops the view from gliding, so that spots stay put.
pub fn hold_still(tab: BrowserTab) { tab.scroll_by(css("canvas"), 1.0, 0.0) }

// Presses the pointer at one place and moves it to another, without letting go.
pub fn drag(tab: BrowserTab, from: Place, to: Place) {
  tab.point_at(css("canvas"), spot_of(from).x + 5.0, spot_of(from).y - 5.0)
  tab.pointer_down()
  tab.point_at(css("canvas"), spot_of(to).x - 5.0, spot_of(to).y + 5.0)
}

// The page with its traffic turned off, paused once the belts have emptied. It draws few frames.
pub fn open_empty_page() -> BrowserTab {
  tab = open_page()
  tab.set_frame_rate(4)
  tab.type("Traffic", "No traffic")
  tab.click("Fast forward")
  wait(30s)
  tab.click("Pause")
  expect tab.texts(css("header dd"))[..2] == ["0/210", "0"]
  tab
}

pub fn type_request(tab: BrowserTab, desk: Str, city: Str) {
  tab.click("Journey")
  tab.type("Desk", "Desk {desk}")
  tab.type("Destination", city)
  tab.press("enter")
}

// Each request would move the view, so it's held where the page opened.
pub fn ask_in_place(tab: BrowserTab, desk: Str, city: Str) {
  type_request(tab, desk, city)
  hold_still(tab)
}

// Moves the view east from where it opened, to the middle of the bridge. A spot is then
// `on_bridge`.
pub fn go_to_bridge(tab: BrowserTab) {
  for _ in 0..7 { tab.press("right") }
}

pub fn on_bridge(spot: Spot) -> Spot { spot.plus(-700.0, 0.0) }

// Takes up a tool, and drags it through these spots.
pub fn stroke(tab: BrowserTab, tool: Str, spots: [Spot]) {
  tab.click(tool)
  tab.point_at(css("canvas"), spots[0].x, spots[0].y)
  tab.pointer_down()
  for spot in spots[1..] { tab.point_at(css("canvas"), spot.x, spot.y) }
  tab.pointer_up()
}

// The same along these belts, while the view is of the bridge.
pub fn stroke_on_bridge(tab: BrowserTab, tool: Str, belts: [Belt]) {
  stroke(tab, tool, ([belts[0].from] + belts.map(belt => belt.to)).map(spot_of).map(on_bridge))
}

// Oldest first, and without their close buttons.
pub fn notices(tab: BrowserTab) -> List<Text> {
  tab.texts(css(".toast")).reversed().map(notice => notice.replace(" ×", ""))
}

// This puts the list of journeys in place of the panel, and returns what its rows say.
pub fn list_journeys(tab: BrowserTab) -> List<Text> {
  tab.click(css(".yours"))
  rows(tab)
}

pub fn rows(tab: BrowserTab) -> List<Text> {
  tab.texts(css("aside tbody td")).chunks(5).map(cells => cells[..4].join(", "))
}
