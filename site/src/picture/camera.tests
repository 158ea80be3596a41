import ../rules/airport { Airport }
import ../rules/helpers { place_of_gate, viewers_request }
import ../rules/terminal
import ./shapes { position }

// The view that the page opens with.
fn opening(width: F32, height: F32) -> Camera {
  Camera { center: vec2(-13.5, 0), zoom: 56, window: vec2(width, height) }
}

// Where a point is in the window.
fn spot(camera: Camera, point: Vec2) -> Vec2 {
  (point - camera.center) * camera.zoom + camera.window / 2
}

// Returns how far the picture moved, in pixels.
fn drag(edit camera: Camera, right: F64, down: F64) -> ignorable Vec2 {
  before = copy camera
  camera.follow(Motion { x: 200.0, y: 200.0, dx: right, dy: down, pointer_count: 1 })
  expect camera.zoom == before.zoom
  (before.center - camera.center) * camera.zoom
}

test "a zoom keeps its point under the pointer, and a drag can't lose the airport" {
  var camera = Camera { center: vec2(-12, 0), zoom: 50, window: vec2(1000, 600) }
  before = camera.point_under(700.0, 100.0)
  camera.follow(Motion { x: 700.0, y: 100.0, scale: 2.0 })
  expect camera.zoom == 100 and (camera.point_under(700.0, 100.0) - before).length() < 0.001

  camera.follow(Motion { x: 0.0, y: 0.0, dx: 90000.0 })
  expect camera.view().top_left.x < -extent.x < camera.center.x
}

test "what's framed is clear of the panel, on a wide window and on a phone" {
  (west, east) = (vec2(-20, -3), vec2(14, 9))
  wide = Camera { center: vec2(0, 0), zoom: 200, window: vec2(1200, 700) }.showing([west, east])
  expect wide.point_under(0.0, 100.0).x < west.x and wide.point_under(836.0, 600.0).x > east.x
  phone = Camera { ..wide, window: vec2(390, 800) }.showing([east, west])
  expect phone.point_under(0.0, 100.0).y < west.y and phone.point_under(390.0, 450.0).y > east.y
}

test "on a phone, a route that's been shown stays clear of the panel as it's dragged upward" {
  route = Airport().plan_for(viewers_request("C", "Munich")).route() else panic("there's a way")
  munich = position(route[route.size - 1].to)
  var camera =
    opening(390, 800).showing(([route[0].from] + route.map(belt => belt.to)).map(position))
  expect -20.01 < drag(edit camera, 0.0, -20.0).y < 0.01 and spot(camera, munich).y < 448

  drag(edit camera, 0.0, 100.0)
  drag(edit camera, 0.0, -100.0)
  expect spot(camera, munich).y < 448
}

test "a gate at the far edge that's been shown doesn't jump when it's dragged" {
  var camera = opening(1280, 800).showing([position(place_of_gate("Sharjah"))])
  expect -10.01 < drag(edit camera, -10.0, 0.0).x < 0.01
  expect (drag(edit camera, 10.0, 0.0) - vec2(10, 0)).length() < 0.01
}

// ## Anything at all

const windows: List<Vec2> = [
  vec2(1280, 800), vec2(390, 800), vec2(360, 640), vec2(667, 375), vec2(844, 390), vec2(2560, 1300),
]

type Shape = Int where 0 <= it < 6
type GateNumber = Int where 0 <= it < 210

// A glide lasts so many hundredths of a second, so it's often cut short.
type Step =
  | drag(i16, i16)
  | zoom(across: u8, down: u8, amount: i8)
  | show(GateNumber, GateNumber, glide: u8)
  | show_everything(glide: u8)

fn take_step(edit camera: Camera, step: Step) {
  match step {
    :drag(right, down) => drag(edit camera, F64(right), F64(down))
    :zoom(across, down, amount) => camera.follow(Motion {
      x: F64(camera.window.x) * F64(across) / 255.0,
      y: F64(camera.window.y) * F64(down) / 255.0,
      scale: (F64(amount) / 30.0).exp(),
    })
    :show(a, b, glide) => {
      goal = camera.showing([a, b].map(gate => position(terminal.gates[gate].at)))
      camera.approach(goal, F32(glide) / 100)
    }
    :show_everything(glide) => camera.approach(camera.showing_everything(), F32(glide) / 100)
  }
}

fn after(shape: Shape, steps: [Step]) -> Camera {
  var camera = opening(windows[shape].x, windows[shape].y)
  for step in steps { take_step(edit camera, step) }
  camera
}

// Along one axis, given where the floor's two edges end up in a window of that size.
fn expect_to_follow(pull: F32, moved: F32, near_edge: F32, far_edge: F32, size: F32) {
  expect min(pull, 0) - 0.05 < moved < max(pull, 0) + 0.05
  if moved < pull - 0.05 { expect near_edge > 0 }
  if moved > pull + 0.05 { expect far_edge < size }
}

test "from any view, even if the window has changed, the picture follows a drag or stops at an edge" (
  shape: Shape,
  steps: List<Step>,
  resized: Shape?,
  right: i16,
  down: i16,
) {
  var camera = Camera { ..after(shape, steps), window: windows[resized else shape] }
  moved = drag(edit camera, F64(right), F64(down))
  (near, far) = (spot(camera, extent * -1), spot(camera, extent))
  expect_to_follow(F32(right), moved.x, near.x, far.x, camera.window.x)
  expect_to_follow(F32(down), moved.y, near.y, far.y, camera.window.y)
}

// This is the most that the panel can cover, as style.css has it.
fn is_clear_of_the_panel(at: Vec2, window: Vec2) -> Bool {
  limit = if window.x > 800 { window - vec2(352, 0) } else { vec2(window.x, window.y * 0.65 - 68) }
  0 < at.x < limit.x and 0 < at.y < limit.y
}

fn expect_to_reach_each_gate(start: Camera) {
  for gate in terminal.gates {
    var camera = copy start
    pull = vec2(180, 120) - spot(camera, position(gate.at))
    drag(edit camera, F64(pull.x), F64(pull.y))
    expect is_clear_of_the_panel(spot(camera, position(gate.at)), camera.window)
  }
}

test "from any view, each gate can be dragged clear of the panel" (
  shape: Shape,
  steps: List<Step>,
) {
  expect_to_reach_each_gate(after(shape, steps))
}

test "so it can on a phone that's on its side, where the panel comes over halfway up" {
  expect_to_reach_each_gate(after(3, [:show(0, 64, glide: 73)]))
}

test "the floor always fills a third of the window each way, unless it's all in view" (
  shape: Shape,
  steps: List<Step>,
) {
  camera = after(shape, steps)
  (near, far) = (spot(camera, extent * -1), spot(camera, extent))
  in_view = far.min(camera.window) - near.max(Vec2.zero())
  least = (far - near).min(camera.window / 3) - 0.05
  expect in_view.x > least.x and in_view.y > least.y
}
