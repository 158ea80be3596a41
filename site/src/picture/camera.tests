import ../rules/airport { Airport }
import ../rules/helpers { viewers_request }
import ../rules/terminal
import ./shapes { position }

// The view that the page opens with.
fn opening(width: F32, height: F32) -> Camera {
  Camera { center: vec2(-13.5, 0), zoom: 56, window: vec2(width, height) }
}

// Where a point is in the window.
fn spot(camera: Camera, point: Vec2) -> Vec2 {
  (point - camera.center) * camera.zoom + camera.window / 2
}

// Returns how far the picture moved, in pixels.
fn drag(edit camera: Camera, right: F64, down: F64) -> ignorable Vec2 {
  before = copy camera
  camera.follow(Motion { x: 200.0, y: 200.0, dx: right, dy: down, pointer_count: 1 })
  expect camera.zoom == before.zoom
  (before.center - camera.center) * camera.zoom
}

test "on a phone, a route that's been shown stays clear of the panel as it's dragged upward" {
  route = Airport().plan_for(viewers_request("C", "Munich")).route() else panic("there's a way")
  munich = position(route[route.size - 1].to)
  var camera =
    opening(390, 800).showing(([route[0].from] + route.map(belt => belt.to)).map(position))
  expect -20.01 < drag(edit camera, 0.0, -20.0).y < 0.01 and spot(camera, munich).y < 448

  drag(edit camera, 0.0, 100.0)
  drag(edit camera, 0.0, -100.0)
  expect spot(camera, munich).y < 448
}

test "a gate at the far edge that's been shown doesn't jump when it's dragged" {
  sharjah = terminal.gates[viewers_request("A", "Sharjah").gate]
  var camera = opening(1280, 800).showing([position(sharjah.at)])
  expect -10.01 < drag(edit camera, -10.0, 0.0).x < 0.01
  expect (drag(edit camera, 10.0, 0.0) - vec2(10, 0)).length() < 0.01
}
