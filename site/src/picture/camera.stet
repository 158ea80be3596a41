// The part of the airport that the window shows.
import shading { Camera2d, Vec2, clamp, exp, mix, vec2 }
import extra/gestures { Motion }

// The airport fits within this distance of the origin, across and down.
pub const extent: Vec2 = vec2(29, 16.5)
const closest_zoom: F32 = 260

// `window` is in CSS pixels, and `zoom` is how many of them a belt is long.
pub data Camera { center: Vec2, zoom: F32, window: Vec2 }

pub fn Camera.view(self) -> Camera2d {
  size = @window / @zoom
  Camera2d { top_left: @center - size / 2, size }
}

pub fn Camera.point_under(self, x: F64, y: F64) -> Vec2 {
  @view().top_left + vec2(F32(x), F32(y)) / @zoom
}

fn Camera.in_window(self, point: Vec2) -> Vec2 { (point - @view().top_left) * @zoom }

fn Camera.widest_zoom(self) -> F32 {
  min(min(@window.x / extent.x, @window.y / extent.y) * 0.45, closest_zoom)
}

// What was under the fingers stays under them, until the airport would be lost from sight. The page
// may have moved the view past these limits to show something, so they give way to where it is.
pub fn Camera.follow(edit self, motion: Motion) {
  // The floor's edges can come in as far as the clearing's, which brings any gate into that.
  (top_left, bottom_right) = @clearing()
  near_edge = top_left.max(@window * 0.05).max(@in_window(extent * -1))
  far_edge = bottom_right.min(@window * 0.95).min(@in_window(extent))

  held = @point_under(motion.x - motion.dx, motion.y - motion.dy)
  @zoom = clamp(@zoom * F32(motion.scale), min(@zoom, @widest_zoom()), closest_zoom)
  @center += held - @point_under(motion.x, motion.y)

  // A floor that's too small to reach those edges can still be put in the middle.
  least = ((@window / 2 - near_edge) / @zoom - extent).min(Vec2.zero())
  most = ((@window / 2 - far_edge) / @zoom + extent).max(Vec2.zero())
  @center = @center.max(least).min(most)
}

pub fn Camera.showing_everything(self) -> Camera {
  Camera { ..self, center: Vec2.zero(), zoom: @widest_zoom() }
}

// The corners of the part of the window that's left clear. On a wide window the panel is on the
// right. On a narrow one it's above the tools, and up to 35% of the height.
fn Camera.clearing(self) -> (Vec2, Vec2) {
  above_panel = vec2(@window.x, min(@window.y * 0.56, @window.y * 0.65 - 72))
  (vec2(0, 100), if @window.x > 800 { @window - vec2(364, 100) } else { above_panel })
}

pub fn Camera.shows(self, point: Vec2) -> Bool {
  (top_left, bottom_right) = @clearing()
  at = @in_window(point)
  at.max(top_left).min(bottom_right) == at
}

// A view that shows all of these points.
pub fn Camera.showing(self, points: [Vec2]) -> Camera {
  var low = points.first() else return self
  var high = low
  for point in points { (low, high) = (low.min(point), high.max(point)) }

  (top_left, bottom_right) = @clearing()
  fit = (bottom_right - top_left) / (high - low + 2)
  zoom = max(min(min(fit.x, fit.y), max(@zoom, 70)), @widest_zoom() / 2)
  off_center = (top_left + bottom_right - @window) / 2
  Camera { ..self, center: low.mix(high, 0.5) - off_center / zoom, zoom }
}

// The size of the view is eased, and not the zoom, so that every point travels in a straight line.
pub fn Camera.approach(edit self, goal: Camera, seconds: F32) {
  share = 1 - exp(seconds * -5)
  @center = @center.mix(goal.center, share)
  @zoom = 1 / mix(1 / @zoom, 1 / goal.zoom, share)
}
