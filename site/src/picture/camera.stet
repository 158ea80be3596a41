// The part of the airport that the window shows.
import shading { Camera2d, Vec2, clamp, exp, mix, vec2 }
import extra/gestures { Motion }

// The airport fits within this distance of the origin, across and down.
pub const extent: Vec2 = vec2(29, 16.5)

// A zoom is how many CSS pixels a belt is long. The page zooms in no further than `framing_zoom` to
// show something, and at the widest the airport fills `overview_share` of the window.
const closest_zoom: F32 = 260
const framing_zoom: F32 = 70
const overview_share: F32 = 0.9

// What's framed has this many belts' lengths to spare on each side.
const framing_margin: F32 = 1

// The floor's edges can always be dragged this far into the window, as a share of its size.
const edge_share: F32 = 0.05

// The higher this is, the sooner a glide is over.
const glide_rate: F32 = 5

// ## The controls, in CSS pixels

// These have to match `.panel` in style.css. In a window that's wider than `narrow_width` it's on
// the right. Otherwise it's above the tools, and takes up to a share of the window's height.
const narrow_width: F32 = 800
const panel_width: F32 = 340
const panel_margin: F32 = 12
const narrow_panel_bottom: F32 = 68
const narrow_panel_share: F32 = 0.35

// The rest are the camera's own choices. The heading and the toolbar are as tall as their contents,
// so each is allowed about that much.
const heading_room: F32 = 100
const toolbar_room: F32 = 100
const narrow_panel_gap: F32 = 4

// In a narrow window, nothing is framed below this share of the height. That's where the gap above
// the panel is in one that's 800 high. In a shorter one the panel comes higher and sets the limit,
// and in a taller one this leaves more room.
const narrow_clear_share: F32 = 0.56

// ## The camera

// `window` is in CSS pixels.
pub data Camera { center: Vec2, zoom: F32, window: Vec2 }

pub fn Camera.view(self) -> Camera2d {
  size = @window / @zoom
  Camera2d { top_left: @center - size / 2, size }
}

pub fn Camera.point_under(self, x: F64, y: F64) -> Vec2 {
  @view().top_left + vec2(F32(x), F32(y)) / @zoom
}

fn Camera.in_window(self, point: Vec2) -> Vec2 { (point - @view().top_left) * @zoom }

fn Camera.widest_zoom(self) -> F32 {
  fit = @window / (extent * 2)
  min(min(fit.x, fit.y) * overview_share, closest_zoom)
}

// What was under the fingers stays under them, until the airport would be lost from sight. The page
// may have moved the view past these limits to show something, so they give way to where it is.
pub fn Camera.follow(edit self, motion: Motion) {
  // The floor's edges can come in as far as the clearing's, which brings any gate into that.
  (top_left, bottom_right) = @clearing()
  near_edge = top_left.max(@window * edge_share).max(@in_window(extent * -1))
  far_edge = bottom_right.min(@window * (1 - edge_share)).min(@in_window(extent))

  held = @point_under(motion.x - motion.dx, motion.y - motion.dy)
  @zoom = clamp(@zoom * F32(motion.scale), min(@zoom, @widest_zoom()), closest_zoom)
  @center += held - @point_under(motion.x, motion.y)

  // A floor that's too small to reach those edges can still be put in the middle.
  least = ((@window / 2 - near_edge) / @zoom - extent).min(Vec2.zero())
  most = ((@window / 2 - far_edge) / @zoom + extent).max(Vec2.zero())
  @center = @center.max(least).min(most)
}

pub fn Camera.showing_everything(self) -> Camera {
  Camera { ..self, center: Vec2.zero(), zoom: @widest_zoom() }
}

// The corners of the part of the window that the controls leave clear.
fn Camera.clearing(self) -> (Vec2, Vec2) {
  top_left = vec2(0, heading_room)
  if @window.x > narrow_width {
    return (top_left, @window - vec2(panel_width + 2 * panel_margin, toolbar_room))
  }

  above_panel = @window.y * (1 - narrow_panel_share) - (narrow_panel_bottom + narrow_panel_gap)
  (top_left, vec2(@window.x, min(above_panel, @window.y * narrow_clear_share)))
}

pub fn Camera.shows(self, point: Vec2) -> Bool {
  (top_left, bottom_right) = @clearing()
  at = @in_window(point)
  at.max(top_left).min(bottom_right) == at
}

// A view that shows all of these points.
pub fn Camera.showing(self, points: [Vec2]) -> Camera {
  var low = points.first() else return self
  var high = low
  for point in points { (low, high) = (low.min(point), high.max(point)) }

  (top_left, bottom_right) = @clearing()
  fit = (bottom_right - top_left) / (high - low + 2 * framing_margin)
  zoom = max(min(min(fit.x, fit.y), max(@zoom, framing_zoom)), @widest_zoom() / 2)
  off_center = (top_left + bottom_right - @window) / 2
  Camera { ..self, center: low.mix(high, 0.5) - off_center / zoom, zoom }
}

// The size of the view is eased, and not the zoom, so that every point travels in a straight line.
pub fn Camera.approach(edit self, goal: Camera, seconds: F32) {
  share = 1 - exp(seconds * -glide_rate)
  @center = @center.mix(goal.center, share)
  @zoom = 1 / mix(1 / @zoom, 1 / goal.zoom, share)
}
