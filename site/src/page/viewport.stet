// Where the viewer is looking.
import shading { Vec2, vec2 }
import extra/gestures { Motion }
import ../picture/camera { Camera }

pub var eye = Camera { center: vec2(-13.5, 0), zoom: 56, window: vec2(1280, 800) }

// The eye glides here, unless the viewer takes over.
var goal: Camera? = none

pub fn step(width: Int, height: Int, seconds: F64) {
  @eye.window = vec2(F32(max(width, 1)), F32(max(height, 1)))
  if @goal is some(wanted) { @eye.approach(wanted, F32(seconds)) }
}

pub fn hold_still() { @goal = none }

pub fn follow(motion: Motion) {
  hold_still()
  @eye.follow(motion)
}

pub fn show(points: [Vec2]) { @goal = @eye.showing(points) }

pub fn show_if_hidden(points: [Vec2]) {
  if not points.all(point => @eye.shows(point)) { show(points) }
}

pub fn show_everything() { @goal = @eye.showing_everything() }
