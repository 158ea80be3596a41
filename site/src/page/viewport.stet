// Where the viewer is looking.
import shading { Vec2, vec2 }
import extra/gestures { Motion }
import ../picture/camera { Camera }
import ../picture/shapes { position }
import ../rules/grid { Belt, Place }

pub var eye = Camera { center: vec2(-13.5, 0), zoom: 56, window: vec2(1280, 800) }

// The eye glides here, unless the viewer takes over.
var goal: Camera? = none

pub fn step(width: Int, height: Int, seconds: F64) {
  @eye.window = vec2(F32(max(width, 1)), F32(max(height, 1)))
  if @goal is some(wanted) { @eye.approach(wanted, F32(seconds)) }
}

pub fn hold_still() { @goal = none }

pub fn follow(motion: Motion) {
  hold_still()
  @eye.follow(motion)
}

pub fn show(places: [Place] = [], belts: [Belt] = []) {
  @goal = @eye.showing(points_of(places, belts))
}

pub fn show_if_hidden(places: [Place] = [], belts: [Belt] = []) {
  points = points_of(places, belts)
  if not points.all(point => @eye.shows(point)) { @goal = @eye.showing(points) }
}

fn points_of(places: [Place], belts: [Belt]) -> List<Vec2> {
  places.map(position) + belts.flat_map(belt => [position(belt.from), position(belt.to)])
}

pub fn show_everything() { @goal = @eye.showing_everything() }
