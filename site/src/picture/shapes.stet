// Geometry that the shaders share. One unit is the length of a belt, and y runs down the screen.
import math { pi }
import shading { Camera2d, Vec2, abs, round, saturate, vec2 }
import ../rules/grid { Belt, Place }

pub const row_height: F32 = 0.8660254
pub const sixth_turn: F32 = pi / 3

// What a shader needs to know of this frame. `pixel` is the size of one, in units. `fraction` is
// how much of the present tick has gone, and `since_tap` is in seconds. `dimming` is how
// much of all that's outside the spotlight is hidden.
pub data Lens {
  camera: Camera2d,
  pixel: F32,
  fraction: F32,
  since_tap: F32,
  dimming: F32,
  shows_grid: Bool,
}

// How much of a pixel a shape covers, given the distance to its edge, which is negative inside.
pub fn Lens.cover(self, distance: F32) -> F32 { saturate(0.5 - distance / @pixel) }

// The same for a line, which fades as it gets thinner than a pixel.
pub fn Lens.line(self, distance: F32, half_width: F32) -> F32 {
  @cover(abs(distance) - half_width) * saturate(2 * half_width / @pixel)
}

pub fn position(at: Place) -> Vec2 {
  vec2(F32(at.column) + F32(at.row) / 2, F32(at.row) * row_height)
}

pub fn middle(belt: Belt) -> Vec2 { position(belt.from).mix(position(belt.to), 0.5) }

// The grid's points are two rectangular grids, one shifted by half a cell.
pub fn nearest_grid_point(at: Vec2) -> Vec2 {
  cell = vec2(1, 2 * row_height)
  even = (at / cell).map(round) * cell
  odd = ((at / cell - 0.5).map(round) + 0.5) * cell
  if (at - even).length_squared() < (at - odd).length_squared() { even } else { odd }
}

pub fn nearest_place(at: Vec2) -> Place {
  point = nearest_grid_point(at)
  row = round(point.y / row_height)
  grid.place(round(point.x - row / 2).to_int_clamped(), row.to_int_clamped())
}

// The line of the grid whose middle is nearest, as a belt that may run either way.
pub fn nearest_line(at: Vec2) -> Belt {
  from = nearest_place(at)
  from.neighbors().map(to => Belt { from, to }).min_by(belt => (middle(belt) - at).length())
    else panic("a place has six neighbors")
}

// A vector as it's seen by something that faces along `heading`, which is one unit long.
pub fn seen_from(offset: Vec2, heading: Vec2) -> Vec2 {
  vec2(offset.dot(heading), offset.dot(heading.perpendicular()))
}

pub fn distance_to_box(at: Vec2, half_size: Vec2, corner: F32) -> F32 {
  beyond = at.abs() - half_size + corner
  beyond.max(Vec2.zero()).length() + min(max(beyond.x, beyond.y), 0) - corner
}

pub fn distance_to_segment(at: Vec2, from: Vec2, to: Vec2) -> F32 {
  along = saturate((at - from).dot(to - from) / (to - from).length_squared())
  (at - from.mix(to, along)).length()
}

test "a point snaps to the place that it's nearest to" (column: i8, row: i8, angle: u8) {
  at = grid.place(column, row)
  expect nearest_place(position(at) + shading.direction(F32(angle)) * 0.49) == at
}
