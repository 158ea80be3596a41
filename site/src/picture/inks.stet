// The six stickers. style.css has the same colors and shapes, for the panels.
import math { tau }
import shading { Rgb, Rgba, Vec2, abs, cos, round, smoothstep, srgb, vec2, white }
import ../rules/tables { Color }
import ./shapes { Lens }

const inks: [Rgb; 6] = [
  srgb(0xff4d5e),
  srgb(0xff9a2e),
  srgb(0xffe44d),
  srgb(0x3ddc84),
  srgb(0x3fb0ff),
  srgb(0xb87bff),
]

// A color goes to the GPU as its position among the six.
pub fn ink(color: u32) -> Rgb { inks[color % 6] }

pub fn number_of(color: Color) -> u32 { u32(Int(color)) }

// Each color has a shape too, for those who can't tell them apart: a disc, a triangle, a star, a
// square, a cross and a hexagon. This is the distance to the edge of one whose radius is about 1.
pub fn distance_to_sticker(at: Vec2, color: u32) -> F32 {
  match color {
    0 => at.length() - 0.95
    1 => distance_to_polygon(at - vec2(0, 0.15), 3) - 0.68
    2 => at.length() - 0.92 + cos(at.x.atan2(at.y) * 5) * 0.2
    3 => distance_to_polygon(at, 4) - 0.82
    4 => shapes.distance_to_box(
      vec2(at.abs().max_abs_component(), min(abs(at.x), abs(at.y))),
      vec2(1, 0.5),
      0.15,
    )
    else => distance_to_polygon(at, 6) - 0.88
  }
}

// How far a point is from the center, measured square to the nearest side.
fn distance_to_polygon(at: Vec2, sides: F32) -> F32 {
  wedge = tau / sides
  angle = at.x.atan2(at.y)
  cos(angle - round(angle / wedge) * wedge) * at.length()
}

// A sticker with its white border, whose color is already scaled by its alpha.
pub fn sticker(at: Vec2, color: u32, radius: F32, lens: Lens) -> Rgba {
  outside = distance_to_sticker(at / radius, color) * radius
  border = lens.cover(-outside - radius * 0.14) * smoothstep(5, 12, radius / lens.pixel)
  ink(color).mix(white, border).opaque() * lens.cover(outside)
}

// Lays one such color over another.
pub fn over(top: Rgba, under: Rgba) -> Rgba { top + under * (1 - top.a) }
