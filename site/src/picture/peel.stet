// Stickers that are peeled off a suitcase. Each flies back to the belt on which it was on top.
import gpu
import graphics { RenderPass }
import math { pi }
import shading { Quad, Rgba, Vec2, abs, black, cos, direction, sin, smoothstep, vec2 }
import ../rules/tables { Sticker }
import ../rules/trip { Trip, flight_seconds }
import ./inks { over }
import ./shapes { Lens, middle }

const radius: F32 = 0.22

// `lifts_at` is in seconds since the tap.
pub data Tag { from: Vec2, to: Vec2, color: u32, lifts_at: F32 }

// A sticker that's already lying on its belt.
pub fn Tag.on(sticker: Sticker) -> Tag {
  at = middle(sticker.belt)
  Tag { from: at, to: at, color: inks.number_of(sticker.color), lifts_at: -99 }
}

// The suitcase was `tapped_at` this point.
pub fn tags(trip: Trip, tapped_at: Vec2) -> List<Tag> {
  List.filled_by(trip.layers.size, layer => {
    tag = Tag.on(trip.layers[layer])
    lifts_at = trip.lifts_at(layer) else return tag
    Tag { ..tag, from: tapped_at, lifts_at: F32(lifts_at) }
  })
}

pub fn draw(edit pass: RenderPass, tags: gpu.Buffer<Tag>, lens: Lens) {
  pass.draw_quads(
    tags,
    :premultiplied,
    tag => tag.quad(lens),
    (pixel, tag) => tag.color_at(pixel.uv, lens),
  )
}

fn Tag.flown(self, lens: Lens) -> F32 {
  smoothstep(0, F32(flight_seconds), lens.since_tap - @lifts_at)
}

// It rises toward the viewer in an arc, and turns right over once on the way.
fn Tag.quad(self, lens: Lens) -> Quad {
  flown = @flown(lens)
  height = sin(flown * pi)
  size = radius * 1.6 * (smoothstep(0, 0.02, flown) + height * 1.1)
  across = direction(height * 0.8) * size
  Quad {
    center: @from.mix(@to, flown) - vec2(0, height * (0.3 + (@to - @from).length() * 0.12)),
    across: across * max(abs(cos(flown * 2 * pi)), 0.1),
    down: across.perpendicular(),
  }
}

// Its back is plain paper.
fn Tag.color_at(self, uv: Vec2, lens: Lens) -> Rgba {
  at = (uv - 0.5) * (radius * 3.2)
  front = inks.sticker(at, @color, radius, lens)
  face = if cos(@flown(lens) * 2 * pi) < 0 {
    front.mix(shading.white.opaque() * front.a, 0.6)
  } else {
    front
  }

  over(face, black.with_alpha(smoothstep(radius * 1.6, radius * 0.6, at.length()) * 0.8))
}
