// Outlines that point something out: a ring round a place, or a capsule round a belt.
import gpu
import graphics { RenderPass }
import shading { Quad, Rgb, Rgba, Vec2, abs, exp, smoothstep, srgb, vec2 }
import ../rules/airport { Airport, overflow_ticks }
import ../rules/grid { Belt, Place }
import ./shapes { Lens, distance_to_segment, position }
import ./signs { alarm }

pub const caution = srgb(0xffb020)

// One that has `ticks_left` fades away as they run out.
pub data Mark { from: Vec2, to: Vec2, radius: F32, color: Rgb, ticks_left: F32 = 99 }

pub fn around_belt(belt: Belt, color: Rgb) -> Mark {
  (from, to) = (position(belt.from), position(belt.to))
  Mark { from: from.mix(to, 0.26), to: from.mix(to, 0.74), radius: 0.22, color }
}

pub fn around_place(at: Place, color: Rgb) -> Mark {
  // A stroke needs a direction, so its ends are just apart.
  Mark { from: position(at), to: position(at) + vec2(0.001, 0), radius: 0.45, color }
}

// A belt that's asked for a seventh color flashes red for a refusal, and amber for a detour.
pub fn overflows(airport: Airport) -> List<Mark> {
  latest = Map.of(airport.overflows, overflow => (overflow.belt, overflow))
  latest.map((belt, overflow) => Mark {
    ..around_belt(belt, if overflow.was_refused { alarm } else { caution * 0.6 }),
    ticks_left: F32(overflow.at + overflow_ticks - airport.now),
  })
}

pub fn draw(edit pass: RenderPass, marks: gpu.Buffer<Mark>, lens: Lens) {
  pass.draw_quads(
    marks,
    :add,
    mark => Quad.stroke(mark.from, mark.to, mark.radius + 0.25),
    (pixel, mark) => mark.color_at(pixel.position_2d(), lens),
  )
}

fn Mark.color_at(self, at: Vec2, lens: Lens) -> Rgba {
  outside = distance_to_segment(at, @from, @to) - @radius
  glow = exp(-abs(outside) * 22) * smoothstep(0.25, 0.1, outside) * 0.25
  fade = smoothstep(0, overflow_ticks, @ticks_left - lens.fraction)
  @color.with_alpha((lens.cover(abs(outside) - 0.012) + glow) * fade)
}
