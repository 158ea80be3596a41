// The suitcases, with their newest stickers on top of the older ones.
import gpu
import graphics { RenderPass }
import shading { Quad, Rgb, Rgba, Vec2, abs, black, direction, exp, mix, smoothstep, srgb, vec2 }
import ../rules/airport { Airport }
import ../rules/sorter { Suitcase }
import ../rules/spacing { ticks_per_belt }
import ./belts { junction_radius }
import ./inks { ink, over }
import ./shapes { Lens, distance_to_box, position }

const shown_layers = 7
const half_size = vec2(0.2, 0.145)

const leathers: [Rgb; 5] = [
  srgb(0xb9a98a),
  srgb(0xb0865a),
  srgb(0x8a5a3c),
  srgb(0x8b97ab),
  srgb(0x667a80),
]

// It's `along` the belt from `from` to `to` when the tick begins. It came from `before`, and will
// go on to `after`. `colors` has its top layers, three bits to each, with the top one lowest.
pub data Case {
  before: Vec2,
  from: Vec2,
  to: Vec2,
  after: Vec2,
  along: F32,
  colors: u32,
  layers: u32,
  seed: u32,
  is_last_belt: Bool,
  is_viewers: Bool,
  full_size: F32 = 1,
}

pub fn Case.new(airport: Airport, number: Int) -> Case {
  (suitcase, ride) = (airport.sorter.suitcases[number], airport.rides[number])
  (belt, layers) = (suitcase.top().belt, suitcase.layers.size)
  (from, to) = (position(belt.from), position(belt.to))
  Case {
    before: if layers > 1 { position(suitcase.ticket[layers - 2].from) } else { from * 2 - to },
    from,
    to,
    after: suitcase.ticket.get(layers).map(next => position(next.to)) else to * 2 - from,
    along: F32((airport.now - ride.left_at) % ticks_per_belt) / ticks_per_belt,
    colors: top_colors(suitcase),
    layers: u32(layers),
    seed: u32.wrap(number) % 1000,
    is_last_belt: layers == suitcase.ticket.size,
    is_viewers: ride.request.is_viewers,
  }
}

fn top_colors(suitcase: Suitcase) -> u32 {
  var colors: u32 = 0
  for sticker in suitcase.layers[max(suitcase.layers.size - shown_layers, 0)..] {
    colors = (colors << 3) | inks.number_of(sticker.color)
  }

  colors
}

// ## Moving

fn Case.progress(self, fraction: F32) -> F32 { @along + fraction / ticks_per_belt }

pub data Pose { at: Vec2, heading: Vec2 }

// It rounds each corner in a curve that stays on the junction's turntable.
pub fn Case.pose(self, fraction: F32) -> Pose {
  progress = @progress(fraction)
  (behind, corner, ahead, past) = if progress < 0.5 {
    (@before, @from, @to, progress)
  } else {
    (@from, @to, @after, progress - 1)
  }

  (inward, outward) = (corner - behind, ahead - corner)
  reach = junction_radius * 1.3
  turned = shading.saturate(past / reach / 2 + 0.5)
  gone = reach * turned * turned + max(past - reach, 0)
  Pose {
    at: corner + inward * (past - gone) + outward * gone,
    heading: inward.mix(outward, turned).normalize_or_zero(),
  }
}

// ## Drawing

pub fn draw(edit pass: RenderPass, cases: gpu.Buffer<Case>, lens: Lens) {
  // Each gives off the color of its top sticker, which is all that shows from far away.
  pass.draw_quads(
    cases,
    :add,
    case => Quad.square(case.pose(lens.fraction).at, 0.6),
    (pixel, case) => {
      nearness = smoothstep(0.5, 0, (pixel.uv - 0.5).length())
      ink(case.colors & 7).with_alpha(nearness.powi(3) * (0.22 + case.freshness(lens) * 0.9))
    },
  )
  pass.draw_quads(
    cases,
    :premultiplied,
    case => {
      pose = case.pose(lens.fraction)
      across = pose.heading * (0.3 * case.size(lens))
      Quad { center: pose.at, across, down: across.perpendicular() }
    },
    (pixel, case) => case.color_at((pixel.uv - 0.5) * 0.6, lens),
  )
}

// This falls from 1 as the top sticker is pasted on.
fn Case.freshness(self, lens: Lens) -> F32 { exp(@progress(lens.fraction) * -7) }

// It shrinks as it goes down the chute to its aircraft.
fn Case.size(self, lens: Lens) -> F32 {
  mix(@full_size, 0.5, if @is_last_belt { smoothstep(0.5, 1, @progress(lens.fraction)) } else { 0 })
}

fn Case.color_at(self, at: Vec2, lens: Lens) -> Rgba {
  var color = @shell(at, lens)
  for k in 0..shown_layers {
    depth = u32(shown_layers - 1 - k)
    if depth < @layers { color = over(@layer(at, depth, lens), color) }
  }

  color
}

fn Case.shell(self, at: Vec2, lens: Lens) -> Rgba {
  outside = distance_to_box(at, half_size, 0.045)
  handle = abs(distance_to_box(at + vec2(0, half_size.y), vec2(0.06, 0.04), 0.025)) - 0.011
  straps = lens.line(abs(at.x) - 0.135, 0.014)
  leather = if @is_viewers { shading.white } else { leathers[@seed % 5] }
  lit = leather * (0.55 + smoothstep(0, -0.04, outside) * 0.45) * (1 - straps * 0.6)
  shadow = black.with_alpha(smoothstep(0.08, -0.02, outside) * 0.8)
  over(
    lit.opaque() * lens.cover(outside),
    over((leather * 0.5).opaque() * lens.cover(handle), shadow),
  )
}

// A sticker is pasted near the middle, and is nudged aside and dulled as others are put on it, so
// that there's never any doubt which is on top.
fn Case.layer(self, at: Vec2, depth: u32, lens: Lens) -> Rgba {
  color = (@colors >> (depth * 3)) & 7
  age = F32(depth) - @freshness(lens)
  aside = shading.saturate(age)
  scatter = direction(F32(@seed) + F32(@layers - depth) * 2.4)
  center = scatter * vec2(0.125, 0.075) * mix(0.1, 1, aside)
  radius = mix(0.112, 0.066, aside) * (1 + max(-age, 0) * 0.4)
  tilted = (at - center).rotate(direction(scatter.x * 0.4))
  dullness = mix(1, 0.55, aside)
  inks.sticker(tilted, color, radius, lens) * shading.rgba(dullness, dullness, dullness, 1)
}
