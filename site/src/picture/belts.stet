// The belts, and the turntable at each junction.
import gpu
import graphics { RenderPass }
import shading { Quad, Rgb, Rgba, Vec2, abs, fract, smoothstep, srgb }
import ../rules/airport { Airport }
import ../rules/grid { Belt, Place }
import ../rules/spacing { ticks_per_belt }
import ../rules/tables { Color, Sticker }
import ../rules/terminal
import ./shapes { Lens, position }

pub const half_width: F32 = 0.17
pub const junction_radius: F32 = 0.27

const rubber = srgb(0x0d1019)
const old_tread = srgb(0x232a40)
const idle_tread = srgb(0x586078)
const new_tread = srgb(0x8a7040)
const closing_tread = srgb(0xb02a3c)
const rail = srgb(0x59658a)
const turntable = srgb(0x181d2e)

pub data Strip { from: Vec2, to: Vec2, tread: Rgb }

pub fn Strip.new(belt: Belt, tread: Rgb) -> Strip {
  Strip { from: position(belt.from), to: position(belt.to), tread }
}

const first_belts: Set<Belt> = Set.of(terminal.first_belts())

// The viewer's own belts are brass, which also makes them show against the apron. A belt with no
// thread has only its treads to show which way it runs, so they're paler.
fn tread_of(belt: Belt, airport: Airport) -> Rgb {
  if airport.closing.has(belt) { return closing_tread }
  if not first_belts.has(belt) { return new_tread }
  is_in_use = Color.all.any(color => airport.sorter.tables.meanings.has(Sticker { belt, color }))
  if is_in_use { old_tread } else { idle_tread }
}

// `traveled` is how far the belts had moved when this tick began, less any whole belts.
pub type Belts { strips: gpu.Buffer<Strip>, junctions: gpu.Buffer<Vec2>, traveled: F32 }

pub fn Belts.new(airport: Airport) -> Belts {
  var strips = List<Strip>(), junctions = Set<Place>()
  for belt in airport.sorter.tables.belts {
    strips.push(Strip(belt, tread_of(belt, airport)))
    junctions.extend([belt.from, belt.to])
  }

  Belts {
    strips: gpu.Buffer.of(strips),
    junctions: gpu.Buffer.of(junctions.keys().map(position)),
    traveled: F32(airport.now % ticks_per_belt) / ticks_per_belt,
  }
}

pub fn Belts.draw(self, edit pass: RenderPass, lens: Lens) {
  draw_strips(edit pass, @strips, @traveled + lens.fraction / ticks_per_belt, lens)
  pass.draw_quads(
    @junctions,
    :alpha,
    center => Quad.square(center, junction_radius + 0.05),
    (pixel, center) => {
      outside = (pixel.position_2d() - center).length() - junction_radius
      turntable.mix(rail, lens.line(outside + 0.008, 0.008) * 0.6).with_alpha(lens.cover(outside))
    },
  )
}

pub fn draw_strips(edit pass: RenderPass, strips: gpu.Buffer<Strip>, traveled: F32, lens: Lens) {
  pass.draw_quads(
    strips,
    :alpha,
    strip => Quad.stroke(strip.from, strip.to, half_width + 0.1),
    (pixel, strip) => strip.color_at(pixel.position_2d(), traveled, lens),
  )
}

// Its treads are chevrons, so that even a paused belt shows which way it runs.
fn Strip.color_at(self, point: Vec2, traveled: F32, lens: Lens) -> Rgba? {
  at = shapes.seen_from(point - @from, @to - @from)
  if at.x < 0 or at.x > 1 { return none }

  outside = abs(at.y) - half_width
  chevron = lens.line((fract((at.x - traveled + abs(at.y) * 0.7) * 4) - 0.5) / 4, 0.022)
  surface =
    rubber.mix(@tread, chevron).mix(rail.max(@tread), lens.line(outside + 0.008, 0.008) * 0.7)
  cover = lens.cover(outside)
  (surface * cover).with_alpha(max(cover, smoothstep(0.09, -0.05, outside) * 0.5))
}
