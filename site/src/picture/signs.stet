// The desks that suitcases come out from, and the gates that they go into.
import gpu
import graphics { RenderPass, Texture }
import shading { Quad, Rgba, Vec2, black, exp, smoothstep, srgb, vec2 }
import ../rules/airport { Airport }
import ../rules/terminal
import ./inks { over }
import ./lettering
import ./shapes { Lens, distance_to_box, position }

pub const lamplight = srgb(0xffe2a8)
pub const alarm = srgb(0xff3348)
const board = srgb(0x10141f)
const unlit = srgb(0x66718f)

// `loaded` and `refused` are how many ticks ago a suitcase went in, and a journey was refused.
pub data Sign {
  at: Vec2,
  word: u32,
  is_desk: Bool = false,
  is_lit: Bool = true,
  loaded: F32 = 99,
  refused: F32 = 99,
}

// A sign's `word` is its position in this list.
pub fn words() -> List<Text> {
  terminal.gates.map(gate => gate.code) + terminal.desks.map(desk => desk.name)
}

pub fn all(airport: Airport) -> List<Sign> {
  var signs = List<Sign>()
  for k, stand in airport.stands {
    signs.push(Sign {
      at: position(terminal.gates[k].at),
      word: u32(k),
      is_lit: stand.expected > 0,
      loaded: F32(airport.now - stand.loaded_at),
      refused: F32(airport.now - stand.refused_at),
    })
  }

  for desk in terminal.desks {
    signs.push(Sign { at: position(desk.at), word: u32(signs.size), is_desk: true })
  }

  signs
}

pub fn draw(edit pass: RenderPass, signs: gpu.Buffer<Sign>, sheet: Texture, lens: Lens) {
  pass.draw_quads(
    signs,
    :premultiplied,
    sign => Quad.square(sign.at, 0.6),
    (pixel, sign) => {
      at = pixel.position_2d() - sign.at
      if sign.is_desk { sign.desk_color(at, sheet, lens) } else { sign.gate_color(at, sheet, lens) }
    },
  )
}

fn Sign.desk_color(self, at: Vec2, sheet: Texture, lens: Lens) -> Rgba {
  outside = distance_to_box(at, vec2(0.29, 0.29), 0.1)
  face = (lamplight * 0.62).mix(board, lettering.cover(sheet, @word, at, 1.15, lens).sqrt())
  over(
    face.opaque() * lens.cover(outside),
    black.with_alpha(smoothstep(0.14, -0.05, outside) * 0.8),
  )
}

// A gate is lit while suitcases are expected. It blinks as each goes in, and is red for a refusal.
fn Sign.gate_color(self, at: Vec2, sheet: Texture, lens: Lens) -> Rgba {
  flash = exp((@loaded + lens.fraction) * -2.5)
  upset = smoothstep(4, 1, @refused + lens.fraction)
  light = (if @is_lit { lamplight } else { unlit }).mix(alarm, upset)
  outside = at.length() - 0.36
  marks = lettering.cover(sheet, @word, at, 0.7, lens) + lens.line(outside + 0.012, 0.012) * 0.45
  face = (board + light * (flash * 0.16)).mix(light, marks)
  halo =
    (light * (smoothstep(0.24, -0.1, outside).powi(2) * (flash * 0.3 + upset * 0.6))).with_alpha(0)
  over(face.opaque() * lens.cover(outside), halo)
}

test "each sign has the name of its own place" {
  names = words()
  for sign in all(Airport()) {
    at = shapes.nearest_place(sign.at)
    code = terminal.gates.first_where(gate => gate.at == at)?.code
    expect names[sign.word]
      == (code else terminal.desks.first_where(desk => desk.at == at)?.name else "")
  }
}
