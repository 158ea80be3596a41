// An aircraft lands when a gate's first journey opens, and leaves with its last suitcase.
import gpu
import graphics { RenderPass }
import math { pi }
import shading {
  Quad, Rgb, Rgba, Vec2, abs, black, direction, mix, saturate, smoothstep, srgb, vec2,
}
import ../rules/airport { Airport, Request, taxi_ticks }
import ../rules/terminal
import ./inks { over }
import ./shapes { Lens, distance_to_segment, position, sixth_turn }

const hull = srgb(0xb9c3d8)
const wing = srgb(0x76829f)
const liveries: [Rgb; 4] = [srgb(0x2f7f8f), srgb(0xa8473f), srgb(0x3b5cad), srgb(0xc08a3a)]

// `stand_angle` points from its gate to its stand, and `runway_angle` the way that it takes off.
// `ticks` is how long ago it began to land or to leave.
pub data Aircraft {
  gate: Vec2,
  stand_angle: F32,
  runway_angle: F32,
  ticks: F32,
  is_leaving: Bool,
  livery: u32,
}

// Those that are moving come last, so that they pass over those that are parked.
pub fn all(airport: Airport) -> List<Aircraft> {
  var fleet = List<Aircraft>()
  for k, stand in airport.stands {
    (gate, ticks) = (terminal.gates[k], airport.now - stand.changed_at)
    if not stand.is_occupied and ticks >= taxi_ticks { continue }
    pier_angle = F32(gate.pier) * sixth_turn
    fleet.push(Aircraft {
      gate: position(gate.at),
      stand_angle: pier_angle + F32(gate.side) * sixth_turn / 2,
      runway_angle: pier_angle + F32(gate.side.clamp(-1, 1)) * sixth_turn / 2,
      ticks: F32(ticks),
      is_leaving: not stand.is_occupied,
      livery: u32(k * k / 3 % liveries.size),
    })
  }

  fleet.sorted_by(aircraft => -aircraft.ticks)
}

// `height` runs from 0 on the ground to 1 as it's lost from sight.
data Flight { at: Vec2, heading: Vec2, height: F32 }

// It's pushed back, turns, and climbs away. A landing takes the same path the other way.
fn Aircraft.flight(self, lens: Lens) -> Flight {
  done = saturate((@ticks + lens.fraction) / taxi_ticks)
  away = if @is_leaving { done } else { 1 - done }
  run = saturate((away - 0.3) / 0.7)
  inbound_turn = @runway_angle - @stand_angle
  outbound_turn = inbound_turn + (if inbound_turn < 0 { pi } else { -pi })
  turn = if @is_leaving { outbound_turn } else { inbound_turn }
  Flight {
    at: @gate
      + direction(@stand_angle) * (1.06 + smoothstep(0, 0.4, away) * 1.2)
      + direction(@runway_angle) * (run * run * 9),
    heading: direction(@stand_angle + pi + turn * smoothstep(0.12, 0.45, away)),
    height: smoothstep(0.3, 1, run),
  }
}

pub fn draw(edit pass: RenderPass, fleet: gpu.Buffer<Aircraft>, lens: Lens) {
  pass.draw_quads(
    fleet,
    :premultiplied,
    aircraft => {
      flight = aircraft.flight(lens)
      across = flight.heading * (0.7 + flight.height * 0.7)
      Quad { center: flight.at, across, down: across.perpendicular() }
    },
    (pixel, aircraft) => {
      aircraft.color_at((pixel.uv - 0.5) * 1.4, lens)
        * smoothstep(1, 0.6, aircraft.flight(lens).height)
    },
  )
}

// Its nose points along x, and it's the same on both sides.
fn Aircraft.color_at(self, point: Vec2, lens: Lens) -> Rgba {
  at = vec2(point.x, abs(point.y))
  girth =
    0.068 * mix(0.35, 1, smoothstep(-0.58, -0.25, at.x)) * mix(1, 0.7, smoothstep(0.38, 0.56, at.x))
  body = distance_to_segment(at, vec2(-0.54, 0), vec2(0.5, 0)) - girth
  wings = min(swept(at, 0.2, -0.06, 0.46, 0.62), swept(at, -0.4, -0.52, 0.18, 0.8))
  engine = distance_to_segment(at, vec2(0.08, 0.18), vec2(0.17, 0.18)) - 0.03
  windscreen = lens.line((at - vec2(0.42, 0)).length() - 0.06, 0.012) * smoothstep(0.45, 0.46, at.x)

  paint = hull.mix(liveries[@livery % 4], lens.cover(at.x + 0.27)).mix(black, windscreen)
  rounded = paint * (1 - (at.y / girth).powi(2) * 0.5)
  shadow = black.with_alpha(smoothstep(0.1, -0.04, min(body, wings)) * 0.55)
  lower = over(wing.opaque() * lens.cover(wings), (hull * 0.6).opaque() * lens.cover(engine))
  over(rounded.opaque() * lens.cover(body), over(lower, shadow)) + @strobe(at, lens)
}

// The distance to a wing whose root runs from `front` to `back`.
fn swept(at: Vec2, front: F32, back: F32, span: F32, sweep: F32) -> F32 {
  leading = at.x - front + at.y * sweep
  trailing = back - at.y * sweep * 0.3 - at.x
  max(max(leading * 0.85, trailing), at.y - span)
}

// Its wingtips flash while it moves.
fn Aircraft.strobe(self, at: Vec2, lens: Lens) -> Rgba {
  if @ticks >= taxi_ticks { return shading.transparent }
  blink = smoothstep(0.5, 0.1, lens.fraction)
  shading.gray(smoothstep(0.16, 0, (at - vec2(-0.11, 0.46)).length()).powi(4) * blink * 1.5)
    .with_alpha(0)
}

test "an aircraft lands nose first, and climbs away nose first" {
  lens = Lens {
    camera: shading.Camera2d { top_left: vec2(0, 0), size: vec2(1, 1) },
    pixel: 1,
    fraction: 0,
    since_tap: 0,
    dimming: 0,
    shows_grid: false,
  }

  var airport = Airport()
  _ = airport.request(Request { desk: 5, gate: each(42, 52, 62), suitcases: 1, pause: 1 })
  var flights = List<Flight>()
  for _ in 0..80 {
    airport.tick()
    flights.extend(all(airport).map(aircraft => aircraft.flight(lens)))
  }

  expect flights[0].height == 1
    and flights[taxi_ticks].height == 0
    and flights[flights.size - 1].height > 0.8
  for k in 1..flights.size {
    moved = flights[k].at - flights[k - 1].at
    if flights[k].height > 0.1 {
      expect moved.normalize_or_zero().dot(flights[k].heading) > 0.99
    }
  }
}
