// The terminal's floor, and the apron around it at night.
import shading { Rgb, Vec2, abs, direction, exp, fract, noise, round, smoothstep, srgb, vec2 }
import ../rules/terminal
import ./shapes { Lens, row_height, seen_from, sixth_turn }

const tarmac = srgb(0x0b1220)
const paint = srgb(0x8a7432)
const floodlight = srgb(0x1d2c44)
const taxi_light = srgb(0x3d7dff)
const hall_floor = srgb(0x3a4260)
const pier_floor = srgb(0x2a324b)
const wall = srgb(0x8592b8)

const pier_half_width: F32 = 2.14

// The airport is symmetrical, so any point can be folded into one side of one pier. There, x runs
// out from the middle of the hall, and y away from the middle of the pier.
data Folded { at: Vec2, is_bridge: Bool }

fn fold(at: Vec2) -> Folded {
  in_hall = vec2(abs(at.x) - terminal.hall_offset, abs(at.y))
  pier = round(in_hall.y.atan2(in_hall.x) / sixth_turn)
  Folded { at: seen_from(in_hall, direction(pier * sixth_turn)).abs(), is_bridge: pier > 2.5 }
}

// How far a point is past a hexagon whose corner is `radius` along the pier.
fn past_hexagon(at: Vec2, radius: F32) -> F32 { (at - vec2(radius, 0)).dot(vec2(row_height, 0.5)) }

fn Folded.distance_outside(self) -> F32 {
  pier = max(@at.y - pier_half_width, past_hexagon(@at, terminal.pier_length) - 0.42)
  min(pier, past_hexagon(@at, terminal.hall_radius) - 0.6)
}

pub fn color_at(at: Vec2, lens: Lens) -> Rgb {
  folded = fold(at)
  outside = folded.distance_outside()
  apron(at, folded, outside, lens)
    .mix(indoors(folded, outside, lens), lens.cover(outside))
    .mix(wall, lens.line(outside, 0.022) * 0.7)
}

fn apron(at: Vec2, folded: Folded, outside: F32, lens: Lens) -> Rgb {
  slab = (at / 2).map(fract) - 0.5
  joints = lens.line((0.5 - slab.abs().max_abs_component()) * 2, 0.012)
  concrete = (tarmac + floodlight * exp(-max(outside, 0) * 0.6))
    * (0.8 + noise(at * 0.6) * 0.4 - joints * 0.3)

  // A taxiway follows the walls, and has a light at each step.
  from_taxiway = outside - 2.3
  lamp = vec2(fract(folded.at.x) - 0.5, from_taxiway - 0.5).length()
  is_beside_pier = smoothstep(0.05, 0, abs(folded.at.y - pier_half_width - outside))
  concrete.mix(paint, lens.line(from_taxiway, 0.014) * 0.4)
    + taxi_light * (is_beside_pier * (lens.cover(lamp - 0.025) * 0.7 + exp(-lamp * 9) * 0.12))
}

fn indoors(folded: Folded, outside: F32, lens: Lens) -> Rgb {
  lit = pier_floor.mix(hall_floor, smoothstep(9, 0, folded.at.length()))
  tile = shapes.nearest_grid_point(folded.at * 2) - folded.at * 2
  lit * (1 - exp(min(outside, 0) * 5) * 0.35 + lens.cover(tile.length() / 2 - 0.018) * 0.35)
}
