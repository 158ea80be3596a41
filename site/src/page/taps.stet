// What a tap has hit.
import shading { Vec2 }
import ../picture/shapes { position }
import ../picture/suitcases { Case }
import ../rules/grid { Place }
import ../rules/junction
import ../rules/terminal
import ./viewport
import ./world

pub type Target = desk(Int) | gate(Int) | junction | floor

pub fn target_at(at: Place) -> Target {
  if terminal.desk_at(at) is some(desk) { return :desk(desk) }
  if terminal.gate_at(at) is some(gate) { return :gate(gate) }
  if junction.is_at(world.current.sorter, at) { :junction } else { :floor }
}

pub fn where_is(suitcase: Int) -> Vec2 {
  Case(world.current, suitcase).pose(F32(world.fraction)).at
}

pub fn suitcase_nearest(at: Vec2) -> Int? {
  world.current.rides.keys().min_by(number => (where_is(number) - at).length())
}

// A suitcase is small and moving, so a tap that's only near one will do.
pub fn suitcase_near(at: Vec2) -> Int? {
  if is_on_a_sign(at) { return none }
  nearest = try suitcase_nearest(at)
  reach = max(0.3, 14 / viewport.eye.zoom)
  if (where_is(nearest) - at).length() < reach { nearest } else { none }
}

fn is_on_a_sign(at: Vec2) -> Bool {
  place = shapes.nearest_place(at)
  (terminal.desk_at(place) is not none or terminal.gate_at(place) is not none)
    and (position(place) - at).length() < 0.4
}
