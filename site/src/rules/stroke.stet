// A line that the viewer is drawing, from one point of the grid to the next.
import ./grid { Belt, Place }

pub type Stroke { pub readonly places: List<Place> } where places.size > 0

pub fn Stroke.new(start: Place) -> Stroke { Stroke { places: [start] } }

pub fn Stroke.end(self) -> Place { @places[@places.size - 1] }

pub fn Stroke.belts(self) -> List<Belt> { grid.belts_through(@places) }

// A quick pointer skips places, so this fills them in. Going back along the line rubs it out.
pub fn Stroke.reach(edit self, goal: Place) {
  while @end() != goal {
    next = @end().neighbors().min_by(near => near.squared_distance_to(goal))
      else panic("a place has six neighbors")
    if @places.size > 1 and @places[@places.size - 2] == next {
      _ = @places.pop()
    } else {
      @places.push(next)
    }
  }
}

test "a stroke takes the fewest belts to where it's going, and can be taken back" (
  column: i8,
  row: i8,
) {
  (start, goal) = (grid.place(2, -1), grid.place(column, row))
  var stroke = Stroke(start)
  stroke.reach(goal)
  expect stroke.end() == goal and stroke.belts().size == start.steps_to(goal)
  expect stroke.belts().all(belt => belt.from.steps_to(belt.to) == 1)

  for at in stroke.places.reversed() { stroke.reach(at) }
  expect stroke.belts().is_empty()
}
