// The floor is a grid of triangles. Belts run along its lines, so they only meet at its points.

// `column` counts to the east, and `row` to the southeast.
pub data Place { column: Int, row: Int }

// A belt runs one way, and there's a junction at each end of it.
pub data Belt { from: Place, to: Place }

pub fn place(column: Int, row: Int) -> Place { Place { column, row } }

pub fn Place.plus(self, other: Place) -> Place { place(@column + other.column, @row + other.row) }

// Turns a place clockwise about the origin, by sixths of a circle.
pub fn Place.turned(self, sixths: Size) -> Place {
  var turned = self
  for _ in 0..sixths { turned = place(-turned.row, turned.column + turned.row) }
  turned
}

const steps = [place(1, 0), place(0, 1), place(-1, 1), place(-1, 0), place(0, -1), place(1, -1)]

// Whether its ends are neighbors on the grid.
pub spec fn Belt.is_one_step(self) -> Bool {
  (columns, rows) = (@to.column - @from.column, @to.row - @from.row)
  @from != @to and -1 <= columns <= 1 and -1 <= rows <= 1 and -1 <= columns + rows <= 1
}

pub fn Place.neighbors(self) -> List<Place> {
  claim every to: Place { result.has(to) == Belt { from: self, to }.is_one_step() }

  steps.map(step => @plus(step))
}

// The fewest belts that could join two places.
pub fn Place.steps_to(self, other: Place) -> Int {
  claim (result == 1) == Belt { from: self, to: other }.is_one_step()

  (columns, rows) = (other.column - @column, other.row - @row)
  max(max(columns.abs(), rows.abs()), (columns + rows).abs())
}

// The square of the distance in a straight line, where a belt is 1 long.
pub fn Place.squared_distance_to(self, other: Place) -> Int {
  (columns, rows) = (other.column - @column, other.row - @row)
  columns * columns + columns * rows + rows * rows
}

pub fn Belt.reversed(self) -> Belt { Belt { from: @to, to: @from } }

// Whether each belt starts where the one before it ends.
pub spec fn is_joined_up(route: [Belt]) -> Bool {
  every k in 1..route.size { route[k].from == route[k - 1].to }
}

// Whether a route starts at one place and ends at the other.
pub spec fn runs_between(route: [Belt], from: Place, to: Place) -> Bool {
  route.size > 0 and route[0].from == from and route[route.size - 1].to == to
}

// How many belts two routes have in common at their ends.
pub fn common_ending(route: [Belt], other: [Belt]) -> Int {
  claim 0 <= result <= route.size
    and every k in 0..route.size { (k >= route.size - result) == other.ends_with(route[k..]) }

  var count = 0
  while count < min(route.size, other.size)
      and route[route.size - 1 - count] == other[other.size - 1 - count] {
    count += 1
  }

  count
}

// The belts that join each place to the one after it.
pub fn belts_through(places: [Place]) -> List<Belt> {
  var belts = List<Belt>()
  for k in 1..places.size { belts.push(Belt { from: places[k - 1], to: places[k] }) }
  belts
}

expect place(2, 1).turned(1) == place(-1, 3)
expect place(2, 1).turned(6) == place(2, 1)
expect place(3, -2).neighbors().all(near => near.steps_to(place(3, -2)) == 1)
expect place(0, 0).steps_to(place(2, 3)) == 5 and place(0, 0).steps_to(place(2, -3)) == 3
