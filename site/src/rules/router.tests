import random
import ./grid { place }
import ./helpers { trunk }
import ./terminal

fn lay(edit tables: Tables, places: [Place]) {
  for belt in grid.belts_through(places) { tables.lay(belt) }
}

// A line of belts runs east, and the routes to its first six places use up the trunk's colors.
fn crowded_line() -> Tables {
  var tables = Tables()
  line = List.filled_by(9, k => place(k, 0))
  lay(edit tables, line)
  for end in 1..=6 { _ = tables.write(grid.belts_through(line[..end + 1])) }
  tables
}

test "a journey that needs a seventh color is refused, and one that can share isn't" {
  tables = crowded_line()
  wanted = grid.belts_through(List.filled_by(8, k => place(k, 0)))
  expect plan(tables, Set(), place(0, 0), place(7, 0))
    == :no_color(Obstacle { wanted, full: [trunk] })
  expect plan(tables, Set(), place(0, 0), place(6, 0)) is :direct(_)
  expect plan(tables, Set(), place(1, 0), place(7, 0)) is :direct(_)
}

test "it's rerouted if there's a way round the full belt" {
  var tables = crowded_line()
  lay(edit tables, [place(0, 0), place(0, 1), place(1, 0)])
  :rerouted(route, obstacle) =
    plan(tables, Set(), place(0, 0), place(7, 0)) else panic("not rerouted")
  expect obstacle.full == [trunk] and route.size == 8 and route[0].to == place(0, 1)
}

test "belts are one way, and a closed belt can't even be shared" {
  tables = crowded_line()
  expect plan(tables, Set(), place(3, 0), place(1, 0)) == :unreachable
  closed = Set.of([Belt { from: place(2, 0), to: place(3, 0) }])
  expect plan(tables, closed, place(0, 0), place(5, 0)) == :unreachable
}

test "of two ways that are equally long, it takes the one that it can share" {
  for middle in [place(1, 0), place(0, 1)] {
    var tables = Tables()
    lay(edit tables, [place(0, 0), place(1, 0), place(1, 1), place(2, 1)])
    lay(edit tables, [place(0, 0), place(0, 1), place(1, 1)])
    _ = tables.write(grid.belts_through([middle, place(1, 1), place(2, 1)]))
    expect plan(tables, Set(), place(0, 0), place(2, 1)).route()?.first()?.to == middle
  }
}

test "the terminal's belts lead from every desk to every gate" {
  set_time_limit(2m)
  var tables = Tables()
  for belt in terminal.first_belts() { tables.lay(belt) }
  for desk in terminal.desks {
    for gate in terminal.gates { expect plan(tables, Set(), desk.at, gate.at) is :direct(_) }
  }
}

// Every route that visits no place twice, found the slow way.
fn all_routes(tables: Tables, so_far: [Place], to: Place) -> List<List<Belt>> {
  at = so_far[so_far.size - 1]
  if at == to { return [grid.belts_through(so_far)] }
  tables.belts.keys()
    .filter(belt => belt.from == at and not so_far.has(belt.to))
    .flat_map(belt => all_routes(tables, so_far + [belt.to], to))
}

// Two rows of eight places, whose belts all run east.
fn ladder() -> Tables {
  var tables = Tables()
  for row in 0..2 { lay(edit tables, List.filled_by(8, k => place(k, row))) }
  for k in [0, 2, 4] {
    lay(edit tables, [place(k, 0), place(k, 1), place(k + 1, 0)])
  }

  tables
}

test "a journey is refused just when no route at all could be written" (seed: u32) {
  var tables = ladder(), rng = random.new(seed)
  for _ in 0..30 {
    from = place(rng.below(2), 0)
    to = place(rng.between(2, 7), rng.below(2))
    possible = all_routes(tables, [from], to).filter(route => tables.can_write(route))
    found = plan(tables, Set(), from, to).route()
    expect (found is none) == possible.is_empty()
    if found is some(route) {
      expect possible.has(route)
      _ = tables.write(route)
    }
  }
}

// ## A tangle
// A patch of three places by three, whose belts run any way, and sometimes both ways.

fn any_place(edit rng: random.Rng) -> Place { place(rng.below(3), rng.below(3)) }

fn tangle(edit rng: random.Rng) -> Tables {
  var tables = Tables()
  places = List.filled_by(9, k => place(k % 3, k / 3))
  for from in places {
    for to in places {
      if from.steps_to(to) == 1 and rng.chance(0.6) { tables.lay(Belt { from, to }) }
    }
  }

  tables
}

fn shared_belts(tables: Tables, route: [Belt]) -> Int {
  tables.meanings.count((_, meaning) => route.ends_with(meaning.route))
}

// The lower the better. To share, a journey will go up to a tenth further.
fn rank(tables: Tables, route: [Belt], aim: Aim) -> (Int, Int) {
  match aim {
    :sharing => (10 * route.size - shared_belts(tables, route), 0)
    :fewest_belts => (route.size, -shared_belts(tables, route))
  }
}

fn is_best(tables: Tables, route: List<Belt>, among: [List<Belt>], aim: Aim) -> Bool {
  among.has(route) and among.all(other => rank(tables, route, aim) <= rank(tables, other, aim))
}

// Makes requests of a tangle that keeps changing, and compares each plan with trying every route.
fn compared_plans(seed: Int) -> List<Plan> {
  var rng = random.new(seed), plans = List<Plan>()
  var tables = tangle(edit rng)
  for _ in 0..120 {
    (from, to) = (any_place(edit rng), any_place(edit rng))
    if from == to { continue }
    var closed = Set<Belt>()
    for belt in tables.belts {
      if rng.chance(0.08) { closed.add(belt) }
    }

    aim = Aim.all[rng.below(2)]

    routes = all_routes(tables, [from], to)
    open = routes.filter(route => not route.any(belt => closed.has(belt)))
    possible = open.filter(route => tables.can_write(route))
    found = plan(tables, closed, from, to, aim: aim)
    expect (found == :unreachable) == open.is_empty()
    expect (found.route() is none) == possible.is_empty()
    if found is :direct(route) { expect is_best(tables, route, open, aim) }
    if found.route() is some(route) { expect is_best(tables, route, possible, aim) }
    if found.obstacle() is some(Obstacle { wanted, full }) {
      expect is_best(tables, wanted, open, aim) and not possible.has(wanted)
      expect full == wanted.filter(belt => {
        lines = tables.meanings.filter((sticker, _) => sticker.belt == belt).values()
        lines.size == 6 and not lines.any(meaning => wanted.ends_with(meaning.route))
      })
    }

    // Any route may be in the tables, since it may have been the best before the belts changed.
    plans.push(found)
    if not routes.is_empty() { _ = tables.write(routes[rng.below(routes.size)]) }
    if rng.chance(0.03) {
      tables.sweep(tables.meanings.values().filter_map(line => line.next))
    }
  }

  plans
}

test "among loops and closed belts, the plan is the best of all the routes that there are" (
  seed: u32,
) {
  _ = compared_plans(seed)
}

test "those tangles lead to every kind of plan" {
  plans = List.filled_by(10, seed => compared_plans(seed)).flat_map(some_plans => some_plans)
  expect plans.count(found => found is :direct(_)) > 100
  expect plans.count(found => found is :rerouted(_, _)) > 10
  expect plans.count(found => found is :no_color(_)) > 10
  expect plans.count(found => found is :unreachable) > 10
}
