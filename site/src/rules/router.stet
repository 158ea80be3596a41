// Finds routes. It only proposes them, and the tables decide whether one can be written.
import ./grid { Belt, Place }
import ./tables { Color, Sticker, Tables }

// The best route, and those of its belts on which it would have needed a seventh color.
pub data Obstacle { wanted: List<Belt>, full: List<Belt> }

pub type Plan =
  | direct(route: List<Belt>)
  | rerouted(route: List<Belt>, obstacle: Obstacle)
  | refused(Obstacle)
  | unreachable

pub fn Plan.route(self) -> List<Belt>? {
  match self {
    :direct(route) | :rerouted(route, _) => route
    else => none
  }
}

pub fn Plan.obstacle(self) -> Obstacle? {
  match self {
    :rerouted(_, obstacle) | :refused(obstacle) => obstacle
    else => none
  }
}

pub fn Plan.full_belts(self) -> List<Belt> { @obstacle()?.full else [] }

const new_color_cost = 10_000

// A belt costs a little less where its color can be shared, so journeys join when they can. Where
// the aim is the fewest belts, that only settles a tie.
pub table Aim  | shared_color_cost: Int {
  sharing      | 9_000
  fewest_belts | 9_999
}

// The route keeps off the belts that are `closed`.
pub fn plan(
  tables: Tables,
  closed: Set<Belt>,
  from: Place,
  to: Place,
  aim: Aim = :sharing,
) -> Plan {
  best = search(tables, closed, from, to, aim, may_overfill: true) else return :unreachable
  var full = List<Belt>()
  for k, belt in best {
    if tables.needs_seventh_color(best[k..]) { full.push(belt) }
  }

  if full.is_empty() { return :direct(best) }
  obstacle = Obstacle { wanted: best, full }
  detour = search(tables, closed, from, to, aim, may_overfill: false) else return :refused(obstacle)
  :rerouted(detour, obstacle)
}

// A way that's been found, as far as `belt`. If it has `joined` a sticker there, that leads the
// rest of the way. `estimate` is the least that the whole way could cost.
type Lead { belt: Belt, joined: Sticker?, cost: Int, estimate: Int }

fn is_likelier(a: Lead, b: Lead) -> Bool { a.estimate < b.estimate }

// This is A*. `reached` has the belt by which each place was first reached.
fn search(
  tables: Tables,
  closed: Set<Belt>,
  from: Place,
  to: Place,
  aim: Aim,
  may_overfill: Bool = false,
) -> List<Belt>? {
  var leads = Heap<Lead>(), reached = Map<Place, Belt?>()
  var at = from, cost = 0
  reached[from] = none
  loop {
    for neighbor in at.neighbors() {
      belt = Belt { from: at, to: neighbor }
      if not tables.belts.has(belt) or closed.has(belt) { continue }
      for (sticker, length) in stickers_toward(tables, closed, belt, to) {
        total = cost + length * aim.shared_color_cost
        leads.push(Lead { belt, joined: sticker, cost: total, estimate: total }, is_likelier)
      }

      if may_overfill or not tables.is_full(belt) {
        so_far = cost + new_color_cost
        estimate = so_far + neighbor.steps_to(to) * aim.shared_color_cost
        leads.push(Lead { belt, joined: none, cost: so_far, estimate }, is_likelier)
      }
    }

    lead = try next_lead(edit leads, reached)
    if lead.joined is some(sticker) {
      return way_to(lead.belt.from, reached) + tables.meanings[sticker].route
    }

    reached[lead.belt.to] = lead.belt
    if lead.belt.to == to { return way_to(to, reached) }
    (at, cost) = (lead.belt.to, lead.cost)
  }
}

fn next_lead(edit leads: Heap<Lead>, reached: Map<Place, Belt?>) -> Lead? {
  loop {
    lead = try leads.pop(is_likelier)
    if lead.joined is not none or not reached.has(lead.belt.to) { return lead }
  }
}

// The stickers on a belt that already lead to a place, each with the length of its route.
fn stickers_toward(
  tables: Tables,
  closed: Set<Belt>,
  belt: Belt,
  to: Place,
) -> List<(Sticker, Int)> {
  Color.all.filter_map(color => {
    sticker = Sticker { belt, color }
    meaning = try tables.meanings.get(sticker)
    if meaning.route.last()?.to != to or meaning.route.any(later => closed.has(later)) {
      return none
    }

    (sticker, meaning.route.size)
  })
}

fn way_to(end: Place, reached: Map<Place, Belt?>) -> List<Belt> {
  var way = List<Belt>(), at = end
  while reached[at] is some(belt) {
    way.push(belt)
    at = belt.from
  }

  way.reversed()
}
