// Finds routes. It only proposes them, and the tables decide whether one can be written.
import ./grid { Belt, Place, is_joined_up, runs_between }
import ./tables {
  Color, Sticker, Tables, has_colors, has_no_repeats, is_unbroken, is_written_to_its_end,
}

part proofs/router

// The best route, and those of its belts on which it would have needed a seventh color.
pub data Obstacle { wanted: List<Belt>, full: List<Belt> }

// The last two have no route, and the viewer is told that either is refused.
pub type Plan =
  | direct(route: List<Belt>)
  | rerouted(route: List<Belt>, obstacle: Obstacle)
  | no_color(Obstacle)
  | unreachable

pub fn Plan.route(self) -> List<Belt>? {
  match self {
    :direct(route) | :rerouted(route, _) => route
    else => none
  }
}

pub fn Plan.obstacle(self) -> Obstacle? {
  match self {
    :rerouted(_, obstacle) | :no_color(obstacle) => obstacle
    else => none
  }
}

pub fn Plan.full_belts(self) -> List<Belt> { @obstacle()?.full else [] }

const new_color_cost = 10_000

// A belt costs a little less where its color can be shared, so journeys join when they can. Where
// the aim is the fewest belts, that only settles a tie.
pub table Aim  | shared_color_cost: Int {
  sharing      | 9_000
  fewest_belts | 9_999
}

// Whether belts that are there, and aren't `closed`, lead from one place to the other by this
// route.
pub spec fn is_way(
  route: [Belt],
  tables: Tables,
  closed: Set<Belt>,
  from: Place,
  to: Place,
) -> Bool {
  runs_between(route, from, to)
    and is_unbroken(route, tables.belts)
    and every belt in route { not closed.has(belt) }
}

pub fn plan(
  tables: Tables,
  closed: Set<Belt>,
  from: Place,
  to: Place,
  aim: Aim = :sharing,
) -> Plan {
  claim if result.route() is some(route) {
    is_way(route, tables, closed, from, to) and has_colors(route, tables)
  }

  // A journey is only refused if there's no way at all, however long, that has colors to be had.
  claim if from != to and every belt in tables.belts { belt.is_one_step() } {
    every route: List<Belt> {
      if is_way(route, tables, closed, from, to) {
        result is not :unreachable and (result.route() is not none or not has_colors(route, tables))
      }
    }
  }

  // What the viewer is shown as the reason is a real way, which would need a seventh color.
  claim if result.obstacle() is some(obstacle) {
    is_way(obstacle.wanted, tables, closed, from, to)
      and not has_colors(obstacle.wanted, tables)
      and obstacle.full.size > 0
      and every belt in obstacle.full { obstacle.wanted.has(belt) and tables.is_full(belt) }
  }

  goal = Goal { to, aim, may_overfill: true }
  best = search(tables, closed, from, goal) else return :unreachable
  var full = List<Belt>()
  for k, belt in best {
    if tables.needs_seventh_color(best[k..]) { full.push(belt) }
  }

  if full.is_empty() { return :direct(best) }
  obstacle = Obstacle { wanted: best, full }
  detour = search(tables, closed, from, Goal { ..goal, may_overfill: false })
    else return :no_color(obstacle)
  :rerouted(detour, obstacle)
}

// A search that `may_overfill` takes no notice of whether a belt has a color to spare.
type Goal { to: Place, aim: Aim, may_overfill: Bool }

// A way that's been found, as far as `belt`. If it has `joined` a sticker there, that leads the
// rest of the way. `estimate` is the least that the whole way could cost.
type Lead { belt: Belt, joined: Sticker?, cost: Int, estimate: Int }

fn is_likelier(a: Lead, b: Lead) -> Bool { a.estimate < b.estimate }

// The belt by which a place was first reached, which is none for the start.
type Arrival { belt: Belt?, cost: Int }

// This is A*.
fn search(tables: Tables, closed: Set<Belt>, from: Place, goal: Goal) -> List<Belt>? {
  claim if result is some(route) {
    is_way(route, tables, closed, from, goal.to)
      and (goal.may_overfill or has_colors(route, tables))
  }

  claim if result is none and from != goal.to {
    every route: List<Belt> { not would_do(tables, closed, goal, from, route) }
  }

  var leads = Heap<Lead>(), reached = Map<Place, Arrival>(), at = from
  reached[from] = Arrival { belt: none, cost: 0 }
  spec var found: [Lead] = []
  loop {
    invariant reached.has(from) and reached.has(at) and leads_back(reached, from)
    invariant from == goal.to or not reached.has(goal.to)
    invariant every _, arrival in reached {
      if arrival.belt is some(belt) { may_take(tables, closed, goal, belt) }
    }

    // `found` has every lead so far, and those that are still news are waiting in the heap.
    invariant are_sound(tables, closed, goal, found, reached)
    invariant every belt in tables.belts {
      if reached.has(belt.from) and belt.from != at {
        is_covered(tables, closed, goal, belt, found)
      }
    }

    invariant is_heap(leads.items(), is_likelier)
      and every lead in leads.items() { found.has(lead) }
    invariant every lead in found { leads.items().has(lead) or not is_news(lead, reached) }

    more = leads_from(tables, closed, goal, at, reached[at].cost)
    add_leads(edit leads, more)
    spec found = found + more
    prove are_sound(tables, closed, goal, found, reached)
    prove every belt in tables.belts {
      if reached.has(belt.from) { is_covered(tables, closed, goal, belt, found) }
    }

    prove every lead in found { leads.items().has(lead) or not is_news(lead, reached) }
    prove every lead in leads.items() { found.has(lead) }
    lead = next_lead(edit leads, reached) else {
      prove every route: List<Belt> {
        if would_do(tables, closed, goal, from, route) { reached.has(goal.to) }
      } by {
        misses_no_way(tables, closed, goal, reached, found, from, route)
      }

      return none
    }

    prove found.has(lead)
    if lead.joined is some(sticker) {
      way = way_to(lead.belt.from, reached, from)
      prove every belt in way { may_take(tables, closed, goal, belt) }
      proof joins_at_first_chance(tables, closed, goal, reached, found, lead, way)
      proof can_be_joined(tables, closed, goal, from, way, sticker)
      return way + tables.meanings[sticker].route
    }

    at = lead.belt.to
    reached[at] = Arrival { belt: lead.belt, cost: lead.cost }
    if at == goal.to {
      way = way_to(at, reached, from)
      prove every belt in way { may_take(tables, closed, goal, belt) }
      prove at != from
      return way
    }
  }
}

// A lead for each way of leaving a place that has been reached at this cost.
fn leads_from(tables: Tables, closed: Set<Belt>, goal: Goal, at: Place, cost: Int) -> List<Lead> {
  claim every lead in result {
    lead.belt.from == at and is_sound(tables, closed, goal, lead, cost)
  }

  claim every belt: Belt {
    if belt.from == at { is_covered(tables, closed, goal, belt, result) }
  }

  var found = List<Lead>()
  neighbors = at.neighbors()
  for k, to in neighbors {
    invariant every done in neighbors[..k] {
      is_covered(tables, closed, goal, Belt { from: at, to: done }, found)
    }

    belt = Belt { from: at, to }
    if tables.belts.has(belt) and not closed.has(belt) {
      found.append(leads_along(tables, closed, goal, belt, cost))
    }
  }

  found
}

fn leads_along(tables: Tables, closed: Set<Belt>, goal: Goal, belt: Belt, cost: Int) -> List<Lead> {
  proved require belt.is_one_step() and tables.belts.has(belt) and not closed.has(belt)
  claim every lead in result {
    lead.belt == belt and is_sound(tables, closed, goal, lead, cost)
  }

  claim is_covered(tables, closed, goal, belt, result)

  var found = List<Lead>()
  for color in Color.all {
    sticker = Sticker { belt, color }
    length = length_toward(tables, closed, goal.to, sticker) else continue
    total = cost + length * goal.aim.shared_color_cost
    found.push(Lead { belt, joined: sticker, cost: total, estimate: total })
  }

  if goal.may_overfill or not tables.is_full(belt) {
    so_far = cost + new_color_cost
    estimate = so_far + belt.to.steps_to(goal.to) * goal.aim.shared_color_cost
    found.push(Lead { belt, joined: none, cost: so_far, estimate })
  }

  found
}

fn add_leads(edit leads: Heap<Lead>, more: [Lead]) {
  proved require is_heap(leads.items(), is_likelier)
  claim is_heap(leads.items(), is_likelier)
  claim every lead: Lead {
    leads.items().has(lead) == ((old leads).items().has(lead) or more.has(lead))
  }

  for lead in more { leads.push(lead, is_likelier) }
}

// Takes the likeliest lead, after dropping any that only go to a place that's been reached.
fn next_lead(edit leads: Heap<Lead>, reached: Map<Place, Arrival>) -> Lead? {
  proved require is_heap(leads.items(), is_likelier)
  claim is_heap(leads.items(), is_likelier)
  claim every lead in leads.items() { (old leads).items().has(lead) }
  claim if result is some(lead) { (old leads).items().has(lead) and is_news(lead, reached) }
  claim every other in (old leads).items() {
    if is_news(other, reached) {
      result is some(lead)
        and not is_likelier(other, lead)
        and (other == lead or leads.items().has(other))
    }
  }

  loop {
    invariant every other in (old leads).items() {
      leads.items().has(other) or not is_news(other, reached)
    }

    lead = try leads.pop(is_likelier)
    if is_news(lead, reached) { return lead }
  }
}

fn is_news(lead: Lead, reached: Map<Place, Arrival>) -> Bool {
  lead.joined is not none or not reached.has(lead.belt.to)
}

// The length of a sticker's route, if that already leads to a place and keeps off the closed belts.
fn length_toward(tables: Tables, closed: Set<Belt>, to: Place, sticker: Sticker) -> Int? {
  claim result
    == if may_join(tables, closed, to, sticker) {
      some(tables.meanings[sticker].route.size)
    } else {
      none
    }

  meaning = try tables.meanings.get(sticker)
  if meaning.route.last()?.to != to or meaning.route.any(later => closed.has(later)) { return none }
  meaning.route.size
}

fn way_to(end: Place, reached: Map<Place, Arrival>, from: Place) -> List<Belt> {
  proved require reached.has(end) and leads_back(reached, from)
  claim is_way_in(reached, result, from, end)

  var way = List<Belt>(), at = end
  while reached[at].belt is some(belt) {
    invariant reached.has(at) and is_way_in(reached, way, at, end)

    way.insert(0, belt)
    at = belt.from
  }

  way
}
