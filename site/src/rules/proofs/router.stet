// What's true as the router searches, and why its answers are right. None of this is compiled.
part of router

// A belt on which the search may ask for a color of its own.
spec fn may_take(tables: Tables, closed: Set<Belt>, goal: Goal, belt: Belt) -> Bool {
  belt.is_one_step()
    and tables.belts.has(belt)
    and not closed.has(belt)
    and (goal.may_overfill or not tables.is_full(belt))
}

// A sticker whose route ends in the right place, and keeps off the closed belts.
spec fn may_join(tables: Tables, closed: Set<Belt>, to: Place, sticker: Sticker) -> Bool {
  tables.meanings.get(sticker) is some(meaning)
    and meaning.route.last()?.to == to
    and every belt in meaning.route { not closed.has(belt) }
}

// `cost` is what it took to reach the start of the lead's belt.
spec fn is_sound(tables: Tables, closed: Set<Belt>, goal: Goal, lead: Lead, cost: Int) -> Bool {
  match lead.joined {
    none => may_take(tables, closed, goal, lead.belt) and lead.cost > cost
    some(sticker) => sticker.belt == lead.belt
      and may_join(tables, closed, goal.to, sticker)
      and lead.estimate == cost + tables.meanings[sticker].route.size * goal.aim.shared_color_cost
  }
}

spec fn are_sound(
  tables: Tables,
  closed: Set<Belt>,
  goal: Goal,
  leads: [Lead],
  reached: Map<Place, Arrival>,
) -> Bool {
  every lead in leads {
    reached.get(lead.belt.from) is some(start) and is_sound(tables, closed, goal, lead, start.cost)
  }
}

// Whether there's a lead for every way of taking this belt.
spec fn is_covered(
  tables: Tables,
  closed: Set<Belt>,
  goal: Goal,
  belt: Belt,
  leads: [Lead],
) -> Bool {
  (if may_take(tables, closed, goal, belt) {
    any lead in leads { lead.belt == belt }
  })
    and every color: Color {
      if belt.is_one_step() and may_join(tables, closed, goal.to, Sticker { belt, color }) {
        any lead in leads { lead.joined == Sticker { belt, color } }
      }
    }
}

// Each place but the start was reached from one that cost less.
spec fn leads_back(reached: Map<Place, Arrival>, from: Place) -> Bool {
  every at, arrival in reached {
    match arrival.belt {
      none => at == from
      some(belt) =>
        belt.to == at and reached.get(belt.from) is some(before) and before.cost < arrival.cost
    }
  }
}

// Whether these are the belts by which `end` was reached from `start`.
spec fn is_way_in(reached: Map<Place, Arrival>, way: [Belt], start: Place, end: Place) -> Bool {
  (if way.size == 0 { start == end } else { runs_between(way, start, end) })
    and is_joined_up(way)
    and has_no_repeats(way)
    and reached.has(start)
    and reached.has(end)
    and reached[start].cost <= reached[end].cost
    and every belt in way {
      reached.get(belt.to)?.belt == belt
        and reached.get(belt.from) is some(before)
        and reached[start].cost <= before.cost < reached[end].cost
    }
}

// The way to a sticker has none of the belts that the sticker leads on to. If it had one, joining
// the same route there would have cost less, and so that lead would have been taken first.
proof fn joins_at_first_chance(
  tables: Tables,
  closed: Set<Belt>,
  goal: Goal,
  reached: Map<Place, Arrival>,
  leads: [Lead],
  taken: Lead,
  way: [Belt],
) {
  require are_sound(tables, closed, goal, leads, reached) and leads.has(taken)
  require every belt in tables.belts {
    if reached.has(belt.from) { is_covered(tables, closed, goal, belt, leads) }
  }

  require every lead in leads { lead.joined is none or not is_likelier(lead, taken) }
  require every belt in way {
    belt.is_one_step()
      and reached.get(belt.from) is some(before)
      and before.cost < reached[taken.belt.from].cost
  }

  claim if taken.joined is some(sticker) {
    every belt in tables.meanings[sticker].route { not way.has(belt) }
  }

  if taken.joined is some(sticker) {
    is_written_to_its_end(tables, sticker)
    route = tables.meanings[sticker].route
    prove every k in 0..route.size { not way.has(route[k]) } by {
      if tables.sticker_for(route[k..]) is some(later) {
        prove later.belt == route[k] and may_join(tables, closed, goal.to, later)
      }
    }
  }
}

proof fn can_be_joined(
  tables: Tables,
  closed: Set<Belt>,
  goal: Goal,
  from: Place,
  way: [Belt],
  sticker: Sticker,
) {
  require may_join(tables, closed, goal.to, sticker)
  require if way.size == 0 {
    from == sticker.belt.from
  } else {
    runs_between(way, from, sticker.belt.from)
  }

  require is_joined_up(way) and has_no_repeats(way)
  require every belt in way { may_take(tables, closed, goal, belt) }

  spec rest = tables.meanings[sticker].route

  require every belt in rest { not way.has(belt) }

  claim is_way(way + rest, tables, closed, from, goal.to)
  claim goal.may_overfill or has_colors(way + rest, tables)

  is_written_to_its_end(tables, sticker)
  prove every k in way.size..way.size + rest.size {
    any _, meaning in tables.meanings { meaning.route == (way + rest)[k..] }
  } by {
    prove (way + rest)[k..] == rest[k - way.size..]
  }
}

// A route that the search ought to find, unless it finds another.
spec fn would_do(
  tables: Tables,
  closed: Set<Belt>,
  goal: Goal,
  from: Place,
  route: [Belt],
) -> Bool {
  is_way(route, tables, closed, from, goal.to)
    and (every belt in route { belt.is_one_step() })
    and (goal.may_overfill or has_colors(route, tables))
}

// Once the leads have run out, every place along such a route has been reached. A belt of it that's
// full would have had a sticker to join, and a lead that joins is always news.
proof fn misses_no_way(
  tables: Tables,
  closed: Set<Belt>,
  goal: Goal,
  reached: Map<Place, Arrival>,
  leads: [Lead],
  from: Place,
  route: [Belt],
) {
  require would_do(tables, closed, goal, from, route) and reached.has(from)
  require every belt in tables.belts {
    if reached.has(belt.from) { is_covered(tables, closed, goal, belt, leads) }
  }

  require every lead in leads { not is_news(lead, reached) }
  claim reached.has(goal.to)

  prove every k in 0..route.size {
    if reached.has(route[k].from) { reached.has(route[k].to) }
  } by {
    if tables.sticker_for(route[k..]) is some(sticker) {
      prove sticker.belt == route[k] and may_join(tables, closed, goal.to, sticker)
    }

    prove may_take(tables, closed, goal, route[k])
  }

  // The rest is induction along the route.
  prove every k in 0..route.size { reached.has(route[k].to) }
}
