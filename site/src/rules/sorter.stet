// The journeys that are open and the suitcases that are on the belts. Nothing else can change the
// tables that they rely on, so the rules here hold whatever the viewer or the timetable asks for.
import ./grid { Belt, is_joined_up }
import ./tables {
  Color, Meaning, Sticker, Tables, keeps_meanings, keeps_other_belts, only_fills_for, only_repaints,
  repainted,
}

// `layers` has every sticker that it's been given, with the top one last. `ticket` is the route
// that it was promised at its desk, which no junction ever reads.
pub data Suitcase { ticket: List<Belt>, layers: List<Sticker> } where layers.size > 0

pub fn Suitcase.top(self) -> Sticker { @layers[@layers.size - 1] }

// `starts` has the first sticker of each journey that's open, by the journey's number. Suitcases
// are numbered in the order that they were checked in.
pub type Sorter {
  pub readonly tables: Tables = Tables.new(),
  pub readonly starts: Map<Int, Sticker> = Map(),
  pub readonly suitcases: Map<Int, Suitcase> = Map(),
  pub readonly checked_in: Int = 0,
  pub readonly delivered: Int = 0,
}
  claim every _, first in @starts { @tables.meanings.has(first) }
  // Every suitcase has kept to its ticket so far, and its top sticker still means the rest of it.
  claim every _, suitcase in @suitcases { is_on_course(suitcase, @tables.meanings) }
  // It never jumps from one belt to another that doesn't start there.
  claim every _, suitcase in @suitcases { is_joined_up(suitcase.ticket) }
  // No suitcase is ever lost.
  claim @checked_in == @delivered + @suitcases.size
  claim every number, _ in @suitcases { number < @checked_in }
  claim every method { @checked_in >= old @checked_in }
  // A color never goes straight from one meaning to another. It has to be freed in between.
  claim every method except [repaint] {
    every sticker, meaning in old @tables.meanings {
      not @tables.meanings.has(sticker) or @tables.meanings.get(sticker) == meaning
    }
  }
  // Repainting may change what a line pastes, but never where it leads.
  claim every method {
    every sticker, meaning in old @tables.meanings {
      not @tables.meanings.has(sticker) or @tables.meanings[sticker].route == meaning.route
    }
  }
  // A suitcase's ticket is never rewritten, and no sticker ever comes off it.
  claim every method {
    every number, before in old @suitcases {
      if @suitcases.get(number) is some(after) {
        after.ticket == before.ticket and after.layers.starts_with(before.layers)
      }
    }
  }
  // A suitcase only ever leaves the belts from the last one on its ticket.
  claim every method {
    every number, before in old @suitcases {
      @suitcases.has(number) or before.layers.last()?.belt == before.ticket.last()
    }
  }
  // Each kind of thing is only changed by its own methods.
  claim every method except [lay, lift] { identical(@tables.belts, old @tables.belts) }
  claim every method except [open, sweep, repaint] {
    identical(@tables.meanings, old @tables.meanings)
  }
  claim every method except [open, end, repaint] { identical(@starts, old @starts) }
  claim every method except [open, end] {
    every journey: Int { @route_of(journey) == (old self).route_of(journey) }
  }
  claim every method except [check_in, pass_junction] { identical(@suitcases, old @suitcases) }

pub spec fn keeps_other_journeys(before: Sorter, after: Sorter, journey: Int) -> Bool {
  every other: Int {
    other == journey
      or (after.starts.get(other) == before.starts.get(other)
        and after.route_of(other) == before.route_of(other))
  }
}

// Whether each color in the tables starts a journey, is on top of a suitcase, or is pasted on by
// another. No route goes round in a circle, so then some journey or suitcase depends on every one.
pub spec fn wastes_no_color(sorter: Sorter) -> Bool {
  every sticker, _ in sorter.tables.meanings {
    (any _, first in sorter.starts { first == sticker })
      or (any _, suitcase in sorter.suitcases { suitcase.top() == sticker })
      or any _, line in sorter.tables.meanings { line.next == sticker }
  }
}

spec fn keeps_other_suitcases(before: Sorter, after: Sorter, number: Int) -> Bool {
  every other: Int {
    other == number or after.suitcases.get(other) == before.suitcases.get(other)
  }
}

spec fn is_on_course(suitcase: Suitcase, meanings: Map<Sticker, Meaning>) -> Bool {
  traveled = suitcase.layers.size
  traveled <= suitcase.ticket.size
    and (every k in 0..traveled { suitcase.layers[k].belt == suitcase.ticket[k] })
    and meanings.get(suitcase.layers[traveled - 1]) is some(meaning)
    and meaning.route == suitcase.ticket[traveled - 1..]
}

pub fn Sorter.new() -> Sorter { Sorter {} }

pub fn Sorter.lay(edit self, belt: Belt) {
  claim @tables.belts.has(belt) and keeps_other_belts(old @tables, @tables, belt)

  @tables.lay(belt)
}

pub fn Sorter.lift(edit self, belt: Belt) {
  // A belt is never taken from under a suitcase.
  claim every _, suitcase in @suitcases { @tables.belts.has(suitcase.top().belt) }
  claim @tables.belts.has(belt) == any sticker, _ in @tables.meanings { sticker.belt == belt }
  claim keeps_other_belts(old @tables, @tables, belt)

  @tables.lift(belt)
}

// ## Journeys

// The route that a journey's next suitcase will take.
pub fn Sorter.route_of(self, journey: Int) -> read List<Belt>? {
  @tables.meanings[try @starts.get(journey)].route
}

// The stickers that it will be given on the way, which are none if the journey isn't open.
pub fn Sorter.stickers_of(self, journey: Int) -> List<Sticker> {
  @tables.stickers_from(@starts.get(journey) else return [])
}

// Opens a journey along a route, or moves it there if it's open already. Suitcases that have
// started keep to their old route. Returns false if the route is refused.
pub fn Sorter.open(edit self, journey: Int, route: [Belt]) -> Bool {
  claim result == old @tables.can_write(route)
  claim if result { @route_of(journey) == route } else { identical(self, old self) }
  claim keeps_other_journeys(old self, self, journey) and keeps_meanings(old @tables, @tables)
  claim only_fills_for(route, old @tables, @tables)
  claim if wastes_no_color(old self) and not old @starts.has(journey) { wastes_no_color(self) }

  @starts[journey] = @tables.write(route) else return false
  true
}

pub fn Sorter.end(edit self, journey: Int) {
  claim not @starts.has(journey) and keeps_other_journeys(old self, self, journey)

  _ = @starts.swap_remove(journey)
}

// The stickers that a journey's next suitcase would be given. Any others are only draining.
pub fn Sorter.stickers_in_service(self) -> Set<Sticker> { @tables.onward_from(@starts.values()) }

// Frees the colors that nothing depends on any more.
pub fn Sorter.sweep(edit self) {
  claim wastes_no_color(self) and keeps_meanings(@tables, old @tables)

  @tables.sweep(@starts.values() + @suitcases.values().map(suitcase => suitcase.top()))
}

// ## Repainting

// What came of picking another color for a line.
pub type Repaint = done | no_such_line | color_taken | worn_by_a_suitcase

// Whether a pick had this outcome, and changed just what it should.
pub spec fn follows_pick(
  before: Sorter,
  after: Sorter,
  from: Sticker,
  color: Color,
  outcome: Repaint,
) -> Bool {
  to = Sticker { belt: from.belt, color }
  (is_there, is_free) = (before.tables.meanings.has(from), not before.tables.meanings.has(to))
  is_worn = any _, suitcase in before.suitcases { suitcase.top() == from }
  match outcome {
    :done => is_there
      and is_free
      and not is_worn
      and only_repaints(before.tables, after.tables, from, to)
      and every journey: Int {
        after.starts.get(journey) == repainted(before.starts.get(journey), from, to)
      }
    :no_such_line => not is_there and identical(after, before)
    :color_taken => not is_free and identical(after, before)
    :worn_by_a_suitcase => is_worn and identical(after, before)
  }
}

// Has the line that reads `from` read another color. A suitcase that's wearing the old one would be
// left with a sticker that means nothing, or comes to mean something else, so then it's refused.
pub fn Sorter.repaint(edit self, from: Sticker, color: Color) -> Repaint {
  claim follows_pick(old self, self, from, color, result)
  claim if wastes_no_color(old self) { wastes_no_color(self) }
  claim @delivered == old @delivered

  to = Sticker { ..from, color }
  if not @tables.meanings.has(from) { return :no_such_line }
  if @tables.meanings.has(to) { return :color_taken }
  if @suitcases.any((_, suitcase) => suitcase.top() == from) { return :worn_by_a_suitcase }

  @tables.repaint(from, to)
  for _, edit first in @starts {
    if first == from { first = to }
  }

  // Whatever held or pasted a sticker still does, in its new color.
  prove every _, was in old @starts {
    any _, first in @starts { first == repainted(was, from, to) }
  }

  prove every _, was in old @tables.meanings {
    any _, line in @tables.meanings { line.next == repainted(was.next, from, to) }
  }

  :done
}

// ## Suitcases

// Puts a suitcase on a journey's first belt, and returns its number.
pub fn Sorter.check_in(edit self, journey: Int) -> Int? {
  claim (result is none) == not old @starts.has(journey)
  claim match result {
    some(number) => number == old @checked_in
      and @suitcases.get(number) is some(suitcase)
      and @route_of(journey) == suitcase.ticket
      and suitcase.layers.size == 1
      and keeps_other_suitcases(old self, self, number)
    none => identical(self, old self)
  }

  first = try @starts.get(journey)
  proof tables.is_written_to_its_end(@tables, first)
  @suitcases[@checked_in] = Suitcase { ticket: @tables.meanings[first].route, layers: [first] }
  @checked_in += 1
  @checked_in - 1
}

// Takes a suitcase through the junction at the end of its belt, which reads only the top sticker.
// Returns the suitcase if that delivered it.
pub fn Sorter.pass_junction(edit self, number: Int) -> Suitcase? {
  require @suitcases.has(number)
  spec before = old @suitcases[number]

  // It's delivered at the end of its ticket, and nowhere else. Until then it gains one layer.
  claim if before.layers.size == before.ticket.size {
    result == before and not @suitcases.has(number)
  } else {
    result is none
      and @suitcases.get(number) is some(after)
      and after.layers.size == before.layers.size + 1
  }

  claim keeps_other_suitcases(old self, self, number)

  if @tables.meanings[@suitcases[number].top()].next is some(next) {
    @suitcases[number].layers.push(next)
    return none
  }

  @delivered += 1
  @suitcases.swap_remove(number)
}
