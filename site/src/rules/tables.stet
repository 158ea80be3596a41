// The junctions' tables, which say what each color of sticker means on each belt.
import ./grid { Belt, is_joined_up }

pub type Color = red | orange | yellow | green | blue | violet

// A color says nothing by itself. It only has a meaning on a belt.
pub data Sticker { belt: Belt, color: Color }

// One line in the table of the junction at a belt's end. `next` is the exit to take and the color
// to paste on, or none if the suitcase has arrived, and it's all that the junction reads. `route`
// is where that leads in the end, starting with the sticker's own belt.
pub data Meaning { next: Sticker?, route: List<Belt> }

pub type Tables {
  pub readonly belts: Set<Belt> = Set(),
  pub readonly meanings: Map<Sticker, Meaning> = Map(),
}
  // A sticker only has a meaning on a belt that's there.
  claim every sticker, _ in @meanings { @belts.has(sticker.belt) }
  // Obeying the tables from any sticker follows that sticker's route to its end.
  claim every sticker, meaning in @meanings { leads_on(@meanings, sticker, meaning) }
  // No route takes a belt twice.
  claim every _, meaning in @meanings { has_no_repeats(meaning.route) }
  // Two colors never mean the same, so journeys that share their remaining path share a color.
  claim every a, first in @meanings {
    every b, second in @meanings { a == b or first.route != second.route }
  }

spec fn leads_on(meanings: Map<Sticker, Meaning>, sticker: Sticker, meaning: Meaning) -> Bool {
  meaning.route.size > 0 and meaning.route[0] == sticker.belt and match meaning.next {
    none => meaning.route.size == 1
    some(next) => next.belt.from == sticker.belt.to
      and meanings.get(next) is some(rest)
      and rest.route == meaning.route[1..]
  }
}

pub spec fn has_no_repeats(route: [Belt]) -> Bool {
  every later in 0..route.size {
    every earlier in 0..later { route[earlier] != route[later] }
  }
}

pub spec fn is_unbroken(route: [Belt], belts: Set<Belt>) -> Bool {
  route.size > 0
    and (every belt in route { belts.has(belt) })
    and is_joined_up(route)
    and has_no_repeats(route)
}

// Whether each belt of a route has a color that's free, or one that means the rest of that route.
pub spec fn has_colors(route: [Belt], tables: Tables) -> Bool {
  every k in 0..route.size {
    (any color: Color { not tables.meanings.has(Sticker { belt: route[k], color }) })
      or any _, meaning in tables.meanings { meaning.route == route[k..] }
  }
}

// A route that's in the tables is unbroken, and a sticker means the rest of it from each belt on.
pub proof fn is_written_to_its_end(tables: Tables, sticker: Sticker) {
  require tables.meanings.has(sticker)

  spec route = tables.meanings[sticker].route

  decreases route.size

  claim is_unbroken(route, tables.belts)
  claim every k in 0..route.size {
    any _, meaning in tables.meanings { meaning.route == route[k..] }
  }

  if tables.meanings[sticker].next is some(next) { is_written_to_its_end(tables, next) }
}

// Every sticker that had a meaning before still has the same one.
pub spec fn keeps_meanings(before: Tables, after: Tables) -> Bool {
  every sticker, meaning in before.meanings { after.meanings.get(sticker) == meaning }
}

// Giving meanings to more colors never makes room for a route that had none.
pub proof fn makes_no_room(before: Tables, after: Tables) {
  require keeps_meanings(before, after)
  claim every route: List<Belt> {
    if has_colors(route, after) { has_colors(route, before) }
  }
}

// Every sticker that's new is this one, or is pasted on by another.
spec fn only_adds_what_follows(before: Tables, after: Tables, first: Sticker?) -> Bool {
  every sticker, _ in after.meanings {
    before.meanings.has(sticker)
      or sticker == first
      or any _, line in after.meanings { line.next == sticker }
  }
}

// Whether the route needs a color of its own on this belt, which has just one left.
pub spec fn takes_last_color(route: [Belt], belt: Belt, tables: Tables) -> Bool {
  any k in 0..route.size {
    route[k] == belt and starts_on_last_color(route[k..], tables)
  }
}

spec fn starts_on_last_color(route: [Belt], tables: Tables) -> Bool {
  route.size > 0
    and Color.all.count(color => not tables.meanings.has(Sticker { belt: route[0], color })) == 1
    and every _, meaning in tables.meanings { meaning.route != route }
}

// No belt has become full, unless the route took its last color.
pub spec fn only_fills_for(route: [Belt], before: Tables, after: Tables) -> Bool {
  every belt: Belt {
    if after.is_full(belt) {
      before.is_full(belt) or takes_last_color(route, belt, before)
    }
  }
}

// Every sticker that's new means the rest of this route.
spec fn only_adds_route(before: Tables, after: Tables, route: [Belt]) -> Bool {
  every sticker, meaning in after.meanings {
    before.meanings.has(sticker)
      or any k in 0..route.size { route[k] == sticker.belt and meaning.route == route[k..] }
  }
}

// A route has no belt twice, so it takes at most one color on each.
proof fn takes_one_color(route: [Belt], belt: Belt, before: Tables, after: Tables) {
  require has_no_repeats(route)
    and keeps_meanings(before, after)
    and only_adds_route(before, after, route)
  require after.is_full(belt) and not before.is_full(belt)
  claim takes_last_color(route, belt, before)

  if Color.all.first_where(color => not before.meanings.has(Sticker { belt, color }))
      is some(last) {
    prove after.meanings.has(Sticker { belt, color: last })
    prove every color: Color {
      color == last or before.meanings.has(Sticker { belt, color })
    } by {
      prove after.meanings.has(Sticker { belt, color })
    }
  }
}

// A sticker as it is once the line that read `from` reads `to`.
pub spec fn repainted(sticker: Sticker?, from: Sticker, to: Sticker) -> Sticker? {
  if sticker == from { to } else { sticker }
}

// The line that read `from` reads `to`, and those that pasted `from` paste `to`. Nothing else
// differs.
pub spec fn only_repaints(before: Tables, after: Tables, from: Sticker, to: Sticker) -> Bool {
  not after.meanings.has(from) and every sticker: Sticker {
    sticker == from or match before.meanings.get(if sticker == to { from } else { sticker }) {
      some(was) => after.meanings.get(sticker) is some(line)
        and line.route == was.route
        and line.next == repainted(was.next, from, to)
      none => not after.meanings.has(sticker)
    }
  }
}

// Repainting neither makes room for a route nor takes any away.
pub proof fn keeps_room(before: Tables, after: Tables, from: Sticker, to: Sticker) {
  require from.belt == to.belt and before.meanings.has(from) and not before.meanings.has(to)
  require only_repaints(before, after, from, to)
  claim every route: List<Belt> { has_colors(route, after) == has_colors(route, before) }

  prove every _, was in before.meanings {
    any _, line in after.meanings { line.route == was.route }
  }

  prove every _, line in after.meanings {
    any _, was in before.meanings { line.route == was.route }
  }
}

// No belt but this one has come or gone.
pub spec fn keeps_other_belts(before: Tables, after: Tables, belt: Belt) -> Bool {
  every other: Belt {
    other == belt or after.belts.has(other) == before.belts.has(other)
  }
}

pub fn Tables.new() -> Tables { Tables {} }

// ## Belts

pub fn Tables.lay(edit self, belt: Belt) {
  claim @belts.has(belt) and identical(@meanings, old @meanings)
  claim keeps_other_belts(old self, self, belt)

  @belts.add(belt)
}

// A belt stays where it is for as long as any color means something on it.
pub fn Tables.lift(edit self, belt: Belt) {
  claim identical(@meanings, old @meanings) and keeps_other_belts(old self, self, belt)
  claim @belts.has(belt) == any sticker, _ in @meanings { sticker.belt == belt }

  if Color.all.all(color => not @meanings.has(Sticker { belt, color })) {
    _ = @belts.swap_remove(belt)
  }
}

// ## Colors

pub fn Tables.is_full(self, belt: Belt) -> Bool {
  claim result == every color: Color { @meanings.has(Sticker { belt, color }) }

  Color.all.all(color => @meanings.has(Sticker { belt, color }))
}

pub fn Tables.free_colors(self, belt: Belt) -> List<Color> {
  claim every color: Color {
    result.has(color) == not @meanings.has(Sticker { belt, color })
  }

  Color.all.filter(color => not @meanings.has(Sticker { belt, color }))
}

// The sticker that already means this route, if there is one.
pub fn Tables.sticker_for(self, route: [Belt]) -> Sticker? {
  claim match result {
    some(sticker) => @meanings.get(sticker) is some(meaning) and meaning.route == route
    none => every _, meaning in @meanings { meaning.route != route }
  }

  belt = try route.first()
  for color in Color.all {
    sticker = Sticker { belt, color }
    if @meanings.get(sticker) is some(meaning) and meaning.route == route { return sticker }
  }

  none
}

// The stickers that a suitcase will have from this one on, if each junction obeys its table.
pub fn Tables.stickers_from(self, first: Sticker) -> List<Sticker> {
  require @meanings.has(first)

  var stickers: List<Sticker> = [first]
  while @meanings[stickers[stickers.size - 1]].next is some(next) { stickers.push(next) }
  stickers
}

// Whether the first belt of this route would have to take a seventh color to carry it.
pub fn Tables.needs_seventh_color(self, route: [Belt]) -> Bool {
  route.size > 0 and @is_full(route[0]) and @sticker_for(route) is none
}

// The belts on which writing this route would take the last free color.
pub fn Tables.filled_by(self, route: [Belt]) -> List<Belt> {
  claim every belt: Belt { result.has(belt) == takes_last_color(route, belt, self) }

  var filled = List<Belt>()
  for k, belt in route {
    invariant every other: Belt {
      filled.has(other) == any done in 0..k {
        route[done] == other and starts_on_last_color(route[done..], self)
      }
    }

    if @needs_last_color(route[k..]) { filled.push(belt) }
  }

  filled
}

fn Tables.needs_last_color(self, route: [Belt]) -> Bool {
  claim result == starts_on_last_color(route, self)

  belt = route.first() else return false
  Color.all.count(color => not @meanings.has(Sticker { belt, color })) == 1
    and @sticker_for(route) is none
}

// Whether the route is an unbroken run of belts, with none twice, and a color to be had on each.
pub fn Tables.can_write(self, route: [Belt]) -> Bool {
  claim result == (is_unbroken(route, @belts) and has_colors(route, self))

  route.size > 0 and every k in 0..route.size {
    @belts.has(route[k])
      and (k == 0 or route[k - 1].to == route[k].from)
      and not route[..k].has(route[k])
      and not @needs_seventh_color(route[k..])
  }
}

// Writes a route into the tables, and returns the sticker that starts it. That goes from the last
// belt to the first, because each line has to name the sticker that comes after it.
pub fn Tables.write(edit self, route: [Belt]) -> Sticker? {
  claim (result is none) == not old @can_write(route)
  claim match result {
    some(first) => @meanings.get(first) is some(meaning) and meaning.route == route
    none => identical(self, old self)
  }

  claim keeps_meanings(old self, self) and identical(@belts, old @belts)
  claim only_adds_what_follows(old self, self, result) and only_fills_for(route, old self, self)

  if not @can_write(route) { return none }
  var next: Sticker? = none
  for k in reverse 0..route.size {
    invariant keeps_meanings(old self, self) and identical(@belts, old @belts)
    invariant only_adds_what_follows(old self, self, next)
      and only_adds_route(old self, self, route)
    invariant match next {
      none => k == route.size
      some(after) => @meanings.get(after) is some(rest) and rest.route == route[k..]
    }

    // The belts that are still to be written have as many free colors as they had.
    invariant every sticker, _ in @meanings {
      (old @meanings).has(sticker) or not route[..k].has(sticker.belt)
    }

    next = @sticker_for(route[k..]) else @assign(route[k..], next)
  }

  prove every belt: Belt {
    if @is_full(belt) and not (old self).is_full(belt) { takes_last_color(route, belt, old self) }
  } by {
    takes_one_color(route, belt, old self, self)
  }

  next
}

// Gives a free color on the route's first belt the meaning of that route.
fn Tables.assign(edit self, route: [Belt], next: Sticker?) -> Sticker {
  proved require route.size > 0 and @belts.has(route[0]) and not @is_full(route[0])
  proved require has_no_repeats(route) and every _, meaning in @meanings { meaning.route != route }
  proved require match next {
    none => route.size == 1
    some(after) => after.belt.from == route[0].to
      and @meanings.get(after) is some(rest)
      and rest.route == route[1..]
  }

  claim result.belt == route[0]
  claim @meanings.get(result) == Meaning { next, route }
  claim every other: Sticker {
    other == result or @meanings.get(other) == (old @meanings).get(other)
  }

  claim keeps_meanings(old self, self) and identical(@belts, old @belts)

  sticker = @free_sticker(route[0], next)
  @meanings[sticker] = Meaning { next, route }
  sticker
}

// Any free color would do. The choice is scattered, and avoids the color of the next sticker, so
// that all six get used and a suitcase is seen to change at each junction.
fn Tables.free_sticker(self, belt: Belt, next: Sticker?) -> Sticker {
  proved require not @is_full(belt)
  claim result.belt == belt and not @meanings.has(result)
  claim if result.color == next?.color {
    every color: Color {
      color == result.color or @meanings.has(Sticker { belt, color })
    }
  }

  free = @free_colors(belt)
  scatter = @meanings.size % 101 * 37 % 101
  color = free.min_by(color => (color == next?.color, (Int(color) + scatter) % 6))
    else panic("a belt that isn't full has a free color")
  Sticker { belt, color }
}

// Moves a line to a free color on its belt. Whoever holds the old sticker has to take the new one.
pub fn Tables.repaint(edit self, from: Sticker, to: Sticker) {
  proved require from.belt == to.belt and @meanings.has(from) and not @meanings.has(to)
  claim only_repaints(old self, self, from, to) and identical(@belts, old @belts)

  line = @meanings.swap_remove(from) else panic("the line is there")
  @meanings[to] = line
  for _, edit other in @meanings {
    if other.next == from { other.next = to }
  }
}

// Frees each color that isn't held, and that no held one leads on to.
pub fn Tables.sweep(edit self, held: [Sticker]) {
  claim every sticker, meaning in old @meanings {
    is_needed = held.has(sticker) or any _, other in @meanings { other.next == sticker }
    @meanings.get(sticker) == if is_needed { some(meaning) } else { none }
  }

  claim keeps_meanings(self, old self) and identical(@belts, old @belts)

  needed = @onward_from(held)
  @meanings.retain((sticker, _) => needed.has(sticker))
}

// These stickers, and all that the tables paste on after them.
pub fn Tables.onward_from(self, firsts: [Sticker]) -> Set<Sticker> {
  claim every sticker: Sticker {
    result.has(sticker) == (firsts.has(sticker) or follows_one_of(result, sticker, self))
  }

  var found = Set<Sticker>()
  for k, first in firsts {
    invariant every sticker: Sticker {
      found.has(sticker) == (firsts[..k].has(sticker) or follows_one_of(found, sticker, self))
    }

    var next = some(first)
    while next is some(sticker) and not found.has(sticker) {
      invariant every other: Sticker {
        (found.has(other) or next == other)
          == (firsts[..k + 1].has(other) or follows_one_of(found, other, self))
      }

      found.add(sticker)
      next = @meanings.get(sticker)?.next
    }
  }

  found
}

spec fn follows_one_of(stickers: Set<Sticker>, sticker: Sticker, tables: Tables) -> Bool {
  any earlier in stickers { tables.meanings.get(earlier)?.next == sticker }
}
