// Laying belts and taking them up, while the airport keeps running.
part of airport

// What came of some work. `skipped` counts the belts that weren't allowed, and the last two count
// the journeys that had been using a belt that closed.
pub data Report { changed: Int = 0, skipped: Int = 0, moved: Int = 0, cut_off: Int = 0 }

// Reviewing a journey takes a search, so only this many are done in a tick.
const reviews_per_tick = 24

pub fn can_lay(belt: Belt) -> Bool {
  claim result == is_allowed(belt)

  belt.from.steps_to(belt.to) == 1
    and terminal.desk_at(belt.to) is none
    and terminal.gate_at(belt.from) is none
}

// A belt that runs the other way is closed first, and is turned round once it's clear.
pub fn Airport.lay(edit self, belts: [Belt]) -> Report {
  claim spares_other_journeys(old self, self)
  claim cuts_off_no_more_than_it_must(old self, self)
  claim never uses Sorter.close except [Airport.move_off]
  claim every belt: Belt {
    @is_drawn(belt) == is_drawn_after(belts, belt, (old self).is_drawn(belt))
  }

  var report = Report {}
  for belt in belts {
    if not can_lay(belt) { report.skipped += 1 } else if @lay_one(belt) { report.changed += 1 }
  }

  @review_all()
  @move_off_closing_belts(edit report)
  report
}

// Returns false if the belt was there already.
fn Airport.lay_one(edit self, belt: Belt) -> Bool {
  proved require is_allowed(belt)
  claim result == not (old self).is_drawn(belt)
  claim every other: Belt {
    @is_drawn(other) == (other == belt or ((old self).is_drawn(other) and other != belt.reversed()))
  }

  if @sorter.tables.belts.has(belt.reversed()) {
    @closing.add(belt.reversed())
    return @turning.add(belt.reversed())
  }

  @turning.swap_remove(belt)
  is_new = @closing.swap_remove(belt) or not @sorter.tables.belts.has(belt)
  @sorter.lay(belt)
  is_new
}

// Closes the belts along these lines, whichever way they run. Each keeps going until the last
// suitcase that needs it has passed.
pub fn Airport.erase(edit self, lines: [Belt]) -> Report {
  claim spares_other_journeys(old self, self)
  claim cuts_off_no_more_than_it_must(old self, self)
  claim never uses Sorter.close except [Airport.move_off]
  claim every belt: Belt {
    @is_drawn(belt)
      == ((old self).is_drawn(belt) and not lines.has(belt) and not lines.has(belt.reversed()))
  }

  var report = Report {}
  for line in lines {
    if @erase_one(line) { report.changed += 1 }
  }

  @move_off_closing_belts(edit report)
  report
}

// Returns false if there was nothing to erase.
fn Airport.erase_one(edit self, line: Belt) -> Bool {
  claim result == ((old self).is_drawn(line) or (old self).is_drawn(line.reversed()))
  claim every belt: Belt {
    @is_drawn(belt) == ((old self).is_drawn(belt) and belt != line and belt != line.reversed())
  }

  belt = if @sorter.tables.belts.has(line) { line } else { line.reversed() }
  if not @sorter.tables.belts.has(belt) { return false }
  was_turning = @turning.swap_remove(belt)
  @closing.add(belt) or was_turning
}

fn Airport.move_off_closing_belts(edit self, edit report: Report) {
  claim @avoids_closing_belts()
  claim spares_other_journeys(old self, self)

  // This comes first, since a belt that can turn round at once may be a journey's only other way.
  @lift_clear_belts()
  spec lifted = self
  journeys = @journeys.keys()
  for k, journey in journeys {
    invariant identical(@closing, lifted.closing)
    invariant every number: Int {
      if lifted.sorter.route_of(number) is some(route) and keeps_off(route, @closing) {
        @sorter.route_of(number) == route
      }
    }

    invariant every number, _ in @journeys {
      journeys[k..].has(number)
        or (@sorter.route_of(number) is some(route) and keeps_off(route, @closing))
    }

    if @route_of(journey).any(belt => @closing.has(belt)) { @move_off(journey, edit report) }
  }

  proof draws_no_closing_belt(self)
}

fn Airport.move_off(edit self, journey: Int, edit report: Report) {
  require @journeys.has(journey)

  // A journey is only cut off if there's no other way for it.
  claim @journeys.has(journey) == (old self).has_way_for((old @journeys)[journey].request)
  claim if @sorter.route_of(journey) is some(route) { keeps_off(route, @closing) }
  claim identical(@closing, old @closing) and keeps_other_journeys(old @sorter, @sorter, journey)

  request = @journeys[journey].request
  plan = @plan_for(request)
  @record(request, plan)
  if plan.route() is some(route) {
    open(edit @sorter, journey, route)
    report.moved += 1
  } else {
    @close(journey)
    report.cut_off += 1
  }
}

fn Airport.lift_clear_belts(edit self) {
  claim @lifts_what_it_can()
  claim every number: Int { @sorter.route_of(number) == (old @sorter).route_of(number) }

  closing = @closing.keys()
  for k, belt in closing {
    invariant identical(@sorter.tables.meanings, old @sorter.tables.meanings)
    invariant every other in @closing { closing[k..].has(other) or is_in_use(other, @sorter) }
    invariant every other in closing[k..] { @closing.has(other) }

    @lift_if_clear(belt)
  }
}

fn Airport.lift_if_clear(edit self, belt: Belt) {
  proved require @closing.has(belt)
  claim identical(@sorter.tables.meanings, old @sorter.tables.meanings)
  claim every other: Belt {
    @closing.has(other)
      == ((old @closing).has(other) and (other != belt or is_in_use(belt, @sorter)))
  }

  @sorter.lift(belt)
  if @sorter.tables.belts.has(belt) { return }
  @closing.swap_remove(belt)
  if @turning.swap_remove(belt) {
    @sorter.lay(belt.reversed())
    @review_all()
  }
}

// A new belt may be a shortcut for any journey. The viewer's are put last, so they're seen to
// first.
fn Airport.review_all(edit self) {
  @unreviewed = @journeys.keys().sorted_by(number => @journeys[number].request.is_viewers)
}

fn Airport.review_some(edit self) {
  claim identical(@closing, old @closing) and keeps_meanings(old @sorter.tables, @sorter.tables)

  for _ in 0..reviews_per_tick {
    journey = @unreviewed.pop() else return
    request = @journeys.get(journey)?.request else continue

    // A journey can share every color with itself, which would outweigh a shortcut that's far off.
    route = @plan_for(request, aim: :fewest_belts).route() else continue
    if route.size < @route_of(journey).size { open(edit @sorter, journey, route) }
  }
}
