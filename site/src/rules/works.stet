// Laying belts and taking them up, while the airport keeps running.
part of airport

// What came of some work. `skipped` counts the belts that weren't allowed, and the last two count
// the journeys that had been using a belt that closed.
pub data Report { changed: Int = 0, skipped: Int = 0, moved: Int = 0, cut_off: Int = 0 }

// Reviewing a journey takes a search, so only this many are done in a tick.
const reviews_per_tick = 24

pub fn can_lay(belt: Belt) -> Bool {
  belt.from.steps_to(belt.to) == 1
    and terminal.desk_at(belt.to) is none
    and terminal.gate_at(belt.from) is none
}

// A belt that runs the other way is closed first, and is turned round once it's clear.
pub fn Airport.lay(edit self, belts: [Belt]) -> Report {
  var report = Report {}
  for belt in belts {
    if not can_lay(belt) { report.skipped += 1 } else if @lay_one(belt) { report.changed += 1 }
  }

  @review_all()
  @move_off_closing_belts(edit report)
  report
}

// Returns false if the belt was there already.
fn Airport.lay_one(edit self, belt: Belt) -> Bool {
  if @sorter.tables.belts.has(belt.reversed()) {
    @closing.add(belt.reversed())
    return @turning.add(belt.reversed())
  }

  @turning.swap_remove(belt)
  is_new = @closing.swap_remove(belt) or not @sorter.tables.belts.has(belt)
  @sorter.lay(belt)
  is_new
}

// Closes the belts along these lines, whichever way they run. Each keeps going until the last
// suitcase that needs it has passed.
pub fn Airport.erase(edit self, lines: [Belt]) -> Report {
  var report = Report {}
  for belt in lines.flat_map(line => [line, line.reversed()]) {
    if not @sorter.tables.belts.has(belt) { continue }
    was_turning = @turning.swap_remove(belt)
    if @closing.add(belt) or was_turning { report.changed += 1 }
  }

  @move_off_closing_belts(edit report)
  report
}

fn Airport.move_off_closing_belts(edit self, edit report: Report) {
  for journey in @journeys.keys() {
    if not @route_of(journey).any(belt => @closing.has(belt)) { continue }
    request = @journeys[journey].request
    plan = @plan_for(request)
    @record(request, plan)
    if plan.route() is some(route) {
      open(edit @sorter, journey, route)
      report.moved += 1
    } else {
      @close(journey)
      report.cut_off += 1
    }
  }

  @lift_clear_belts()
}

fn Airport.lift_clear_belts(edit self) {
  for belt in @closing.keys() {
    @sorter.lift(belt)
    if @sorter.tables.belts.has(belt) { continue }
    @closing.swap_remove(belt)
    if @turning.swap_remove(belt) {
      @sorter.lay(belt.reversed())
      @review_all()
    }
  }
}

// A new belt may be a shortcut for any journey. The viewer's are put last, so they're seen to
// first.
fn Airport.review_all(edit self) {
  @unreviewed = @journeys.keys().sorted_by(number => @journeys[number].request.is_viewers)
}

fn Airport.review_some(edit self) {
  for _ in 0..reviews_per_tick {
    journey = @unreviewed.pop() else return
    request = @journeys.get(journey)?.request else continue

    // A journey can share every color with itself, which would outweigh a shortcut that's far off.
    route = @plan_for(request, aim: :fewest_belts).route() else continue
    if route.size < @route_of(journey).size { open(edit @sorter, journey, route) }
  }
}
