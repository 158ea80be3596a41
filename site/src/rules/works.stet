// Laying belts and taking them up, while the airport keeps running.
part of airport

// What came of some work. `skipped` counts the belts that weren't allowed. Each journey that had
// been using a belt that closed gets a new answer, by its number.
pub data Report { changed: Int = 0, skipped: Int = 0, answers: Map<Int, Answer> = Map() }

pub fn Report.cut_off(self) -> Int { @answers.count((_, answer) => answer.plan.route() is none) }

pub fn Report.moved(self) -> Int { @answers.size - @cut_off() }

// Reviewing a journey takes a search, so only this many are done in a tick.
const reviews_per_tick = 24

pub fn can_lay(belt: Belt) -> Bool {
  claim result == is_allowed(belt)

  belt.from.steps_to(belt.to) == 1
    and terminal.desk_at(belt.to) is none
    and terminal.gate_at(belt.from) is none
}

// A belt that runs the other way is closed first, and is turned round once it's clear.
pub fn Airport.lay(edit self, belts: [Belt]) -> Report {
  claim spares_other_journeys(old self, self)
  claim cuts_off_no_more_than_it_must(old self, self)
  claim tells_of_each_change(old self, self, result.answers)
  claim every belt: Belt {
    @is_drawn(belt) == is_drawn_after(belts, belt, (old self).is_drawn(belt))
  }

  var report = Report {}
  for belt in belts {
    if not can_lay(belt) { report.skipped += 1 } else if @lay_one(belt) { report.changed += 1 }
  }

  report.answers = @move_off_closing_belts()
  @review_all()
  report
}

// Returns false if the belt was there already.
fn Airport.lay_one(edit self, belt: Belt) -> Bool {
  proved require is_allowed(belt)
  claim result == not (old self).is_drawn(belt)
  claim every other: Belt {
    @is_drawn(other) == (other == belt or ((old self).is_drawn(other) and other != belt.reversed()))
  }

  if @sorter.tables.belts.has(belt.reversed()) {
    @closing.add(belt.reversed())
    return @turning.add(belt.reversed())
  }

  @turning.swap_remove(belt)
  is_new = @closing.swap_remove(belt) or not @sorter.tables.belts.has(belt)
  @sorter.lay(belt)
  is_new
}

// Closes the belts along these lines, whichever way they run. Each keeps going until the last
// suitcase that needs it has passed.
pub fn Airport.erase(edit self, lines: [Belt]) -> Report {
  claim spares_other_journeys(old self, self)
  claim cuts_off_no_more_than_it_must(old self, self)
  claim tells_of_each_change(old self, self, result.answers)
  claim every belt: Belt {
    @is_drawn(belt)
      == ((old self).is_drawn(belt) and not lines.has(belt) and not lines.has(belt.reversed()))
  }

  var report = Report {}
  for line in lines {
    if @erase_one(line) { report.changed += 1 }
  }

  report.answers = @move_off_closing_belts()
  report
}

// Returns false if there was nothing to erase.
fn Airport.erase_one(edit self, line: Belt) -> Bool {
  claim result == ((old self).is_drawn(line) or (old self).is_drawn(line.reversed()))
  claim every belt: Belt {
    @is_drawn(belt) == ((old self).is_drawn(belt) and belt != line and belt != line.reversed())
  }

  belt = if @sorter.tables.belts.has(line) { line } else { line.reversed() }
  if not @sorter.tables.belts.has(belt) { return false }
  was_turning = @turning.swap_remove(belt)
  @closing.add(belt) or was_turning
}

fn Airport.move_off_closing_belts(edit self) -> Map<Int, Answer> {
  claim @avoids_closing_belts() and wastes_no_color(@sorter)
  claim spares_other_journeys(old self, self) and cuts_off_no_more_than_it_must(old self, self)
  claim tells_of_each_change(old self, self, result)

  // They all let go of their routes before any looks for another, since it may need their colors,
  // or a belt that can only turn round once they've gone.
  stranded = @take_off_closing_belts()
  @lift_clear_belts()

  // There may not be colors for them all, so the viewer's choose first, and then the oldest.
  var answers = @start_waiting().filter((number, _) => stranded.has(number))
  for number in stranded.keys().sorted() {
    if not answers.has(number) { answers[number] = @reopen(number, stranded[number]) }
  }

  for _, answer in answers { @record(answer) }
  proof draws_no_closing_belt(self)
  answers
}

fn Airport.is_stranded(self, journey: Int) -> Bool {
  claim result == (@sorter.route_of(journey) is some(route) and not keeps_off(route, @closing))

  @sorter.route_of(journey) is some(route) and route.any(belt => @closing.has(belt))
}

// Ends the journeys that use a closing belt, and returns them. The viewer's join those that wait.
fn Airport.take_off_closing_belts(edit self) -> Map<Int, Journey> {
  claim @avoids_closing_belts() and wastes_no_color(@sorter)
  claim identical(@closing, old @closing) and @requests == old @requests
  claim every number: Int {
    if (old self).is_stranded(number) {
      result.get(number) == (old @journeys).get(number) and not @journeys.has(number)
    } else {
      not result.has(number)
        and @journeys.get(number) == (old @journeys).get(number)
        and @sorter.route_of(number) == (old @sorter).route_of(number)
    }
  }

  stranded = @journeys.filter((number, _) => @is_stranded(number))
  prove every number: Int {
    stranded.get(number) == if @is_stranded(number) { @journeys.get(number) } else { none }
  }

  for number, journey in stranded {
    invariant identical(@closing, old @closing) and @requests == old @requests
    invariant every other: Int {
      if stranded.has(other) and not _rest.has(other) {
        not @journeys.has(other)
      } else {
        @journeys.get(other) == (old @journeys).get(other)
          and @sorter.route_of(other) == (old @sorter).route_of(other)
      }
    }

    @end(number)
    if journey.request.is_viewers { @waiting[number] = journey }
  }

  @sorter.sweep()
  stranded
}

// Finds a new route for one of the timetable's journeys, or else leaves it cut off.
fn Airport.reopen(edit self, number: Int, journey: Journey) -> Answer {
  proved require not @journeys.has(number) and number < @requests
  proved require journey.booking.journey == number
    and journey.booking.is_urgent == journey.request.is_viewers
    and every _, ride in @rides {
      ride.journey != number or journey.booking.departure > ride.left_at
    }

  claim @journeys.get(number)
    == if (old self).has_way_for(journey.request) { some(journey) } else { none }
  claim every other: Int {
    other == number or @journeys.get(other) == (old @journeys).get(other)
  }

  claim result.journey == number and result.request == journey.request
  claim @sorter.route_of(number) == result.plan.route()
  claim keeps_other_journeys(old @sorter, @sorter, number)
  claim identical(@closing, old @closing) and @requests == old @requests

  // Taking colors never opens a way for a journey that had none.
  claim every request: Request {
    if @has_way_for(request) { (old self).has_way_for(request) }
  }

  answer = @answer(number, journey.request)
  if answer.plan.route() is some(route) {
    open(edit @sorter, number, route)
    proof tables.makes_no_room(old @sorter.tables, @sorter.tables)
    @journeys[number] = journey
    @stands[journey.request.gate].expected += 1
  }

  answer
}

fn Airport.lift_clear_belts(edit self) {
  claim @lifts_what_it_can()
  claim every number: Int { @sorter.route_of(number) == (old @sorter).route_of(number) }

  closing = @closing.keys()
  for k, belt in closing {
    invariant identical(@sorter.tables.meanings, old @sorter.tables.meanings)
    invariant every other in @closing { closing[k..].has(other) or is_in_use(other, @sorter) }
    invariant every other in closing[k..] { @closing.has(other) }

    @lift_if_clear(belt)
  }
}

fn Airport.lift_if_clear(edit self, belt: Belt) {
  proved require @closing.has(belt)
  claim identical(@sorter.tables.meanings, old @sorter.tables.meanings)
  claim every other: Belt {
    @closing.has(other)
      == ((old @closing).has(other) and (other != belt or is_in_use(belt, @sorter)))
  }

  @sorter.lift(belt)
  if @sorter.tables.belts.has(belt) { return }
  @closing.swap_remove(belt)
  if @turning.swap_remove(belt) {
    @sorter.lay(belt.reversed())
    @review_all()
  }
}

// A new belt may be a shortcut for any journey. The viewer's are put last, so they're seen to
// first.
fn Airport.review_all(edit self) {
  @unreviewed = @journeys.keys().sorted_by(number => @journeys[number].request.is_viewers)
}

fn Airport.review_some(edit self) {
  claim identical(@closing, old @closing)

  for _ in 0..reviews_per_tick {
    journey = @unreviewed.pop() else return
    request = @journeys.get(journey)?.request else continue

    // A journey can share every color with itself, which would outweigh a shortcut that's far off.
    route = @plan_for(request, aim: :fewest_belts).route() else continue
    if route.size < @route_of(journey).size and not @must_give_way(request, route) {
      open(edit @sorter, journey, route)
      @settle()
    }
  }
}
