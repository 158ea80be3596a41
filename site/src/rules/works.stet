// Laying belts and taking them up, while the airport keeps running.
part of airport

// What came of some work. `skipped` counts the belts that weren't allowed. Each journey that had
// been using a belt that closed gets a new answer, by its number.
pub data Report { changed: Int = 0, skipped: Int = 0, answers: Map<Int, Answer> = Map() }

pub fn Report.cut_off(self) -> Int { @answers.count((_, answer) => answer.plan.route() is none) }

pub fn Report.moved(self) -> Int { @answers.size - @cut_off() }

// A search takes time, so only this many journeys look for a shortcut in a tick.
const shortcut_searches_per_tick = 24

pub fn can_lay(belt: Belt) -> Bool {
  claim result == is_allowed(belt)

  belt.from.steps_to(belt.to) == 1
    and terminal.desk_at(belt.to) is none
    and terminal.gate_at(belt.from) is none
}

// A belt that runs the other way is closed first, and is turned round once it's clear.
pub fn Airport.lay(edit self, belts: [Belt]) -> Report {
  claim spares_other_journeys(old self, self)
  claim cuts_off_no_more_than_it_must(old self, self)
  claim tells_of_each_change(old self, self, result.answers)
  claim every belt: Belt {
    @is_drawn(belt) == is_drawn_after(belts, belt, (old self).is_drawn(belt))
  }

  var report = Report {}
  for belt in belts {
    if not can_lay(belt) { report.skipped += 1 } else if @lay_one(belt) { report.changed += 1 }
  }

  report.answers = @move_off_closing_belts()
  @queue_for_shortcuts()
  report
}

// Returns false if the belt was there already.
fn Airport.lay_one(edit self, belt: Belt) -> Bool {
  proved require is_allowed(belt)
  claim result == not (old self).is_drawn(belt)
  claim every other: Belt {
    @is_drawn(other) == (other == belt or ((old self).is_drawn(other) and other != belt.reversed()))
  }

  if @sorter.tables.belts.has(belt.reversed()) {
    @closing.add(belt.reversed())
    return @turning.add(belt.reversed())
  }

  @turning.swap_remove(belt)
  is_new = @closing.swap_remove(belt) or not @sorter.tables.belts.has(belt)
  @sorter.lay(belt)
  is_new
}

// Closes the belts along these lines, whichever way they run. Each keeps going until the last
// suitcase that needs it has passed.
pub fn Airport.erase(edit self, lines: [Belt]) -> Report {
  claim spares_other_journeys(old self, self)
  claim cuts_off_no_more_than_it_must(old self, self)
  claim tells_of_each_change(old self, self, result.answers)
  claim every belt: Belt {
    @is_drawn(belt)
      == ((old self).is_drawn(belt) and not lines.has(belt) and not lines.has(belt.reversed()))
  }

  var report = Report {}
  for line in lines {
    if @erase_one(line) { report.changed += 1 }
  }

  report.answers = @move_off_closing_belts()
  report
}

// Returns false if there was nothing to erase.
fn Airport.erase_one(edit self, line: Belt) -> Bool {
  claim result == ((old self).is_drawn(line) or (old self).is_drawn(line.reversed()))
  claim every belt: Belt {
    @is_drawn(belt) == ((old self).is_drawn(belt) and belt != line and belt != line.reversed())
  }

  belt = if @sorter.tables.belts.has(line) { line } else { line.reversed() }
  if not @sorter.tables.belts.has(belt) { return false }
  was_turning = @turning.swap_remove(belt)
  @closing.add(belt) or was_turning
}

fn Airport.move_off_closing_belts(edit self) -> Map<Int, Answer> {
  claim @avoids_closing_belts() and wastes_no_color(@sorter) and @starts_what_it_can()
  claim spares_other_journeys(old self, self) and cuts_off_no_more_than_it_must(old self, self)
  claim tells_of_each_change(old self, self, result)

  // They all let go of their routes before any looks for another, since it may need their colors,
  // or a belt that can only turn round once they've gone.
  stranded = @take_off_closing_belts()
  @lift_clear_belts()
  prove every number, journey in old @journeys {
    if stranded.has(number) {
      stranded[number] == journey and @pending(number) == as_waiting(journey)
    } else {
      @journeys.get(number) == journey
    }
  }

  // There may not be colors for them all, so the viewer's choose first, and then the oldest.
  tried = @start_waiting()
  prove keeps_promises(old self, self)
  reopened = @reopen_all(stranded.filter((_, journey) => not journey.request.is_viewers))
  prove every number, _ in stranded { tried.has(number) != reopened.has(number) }
  prove keeps_promises(old self, self) and keeps_requests(old self, self)
  prove cuts_off_no_more_than_it_must(old self, self)
  proof draws_no_closing_belt(self)
  prove spares_other_journeys(old self, self)

  // Only those that the stroke displaced are counted and reported.
  spec settled = self
  var answers = Map<Int, Answer>()
  for number, _ in stranded {
    invariant only_counts(settled, self)
    invariant every other: Int {
      answers.get(other)
        == if stranded.has(other) and not _rest.has(other) {
          if tried.has(other) { tried.get(other) } else { reopened.get(other) }
        } else {
          none
        }
    }

    answers[number] = tried.get(number) else reopened[number]
    @record(answers[number])
  }

  answers
}

fn Airport.is_stranded(self, journey: Int) -> Bool {
  claim result == (@sorter.route_of(journey) is some(route) and not keeps_off(route, @closing))

  @sorter.route_of(journey) is some(route) and route.any(belt => @closing.has(belt))
}

// Ends the journeys that use a closing belt, and returns them. The viewer's join those that wait.
fn Airport.take_off_closing_belts(edit self) -> Map<Int, Journey> {
  claim @avoids_closing_belts() and wastes_no_color(@sorter)
  claim identical(@closing, old @closing) and @requests == old @requests
  claim every number: Int {
    if (old self).is_stranded(number) {
      result.get(number) == (old @journeys).get(number)
        and not @journeys.has(number)
        and @waiting.get(number) == as_waiting((old @journeys)[number])
    } else {
      not result.has(number)
        and @waiting.get(number) == (old @waiting).get(number)
        and @journeys.get(number) == (old @journeys).get(number)
        and @sorter.route_of(number) == (old @sorter).route_of(number)
    }
  }

  stranded = @journeys.filter((number, _) => @is_stranded(number))
  prove every number: Int {
    stranded.get(number) == if @is_stranded(number) { @journeys.get(number) } else { none }
  }

  for number, journey in stranded {
    invariant identical(@closing, old @closing) and @requests == old @requests
    invariant every other: Int {
      if stranded.has(other) and not _rest.has(other) {
        not @journeys.has(other) and @waiting.get(other) == as_waiting(stranded[other])
      } else {
        @journeys.get(other) == (old @journeys).get(other)
          and @waiting.get(other) == (old @waiting).get(other)
          and @sorter.route_of(other) == (old @sorter).route_of(other)
      }
    }

    @end(number)
    if journey.request.is_viewers { @waiting[number] = journey }
  }

  @sorter.sweep()
  stranded
}

// Finds new routes for the timetable's journeys, oldest first. One that has no way stays cut off.
fn Airport.reopen_all(edit self, stranded: Map<Int, Journey>) -> Map<Int, Answer> {
  proved require every number, journey in stranded {
    @may_open(number, journey) and not @waiting.has(number)
  }

  // The viewer's have had their turn.
  proved require @starts_what_it_can()
  claim @starts_what_it_can() and identical(@closing, old @closing)
  claim every number: Int { result.has(number) == stranded.has(number) }
  claim has_reopened(old self, self, stranded, result)

  var answers = Map<Int, Answer>()
  numbers = stranded.keys().sorted()
  prove every number: Int { numbers.has(number) == stranded.has(number) }
  for k, number in numbers {
    invariant identical(@closing, old @closing) and @requests == old @requests
    invariant opens_no_way(old self, self) and has_reopened(old self, self, stranded, answers)
    invariant every other: Int { answers.has(other) == numbers[..k].has(other) }

    prove not numbers[..k].has(number)
    answers[number] = @reopen(number, stranded[number])
  }

  answers
}

// Unlike `start`, this needn't book a departure. The journey was open a moment ago, so it has one
// that's still to come, and `send` books another if that doesn't suit the new route.
fn Airport.reopen(edit self, number: Int, journey: Journey) -> Answer {
  proved require @may_open(number, journey) and not @waiting.has(number)
  claim @journeys.get(number)
    == if (old self).has_way_for(journey.request) { some(journey) } else { none }
  claim result.journey == number and result.request == journey.request
  claim @sorter.route_of(number) == result.plan.route() and not @waiting.has(number)
  claim keeps_others(old self, self, number) and opens_no_way(old self, self)

  answer = @answer(number, journey.request)
  if answer.plan.route() is some(route) { @open(number, journey, route) }
  answer
}

fn Airport.lift_clear_belts(edit self) {
  claim @lifts_what_it_can()
  claim every number: Int { @sorter.route_of(number) == (old @sorter).route_of(number) }

  closing = @closing.keys()
  for k, belt in closing {
    invariant identical(@sorter.tables.meanings, old @sorter.tables.meanings)
    invariant every other in @closing { closing[k..].has(other) or is_in_use(other, @sorter) }
    invariant every other in closing[k..] { @closing.has(other) }

    @lift_if_clear(belt)
  }
}

fn Airport.lift_if_clear(edit self, belt: Belt) {
  proved require @closing.has(belt)
  claim identical(@sorter.tables.meanings, old @sorter.tables.meanings)
  claim every other: Belt {
    @closing.has(other)
      == ((old @closing).has(other) and (other != belt or is_in_use(belt, @sorter)))
  }

  @sorter.lift(belt)
  if @sorter.tables.belts.has(belt) { return }
  @closing.swap_remove(belt)
  if @turning.swap_remove(belt) {
    @sorter.lay(belt.reversed())
    @queue_for_shortcuts()
  }
}

// A new belt may be a shortcut for any journey. The viewer's are put last, so they're seen to
// first.
fn Airport.queue_for_shortcuts(edit self) {
  @shortcut_queue = @journeys.keys().sorted_by(number => @journeys[number].request.is_viewers)
}

fn Airport.look_for_shortcuts(edit self) {
  proved require @starts_what_it_can() and @lifts_what_it_can()
  claim @starts_what_it_can() and @lifts_what_it_can()
  claim every number: Int { @owed(number) == (old self).owed(number) }

  for _ in 0..shortcut_searches_per_tick {
    // The waiting journeys have had their turn before each move.
    invariant @starts_what_it_can() and @lifts_what_it_can()
    invariant every number: Int { @owed(number) == (old self).owed(number) }
    invariant every number, _ in @waiting { (old @waiting).has(number) }
    invariant keeps_requests(old self, self) and lengthens_no_route(old self, self)

    journey = @shortcut_queue.pop() else return
    request = @journeys.get(journey)?.request else continue

    // A journey can share every color with itself, which would outweigh a shortcut that's far off.
    route = @plan_for(request, aim: :fewest_belts).route() else continue
    if route.size < @route_of(journey).size and not @must_give_way(request, route) {
      spec before = self
      put_on_route(edit @sorter, journey, route)

      // This is what giving way is for.
      prove request.is_viewers or fills_no_wanted_belt(before, self)
      @settle()
    }
  }
}
