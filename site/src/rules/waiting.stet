// The viewer's journeys that have no way yet. They hold nothing, and are tried again whenever a
// way may have opened.
part of airport

// This only turns new requests away. A journey that's cut off always gets a place.
const max_waiting = 12

// Call this whenever a color may have come free, before anything else can take it.
fn Airport.settle(edit self) {
  claim @starts_what_it_can() and @lifts_what_it_can() and wastes_no_color(@sorter)
  claim only_starts(old self, self)

  @sorter.sweep()
  @lift_clear_belts()
  _ = @start_waiting()
}

// Tries each of them, oldest first, and returns their answers, none of which has been counted. One
// pass is enough, since taking colors never opens a way.
fn Airport.start_waiting(edit self) -> Map<Int, Answer> {
  claim @starts_what_it_can() and only_starts(old self, self)
  claim identical(@closing, old @closing) and keeps_meanings(old @sorter.tables, @sorter.tables)
  claim every number: Int { result.has(number) == (old @waiting).has(number) }
  claim every number, answer in result { @is_told(number, answer) }

  var answers = Map<Int, Answer>()
  numbers = @waiting.keys().sorted()
  for k, number in numbers {
    invariant only_starts(old self, self)
    invariant identical(@closing, old @closing)
      and keeps_meanings(old @sorter.tables, @sorter.tables)
    invariant every other: Int { answers.has(other) == numbers[..k].has(other) }
    invariant every other in numbers[k..] { @waiting.has(other) }
    invariant every other, journey in @waiting {
      numbers[k..].has(other) or not @has_way_for(journey.request)
    }

    invariant every other, answer in answers { @is_told(other, answer) }

    spec before = self
    answers[number] = @try_again(number)
    prove every other, journey in @waiting { before.waiting.get(other) == journey }
    prove every other, journey in @waiting {
      if other != number and not numbers[k + 1..].has(other) {
        not before.has_way_for(journey.request)
      }
    }
  }

  answers
}

fn Airport.try_again(edit self, number: Int) -> Answer {
  proved require @waiting.has(number)

  // The oldest chooses first, so no journey takes a color while an older one has a way.
  proved require every other, older in @waiting {
    other >= number or not @has_way_for(older.request)
  }

  claim @journeys.has(number) == (old self).has_way_for((old @waiting)[number].request)
  claim only_starts(old self, self) and keeps_others(old self, self, number)
  claim opens_no_way(old self, self) and keeps_meanings(old @sorter.tables, @sorter.tables)
  claim @is_told(number, result)

  journey = copy @waiting[number]
  answer = @answer(number, journey.request)
  route = answer.plan.route() else return answer
  @start(number, journey, route)
  @logbook.note(answer)
  answer
}

// The timetable leaves the last free color on each belt of a way that's being waited for.
fn Airport.must_give_way(self, request: Request, route: [Belt]) -> Bool {
  claim result == (not request.is_viewers and @would_hold_up(route))

  if request.is_viewers or @waiting.is_empty() { return false }
  filled = @sorter.tables.filled_by(route)
  not filled.is_empty() and @waiting.any((_, journey) => {
    obstacle = @plan_for(journey.request).obstacle() else return false
    obstacle.wanted.any(belt => filled.has(belt))
  })
}
