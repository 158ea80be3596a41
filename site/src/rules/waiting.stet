// The viewer's journeys that have no way yet. They hold nothing, and are tried again whenever a
// way may have opened.
part of airport

// This only turns new requests away. A journey that's cut off always gets a place.
pub const max_waiting = 12

// Call this whenever a color may have come free, before anything else can take it.
fn Airport.settle(edit self) {
  @sorter.sweep()
  @lift_clear_belts()
  _ = @start_waiting()
}

// Tries each of them, oldest first, and returns their answers, none of which has been counted. One
// pass is enough, since taking colors never opens a way.
fn Airport.start_waiting(edit self) -> Map<Int, Answer> {
  var answers = Map<Int, Answer>()
  for number in @waiting.keys().sorted() { answers[number] = @try_again(number) }
  answers
}

fn Airport.try_again(edit self, number: Int) -> Answer {
  journey = copy @waiting[number]
  answer = @answer(number, journey.request)
  route = answer.plan.route() else return Answer { ..answer, verdict: :waiting }
  @start(number, journey, route)
  @logbook.note(answer)
  answer
}

// The timetable leaves the last free color on each belt of a way that's being waited for.
fn Airport.must_give_way(self, request: Request, route: [Belt]) -> Bool {
  if request.is_viewers or @waiting.is_empty() { return false }
  filled = @sorter.tables.filled_by(route)
  not filled.is_empty() and @waiting.any((_, journey) => {
    obstacle = @plan_for(journey.request).obstacle() else return false
    obstacle.wanted.any(belt => filled.has(belt))
  })
}
