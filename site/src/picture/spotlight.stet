// What the viewer has picked out. The rest of the airport is dimmed, and these are drawn again.
import shading { Vec2, white }
import ../rules/airport { Airport }
import ../rules/choice { Choice }
import ../rules/grid { Belt, Place }
import ../rules/junction
import ../rules/logbook
import ../rules/router { Obstacle }
import ../rules/tables { Color, Sticker }
import ../rules/terminal
import ../rules/trip { Trip }
import ./marks { Mark, caution }
import ./peel { Tag }
import ./signs { alarm }
import ./threads { Thread }

// A desk or a gate is lit if it's one of the `places`. `suitcases` are by their numbers.
pub data Spotlight {
  threads: List<Thread> = [],
  places: Set<Place> = Set(),
  suitcases: List<Int> = [],
  suitcase_size: F32 = 1,
  tags: List<Tag> = [],
  marks: List<Mark> = [],
}

fn Spotlight.add(edit self, sticker: Sticker, next: Sticker?, strength: F32, half_width: F32) {
  @threads.push(Thread { ..Thread(sticker, next), strength, half_width })
  @places.extend([sticker.belt.from, sticker.belt.to])
}

// The way that it came is bold, and has its stickers laid along it. The way ahead is dashed.
pub fn on_trip(airport: Airport, trip: Trip, tapped_at: Vec2) -> Spotlight {
  var spotlight = Spotlight { tags: peel.tags(trip, tapped_at), suitcase_size: 1.7 }
  stickers = trip.layers + trip.ahead
  for k, sticker in stickers {
    spotlight.add(sticker, stickers.get(k + 1), 1, 0.024)
    spotlight.threads[k].is_dashed = k >= trip.layers.size
  }

  if airport.rides.has(trip.number) { spotlight.suitcases.push(trip.number) }
  spotlight
}

// These stickers and all that follow from them, with the suitcases that are on the way.
fn onward(airport: Airport, firsts: [Sticker]) -> Spotlight {
  var spotlight = Spotlight {}
  stickers = Set.of(firsts.flat_map(first => airport.sorter.tables.stickers_from(first)))
  for sticker in stickers {
    spotlight.add(sticker, airport.sorter.tables.meanings[sticker].next, 0.9, 0.017)
  }

  for number, suitcase in airport.sorter.suitcases {
    if stickers.has(suitcase.top()) { spotlight.suitcases.push(number) }
  }

  spotlight
}

pub fn on_junction(airport: Airport, at: Place) -> Spotlight {
  firsts = junction.lines_at(airport.sorter, at).map(line => line.sticker)
  Spotlight { ..onward(airport, firsts), marks: [marks.around_place(at, white)] }
}

pub fn on_viewers_journeys(airport: Airport) -> Spotlight {
  open = airport.journeys.keys().filter(number => airport.journeys[number].request.is_viewers)
  out = airport.rides.keys().filter(number => airport.rides[number].request.is_viewers)
  starts = open.map(number => airport.sorter.starts[number])
  tops = out.map(number => airport.sorter.suitcases[number].top())
  moving = onward(airport, starts + tops)

  // A full belt's six threads are faint, so the viewer's own are drawn over them.
  var spotlight = on_waiting_journeys(airport)
  spotlight.threads.extend(moving.threads)
  spotlight.places.extend(moving.places.keys())
  Spotlight { ..spotlight, suitcases: out }
}

// Each has its pale line, or else rings. Marks add up, so one that several want is only drawn once.
fn on_waiting_journeys(airport: Airport) -> Spotlight {
  var spotlight = Spotlight {}, wanted = Set<Belt>(), full = Set<Belt>(), ringed = Set<Place>()
  for _, journey in airport.waiting {
    ends = [terminal.desks[journey.request.desk].at, terminal.gates[journey.request.gate].at]
    spotlight.places.extend(ends)
    if airport.plan_for(journey.request).obstacle() is some(obstacle) {
      wanted.extend(obstacle.wanted)
      full.extend(obstacle.full)
    } else {
      ringed.extend(ends)
    }
  }

  spotlight.add_obstacle(airport, Obstacle { wanted: wanted.keys(), full: full.keys() })
  spotlight.marks.extend(ringed.keys().map(at => marks.around_place(at, white)))
  spotlight
}

// Every desk and gate is lit, since the viewer may be about to tap one.
pub fn on_choice(airport: Airport, choice: Choice) -> Spotlight {
  var spotlight = if choice.asked is some(asked) {
    on_journey(airport, asked.journey)
  } else {
    onward(airport, choice.similar(airport).map(number => airport.sorter.starts[number]))
  }

  spotlight.places.extend(terminal.desks.map(desk => desk.at) + terminal.gates.map(gate => gate.at))
  spotlight.marks.extend(choice.ends().map(at => marks.around_place(at, white)))
  spotlight
}

// The way ahead of its suitcases stays lit after the journey has moved or ended.
fn on_journey(airport: Airport, journey: Int) -> Spotlight {
  suitcases = airport.rides.keys().filter(number => airport.rides[number].journey == journey)
  tops = suitcases.map(number => airport.sorter.suitcases[number].top())
  var spotlight = Spotlight { ..onward(airport, tops), suitcases, suitcase_size: 1.3 }
  stickers = airport.sorter.stickers_of(journey)
  for k, sticker in stickers { spotlight.add(sticker, stickers.get(k + 1), 1, 0.03) }

  standing = logbook.standing(airport, journey)
  if standing.answer() is some(answer) and answer.plan.obstacle() is some(obstacle) {
    spotlight.add_obstacle(airport, obstacle, taken: answer.plan.route())
  }

  spotlight
}

// The way that was wanted is a pale line. Its full belts are outlined, and show their six colors.
fn Spotlight.add_obstacle(
  edit self,
  airport: Airport,
  obstacle: Obstacle,
  taken: List<Belt>? = none,
) {
  for belt in obstacle.wanted {
    if obstacle.full.has(belt) {
      @marks.push(marks.around_belt(belt, if taken is none { alarm } else { caution }))
      for color in Color.all {
        meaning = airport.sorter.tables.meanings.get(Sticker { belt, color }) else continue
        @add(Sticker { belt, color }, meaning.next, 0.5, 0.014)
      }
    } else if taken?.has(belt) != true {
      @marks.push(Mark { ..marks.around_belt(belt, white * 0.3), radius: 0 })
    }
  }
}
