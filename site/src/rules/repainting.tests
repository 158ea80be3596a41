import random
import ./airport { Airport }
import ./grid { place }
import ./helpers { ask, belt_to, bridge, detour_round, row_of, wait_ticks, with_the_six }
import ./junction
import ./logbook
import ./names
import ./sorter { Suitcase }
import ./tables { Color, Sticker }
import ./timetable { Timetable }

// What each line of Junction 31·`column` reads and pastes.
fn table_at(airport: Airport, column: Int) -> List<(Color, Color?)> {
  junction.lines_at(airport.sorter, place(column - 50, 1))
    .map(line => (line.sticker.color, line.next?.color))
}

fn line_at(column: Int, color: Color) -> Sticker { Sticker { belt: belt_to(column), color } }

fn run_to_the_end(edit airport: Airport) -> List<Suitcase> {
  var delivered = List<Suitcase>()
  for _ in 0..200 { delivered.extend(airport.tick().values()) }
  expect airport.sorter.tables.meanings.is_empty()
  delivered
}

fn cities_of(delivered: [Suitcase]) -> List<Text> {
  delivered.map(suitcase => names.of_place(suitcase.top().belt.to)).sorted()
}

test "a line reads its new color, the junction before pastes it, and no other sticker changes" {
  var airport = Airport()
  journey = ask(edit airport, "A", "Phuket")
  var stickers = airport.sorter.stickers_of(journey)
  expect table_at(airport, 51) == [(:red, :yellow)] and stickers.size == 33
  expect airport.sorter.tables.free_colors(bridge) == [:orange, :yellow, :green, :blue, :violet]

  expect airport.repaint(line_at(51, :red), :blue) == :done
  expect table_at(airport, 51) == [(:blue, :yellow)]
  expect table_at(airport, 50) == [(:violet, :blue)] and table_at(airport, 49) == [(:blue, :violet)]
  stickers[10].color = :blue
  expect airport.sorter.stickers_of(journey) == stickers

  delivered = run_to_the_end(edit airport)
  expect cities_of(delivered) == List<Text>.filled(16, "Phuket")
  expect delivered.all(suitcase => suitcase.layers == stickers)
}

test "a line that's shared stays shared, and both of the lines before it paste the new color" {
  var airport = Airport()
  for desk in ["A", "H"] { ask(edit airport, desk, "Phuket") }
  expect table_at(airport, 42).sorted_by(line => Int(line.0))
    == [(:red, :yellow), (:green, :yellow)]

  expect airport.repaint(line_at(43, :yellow), :blue) == :done
  expect junction.lines_at(airport.sorter, place(-7, 1)).map(line => line.journeys) == [2]
  expect table_at(airport, 42).sorted_by(line => Int(line.0)) == [(:red, :blue), (:green, :blue)]
}

test "on a journey's first belt, the desk pastes the new color" {
  var airport = Airport()
  first = airport.sorter.starts[ask(edit airport, "A", "Phuket")]
  expect names.of_place(first.belt.to) == "Junction 31·41" and first.color == :violet
  expect airport.repaint(first, :orange) == :done

  wait_ticks(edit airport, 3)
  layers = airport.sorter.suitcases[0].layers
  expect layers.map(sticker => sticker.color) == [:orange, :red]
    and layers[1].belt.from == first.belt.to
}

test "a line may read what it pastes, and its old color is free for another" {
  var airport = Airport()
  for city in ["Phuket", "Beirut"] { ask(edit airport, "A", city) }
  expect airport.sorter.stickers_of(0).has(line_at(51, :red))
  expect airport.sorter.stickers_of(1).has(line_at(51, :yellow))
  expect airport.sorter.tables.free_colors(bridge) == [:orange, :green, :blue, :violet]

  expect airport.repaint(line_at(51, :red), :violet) == :done
  expect table_at(airport, 50).has((:violet, :violet))
  expect airport.sorter.tables.free_colors(bridge) == [:red, :orange, :green, :blue]
  expect airport.repaint(line_at(51, :yellow), :red) == :done
  expect cities_of(run_to_the_end(edit airport))
    == List<Text>.filled(16, "Beirut") + List<Text>.filled(16, "Phuket")
}

test "nothing changes on a full belt, or for a line that isn't there" {
  var airport = with_the_six()
  ask(edit airport, "H", "Brunei")
  before = copy airport
  expect airport.sorter.tables.free_colors(bridge).is_empty()
  expect airport.repaint(line_at(51, each(Color.all)), each(Color.all)) == :color_taken
  expect airport.repaint(Sticker { belt: bridge.reversed(), color: :red }, :blue) == :no_such_line
  expect airport == before
}

test "a pick is refused just while a suitcase wears the old color, and those behind get the new one" {
  var airport = Airport()
  journey = ask(edit airport, "A", "Phuket")

  // The first suitcase is on the 11th belt in ticks 21 and 22, and the second gets there in
  // tick 24.
  wait_ticks(edit airport, 20)
  for _ in 0..2 {
    airport.tick()
    before = copy airport
    expect airport.repaint(line_at(51, :red), :blue) == :worn_by_a_suitcase and airport == before
  }

  airport.tick()
  expect airport.repaint(line_at(51, :red), :blue) == :done
  elevenths = run_to_the_end(edit airport).map(suitcase => suitcase.layers[10].color)
  expect elevenths == [Color.red] + List.filled(15, Color.blue)
  expect row_of(airport, journey) == (:delivered, 16, 16)
}

test "a choice lasts while any journey has the line, and a later line is colored as ever" {
  var airport = Airport()
  ask(edit airport, "A", "Phuket")
  expect airport.repaint(line_at(51, :red), :blue) == :done
  ask(edit airport, "H", "Phuket")
  airport.cancel(0)
  expect table_at(airport, 51) == [(:blue, :yellow)]

  airport.cancel(1)
  ask(edit airport, "A", "Phuket")
  expect table_at(airport, 51) == [(:red, :yellow)]
}

test "a choice outlasts a shortcut before its line, and a stroke while a suitcase still needs it" {
  var airport = Airport()
  _ = airport.lay(detour_round(belt_to(48)))
  _ = airport.erase([belt_to(48)])
  journey = ask(edit airport, "A", "Phuket")
  line = airport.sorter.stickers_of(journey)[11]
  chosen = Sticker { belt: bridge, color: airport.sorter.tables.free_colors(bridge)[0] }
  expect airport.repaint(line, chosen.color) == :done

  _ = airport.lay([belt_to(48)])
  airport.tick()
  expect airport.sorter.stickers_of(journey)[10] == chosen
  expect airport.erase([belt_to(48)]).moved() == 1
  expect airport.sorter.stickers_of(journey)[11] == chosen
}

// The heading's figures, and each listed journey's state.
fn account_of(airport: Airport) -> Text {
  states = logbook.entries(airport).map(entry => "{entry.state.name} {entry.sent} {entry.arrived}")
  served = airport.stands.count(stand => stand.expected > 0)
  "{served} {airport.rides.size} {airport.sorter.delivered} {airport.rerouted} {airport.refused} "
    + "{airport.percent_accepted()} {states.join(", ")}"
}

// Makes a pick, and compares each journey's stickers with what they were.
fn repaint_and_compare(edit airport: Airport, line: Sticker, color: Color) -> Bool {
  before = copy airport
  wanted = Sticker { ..line, color }
  is_allowed = not before.sorter.tables.meanings.has(wanted)
    and before.sorter.suitcases.all((_, suitcase) => suitcase.layers.last() != line)
  expect (airport.repaint(line, color) == :done) == is_allowed
  expect account_of(airport) == account_of(before)
  expect airport.sorter.suitcases == before.sorter.suitcases
  for number, _ in before.journeys {
    expect airport.sorter.stickers_of(number)
      == before.sorter.stickers_of(number)
        .map(was => if is_allowed and was == line { wanted } else { was })
  }

  is_allowed
}

test "in a busy airport that's repainted at random, every suitcase still keeps to its ticket" {
  set_time_limit(4m)
  seed = each(1..3)
  var rng = random.new(seed), schedule = Timetable(seed), outcomes = Set<Bool>()
  var airport = schedule.open_airport()
  for city in ["Phuket", "Beirut", "Dili", "Taipei"] { ask(edit airport, "A", city) }
  for _ in 0..60 {
    for _ in 0..3 {
      line = airport.sorter.tables.meanings.key_at(rng.below(airport.sorter.tables.meanings.size))
      outcomes.add(repaint_and_compare(edit airport, line, Color.all[rng.below(6)]))
    }

    schedule.step(edit airport)
    for _, suitcase in airport.tick() {
      expect suitcase.layers.map(sticker => sticker.belt) == suitcase.ticket
    }
  }

  expect outcomes.size == 2
}
