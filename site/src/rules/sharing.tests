// How many of a journey's stickers its answer says that it could share.
import random
import ./airport { Airport }
import ./helpers { ask, belt_to, detour_round, wait_ticks }

// The stickers that could be shared, and how many there are in all.
fn sharing_of(airport: Airport, journey: Int) -> (Int, Int) {
  answer = airport.logbook.answers[journey]
  (answer.shared, answer.plan.route()?.size else 0)
}

test "a journey that's alone shares nothing with its own suitcases, when it starts again or moves" {
  has_detour = each(false, true)
  var airport = Airport()
  journey = ask(edit airport, "A", "Phuket")
  wait_ticks(edit airport, 8)
  if has_detour { _ = airport.lay(detour_round(belt_to(48))) }
  _ = airport.erase([belt_to(48)])
  if not has_detour { _ = airport.lay([belt_to(48)]) }
  expect sharing_of(airport, journey) == (0, if has_detour { 34 } else { 33 })
}

test "of two that start again, the older has nothing to share yet, and the younger shares as before" {
  var airport = Airport()
  (older, younger) = (ask(edit airport, "A", "Phuket"), ask(edit airport, "H", "Phuket"))
  expect sharing_of(airport, younger) == (31, 41)
  _ = airport.erase([belt_to(48)])
  _ = airport.lay([belt_to(48)])
  expect sharing_of(airport, older) == (0, 33) and sharing_of(airport, younger) == (31, 41)
}

// This follows the tables from each sticker that's held by another journey or its suitcases.
fn stickers_shared(airport: Airport, journey: Int) -> Int {
  sorter = airport.sorter
  starts = sorter.starts.filter((number, _) => number != journey).values()
  tops = sorter.suitcases
    .filter((number, _) => airport.rides[number].journey != journey)
    .map((_, suitcase) => suitcase.top())
  used = Set.of((starts + tops).flat_map(first => sorter.tables.stickers_from(first)))
  sorter.stickers_of(journey).count(sticker => used.has(sticker))
}

test "whatever has been sent or cancelled, the count is of the stickers that others are using" (
  seed: u32,
) {
  var airport = Airport(), rng = random.new(seed)
  for _ in 0..4 {
    journey = ask(edit airport, ["A", "H", "C"][rng.below(3)], ["Phuket", "Dili"][rng.below(2)])
    expect sharing_of(airport, journey).0 == stickers_shared(airport, journey)

    // It's the youngest, so no other journey starts after it has had its new answer.
    wait_ticks(edit airport, rng.below(40))
    _ = airport.erase([belt_to(48)])
    _ = airport.lay([belt_to(48)])
    if airport.journeys.has(journey) {
      expect sharing_of(airport, journey).0 == stickers_shared(airport, journey)
    }

    if rng.chance(0.5) { airport.cancel(journey) }
    wait_ticks(edit airport, rng.below(40))
  }
}
