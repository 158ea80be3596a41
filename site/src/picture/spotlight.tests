import ../rules/helpers { ask, bridge, with_the_six }

test "a way or a ring that several waiting journeys want is drawn no brighter for that" {
  var airport = with_the_six()
  ask(edit airport, "H", "Brunei")
  alone = on_viewers_journeys(airport).marks
  for _ in 0..11 { ask(edit airport, "H", "Brunei") }
  expect alone.size == 44 and on_viewers_journeys(airport).marks.size == 44

  // There's no limit on how many a stroke can cut off. These have seven desks and seven gates.
  for _ in 0..200 { ask(edit airport, "A", "Beirut") }
  _ = airport.erase([bridge])
  expect airport.waiting.size == 218 and on_viewers_journeys(airport).marks.size == 14
}
