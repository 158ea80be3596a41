test "there are 24 desks and 210 gates, each with a place and a name of its own" {
  expect desks.size == 24 and gates.size == 210
  expect Set.of(desks.map(desk => desk.at) + gates.map(gate => gate.at)).size == 234
  expect Set.of(gates.map(gate => gate.code)).size == 210
  expect desks[0].name == "A" and desks[23].name == "X"
}

test "each belt joins neighbors, and no two lie along the same line" {
  belts = first_belts()
  expect belts.all(belt => belt.from.steps_to(belt.to) == 1)
  expect Set.of(belts + belts.map(belt => belt.reversed())).size == 2 * belts.size
}

test "no belt runs into a desk or out of a gate" {
  expect first_belts().all(belt => desk_at(belt.to) is none and gate_at(belt.from) is none)
}
