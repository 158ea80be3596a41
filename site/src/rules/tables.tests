import ./helpers { branch, joining, trunk }

fn with_belts() -> Tables {
  var tables = Tables()
  for gate in 0..7 {
    for belt in branch(gate) + joining(gate) { tables.lay(belt) }
  }

  tables
}

fn obey(tables: Tables, first: Sticker) -> List<Sticker> {
  var stickers: List<Sticker> = [first]
  while tables.meanings.get(stickers[stickers.size - 1])?.next is some(next) { stickers.push(next) }
  stickers
}

test "obeying the tables follows the route, and the color changes at each junction" {
  var tables = with_belts()
  first = tables.write(branch(0)) else panic("refused")
  stickers = obey(tables, first)
  expect stickers.map(sticker => sticker.belt) == branch(0)
  expect stickers[0].color != stickers[1].color and stickers[1].color != stickers[2].color
}

test "routes share their colors from where they join" {
  var tables = with_belts()
  first = tables.write(branch(0)) else panic("refused")
  second = tables.write(joining(0)) else panic("refused")
  expect obey(tables, first)[1..] == obey(tables, second)[1..]
  expect tables.meanings.size == 4
}

test "a full belt refuses a seventh route, but still takes one that it knows" {
  var tables = with_belts()
  for gate in 0..6 { expect tables.write(branch(gate)) is not none }
  expect tables.is_full(trunk)
  expect tables.write(branch(6)) is none
  expect tables.write(branch(3)) is not none
  expect tables.meanings.size == 18
}

test "a route is refused if it's empty, broken, off the belts or goes round twice" {
  var tables = with_belts()
  tables.lay(trunk.reversed())
  for route in [[], branch(0) + branch(1)[1..], branch(9), [trunk, trunk.reversed(), trunk]] {
    expect tables.write(route) is none
  }
}

test "a route that's let go is unwritten as far as a sticker that's held, and those belts can be lifted" {
  var tables = with_belts()
  first = tables.write(branch(0)) else panic("refused")
  tables.sweep([first])
  tables.lift(trunk)
  expect tables.meanings.size == 3 and tables.belts.has(trunk)

  last = obey(tables, first)[2]
  tables.sweep([last])
  tables.lift(trunk)
  expect tables.meanings.keys() == [last] and not tables.belts.has(trunk)
}
