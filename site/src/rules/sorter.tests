import ./helpers { branch, joining, trunk }

fn with_belts() -> Sorter {
  var sorter = Sorter()
  for gate in 0..8 {
    for belt in branch(gate) + joining(gate) { sorter.lay(belt) }
  }

  sorter
}

fn deliver(edit sorter: Sorter, number: Int) -> List<Belt> {
  loop {
    sorter.sweep()
    if sorter.pass_junction(number) is some(suitcase) {
      return suitcase.layers.map(sticker => sticker.belt)
    }
  }
}

test "a suitcase collects a sticker for each belt of its journey" {
  var sorter = with_belts()
  expect sorter.check_in(1) is none
  expect sorter.open(1, branch(4))
  number = sorter.check_in(1) else panic("refused")
  expect deliver(edit sorter, number) == branch(4)
  expect sorter.delivered == 1 and sorter.suitcases.is_empty()
}

test "an ended journey's color isn't reassigned until its last suitcase has left the belt" {
  var sorter = with_belts()
  for gate in 0..6 { expect sorter.open(gate, branch(gate)) }
  straggler = sorter.check_in(0) else panic("refused")
  sorter.end(0)
  sorter.sweep()
  expect not sorter.open(6, branch(6))

  expect sorter.pass_junction(straggler) is none
  sorter.sweep()
  expect sorter.open(6, branch(6))
  expect deliver(edit sorter, straggler) == branch(0)
}

test "a journey that moves leaves its earlier suitcases on the old route" {
  var sorter = with_belts()
  expect sorter.open(1, branch(2))
  early = sorter.check_in(1) else panic("refused")
  expect sorter.open(1, joining(2))
  late = sorter.check_in(1) else panic("refused")
  expect Set.of(sorter.stickers_in_service().keys().map(sticker => sticker.belt))
    == Set.of(joining(2))
  sorter.lift(trunk)
  expect deliver(edit sorter, early) == branch(2)
  expect deliver(edit sorter, late) == joining(2)
}

type Step = open(u8, Bool) | end(u8) | check_in(u8) | move(u8) | sweep

test "whatever happens, the belts can be emptied and every color comes free" (steps: List<Step>) {
  var sorter = with_belts()
  for step in steps {
    match step {
      :open(n, true) => _ = sorter.open(n % 8, branch(n % 8))
      :open(n, false) => _ = sorter.open(n % 8, joining(n % 8))
      :end(n) => sorter.end(n % 8)
      :check_in(n) => _ = sorter.check_in(n % 8)
      :move(n) => if sorter.suitcases.has(n % 8) { _ = sorter.pass_junction(n % 8) }
      :sweep => sorter.sweep()
    }
  }

  for journey in 0..8 { sorter.end(journey) }
  for number, suitcase in copy sorter.suitcases {
    expect deliver(edit sorter, number) == suitcase.ticket
  }

  sorter.sweep()
  expect sorter.tables.meanings.is_empty()
}
