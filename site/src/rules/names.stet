// What places and directions are called.
import ./grid { Belt, Place }
import ./terminal

// Junctions are numbered by their row and column, from a corner that keeps both positive.
pub fn of_place(at: Place) -> Text {
  if terminal.desk_at(at) is some(desk) { return "Desk {terminal.desks[desk].name}" }
  if terminal.gate_at(at) is some(gate) { return terminal.gates[gate].city }
  "Junction {at.row + 30}·{at.column + 50}"
}

pub table Heading | arrow: Str {
  east            | "→"
  southeast       | "↘"
  southwest       | "↙"
  west            | "←"
  northwest       | "↖"
  northeast       | "↗"
}

pub fn heading_of(belt: Belt) -> Heading {
  Heading.all[belt.from.neighbors().find(belt.to) else panic("a belt joins neighbors")]
}

expect of_place(terminal.desks[2].at) == "Desk C" and of_place(terminal.gates[0].at) == "Lisbon"
expect of_place(grid.place(-7, 0)) == "Junction 30·43"
expect heading_of(Belt { from: grid.place(1, 1), to: grid.place(2, 0) }) == :northeast
