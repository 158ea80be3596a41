// What places and directions are called.
import ./airport { Request }
import ./grid { Belt, Place }
import ./terminal

// Junctions are numbered by their row and column, from a corner that keeps both positive.
pub fn of_place(at: Place) -> Text {
  if terminal.desk_at(at) is some(desk) { return "Desk {terminal.desks[desk].name}" }
  if terminal.gate_at(at) is some(gate) { return terminal.gates[gate].city }
  "Junction {at.row + 30}·{at.column + 50}"
}

pub fn of_gate(gate: Int) -> Text { "{terminal.gates[gate].city} ({terminal.gates[gate].code})" }

pub fn of_journey(request: Request) -> Text {
  "{terminal.desks[request.desk].name} to {terminal.gates[request.gate].city}"
}

// The gates to offer for what's been typed. Enter picks the first, so one whose code it is leads.
pub fn gates_matching(typed: Str) -> List<Int> {
  wanted = typed.trim().lower_ascii()
  List
    .filled_by(terminal.gates.size, gate => gate)
    .filter(gate => of_gate(gate).lower_ascii().contains(wanted))
    .sorted_by(gate => (terminal.gates[gate].code.lower_ascii() != wanted, of_gate(gate)))
}

pub table Heading | arrow: Str {
  east            | "→"
  southeast       | "↘"
  southwest       | "↙"
  west            | "←"
  northwest       | "↖"
  northeast       | "↗"
}

pub fn heading_of(belt: Belt) -> Heading {
  Heading.all[belt.from.neighbors().find(belt.to) else panic("a belt joins neighbors")]
}

expect of_place(terminal.desks[2].at) == "Desk C" and of_place(terminal.gates[0].at) == "Lisbon"
expect of_place(grid.place(-7, 0)) == "Junction 30·43"
expect heading_of(Belt { from: grid.place(1, 1), to: grid.place(2, 0) }) == :northeast

test "each gate comes first for its code, its city and its whole name, in either case" {
  for number, gate in terminal.gates {
    for name in [gate.code, gate.city, of_gate(number)] {
      expect gates_matching(name).first() == number
      expect gates_matching(" {name.lower_ascii()} ").first() == number
    }
  }
}
