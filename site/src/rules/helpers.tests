import ./grid { Belt, place }

// Each of these routes begins with the same belt, the trunk, and then leaves for a gate of its
// own. So no two of them can share a color there.
pub fn branch(gate: Int) -> List<Belt> {
  grid.belts_through([place(0, 0), place(1, 0), place(2, gate), place(3, gate)])
}

// A route from another desk, which joins `branch(gate)` for its last two belts.
pub fn joining(gate: Int) -> List<Belt> {
  grid.belts_through([place(1, -1), place(1, 0), place(2, gate), place(3, gate)])
}

pub const trunk = Belt { from: place(0, 0), to: place(1, 0) }
