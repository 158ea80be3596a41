// A junction's own table, which is the lines for the belts that end there.
import ./grid { Belt, Place }
import ./sorter { Sorter }
import ./tables { Color, Sticker }

// The junction reads `sticker` and pastes on `next`. It doesn't know the rest, which is the `route`
// that follows, and how many `journeys` share the line. With none, the line is only draining.
pub data Line { sticker: Sticker, next: Sticker?, route: List<Belt>, journeys: Int }

pub fn Line.gate(self) -> Place { @route[@route.size - 1].to }

pub fn is_at(sorter: Sorter, at: Place) -> Bool {
  sorter.tables.belts.any(belt => belt.from == at or belt.to == at)
}

pub fn lines_at(sorter: Sorter, at: Place) -> List<Line> {
  users = sorter.starts.values()
    .flat_map(first => sorter.tables.stickers_from(first))
    .filter(sticker => sticker.belt.to == at)
  at.neighbors().flat_map(from => Color.all.filter_map(color => {
    sticker = Sticker { belt: Belt { from, to: at }, color }
    meaning = try sorter.tables.meanings.get(sticker)
    Line {
      sticker,
      next: meaning.next,
      route: meaning.route,
      journeys: users.count(other => other == sticker),
    }
  }))
}
