// A junction's table.
import fields
import extra/data_table
import widgets/menus
import ../rules/grid { Belt, Place }
import ../rules/junction { Line }
import ../rules/names
import ../rules/tables { Color, Sticker }
import ./sticker_icon { StickerIcon }
import ./world

// A row is known by its line's `route`. So it keeps the focus when it's repainted, and its menu
// can't pass to another line that has taken over its color.
data Row {
  route: Text,
  from: Text,
  belt: Belt,
  reads: Color,
  exit: Text,
  pastes: Color?,
  bound_for: Text,
  journeys: Int,
}

Row is fields.Fields

fn row_for(line: Line) -> Row {
  Row {
    route: line.route.map(belt => names.heading_of(belt).arrow).join(""),
    from: names.heading_of(line.sticker.belt).arrow,
    belt: line.sticker.belt,
    reads: line.sticker.color,
    exit: line.next.map(next => names.heading_of(next.belt).arrow) else "",
    pastes: line.next?.color,
    bound_for: names.of_place(line.gate()),
    journeys: line.journeys,
  }
}

pub view JunctionPanel(at: Place) {
  live rows = junction.lines_at(world.current.sorter, at).map(row_for)
  live columns = [
    data_table.column("from", "In", sortable: false),
    data_table.column("reads", "Reads", sortable: false),
    data_table.column("exit", "Out", sortable: false),
    data_table.column("pastes", "Pastes", sortable: false),
    data_table.column("bound_for", "Leads to", sortable: false),
  ]

  // Six belts of six colors always fit on one page.
  live query = data_table.Query { page_size: 36 }
  live table = data_table.table(@rows, row => row.route, @columns, @query)

  <hgroup>
    <h2>{names.of_place(at)}</h2>
    <p>
      "It only knows the first four columns. The same color can mean something else on each belt. "
      "Press a sticker under Reads to repaint its line."
    </p>
  </hgroup>
  <data_table.Table
    table={@table}
    label="The junction's table"
    cards={false}
    empty="No color means anything here yet."
  >
    view cell(row, field) {
      match field {
        "reads" => <RepaintButton row={row}/>
        "pastes" => if row.pastes is some(color) { <StickerIcon color={color}/> }
        "bound_for" => <Destination row={row}/>
        else => "{@table.cell_text(row, field)}"
      }
    }
  </data_table.Table>
}

view RepaintButton(row: Row) {
  live free = world.current.sorter.tables.free_colors(row.belt)

  <menus.Menu
    class="icon small"
    aria-label="Repaint {row.reads.name}, going {names.heading_of(row.belt).name}"
    popup_label="Free colors"
  >
    view label() { <StickerIcon color={row.reads}/> }
    for color in @free {
      <menus.MenuItem on.click={world.repaint(Sticker { belt: row.belt, color: row.reads }, color)}>
        <StickerIcon color={color} aria-hidden="true"/>{color.name}
      </menus.MenuItem>
    }
    if @free.is_empty() {
      <menus.MenuItem aria-disabled="true" on.click={}>
        "No color is free on this belt."
      </menus.MenuItem>
    }
  </menus.Menu>
}

view Destination(row: Row) {
  {row.bound_for}
  if row.journeys == 0 { <small class="muted">" draining"</small> }
  if row.journeys > 1 { <small class="muted">" shared by {row.journeys}"</small> }
}
