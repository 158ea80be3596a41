// A junction's table.
import fields
import extra/data_table
import ../rules/grid { Place }
import ../rules/junction { Line }
import ../rules/names
import ../rules/tables { Color }
import ./sticker_icon { StickerIcon }
import ./world

data Row { from: Text, reads: Color, exit: Text, pastes: Color?, bound_for: Text, journeys: Int }
Row is fields.Fields

fn row_for(line: Line) -> Row {
  Row {
    from: names.heading_of(line.sticker.belt).arrow,
    reads: line.sticker.color,
    exit: line.next.map(next => names.heading_of(next.belt).arrow) else "",
    pastes: line.next?.color,
    bound_for: names.of_place(line.gate),
    journeys: line.journeys,
  }
}

pub view JunctionPanel(at: Place) {
  live rows = junction.lines_at(world.current.sorter, at).map(row_for)
  live columns = [
    data_table.column("from", "In", sortable: false),
    data_table.column("reads", "Reads", sortable: false),
    data_table.column("exit", "Out", sortable: false),
    data_table.column("pastes", "Pastes", sortable: false),
    data_table.column("bound_for", "Leads to", sortable: false),
  ]

  // Six belts of six colors always fit on one page.
  live query = data_table.Query { page_size: 36 }
  live table = data_table.table(@rows, row => "{row.from} {row.reads.name}", @columns, @query)

  <hgroup>
    <h2>{names.of_place(at)}</h2>
    <p>
      "It only knows the first four columns. The same color can mean something else on each belt."
    </p>
  </hgroup>
  <data_table.Table
    table={@table}
    label="The junction's table"
    cards={false}
    empty="No color means anything here yet."
  >
    view cell(row, field) {
      match field {
        "reads" => <StickerIcon color={row.reads}/>
        "pastes" => if row.pastes is some(color) { <StickerIcon color={color}/> }
        "bound_for" => <Destination row={row}/>
        else => "{@table.cell_text(row, field)}"
      }
    }
  </data_table.Table>
}

view Destination(row: Row) {
  {row.bound_for}
  if row.journeys == 0 { <small class="muted">" draining"</small> }
  if row.journeys > 1 { <small class="muted">" shared by {row.journeys}"</small> }
}
