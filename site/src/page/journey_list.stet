// The viewer's journeys, oldest first.
import fields
import icons { Icon }
import extra/data_table
import ../rules/logbook { Entry, State }
import ../rules/names
import ./journey_form
import ./world

data Row { number: Int, name: Text, sent: Int, arrived: Int, state: State }
Row is fields.Fields

fn row_for(entry: Entry) -> Row {
  Row {
    number: entry.journey,
    name: names.of_journey(entry.request),
    sent: entry.sent,
    arrived: entry.arrived,
    state: entry.state,
  }
}

pub view JourneyList() {
  live rows = logbook.entries(world.current).map(row_for)
  live columns = [
    data_table.column("name", "Journey", sortable: false),
    data_table.column("sent", "Sent", sortable: false),
    data_table.column("arrived", "Arrived", sortable: false),
    data_table.column("state", "State", sortable: false),
    data_table.actions_column("Cancel", width: 48),
  ]

  // They're all on one page.
  live query = data_table.Query { page_size: max(@rows.size, 1) }
  live table = data_table.table(@rows, row => "{row.number}", @columns, @query)

  <hgroup>
    <h2>"Your journeys"</h2>
    <p>"The oldest has first choice of colors."</p>
  </hgroup>
  <data_table.Table
    table={@table}
    label="Your journeys"
    class="journeys"
    cards={false}
    empty="None yet. Tap a desk and a gate to ask for one."
  >
    view cell(row, field) {
      match field {
        "name" => <button
          class="link row-link"
          id="journey-{row.number}"
          on.click={journey_form.recall(row.number)}
        >
          {row.name}
        </button>
        "state" => <span class="state {row.state.name}">{row.state.label}</span>
        "actions" => if row.state.can_cancel { <CancelButton row={row}/> }
        else => "{@table.cell_text(row, field)}"
      }
    }
  </data_table.Table>
}

// The button goes once it's pressed, so it hands the focus to its row.
view CancelButton(row: Row) {
  <button
    class="ghost icon small"
    aria-label="Cancel {row.name}"
    data-tip="Cancel"
    on.click={
      world.cancel(row.number)
      Window.focus("journey-{row.number}")
    }
  >
    <Icon name={icons.ban}/>
  </button>
}
