import icons { Icon }
import extra/data_table { column }
import widgets/toasts

import ../sheet { Row }
import ../state
import ../words

action copy_sheet() {
  skip if running

  if await Clipboard.write(sheet.message(state.trip, state.now, state.mode)) {
    toasts.show("The trip sheet is copied.", kind: :success)
  } else {
    toasts.show("This browser wouldn't copy it.", kind: :error)
  }
}

pub view TripSheet() {
  live rows = sheet.rows(state.trip)
  live columns = [
    column("title", "Leg", sortable: false, width: 210, cell_class: "wrap"),
    column("times", "When", sortable: false, width: 300, cell_class: "wrap"),
    column("km", "Distance", sortable: false),
    column("freight", "Freight", sortable: false),
    column("running", "Diesel, wear", sortable: false),
    column("tolls", "Tolls", sortable: false),
    column("crew", "Crew", sortable: false),
    column("net", "Net", sortable: false),
  ]
  live table = data_table.table(@rows, row => "{row.id}", @columns, is_paged: false)

  <section id="sheet" class="stack">
    <header class="row">
      <hgroup>
        <h2>{sheet.heading(state.mode)}</h2>
        <p>
          "Only what's booked is here, at the costs that you stated. Nothing hoped for is counted."
        </p>
      </hgroup>
      <button class="end" disabled={@rows.is_empty()} on.click={copy_sheet()}>
        <Icon name={icons.clipboard}/>"Copy as a message"
      </button>
      <button disabled={@rows.is_empty()} on.click={Window.print()}>
        <Icon name={icons.printer}/>"Print"
      </button>
    </header>
    <data_table.Table
      table={@table}
      label="Trip sheet"
      empty="Nothing is booked yet. Take a load, and it shows here."
    >
      view cell(row, field) { <Cell row={row} field={field}/> }
    </data_table.Table>
    if sheet.warning(state.trip, state.now) is some(note) { <p class="alert warning">{note}</p> }
  </section>
}

view Cell(row: Row, field: Str) {
  match field {
    "title" => <span class="leg kind-{row.kind?.name else "total"}">
      <strong>{row.title}</strong>" "<small>{row.cargo}</small>
    </span>
    "times" => "{row.times}"
    "km" => "{words.km(row.km)}"
    "freight" => "{words.rupees(row.freight)}"
    "running" => "{words.rupees(row.running)}"
    "tolls" => "{words.rupees(row.tolls)}"
    "crew" => "{words.rupees(row.crew)}"
    else => <strong class.danger={row.net < 0}>{words.rupees(row.net)}</strong>
  }
}
