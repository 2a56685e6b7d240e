// The forecast laid open: what an empty truck can hope for in each town, morning by morning.
import fields
import extra/data_table { column }

import ../rules/clock { hours_a_day }
import ../rules/forecast { Forecast }
import ../rules/leg { Spot }
import ../rules/towns { Town }
import ../state
import ../words

data Row { town: Town }
Row is fields.Fields

// A cell's color is at its strongest from this many rupees.
const strongest = 30_000

fn morning_value(forecast: Forecast, town: Town, day: Int) -> Int? {
  forecast.at(Spot { town, hour: day * hours_a_day })?.rupees()
}

pub view TownValues() {
  live rows = Town.all
    .sorted_by(town => morning_value(state.forecast, town, 0) else Int.min_value())
    .reversed()
    .map(town => Row { town })

  // A day's column is named by its number.
  live columns = [column("town", "Empty at 8 am in", sortable: false)] + List.filled_by(
    state.terms.days,
    day => column("{day}", words.short_date(state.terms, day), numeric: true, has_data: false),
  )
  live table = data_table.table(@rows, row => row.town.name, @columns)

  <section id="values" class="stack">
    <hgroup>
      <h2>"What you can hope for from each town"</h2>
      <p>
        "Read it from the right. At the end, all that's left is to drive home. Each day before "
        "that is worth the best of taking a load, waiting or moving on empty, averaged over the "
        "calls that may come. A dash means that home is out of reach."
      </p>
    </hgroup>
    <data_table.Table table={@table} label="Town values" cards={false} class="pin-first">
      view cell(row, field) {
        if field.to_int() is some(day) {
          <Value amount={morning_value(state.forecast, row.town, day)}/>
        } else {
          "{row.town.label} " <small class="muted">{row.town.trade.label}</small>
        }
      }
    </data_table.Table>
  </section>
}

view Value(amount: Int?) {
  if amount is some(rupees) {
    <span
      class="value"
      class.loss={rupees < 0}
      style.--strength="{min(rupees.abs(), strongest) * 45 / strongest}%"
    >
      {words.rupees(rupees)}
    </span>
  } else {
    <span class="value muted">"–"</span>
  }
}
