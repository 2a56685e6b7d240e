// The made-up tables that the forecast rests on.
import fields
import extra/data_table { DataTable, column }

import ../rules/lanes
import ../rules/load { Load }
import ../rules/roads
import ../rules/truck { Tonnes }
import ../words

data Row {
  from: Text,
  to: Text,
  goods: Text,
  tonnes: Tonnes,
  km: Int,
  tolls: Int,
  price: Int,
  rate: Int,
  trade: Text,
}

Row is fields.Fields

fn row_for(load: Load) -> Row {
  Row {
    from: load.from.label,
    to: load.to.label,
    goods: load.goods,
    tonnes: load.tonnes,
    km: load.km(),
    tolls: roads.route(load.from, load.to).tolls,
    price: load.price,
    rate: load.rate_per_km(),
    trade: load.to.trade.label,
  }
}

pub view RateBook() {
  live columns = [
    column("from", "From", filter: true),
    column("to", "To", filter: true),
    column("goods", "Goods"),
    column("tonnes", "Weight"),
    column("km", "Distance"),
    column("tolls", "Tolls"),
    column("price", "Typical price"),
    column("rate", "Rate a km"),
    column("trade", "Return freight"),
  ]
  live table =
    data_table.table(lanes.all.map(row_for), row => "{row.from} {row.to} {row.goods}", @columns)

  <section id="rates" class="stack">
    <hgroup>
      <h2>"Routes and typical offers"</h2>
      <p>
        "All of this is made up. Brokers quote up to 15% either side of the typical price, and ring more often in busy towns."
      </p>
    </hgroup>
    <DataTable table={@table} label="Typical offers">
      view cell(row, field) {
        match field {
          "tonnes" => "{words.tonnes(row.tonnes)}"
          "km" => "{words.km(row.km)}"
          "tolls" => "{words.rupees(row.tolls)}"
          "price" => "{words.rupees(row.price)}"
          "rate" => "{words.rupees(row.rate)}"
          else => "{@table.cell_text(row, field)}"
        }
      }
    </DataTable>
  </section>
}
