// Each customer's account for each day.
import fields
import extra/data_table
import ../desk
import ../rules/calendar { Day }
import ../rules/route { Customer }
import ../rules/shift { Shift }
import ../rules/shortfalls { Shortfall }
import ../words

data Account {
  day: Text,
  customer: Text,
  wanted: Text,
  delivered: Text,
  short: Text,
  outlook: Text,
}

Account is fields.Fields

pub view Deliveries() {
  live columns = [
    data_table.column("day", "Day", sortable: false),
    data_table.column("customer", "Customer", sortable: false),
    data_table.column("wanted", "Wanted", sortable: false, numeric: true),
    data_table.column("delivered", "Delivered so far", sortable: false, numeric: true),
    data_table.column("short", "Short so far", sortable: false, numeric: true),
    data_table.column("outlook", "Short by midnight", sortable: false, numeric: true),
  ]
  live rows = Day.all.flat_map(
    day => Customer.all.map(customer => account(desk.shift, desk.all_shortfalls, customer, day))
  )
  live table = data_table.table(@rows, row => "{row.day} {row.customer}", @columns)

  <section class="panel deliveries stack" aria-label="Deliveries">
    <h2 class="eyebrow">"Deliveries under your schedule"</h2>
    <data_table.Table table={@table} label="Each customer’s gas, day by day">
      view cell(row, field) {
        text = @table.cell_text(row, field)
        <span class.harm={field is "short" | "outlook" and text != nothing}>{text}</span>
      }
    </data_table.Table>
  </section>
}

const nothing = "–"

fn account(shift: Shift, projected: [Shortfall], customer: Customer, day: Day) -> Account {
  var wanted = 0
  for hour in day.start..day.end() { wanted += shift.forecast.rate(customer, hour) }
  Account {
    day: day.label,
    customer: customer.label,
    wanted: words.whole(wanted),
    delivered: words.tonnes(shift.run.delivered(customer, day)),
    short: amount(shortfalls.on_day(shift.run, shift.forecast, customer, day, 0)),
    outlook: amount(projected.first_where(cut => cut.customer == customer and cut.day == day)),
  }
}

fn amount(shortfall: Shortfall?) -> Text {
  if shortfall is some(cut) { words.whole(cut.tonnes()) } else { nothing }
}
