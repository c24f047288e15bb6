// The end of a shift: how it went, beside how it might have.
import fields
import worker
import extra/data_table
import widgets/dialog { Dialog }
import ../desk
import ../planner/benchmarks
import ../rules/route { Customer }
import ../rules/shift { Shift }
import ../rules/shortfalls { Shortfall }
import ../words

fn missed(shift: Shift) -> List<Shortfall> { shortfalls.all(shift.run, shift.forecast) }

fn verdict(cuts: [Shortfall]) -> Str {
  if cuts.is_empty() { return "Everyone was served" }
  if cuts.any(cut => cut.customer == :homes) { return "Homes went cold" }
  if cuts.any(cut => cut.customer == :border) { return "The border went short" }
  "Only the power station went short"
}

// This takes the recommendation's place, and opens the report as it appears.
pub view ShiftOver(on.another) {
  var is_open = true
  var advised: Shift? = none

  // This makes every plan again, which can take seconds, so the report doesn't wait for it.
  task work_as_advised {
    own = desk.shift
    @advised = await worker.run(() => benchmarks.as_advised(own)) else benchmarks.as_advised(own)
  }

  <section class="panel" aria-label="The shift is over">
    <h2 class="eyebrow">"The shift is over"</h2>
    <p class="headline">{verdict(missed(desk.shift))}</p>
    <div class="row">
      <button class="primary" on.click={on.another()}>"Work another shift"</button>
      <button on.click={@is_open = true}>"See the report"</button>
    </div>
  </section>
  if @is_open {
    <Report
      advised={@advised}
      on.close={@is_open = false}
      on.another={
        @is_open = false
        on.another()
      }
    />
  }
}

data Line { measure: Text, own: Text, advised: Text, alone: Text }
Line is fields.Fields

fn lines(own: Shift, advised: Shift?) -> List<Line> {
  shifts = [some(own), advised, some(benchmarks.left_alone(own))]
  var found = Customer.all.map(customer => line("{customer.label} short", shifts, shift => {
    words.whole(shortfalls.total_tonnes(missed(shift).filter(cut => cut.customer == customer)))
  }))

  found.push(line("Fuel burned", shifts, shift => words.tonnes(shift.run.totals().burned)))
  found.push(
    line("Change in the line", shifts, shift => words.change(shift.run.totals().surplus()))
  )
  found.push(
    line("Least in hand", shifts, shift => words.whole(shift.run.least_in_hand(0, shift.now())))
  )
  found.push(line("Moved to the next day", shifts, shift => words.whole(shift.tonnes_moved())))
  found
}

fn line(measure: Str, shifts: [Shift?], figure: fn(Shift) -> Text) -> Line {
  cells = shifts.map(shift => shift.map(known => figure(known)) else "Working…")
  Line { measure, own: cells[0], advised: cells[1], alone: cells[2] }
}

view Report(advised: Shift?, on.close, on.another) {
  live rows = lines(desk.shift, advised)
  live columns = [
    data_table.column("measure", "Three days", sortable: false),
    data_table.column("own", "You", sortable: false, numeric: true, cell_class: "own"),
    data_table.column("advised", "As advised", sortable: false, numeric: true),
    data_table.column("alone", "Left alone", sortable: false, numeric: true),
  ]
  live table = data_table.table(@rows, row => row.measure, @columns)

  <Dialog class="report" aria-label="Shift report" on.close={on.close()}>
    <p class="eyebrow">"{desk.shift.scenario.label}: shift report"</p>
    <h2 class="verdict" class.good={missed(desk.shift).is_empty()}>
      {verdict(missed(desk.shift))}
    </h2>
    <data_table.Table table={@table} label="Your shift and two others" cards={false}/>
    <p class="muted">
      "The other two met the same news, made the same fixes and were asked for the same moves. One adopted every new plan, with your reserves, and one never touched the controls."
    </p>
    <footer>
      <button on.click={on.close()}>"Look over the shift"</button>
      <button class="primary" autofocus on.click={on.another()}>"Choose the next shift"</button>
    </footer>
  </Dialog>
}
