// The figures that the dispatcher answers for: the day's total, the fuel and the shortfalls.
import ../desk
import ../rules/calendar { day_of }
import ../rules/route { Customer, kg_per_tonne }
import ../rules/shortfalls
import ../words
import ./news

pub view Border() {
  live run = desk.shift.run
  live day = day_of(@run.now())
  live agreed = desk.shift.forecast.agreed_kg(@day)
  live crossed = @run.delivered(:border, @day)
  live on_pace = desk.shift.forecast.border.elapsed(@day, @run.now()) * kg_per_tonne
  live short = shortfalls.total_tonnes(
    desk.all_shortfalls.filter(cut => cut.customer == :border and cut.day == @day)
  )
  live missed = shortfalls.total_tonnes(shortfalls.all(@run, desk.shift.forecast))

  <section class="panel border-total" aria-label="At the border">
    <h2 class="eyebrow">"{@day.label} at the border"</h2>
    <p class="crossed"><b>{words.tonnes(@crossed)}</b>" of {words.tonnes(@agreed)}"</p>
    <div class="meter">
      <div class="done" style.width="{percent(@crossed, @agreed)}%"></div>
      <div
        class="pace"
        style.left="{percent(@on_pace, @agreed)}%"
        role="img"
        aria-label="{words.tonnes(@on_pace)} ordered for the hours so far"
        tabindex="0"
        data-tip="Ordered for the hours so far"
      ></div>
    </div>
    <p class="prospect" class.harm={@short > 0}>{prospect(@short, desk.shift.is_over())}</p>
    <dl class="so-far">
      <div><dt>"Fuel burned"</dt><dd class="fuel">{words.tonnes(@run.totals().burned)}</dd></div>
      <div>
        <dt>"Shortfalls so far"</dt>
        <dd class="missed" class.harm={@missed > 0}>{words.whole(@missed)}</dd>
      </div>
    </dl>
  </section>
}

fn percent(part: Int, whole: Int) -> F64 {
  if whole == 0 { 100.0 } else { (100.0 * F64(part) / F64(whole)).round_to(1) }
}

fn prospect(short: Int, is_over: Bool) -> Text {
  match (short > 0, is_over) {
    (true, false) => "Your schedule ends the day {words.shortage(short)}."
    (false, false) => "Your schedule meets it by midnight."
    (true, true) => "The day ended {words.shortage(short)}."
    (false, true) => "The total was met."
  }
}

// The gas that's been added is read from the line, and isn't worked out from the other figures.
pub view Balance() {
  live totals = desk.shift.run.totals()
  live added = desk.shift.run.line().stored() - desk.shift.run.start.stored()

  <section class="panel balance" aria-label="Gas balance">
    <h2 class="eyebrow">"Where the gas went"</h2>
    <dl>
      for customer in Customer.all {
        <div><dt>{customer.label}</dt><dd>{words.exact(@totals.delivered.of(customer))}</dd></div>
      }
      <div><dt>"Burned as fuel"</dt><dd>{words.exact(@totals.burned)}</dd></div>
      <div><dt>"Added to the line"</dt><dd>{words.exact(@added)}</dd></div>
      <div class="sum">
        <dt>"Entered from the field"</dt><dd>{words.exact(@totals.entered)}</dd>
      </div>
    </dl>
  </section>
}

pub view Logbook() {
  <section class="panel logbook" aria-label="Log">
    <h2 class="eyebrow">"Log"</h2>
    if desk.shift.log.is_empty() {
      <p class="muted">"Nothing has happened yet."</p>
    } else {
      <ol tabindex="0" aria-label="Entries, newest first">
        for i, entry in reverse desk.shift.log key i {
          <li><time>{calendar.stamp(entry.at)}</time><news.Item news={entry.news}/></li>
        }
      </ol>
    }
  </section>
}
