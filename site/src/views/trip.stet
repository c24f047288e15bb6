// The question that a tripped compressor asks, with the best that can be done after each answer.
import ../desk
import ../planner/next_plan { AfterFix }
import ../rules/outages { Fix }
import ../rules/route { Customer, Station }
import ../rules/shortfalls { Shortfall }
import ../words
import ./news

pub view Trip(station: Station) {
  live others = Station.all.filter(it => it != station and desk.shift.forecast.needs_fix(it))

  <section class="panel trip" aria-label="Compressor trip">
    <h2 class="eyebrow">"Compressor trip"</h2>
    <p class="headline">"{station.label} has stopped"</p>
    <p>"It stays stopped until you choose. Each figure is for the plan that would follow."</p>
    for other in @others {
      <p class="assumed">"The figures assume that {other.label} gets its spare unit."</p>
    }
    for fix in Fix.all { <Choice station={station} fix={fix}/> }
  </section>
}

view Choice(station: Station, fix: Fix) {
  // These are kept apart from an edit that's under way, so that drawing doesn't run the planner.
  live run = desk.shift.run
  live reserve = desk.shift.reserve
  live forecast = desk.shift.forecast.assuming_fix(station, fix, @run.now())
  live after_fix = AfterFix(@run, @forecast)
  live proposal = @after_fix.proposal(desk.finished_schedule, @reserve)

  live plan = @after_fix.plan(desk.shift.schedule, @reserve, kept: @proposal)

  <div class="choice {fix.name}">
    <button on.click={desk.bring_about(:mend(station, fix))}>{fix.label}</button>
    <p class="promise">
      "{station.label} is {news.promise(@forecast.recovery(station, @run.now()))}"
    </p>
    <Cost cuts={@plan.cuts} fuel={@plan.fuel_after(@run)}/>
  </div>
}

// What the plan that follows a fix would miss and burn.
pub view Cost(cuts: [Shortfall], fuel: Int) {
  short = shortfalls.total_tonnes(cuts)

  <p class="result">
    <b class={if short > 0 { "harm" } else { "good" }}>
      {words.shortage(short)}
    </b>
    " · {words.tonnes(fuel)} of fuel to go"
  </p>
  if short > 0 { <p class="who">{who_is_short(cuts)}</p> }
}

// The same tonnes are far worse if they're taken from homes, so a total isn't enough to choose by.
fn who_is_short(cuts: [Shortfall]) -> Text {
  parts = Customer.all.filter_map(customer => {
    short = shortfalls.total_tonnes(cuts.filter(cut => cut.customer == customer))
    if short > 0 { some("{words.brief(customer)} {words.whole(short)}") } else { none }
  })

  parts.join(", ")
}
