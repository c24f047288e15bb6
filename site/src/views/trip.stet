// The question that a tripped compressor asks, with the best that can be done after each answer.
import ../desk
import ../planner/planner
import ../rules/advice { Plan }
import ../rules/outages { Fix, Work }
import ../rules/route { Station }
import ../rules/shortfalls
import ../words
import ./news

pub view Trip(station: Station) {
  <section class="panel trip" aria-label="Compressor trip">
    <h2 class="eyebrow">"Compressor trip"</h2>
    <p class="headline">"{station.label} has stopped"</p>
    <p>"It stays stopped until you choose. Each figure is for the plan that would follow."</p>
    for fix in Fix.all { <Choice station={station} fix={fix}/> }
  </section>
}

view Choice(station: Station, fix: Fix) {
  live plan = plan_after(station, fix)
  live short = shortfalls.total_tonnes(@plan.reductions)

  <div class="choice {fix.name}">
    <button on.click={desk.bring_about(:mend(station, fix))}>{fix.label}</button>
    <p class="promise">
      "{station.label} is {news.promise(Work { fix, ordered: desk.shift.now() })}"
    </p>
    <p class="result">
      <b class={if @short > 0 { "harm" } else { "good" }}>
        {words.shortage(@short)}
      </b>
      " · {words.tonnes(@plan.fuel_after(desk.shift.run))} of fuel to go"
    </p>
  </div>
}

fn plan_after(station: Station, fix: Fix) -> Plan {
  var mended = copy desk.shift
  _ = mended.add(:mend(station, fix))
  (run, forecast) = (mended.run, mended.forecast)
  advice.recommend(run, forecast, mended.schedule, planner.propose(run, forecast))
}
