// What a trip would cost, for a station and an hour of the dispatcher's choosing. It only reads the
// desk, so asking changes nothing.
import worker
import ../desk
import ../planner/next_plan { AfterFix }
import ../rules/calendar { Hour, shift_hours, stamp }
import ../rules/mishaps { Lasting, Mishap }
import ../rules/outages { Fix }
import ../rules/route { Customer, Station }
import ../rules/shortfalls { Shortfall }
import ./news
import ./trip { Cost }

pub view WhatIf() {
  var station: Station? = none
  var chosen_hour: Hour = 0

  live now: Hour = min(desk.shift.now(), shift_hours - 1)
  live hour = max(@chosen_hour, @now)

  <section class="panel what-if" aria-label="What if a station trips?">
    <h2 class="eyebrow">"What if a station trips?"</h2>
    <div class="pair">
      <label>
        "Station"
        <select value={edit @station}>
          <option value="">"None"</option>
          for choice in Station.all { <option value={choice.name}>{choice.label}</option> }
        </select>
      </label>
      <label>
        "Stops at"
        <select value={@hour} on.change={@chosen_hour = value}>
          for choice in @now..shift_hours { <option value={choice}>{stamp(choice)}</option> }
        </select>
      </label>
    </div>
    <div class="answer" aria-live="polite">
      if @station is some(station) {
        if desk.tripped is some(stopped) {
          <p class="muted">"There’s no answer until you’ve chosen a fix for {stopped.label}."</p>
        } else if mishaps.suppose(desk.shift, station, @hour) is some(mishap) {
          <Answer mishap={mishap}/>
        } else {
          <p>"{station.label} is already stopped at {stamp(@hour)}."</p>
        }
      } else {
        <p class="muted">"Choose a station to see what its trip would cost."</p>
      }
    </div>
  </section>
}

data Figures { cuts: List<Shortfall>, fuel: Int }

// The figures for each fix, and the trip that they were worked out for.
data Worked { mishap: Mishap, figures: List<Figures> }

view Answer(mishap: Mishap) {
  var worked: Worked? = none

  live figures = if @worked is some(it) and it.mishap == mishap { some(it.figures) } else { none }

  // This makes two plans, so the page doesn't wait for it. The pause lets a stroke go by.
  task work_out_fixes {
    restart on mishap

    asked = mishap
    await sleep(100ms)
    found = await worker.run(() => figures_for(asked)) else figures_for(asked)
    @worked = Worked { mishap: asked, figures: found }
  }

  at = mishap.run.now()

  <p class="lasting">
    "If it stays stopped and you change nothing, the line " <b>{lasts(mishap.lasting())}</b>
  </p>
  for i, fix in Fix.all key fix {
    <div class="fix if-{fix.name}">
      <h3>{fix.label}</h3>
      <p class="muted">
        "{mishap.station.label} would be {news.promise(mishap.mended(fix).recovery(mishap.station, at))}"
      </p>
      if @figures is some(known) {
        <Cost cuts={known[i].cuts} fuel={known[i].fuel}/>
      } else {
        <p class="muted working">"Working…"</p>
      }
    </div>
  }
}

fn figures_for(mishap: Mishap) -> List<Figures> {
  Fix.all.map(fix => {
    plan = AfterFix(mishap.run, mishap.mended(fix)).plan(mishap.schedule, mishap.reserve)
    Figures { cuts: plan.cuts, fuel: plan.fuel_after(mishap.run) }
  })
}

fn lasts(lasting: Lasting?) -> Text {
  found = lasting else return "lasts the shift."
  names = found.customers.map(customer => name_of(customer))
  last = names.size - 1
  who = if last == 0 { names[0] } else { "{names[..last].join(", ")} and {names[last]}" }
  "lasts {found.hours.with_noun("hour")} ({who})."
}

fn name_of(customer: Customer) -> Text {
  if customer == :homes { "homes" } else { "the {customer.label.lower_ascii()}" }
}

expect lasts(none) == "lasts the shift."

expect lasts(Lasting { hours: 0, customers: [:homes, :border, :power] })
  == "lasts 0 hours (homes, the border and the power station)."
