// What the console advises, and how that compares with the dispatcher's own schedule.
import icons { Icon }
import ../desk
import ../planner/guarding
import ../rules/advice { Plan }
import ../rules/calendar { stamp }
import ../rules/phases { Phase }
import ../rules/reserves { Reserve }
import ../rules/shortfalls { Shortfall }
import ../words
import ./move { MoveOffer }

pub view Recommendation() {
  live ahead = phases.since(desk.plan.projection, desk.shift.now())

  <section class="panel recommendation" aria-label="Recommendation">
    <h2 class="eyebrow">"Recommendation"</h2>
    if @ahead.first() is some(first) {
      <p class="headline trend-{first.trend.name}">{headline(first)}</p>
    }
    <ol class="phases">
      for i, phase in @ahead[..min(3, @ahead.size)] key i {
        <li class="trend-{phase.trend.name}">
          <b>{words.verb(phase.trend)}</b>
          <span>"{stamp(phase.from)} to {stamp(phase.until)}"</span>
          <span>{words.change(phase.kg)}</span>
        </li>
      }
    </ol>
    <Cuts cuts={desk.plan.cuts}/>
    if desk.shift.reserve > 0 { <Keeping reserve={desk.shift.reserve}/> }
    if desk.is_on_plan {
      <p class="adopted"><Icon name={icons.check}/>"Your schedule follows this plan."</p>
    } else {
      <div class="outcomes">
        <Outcome label="Your schedule" plan={desk.course} class="own"/>
        <Outcome label="This plan" plan={desk.plan} class="advised"/>
      </div>
      <button class="primary" on.click={desk.adopt()}>"Adopt this plan"</button>
    }
    <label class="automatic">
      <input
        type="checkbox"
        role="switch"
        checked={desk.is_automatic}
        on.change={desk.set_automatic(checked)}
      />
      "Adopt new plans for me"
    </label>
  </section>
}

fn headline(phase: Phase) -> Text {
  order = match phase.trend {
    :pack => "Pack the line"
    :hold => "Hold steady"
    :draw => "Draw down"
  }

  "{order} until {stamp(phase.until)}"
}

view Cuts(cuts: [Shortfall]) {
  if cuts.is_empty() {
    <p class="verdict">
      "It keeps every pressure within limits, and meets every delivery still to come."
    </p>
  } else {
    <div class="verdict reduced">
      <p>"It keeps every pressure within limits, but must reduce:"</p>
      <ul class="cuts">
        for i, cut in cuts key i {
          <li>
            <b>"{cut.customer.label} by {words.whole(cut.tonnes())} "</b>
            <span>{words.span(cut)}</span>
            <MoveOffer cut={cut}/>
          </li>
        }
      </ul>
    </div>
  }
}

view Keeping(reserve: Reserve) {
  live dips = reserves.dips(desk.plan.projection, reserve, desk.shift.now())

  // These are kept apart from an edit that's under way, so that drawing doesn't run the planner.
  live run = desk.shift.run
  live forecast = desk.shift.forecast
  live unreserved = guarding.unreserved_plan(@run, @forecast, desk.proposal, reserve)

  // Each is rounded first, so that this is the difference of the figures that the two would show.
  live extra = words.whole_tonnes(desk.plan.fuel_after(@run))
    - words.whole_tonnes(@unreserved.fuel_after(@run))

  <div class="keeping">
    if @dips.is_empty() {
      <p>"It keeps the reserve of {words.whole(reserve)}."</p>
    } else {
      <p>"It falls under the reserve of {words.whole(reserve)}:"</p>
      <ul class="dips">
        for i, dip in @dips key i {
          <li>
            <b>"{stamp(dip.from)} to {stamp(dip.until)} "</b>
            <span>"least in hand {words.whole(dip.least)}"</span>
          </li>
        }
      </ul>
    }
    <p class="extra">
      "It burns {if @extra > 0 { words.whole(@extra) } else { "no" }} more fuel than a plan with no reserve."
    </p>
  </div>
}

// What's still to be missed and burned under a plan.
view Outcome(label: Str, plan: Plan, ...div) {
  short = shortfalls.total_tonnes(plan.cuts)
  fuel = plan.fuel_after(desk.shift.run)

  <div ...>
    <small>{label}</small>
    <b class={if short > 0 { "harm" } else { "good" }}>
      {words.shortage(short)}
    </b>
    <span>"{words.tonnes(fuel)} of fuel to go"</span>
  </div>
}
