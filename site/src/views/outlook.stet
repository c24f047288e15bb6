// The whole shift in charts: the demand, the gas that's stored and each section's pressure.
import ../desk
import ../rules/calendar { Day, Hour, shift_hours }
import ../rules/line { most_in_hand }
import ../rules/phases
import ../rules/route { Customer, Section }
import ../rules/run { Run }
import ../rules/shortfalls
import ../words
import ./chart { Days, Lane, OwnTrace, PlanTrace, Readout }

pub view Outlook() {
  <section class="panel outlook" aria-label="Outlook">
    <header>
      <h2 class="eyebrow">"Outlook"</h2>
      <p class="key">
        <span class="key-own">"Your schedule"</span>
        if desk.has_advice { <span class="key-plan">"Recommended"</span> }
        if desk.shift.reserve > 0 { <span class="key-reserve">"Reserve"</span> }
        <span class="key-floor">"At the lowest pressure"</span>
      </p>
    </header>
    <Days>
      view note(day) { <DayOutcome day={day}/> }
    </Days>
    <Temperature/>
    <Demand/>
    <Phases/>
    <Storage/>
    <InHand/>
    for section in Section.all { <Pressure section={section}/> }
  </section>
}

pub view DayOutcome(day: Day) {
  live short = shortfalls.total_tonnes(desk.all_shortfalls.filter(cut => cut.day == day))

  <span class="outcome" class.harm={@short > 0} class.good={@short == 0}>
    if @short > 0 { "{words.whole(@short)} short" } else { "all served" }
  </span>
}

view Temperature() {
  live weather = desk.shift.forecast.weather

  <Lane title="Temperature" low={-30} high={10} class="temperature">
    view label() {
      <Readout name="Weather" value={words.degrees(@weather.temperature(desk.shown_hour))}/>
    }
    <path class="freezing" d="M0 0H{shift_hours}"/>
    <polyline points={chart.curve(time => @weather.temperature(min(time, shift_hours - 1)))}/>
  </Lane>
}

// The customers' wants are stacked in this order, from the bottom.
const stacked = [Customer.border, Customer.power, Customer.homes]

fn stack_height(layers: Size, hour: Hour) -> Int {
  stacked[..layers].sum(customer => desk.shift.forecast.rate(customer, hour))
}

view Demand() {
  live peak = List.filled_by(shift_hours, hour => stack_height(stacked.size, hour)).max() else 0

  <Lane
    title="Demand from each customer"
    low={0}
    high={max(1400, @peak.round_up(100))}
    class="demand"
  >
    view label() {
      <Readout
        name="Demand"
        value="{stack_height(stacked.size, desk.shown_hour).with_commas()} t/h"
      />
      <p class="layers">
        for customer in stacked.reversed() {
          <span class="layer-{customer.name}">{words.brief(customer)}</span>
        }
      </p>
    }
    for layers in reverse 1..=stacked.size {
      <polygon
        class="layer-{stacked[layers - 1].name}"
        points="0,0 {chart.steps(hour => stack_height(layers, hour))} {shift_hours},0"
      />
    }
  </Lane>
}

view Phases() {
  plan = if desk.has_advice { desk.plan } else { desk.course }

  <div class="phases">
    <small class="wide-only">
      if desk.has_advice { "Recommended" } else { "Your schedule" }
    </small>
    for phase in phases.since(plan.projection, desk.shift.now()) key phase.until {
      hours = phase.until - phase.from
      <span
        class="trend-{phase.trend.name}"
        style.left="{share(phase.from)}%"
        style.width="{share(hours)}%"
      >
        if hours >= 6 { <b>{words.verb(phase.trend)}</b> }
      </span>
    }
  </div>
}

fn share(hours: Int) -> F64 { (100.0 * F64(hours) / F64(shift_hours)).round_to(2) }

// The tonnes in the line at each moment of the shift.
fn stores(run: Run) -> List<Int> {
  List.filled_by(shift_hours + 1, time => run.line_at(time).stored() / route.kg_per_tonne)
}

view Storage() {
  live own = stores(desk.course.projection)
  live advised = stores(desk.plan.projection)
  live low = min((@own + @advised).min() else 0, 20_000).round_down(1000)
  live high = max((@own + @advised).max() else 0, 23_000).round_up(1000)
  live stored = desk.course.projection.line_at(desk.shown_time).stored()

  <Lane title="Gas stored in the line" low={@low} high={@high} class="storage">
    view label() {
      <Readout name="In the line" value={words.tonnes(@stored)}/>
    }
    <OwnTrace points={chart.curve(time => F64(@own[time]))} base={@low}/>
    if desk.has_advice {
      <PlanTrace points={chart.curve(time => F64(@advised[time]), from: desk.shift.now())}/>
    }
  </Lane>
}

view InHand() {
  live own = desk.course.projection

  <Lane title="Gas in hand" low={0} high={most_in_hand} class="in-hand">
    view label() {
      <Readout name="In hand" value={words.whole(@own.line_at(desk.shown_time).in_hand())}/>
    }
    <OwnTrace points={chart.curve(time => F64(@own.line_at(time).in_hand()))} base={0}/>
    if desk.shift.reserve > 0 {
      <path class="reserve-level" d="M{desk.shift.now()} {desk.shift.reserve}H{shift_hours}"/>
    }
    if desk.has_advice {
      <PlanTrace
        points={chart.curve(
          time => F64(desk.plan.projection.line_at(time).in_hand()),
          from: desk.shift.now(),
        )}
      />
    }
  </Lane>
}

// A pressure lane runs from its section's lowest allowed pressure to its highest.
view Pressure(section: Section) {
  live own = desk.course.projection

  <Lane
    title="Pressure in {section.label}"
    low={section.floor}
    high={section.ceiling}
    class="pressure-{section.name}"
  >
    view label() {
      <Readout
        name={section.label}
        value={words.pressure(@own.line_at(desk.shown_time).pressure(section))}
      />
    }
    for hour, reading in @own.readings key hour {
      if reading.line.gas[Int(section)] == section.floor_kg() {
        <rect
          class="on-floor"
          x={hour}
          y={section.floor}
          width="1"
          height={section.ceiling - section.floor}
        />
      }
    }
    <OwnTrace
      points={chart.curve(time => @own.line_at(time).pressure(section))}
      base={section.floor}
    />
    if desk.has_advice {
      <PlanTrace
        points={chart.curve(
          time => desk.plan.projection.line_at(time).pressure(section),
          from: desk.shift.now(),
        )}
      />
    }
  </Lane>
}
