// Proposes a schedule for the rest of the shift.
import ../rules/calendar { Time }
import ../rules/forecast { Forecast }
import ../rules/orders
import ../rules/route
import ../rules/run { Run }
import ../rules/schedule { Schedule, Setting }
import ../rules/shortfalls { Shortfall }
import ./matrix { Vector }
import ./model { Model, Stage, slot_of }
import ./search

const first_loads: Vector = [90.0, 60.0, 40.0]

// What it says of the hours that have gone means nothing.
pub fn propose(run: Run, forecast: Forecast) -> Schedule {
  careful = search_for(run, forecast)
  cuts = cuts_under(careful, run, forecast)
  if cuts.is_empty() { return careful }

  // The search keeps clear of the limits. Before anyone goes short for the sake of that, see
  // whether running right up to them would deliver everything.
  var bold = without(cuts, careful, run.now())
  if cuts_under(bold, run, forecast).is_empty() { return bold }
  for edit setting in bold.hours { setting.loads = [100, 100, 100] }
  if cuts_under(bold, run, forecast).is_empty() { bold } else { careful }
}

fn cuts_under(schedule: Schedule, run: Run, forecast: Forecast) -> List<Shortfall> {
  shortfalls.all(run.project(forecast, schedule), forecast, since: run.now())
}

// The same loads, with every customer offered all that it's due.
fn without(cuts: [Shortfall], take schedule: Schedule, now: Time) -> Schedule {
  for edit setting in schedule.hours { setting.power = 100 }
  for cut in cuts {
    if cut.customer != :border { continue }
    hours = orders.hours_left(cut.day, now)
    more = cut.kg.ceil_div(route.kg_per_tonne * hours)
    for edit setting in schedule.hours[cut.day.end() - hours..cut.day.end()] {
      setting.set(:border, setting.border + more)
    }
  }

  schedule
}

fn search_for(run: Run, forecast: Forecast) -> Schedule {
  model = Model(run, forecast)
  first_guess = model.stages.map(stage => first_loads + stage.wanted[first_loads.size..])
  choices = search.best_choices(model, first_guess)

  var schedule = Schedule.steady(Setting { loads: [0, 0, 0], border: 0 })
  var border_carry = 0.0
  for at, stage in model.stages {
    // What's lost by rounding one hour's border flow is made up in the next, to keep the total.
    border_flow = choices[at][slot_of(:border)] + border_carry
    setting = rounded(stage, choices[at], border_flow)
    border_carry = border_flow - F64(setting.border)
    schedule.hours[stage.hour] = setting
  }

  schedule
}

fn rounded(stage: Stage, choice: Vector, border_flow: F64) -> Setting {
  ordered = stage.wanted[slot_of(:power)]
  Setting {
    loads: [percent(choice[0]), percent(choice[1]), percent(choice[2])],
    border: border_flow.round().to_int_clamped(0, orders.top_rate),
    power: if ordered == 0.0 { 100 } else { percent(100.0 * choice[slot_of(:power)] / ordered) },
  }
}

fn percent(value: F64) -> route.Percent { value.round().to_int_clamped(0, 100) }
