// The rest of the shift, as a smooth problem for the search. It has the line's physics but not its
// valves, so a pressure can pass a limit here, at a price.
import ../rules/calendar { Hour, day_of, shift_hours }
import ../rules/forecast { Forecast }
import ../rules/line
import ../rules/orders
import ../rules/physics { steps_per_hour }
import ../rules/prices { Cost }
import ../rules/route { Customer, Section, Station, section_count }
import ../rules/run { Run }
import ./matrix { Vector }

// A state is each section's pressure, and then the tonnes still owed at the border that day.
pub const state_size = section_count + 1
const owed = section_count

// A choice is each station's load, and then the tonnes that each customer is given.
pub const choice_size = 6

pub fn slot_of(customer: Customer) -> Size { Station.all.size + Int(customer) }

// One hour. `least` and `most` bound each part of its choice, and `wanted` is what the customers
// have asked for, in the same slots. `new_total` is set if the hour opens a day.
pub data Stage { hour: Hour, least: Vector, most: Vector, wanted: Vector, new_total: F64? }

// `aim` is how many bar inside the limits the search tries to stay, and `reserve` is how many
// tonnes it tries to keep in hand.
pub data Model {
  start: Vector,
  handover: Vector,
  stages: List<Stage>,
  aim: F64,
  reserve: F64? = none,
}

pub fn Model.new(run: Run, forecast: Forecast, aim: F64) -> Model {
  today = day_of(run.now())
  still_owed = route.tonnes(forecast.agreed_kg(today) - run.delivered(:border, today))
  var stages = List<Stage>()
  for hour in run.now()..shift_hours { stages.push(stage_for(forecast, hour)) }
  Model {
    start: Section.all.map(section => run.line().pressure(section)) + [still_owed],
    handover: Section.all.map(section => run.start.pressure(section)),
    stages,
    aim,
  }
}

fn stage_for(forecast: Forecast, hour: Hour) -> Stage {
  rates = Customer.all.map(customer => F64(forecast.rate(customer, hour)))
  var most = Station.all.map(station => F64(forecast.top_load(station, hour))) + rates
  most[slot_of(:border)] = F64(orders.top_rate)
  day = day_of(hour)
  Stage {
    hour,
    least: matrix.zeros(choice_size),
    most,
    wanted: matrix.zeros(Station.all.size) + rates,
    new_total: if hour == day.start { F64(forecast.border.total(day)) } else { none },
  }
}

// The state after this hour, and the tonnes of fuel that it burns.
pub fn Stage.run(self, take state: Vector, choice: [F64], firmness: F64) -> (Vector, F64) {
  var loads = [0.0; section_count], tops = [0.0; section_count], taps = [0.0; section_count]
  for i, station in Station.all {
    loads[Int(station.feeds)] = choice[i]
    tops[Int(station.feeds)] = @most[i]
  }

  for customer in Customer.all { taps[Int(customer.section)] = choice[slot_of(customer)] }

  step_hours = 1.0 / F64(steps_per_hour)
  bar_per_flow = step_hours / route.tonnes(route.kg_per_bar)
  var fuel = 0.0
  for _ in 0..steps_per_hour {
    var inflow = flow(route.field_bar, state[0], loads[0], tops[0], firmness)
    for i in 0..section_count {
      is_last = i + 1 == section_count
      outflow = if is_last {
        0.0
      } else {
        flow(state[i], state[i + 1], loads[i + 1], tops[i + 1], firmness)
      }

      burning = inflow * physics.fuel_share(loads[i])
      state[i] = max(0.0, state[i] + (inflow - burning - taps[i] - outflow) * bar_per_flow)
      fuel += burning * step_hours
      inflow = outflow
    }
  }

  state[owed] = (@new_total else state[owed]) - choice[slot_of(:border)]
  (state, fuel)
}

// Behind a shut check valve, a little more load changes nothing, so the search could never find its
// way out. Until the model is firm, a valve leaks back whatever more load could have stopped.
fn flow(upstream: F64, downstream: F64, load: F64, top: F64, firmness: F64) -> F64 {
  forward = physics.two_way_flow(upstream, downstream, load)
  if forward > 0.0 { return forward }
  unavoidable = min(0.0, physics.two_way_flow(upstream, downstream, top))
  (forward - unavoidable) * 0.3 * (1.0 - firmness)
}

// What one part of a choice costs, apart from its fuel.
pub fn Stage.choice_cost(self, slot: Size, value: F64) -> Cost {
  // Fuel is counted by `run`, so a load adds only that cost's curve, at a usual flow.
  if slot < Station.all.size { return Cost { curve: 0.002 } }

  // Every customer would like its gas as it was ordered, and a cut spread out.
  uneven = prices.straying(value, @wanted[slot], 0.0002)
  customer = Customer.all[slot - Station.all.size]
  if customer == :border { return uneven }
  price = prices.per_tonne_short(customer)
  uneven.plus(Cost { amount: price * (@wanted[slot] - value), slope: -price })
}

// What one part of the state at the end of an hour costs.
pub fn Model.state_cost(self, hour: Hour, slot: Size, value: F64, firmness: F64) -> Cost {
  if slot == owed {
    is_due = hour + 1 == day_of(hour).end()
    return if is_due { prices.border_total(value, firmness) } else { Cost {} }
  }

  section = Section.all[slot]
  cost = prices.thin_cushion(section, value).plus(prices.near_limit(section, value, @aim, firmness))
  if hour + 1 == shift_hours { cost.plus(prices.handover(value, @handover[slot])) } else { cost }
}

// What the state at the end of an hour costs for being under the reserve, by any one pressure.
pub fn Model.reserve_cost(self, state: Vector, firmness: F64) -> Cost {
  reserve = @reserve else return Cost {}
  per_bar = route.tonnes(route.kg_per_bar)
  in_hand = state[..section_count].sum() * per_bar - route.tonnes(line.floors_kg)
  cost = prices.under_reserve(reserve - in_hand, firmness)
  Cost { amount: cost.amount, slope: -cost.slope * per_bar, curve: cost.curve * per_bar * per_bar }
}
