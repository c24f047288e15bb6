// The gas in the pipe, and how it moves. Gas only ever goes from one place to another, and valves
// hold it back wherever it would take a section past a limit.
import ./physics { steps_per_hour }
import ./route { Amounts, Customer, Percent, Section, Station, section_count }

// The kilograms of gas in each section.
pub type Line { pub readonly gas: [Int; section_count] }
  claim every section: Section {
    section.floor_kg() <= @gas[Int(section)] <= section.ceiling_kg()
  }

// A line at these pressures, each of which is brought within its section's limits.
pub fn Line.at(bars: [Int; section_count]) -> Line {
  var gas = [0; section_count]
  for i, section in Section.all {
    gas[i] = bars[i].clamp(section.floor, section.ceiling) * route.kg_per_bar
  }

  Line { gas }
}

// The line that holds this gas, unless a section would be outside its limits.
pub fn Line.holding(gas: [Int; section_count]) -> Line? {
  for i, section in Section.all {
    if not (section.floor_kg() <= gas[i] <= section.ceiling_kg()) { return none }
  }

  Line { gas }
}

pub fn Line.stored(self) -> Int { @gas.sum() }

// The most tonnes that a line can have in hand, with every section at its highest pressure.
pub const most_in_hand = 8640

expect Line.at([99; section_count]).in_hand() == most_in_hand

// The whole tonnes that the sections hold above their lowest pressures.
pub fn Line.in_hand(self) -> Int {
  // The six lowest pressures come to 300 bar, at 60 t each.
  claim result * 1000 <= @gas.sum() - 18_000_000 < (result + 1) * 1000
  claim 0 <= result <= most_in_hand

  (@stored() - floors_kg) / route.kg_per_tonne
}

pub const floors_kg = Section.all.sum(section => section.floor_kg())

pub fn Line.pressure(self, section: Section) -> F64 { route.bar(@gas[Int(section)]) }

// The gas that came into the line and the gas that left it, over some time.
pub data Flows { entered: Size = 0, burned: Size = 0, delivered: Amounts = Amounts {} }

// What's left over to be stored in the line. It's negative when the line is drawn down.
pub fn Flows.surplus(self) -> Int { Int(@entered) - @delivered.total() - @burned }

pub fn Flows.plus(self, other: Flows) -> Flows {
  Flows {
    entered: @entered + other.entered,
    burned: @burned + other.burned,
    delivered: @delivered.plus(other.delivered),
  }
}

// Each station's load, in the order of `Station.all`.
pub type Loads = [Percent; 3]

// Runs the line for an hour, during which each customer asks for its part of `wanted`.
pub fn Line.run_hour(edit self, loads: Loads, wanted: Amounts) -> Flows {
  claim @stored() == old @stored() + result.surplus()
  claim every customer: Customer { result.delivered.of(customer) <= wanted.of(customer) }

  // The hour is six steps at these loads, and none asks for more than its share.
  claim Line.step.calls.size == 6
  claim before Line.step(_, used, slice) {
    used == loads and every customer: Customer { 6 * slice.of(customer) < wanted.of(customer) + 6 }
  }

  // Between them they ask for it all, so a customer is short only if one of them fell short.
  claim every customer: Customer {
    result.delivered.of(customer) == wanted.of(customer)
      or any Line.step(_, _, slice) returned part {
        part.delivered.of(customer) < slice.of(customer)
      }
  }

  var flows = Flows {}
  for done in 0..steps_per_hour {
    invariant flows.entered <= done * step_bound and flows.burned <= done * step_bound

    slice = Amounts {
      homes: next_slice(wanted.homes, flows.delivered.homes),
      border: next_slice(wanted.border, flows.delivered.border),
      power: next_slice(wanted.power, flows.delivered.power),
    }

    flows = flows.plus(@step(loads, slice))
  }

  flows
}

// What `run_hour` leaves and returns, in a form that a claim can call.
pub fn Line.after_hour(self, loads: Loads, wanted: Amounts) -> (Line, Flows) {
  claim never panics

  var line = copy self
  flows = line.run_hour(loads, wanted)
  (line, flows)
}

fn next_slice(wanted: Size, delivered: Size) -> Size {
  min(wanted.ceil_div(steps_per_hour), wanted - delivered)
}

// No step takes in or burns more than a full line holds, so an hour's totals can't overflow.
const step_bound = Section.all.sum(section => section.ceiling_kg())

fn Line.step(edit self, loads: Loads, wanted: Amounts) -> Flows {
  claim @stored() == old @stored() + result.surplus()
  claim every customer: Customer { result.delivered.of(customer) <= wanted.of(customer) }
  claim result.entered <= step_bound and result.burned <= step_bound

  // Gas is never held back from a customer whose section has any to spare.
  claim every customer: Customer {
    result.delivered.of(customer) == wanted.of(customer)
      or @gas[Int(customer.section)] == customer.section.floor_kg()
  }

  // From the border back, each section takes in no more than it will have room for.
  var taps: [Size; section_count] = [0; section_count]
  for customer in Customer.all { taps[Int(customer.section)] = wanted.of(customer) }
  var inflows: [Size; section_count + 1] = [0; section_count + 1]
  for i, section in reverse Section.all {
    room = section.ceiling_kg() - @gas[i] + taps[i] + inflows[i + 1]
    inflows[i] = min(@pushed_into(section, loads), room)
  }

  // From the field on, each section gives out no more than it can spare, and to its own customer
  // first.
  var burned = 0
  for i, section in Section.all {
    fuel = fuel_for(inflows[i], load_on(section, loads))
    spare = @gas[i] + inflows[i] - fuel - section.floor_kg()
    taps[i] = min(taps[i], spare)
    inflows[i + 1] = min(inflows[i + 1], spare - taps[i])
    @gas[i] += inflows[i] - fuel - taps[i] - inflows[i + 1]
    burned += fuel
  }

  delivered = Amounts {
    homes: taps[Int(Customer.homes.section)],
    border: taps[Int(Customer.border.section)],
    power: taps[Int(Customer.power.section)],
  }

  Flows { entered: inflows[0], burned, delivered }
}

// The kilograms that pressure would drive into a section in one step, if no valve closed.
fn Line.pushed_into(self, section: Section, loads: Loads) -> Size {
  upstream = if section == :coast { route.field_bar } else { route.bar(@gas[Int(section) - 1]) }
  rate = physics.flow(upstream, @pressure(section), F64(load_on(section, loads)))
  (rate * F64(route.kg_per_tonne) / F64(steps_per_hour)).to_int_clamped(0, section.ceiling_kg())
}

fn load_on(section: Section, loads: Loads) -> Percent {
  claim result == match section {
    :coast => loads[Int(Station.ashby)]
    :plain => loads[Int(Station.brook)]
    :hills => loads[Int(Station.crag)]
    else => 0
  }

  station = Station.all.first_where(station => station.feeds == section) else return 0
  loads[Int(station)]
}

fn fuel_for(moved: Size, load: Percent) -> Size {
  (F64(moved) * physics.fuel_share(F64(load))).to_int_clamped(0, moved)
}
