// What a plan is judged by. Every cost is in tonnes of fuel, so that they can be added up.
import ./route { Customer, Section }

// Plans stay half a bar inside the limits, so that the safety valves don't have to act. It has
// to cover a dip in the middle of an hour, which the search doesn't see.
pub const clearance_kg = route.kg_per_bar / 2
pub const clearance = route.bar(clearance_kg)

// Within this many bar of its floor, a section has little in hand for a trip.
const cushion = 4.0

// A cost near one value of something: how much it is, how fast it rises and how that changes.
pub data Cost { amount: F64 = 0.0, slope: F64 = 0.0, curve: F64 = 0.0 }

pub fn Cost.plus(self, other: Cost) -> Cost {
  Cost { amount: @amount + other.amount, slope: @slope + other.slope, curve: @curve + other.curve }
}

pub fn straying(value: F64, aim: F64, weight: F64) -> Cost {
  gap = value - aim
  Cost { amount: weight * gap * gap, slope: 2.0 * weight * gap, curve: 2.0 * weight }
}

fn under(value: F64, least: F64, weight: F64) -> Cost {
  if value < least { straying(value, least, weight) } else { Cost {} }
}

fn over(value: F64, most: F64, weight: F64) -> Cost {
  if value > most { straying(value, most, weight) } else { Cost {} }
}

// A tonne that isn't delivered costs far more than the fuel that would have moved it.
pub const fuel_per_weighted_tonne = 2

pub fn per_tonne_short(customer: Customer) -> F64 { F64(fuel_per_weighted_tonne * customer.weight) }

// An hour that's spent close to the floor.
pub fn thin_cushion(section: Section, pressure: F64) -> Cost {
  under(pressure, F64(section.floor) + cushion, 0.1)
}

// Leaving the next shift with less gas in a section than this one was given.
pub fn handover(pressure: F64, at_start: F64) -> Cost { under(pressure, at_start, 3.0) }

// An hour that's spent within `aim` bar of a limit. `firmness` runs from near 0 to 1.
pub fn near_limit(section: Section, pressure: F64, aim: F64, firmness: F64) -> Cost {
  weight = 3000.0 * firmness
  under(pressure, F64(section.floor) + aim, weight)
    .plus(over(pressure, F64(section.ceiling) - aim, weight))
}

// Ending a day with tonnes still owed at the border, or with too many sent. The price's sharp
// corner is rounded off, on the side of too many, where the border's valve closes and nothing is
// lost.
pub fn border_total(owed: F64, firmness: F64) -> Cost {
  price = per_tonne_short(:border)
  rounding = 3.0 / firmness
  gap = owed + 3.0
  if gap.abs() <= rounding { return straying(gap, 0.0, price / (2.0 * rounding)) }

  // A straight line has no curve, but the search needs a little to size its steps by.
  Cost {
    amount: price * (gap.abs() - rounding / 2.0),
    slope: price * gap.sign(),
    curve: 0.2 * price / gap.abs(),
  }
}

// An hour that ends so many tonnes under the reserve. A tonne costs far more than the fuel that
// would have packed it, and far less than the last half bar. The corner is rounded off, as above.
pub fn under_reserve(lacking: F64, firmness: F64) -> Cost {
  if lacking <= 0.0 { return Cost {} }
  price = 1.0
  rounding = 10.0 / firmness
  if lacking <= rounding { return straying(lacking, 0.0, price / (2.0 * rounding)) }
  Cost { amount: price * (lacking - rounding / 2.0), slope: price, curve: 0.2 * price / lacking }
}
