// The temperature, and the gas that homes want because of it.
import ./calendar { Hour, Time, hours_per_day }

pub type Chill = Int where 0 <= it <= 40

// A spell of cold. It comes on over four hours, and has cleared six hours after `until`.
pub data Front { from: Hour, until: Time, degrees: Chill }

fn Front.chill(self, hour: Hour) -> F64 {
  arrived = F64(hour - @from + 1) / 4.0
  cleared = F64(hour - @until + 1) / 6.0
  F64(@degrees) * min(arrived, 1.0 - cleared).clamp(0.0, 1.0)
}

// `mean` is the temperature of a day with no front, in °C.
pub data Weather { mean: Int, fronts: List<Front> = [] }

const coldest = -30.0

// It's three degrees above the mean at 15:00, and three below at 03:00.
pub fn Weather.temperature(self, hour: Hour) -> F64 {
  swing = 3.0 * (F64(hour - 15) * 15.0).to_radians().cos()
  max(chilled(F64(@mean) + swing, @fronts, hour), coldest)
}

fn chilled(usual: F64, fronts: [Front], hour: Hour) -> F64 {
  claim identical(result, after_fronts(usual, fronts, hour))

  var degrees = usual
  for front in fronts {
    if front.from <= hour { degrees -= front.chill(hour) }
  }

  degrees
}

// Each front that has arrived takes off its chill, and one that hasn't takes off nothing.
spec fn after_fronts(usual: F64, fronts: [Front], hour: Hour) -> F64 {
  last = fronts.last() else return usual
  before = after_fronts(usual, fronts[..fronts.size - 1], hour)
  if hour < last.from { before } else { before - last.chill(hour) }
}

// A front changes no hour before its own first.
pub fn Weather.add(edit self, front: Front) {
  claim @fronts == old @fronts + [front] and @mean == old @mean
  claim every hour in 0..front.from {
    identical(@temperature(hour), (old self).temperature(hour))
      and @homes_rate(hour) == (old self).homes_rate(hour)
  }

  @fronts.push(front)
}

// How homes spread their use over a day, in percent of its mean.
const habits: [Int; hours_per_day] = [
  58, 55, 54, 54, 58, 78, 115, 138, 136, 118, 104, 99,
  98, 97, 100, 108, 124, 142, 146, 138, 122, 104, 84, 70,
]

// In tonnes an hour, homes use 110 for cooking and hot water, and 11 more for each degree below 15.
pub fn Weather.homes_rate(self, hour: Hour) -> Int {
  heating = 11.0 * max(0.0, 15.0 - @temperature(hour))
  ((110.0 + heating) * F64(habits[hour % hours_per_day]) / 100.0).round().to_int_clamped(0, 1000)
}

test "homes want more in the cold" {
  mild = Weather { mean: 7 }
  cold = Weather { mean: 7, fronts: [Front { from: 10, until: 30, degrees: 12 }] }
  expect mild.temperature(15) == 10.0 and cold.temperature(15) == -2.0
  expect mild.homes_rate(15) == 178  // (110 + 55) × 1.08
  expect cold.homes_rate(15) == 321  // (110 + 187) × 1.08
}

test "a front leaves the hours before it alone, and clears" {
  mild = Weather { mean: 7 }
  cold = Weather { mean: 7, fronts: [Front { from: 10, until: 30, degrees: 12 }] }
  for hour in 0..calendar.shift_hours {
    expect (cold.temperature(hour) < mild.temperature(hour)) == (10 <= hour < 35)
  }
}
