const usual = Amounts { homes: 200_000, border: 400_000, power: 120_000 }

// The line after it has had days to settle.
fn settled(loads: Loads, wanted: Amounts) -> Line {
  var line = Line.at([62; section_count])
  for _ in 0..400 { _ = line.run_hour(loads, wanted) }
  line
}

test "a settled line takes in just what it delivers and burns" {
  var line = settled([70, 50, 35], usual)
  flows = line.run_hour([70, 50, 35], usual)
  expect flows.delivered == usual
  expect flows.surplus().abs() < 100

  // The stations pass about 731, 605 and 401 t, and burn 0.84%, 0.5% and 0.2975% of it.
  expect route.tonnes(flows.burned).is_near(10.4, 0.1)
}

test "a change at the first station takes hours to be felt at the border" {
  before = settled([70, 50, 35], usual)
  var line = copy before, rises = List<F64>()
  for _ in 0..12 {
    _ = line.run_hour([90, 50, 35], usual)
    rises.push(line.pressure(:pass) - before.pressure(:pass))
  }

  expect rises[1] < 0.05
  expect rises[11] > 1.0
}

test "with every station stopped, deliveries fail and the pressure stops at its floor" {
  var line = settled([0, 0, 0], usual)
  flows = line.run_hour([0, 0, 0], usual)
  expect flows.delivered.border < usual.border and flows.burned == 0
  expect line.pressure(:pass) == 52.0
}

test "with no demand, full load packs each section to its ceiling" {
  line = settled([100, 100, 100], Amounts {})
  for section in Section.all {
    expect line.pressure(section).is_near(F64(section.ceiling), 0.01)
  }
}

test "any hour balances to the kilogram" (
  bars: [u8; section_count],
  loads: Loads,
  homes: u32,
  border: u16,
  power: u16,
) {
  var line = Line.at([bars[0], bars[1], bars[2], bars[3], bars[4], bars[5]])
  before = line.gas.sum()
  flows = line.run_hour(loads, Amounts { homes, border, power })
  left = flows.delivered.homes + flows.delivered.border + flows.delivered.power + flows.burned
  expect flows.entered - left == line.gas.sum() - before
}

test "gas in hand is rounded down to the tonne" {
  var gas = Line.at([0; section_count]).gas
  expect Line.holding(gas)?.in_hand() == 0
  gas[0] += 1400
  gas[5] += 599
  expect Line.holding(gas)?.in_hand() == 1
  gas[3] += 1
  expect Line.holding(gas)?.in_hand() == 2
}
