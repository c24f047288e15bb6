test "an order can't be cut below what has already crossed" {
  var shift = Shift(:tired_machines)
  shift.set(:border, 500, 0, 72)
  shift.run_until(4)
  expect shift.add(:change(:border, :monday, -10_000))
  expect shift.add(:change(:border, :monday, -1))
  expect refusals(shift) == [(-1200, :delivered, 2000), (-1, :delivered, 2000)]
  expect shift.log.size == 2 and not shift.add(:change(:border, :monday, 0))
}

test "a revision of any size stops at what the meter can pass, and touches no other order" {
  var shift = Shift(:tired_machines)
  shift.run_until(4)
  expect shift.add(:change(:power, :monday, Int.max_value()))
  expect shift.add(:change(:border, :tuesday, Int.min_value()))

  // 4 × 150 + 20 × 600
  expect Day.all.map(day => shift.forecast.power.total(day)) == [12_600, 3600, 3600]
  expect Day.all.map(day => shift.forecast.border.total(day)) == [10_800, 0, 10_800]
}

test "the border's valve opens again if the order is raised after it has closed" {
  var shift = Shift(:tired_machines)
  expect shift.add(:change(:border, :monday, -10_300))
  shift.run_until(3)
  expect shift.add(:change(:border, :monday, 470))
  shift.run_until(6)
  expect shift.run.readings.map(reading => Int(reading.flows.delivered.border))
    == [450_000, 50_000, 0, 450_000, 20_000, 0]
}
