import ../rules/scenarios { Scenario }
import ../rules/shift { Shift }
import ../rules/weather { Front }
import ./plan_checks { has_room }
import ./proposals { offered }

fn packed(shift: Shift, reserve: Reserve) -> Plan {
  unreserved = offered(shift)
  nearest(unreserved, unreserved, shift.run, shift.forecast, reserve)
}

test "the compressors alone build a reserve, within hours and half a bar inside the limits" {
  shift = Shift(:moving_target)
  (unreserved, plan) = (offered(shift), packed(shift, 4500))
  expect plan.cuts == [] and plan.projection.readings.all(it => has_room(it.line))
  expect plan.projection.least_in_hand(4, 72) >= 4500
  expect plan.schedule.hours.map(it => (it.border, it.power))
    == unreserved.schedule.hours.map(it => (it.border, it.power))
}

test "a cut on Wednesday doesn't stop the reserve from being built on Monday" {
  set_time_limit(120s)
  var shift = Shift(:moving_target)
  chill = each(12, 13, 15, 20)
  for degrees in [chill, chill + 4] {
    expect shift.add(:front(Front { from: 52, until: 70, degrees }))
  }

  expect packed(shift, 4500).projection.least_in_hand(5, 54) >= 4500
}

test "a reserve is built again after the cuts that a trip makes" {
  set_time_limit(120s)
  var shift = Shift(:moving_target)
  for _ in 0..14 { shift.advance() }
  expect shift.add(:trip(:ashby)) and shift.add(:mend(:ashby, :repair))
  plan = packed(shift, 4500)
  expect plan.cuts != [] and plan.projection.least_in_hand(50, 72) >= 4500
}

test "a plan that's unpacked burns what one that never had a reserve does" {
  shift = Shift(each(Scenario.moving_target, Scenario.first_frost))
  unreserved = offered(shift)
  expect unpacked(unreserved, shift.run, shift.forecast) == unreserved
  lean = unpacked(packed(shift, 6000), shift.run, shift.forecast)
  expect (lean.fuel_after(shift.run) - unreserved.fuel_after(shift.run)).abs() < 5000
}
