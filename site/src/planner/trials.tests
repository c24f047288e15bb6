import ../rules/advice { Plan }
import ../rules/scenarios { Event, Scenario }
import ../rules/schedule { Control }
import ../rules/shift { Shift }
import ../rules/shortfalls

type Step = wait(u8) | bring_about(Event) | set(Control, u16, from: Time, until: Time)

test "a trial weighs a schedule just as a full projection does, and gives up only at its limit" (
  scenario: Scenario,
  steps: List<Step>,
) {
  var shift = Shift(scenario)
  for step in steps {
    match step {
      :wait(hours) => for _ in 0..hours % 24 { shift.advance() }
      :bring_about(event) => _ = shift.add(event)
      :set(control, value, from, until) => shift.set(control, value, from, until)
    }
  }

  plan = Plan(shift.run, shift.forecast, shift.schedule)
  (weighted, homes) = (shortfalls.weighted_shortfall(plan.cuts), plan.homes_cut())
  trial = Trial(shift.run, shift.forecast)
  expect trial.weighted_shortfall_under(shift.schedule, weighted + 1, homes, (_, _) => true)
    == weighted
  expect trial.weighted_shortfall_under(shift.schedule, weighted, homes, (_, _) => true) is none
  expect trial.spares_homes(shift.schedule, homes)
  expect homes == 0 or not trial.spares_homes(shift.schedule, homes - 1)
}
