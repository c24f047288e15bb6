import ./scenarios { Event }
import ./schedule { Control }

type Step = wait(u8) | bring_about(Event) | set(Control, u8, from: Time, until: Time)

test "a shift comes back just as it was, whatever was done in it" (
  scenario: Scenario,
  seed: Int,
  steps: List<Step>,
) {
  var shift = Shift(scenario, seed)
  for step in steps {
    match step {
      :wait(hours) => for _ in 0..hours % 12 { shift.advance() }
      :bring_about(event) => _ = shift.add(event)
      :set(control, value, from, until) => shift.set(control, value, from, until)
    }
  }

  expect record(shift).restore() == shift
}
