import ../rules/advice { Plan }
import ../rules/shift { Shift }

// The plan that news would bring, for the tests of each step.
pub fn offered(shift: Shift, reserve: Reserve = 0, precedent: Precedent? = none) -> Plan {
  (run, forecast, current) = (shift.run, shift.forecast, shift.schedule)
  draft = planner.propose(run, forecast)
  proposal = from_draft(run, forecast, current, draft, reserve, precedent: precedent)
  advice.advise(run, forecast, current, proposal, reserve)
}
