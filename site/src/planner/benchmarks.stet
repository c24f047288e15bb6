// How a shift would have gone in other hands, with the same news, fixes, reserves and moves.
import ../rules/advice
import ../rules/forecast { Forecast }
import ../rules/replay
import ../rules/reserves { Reserve }
import ../rules/shift { Shift }
import ./planner
import ./precedents
import ./proposals

pub fn left_alone(shift: Shift) -> Shift { replay.record(shift).work(again => again.schedule) }

// Every plan is adopted, just as the console would offer it. There's none while a trip is
// unanswered.
pub fn as_advised(shift: Shift) -> Shift {
  var planned_for: (Forecast, Reserve)? = none
  replay.record(shift).work(again => {
    (run, forecast, current, reserve) = (again.run, again.forecast, again.schedule, again.reserve)
    if forecast.awaiting_fix() is not none { return current }
    is_planned = planned_for == (forecast, reserve)
    if is_planned and not again.has_news() {
      return proposals.for_quiet_hour(run, forecast, current, reserve).guarded
    }

    precedent = precedents.of(run, forecast, current, planned_for.map(it => it.0) else forecast)
    planned_for = (forecast, reserve)
    draft = if is_planned {
      planner.redraft(run, forecast, current)
    } else {
      planner.propose(run, forecast)
    }

    is_released = again.has_released_reserve()
    proposal = proposals.from_draft(
      run,
      forecast,
      current,
      draft,
      reserve,
      is_released: is_released,
      precedent: precedent,
    )
    advice.advise(run, forecast, current, proposal, reserve).schedule
  })
}
