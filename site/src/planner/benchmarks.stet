// How a shift would have gone in other hands, with the same news and the same fixes.
import ../rules/advice
import ../rules/forecast { Forecast }
import ../rules/replay
import ../rules/shift { Shift }
import ./planner

pub fn left_alone(shift: Shift) -> Shift { replay.record(shift).work(again => again.schedule) }

// Every plan is adopted, just as the console would offer it. There's none while a trip is
// unanswered.
pub fn as_advised(shift: Shift) -> Shift {
  var planned_for: Forecast? = none
  replay.record(shift).work(again => {
    (run, forecast, current) = (again.run, again.forecast, again.schedule)
    if forecast.awaiting_fix() is not none { return current }
    is_planned = planned_for == forecast
    if is_planned and not again.has_news() { return planner.refresh(run, forecast, current) }
    planned_for = forecast
    draft = if is_planned {
      planner.redraft(run, forecast, current)
    } else {
      planner.propose(run, forecast)
    }

    advice.recommend(run, forecast, current, planner.refine(run, forecast, current, draft)).schedule
  })
}
