// How a shift would have gone in other hands, with the same news and the same fixes.
import ../rules/advice
import ../rules/forecast { Forecast }
import ../rules/replay
import ../rules/shift { Shift }
import ./planner

pub fn left_alone(shift: Shift) -> Shift { replay.record(shift).work(again => again.schedule) }

// A new plan is adopted at the start, and after each piece of news. As at the console, there's none
// while a trip is unanswered.
pub fn as_advised(shift: Shift) -> Shift {
  var planned_for: Forecast? = none
  replay.record(shift).work(again => {
    if again.forecast.awaiting_fix() is not none { return again.schedule }
    is_planned = planned_for == again.forecast
    if is_planned and not again.has_news() { return again.schedule }
    planned_for = again.forecast
    draft = if is_planned { again.schedule } else { planner.propose(again.run, again.forecast) }
    proposal = planner.refine(again.run, again.forecast, again.schedule, draft)
    advice.recommend(again.run, again.forecast, again.schedule, proposal).schedule
  })
}
