// How a shift would have gone in other hands, with the same news and the same fixes.
import ../rules/advice
import ../rules/forecast { Forecast }
import ../rules/replay
import ../rules/shift { Shift }
import ./planner

pub fn left_alone(shift: Shift) -> Shift { replay.record(shift).work(again => again.schedule) }

// A new plan is adopted at the start, and after each piece of news.
pub fn as_advised(shift: Shift) -> Shift {
  var planned_for: Forecast? = none
  replay.record(shift).work(again => {
    if planned_for == again.forecast { return again.schedule }
    planned_for = again.forecast
    proposal = planner.propose(again.run, again.forecast)
    advice.recommend(again.run, again.forecast, again.schedule, proposal).schedule
  })
}
