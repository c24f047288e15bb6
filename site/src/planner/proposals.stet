// Makes a whole proposal, with the reserve and without. These are its steps, and a caller wants all
// of them:
//
// 1. `planner.refine` brings a draft within the rules for every plan.
// 2. `Precedent.spare` keeps a cut that has been moved from coming back.
// 3. `guarding.keep_reserve` packs the line for the reserve, and gives up no delivery for it.
import ../rules/advice { Proposal }
import ../rules/forecast { Forecast }
import ../rules/reserves { Reserve }
import ../rules/run { Run }
import ../rules/schedule { Schedule }
import ./guarding
import ./packing
import ./planner
import ./precedents { Precedent }

// `is_released` says that the reserve has only just gone to 0, so `current` may still be packing.
pub fn from_draft(
  run: Run,
  forecast: Forecast,
  current: Schedule,
  draft: Schedule,
  reserve: Reserve,
  is_released: Bool = false,
  precedent: Precedent? = none,
) -> Proposal {
  proposed = unreserved_from(run, forecast, current, draft, precedent)
  if reserve == 0 and not is_released { return Proposal.just(proposed) }
  unreserved = advice.recommend(run, forecast, current, proposed)
  if advice.recommend(run, forecast, current, draft).schedule != current {
    return guarding.keep_reserve(unreserved, run, forecast, current, reserve)
  }

  // The draft was no better, so the plan comes from the schedule in force.
  lean = packing.unpacked(unreserved, run, forecast)
  if reserve > 0 {
    return guarding.keep_reserve(lean, run, forecast, current, reserve)
  }

  Proposal.just(unreserved_from(run, forecast, current, lean.schedule, precedent))
}

fn unreserved_from(
  run: Run,
  forecast: Forecast,
  current: Schedule,
  draft: Schedule,
  precedent: Precedent?,
) -> Schedule {
  refined = planner.refine(run, forecast, current, draft)
  held = precedent else return refined
  held.spare(run, forecast, current, refined)
}

// In an hour with no news, the reserve is planned for only if the plan has to change anyway.
pub fn for_quiet_hour(
  run: Run,
  forecast: Forecast,
  followed: Schedule,
  reserve: Reserve,
) -> Proposal {
  refreshed = planner.refresh(run, forecast, followed)
  if reserve == 0 or refreshed == followed { return Proposal.just(refreshed) }
  unreserved = packing.unpacked(advice.recommend(run, forecast, followed, refreshed), run, forecast)
  guarding.keep_reserve(unreserved, run, forecast, followed, reserve)
}
