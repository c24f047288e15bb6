// Once a whole cut has been moved, its buyer shouldn't hear of another on that day. So a new plan
// is held to the one that it replaces, as far as the rules for every plan allow.
import ../rules/advice { Plan }
import ../rules/calendar { Day }
import ../rules/forecast { Forecast }
import ../rules/run { Run }
import ../rules/schedule { Schedule }
import ../rules/shortfalls { weighted_shortfall }
import ./making_up
import ./planner
import ./trials { Trial }

// The plan that's being replaced, and the days whose border totals a new one should go on meeting.
pub data Precedent { plan: Plan, days: List<Day> }

// `replaced` was the plan while the forecast was as `expected`. A day counts if gas has been moved
// from it, and that plan would have sent all that's left. A trip is planned for afresh, just as the
// figures beside its fixes are.
pub fn of(run: Run, forecast: Forecast, replaced: Schedule, expected: Forecast) -> Precedent? {
  moved = forecast.border.days_moved_from(run.now())
  if moved.is_empty() or forecast.outages != expected.outages { return none }
  plan = Plan(run, expected, replaced)
  days = moved.filter(day => plan.projection.owed(forecast, day) == 0)
  if days.is_empty() { none } else { Precedent { plan, days } }
}

// Refining a plan whose last tonnes have been made up can lose some again, so it has this many
// tries.
const most_tries = 3

// The `refined` schedule, unless that falls short of the precedent and another plan comes nearer.
// Each of those is refined too, so the rules for every plan have the last word.
internal fn Precedent.spare(
  self,
  run: Run,
  forecast: Forecast,
  current: Schedule,
  refined: Schedule,
) -> Schedule {
  free = advice.recommend(run, forecast, current, refined)
  var best = copy free, seen: List<Schedule> = [free.schedule]
  for start in [free.schedule, @plan.schedule] {
    var latest = copy start
    for _ in 0..most_tries {
      if @is_kept_by(best) { return best.schedule }
      made = making_up.made_up(Trial(run, forecast), latest, @days)
      if seen.has(made) { break }
      seen.push(made)
      plan = advice.recommend(run, forecast, current, planner.refine(run, forecast, current, made))
      if @rank(plan, free) < @rank(best, free) { best = plan }
      latest = plan.schedule
    }
  }

  best.schedule
}

fn Precedent.is_kept_by(self, plan: Plan) -> Bool {
  is_about_as_good(plan, @plan) and not @is_cut_by(plan)
}

fn Precedent.is_cut_by(self, plan: Plan) -> Bool { @days.any(day => plan.cuts_border_on(day)) }

// After bad news, no plan is as good as the old one. The `free` one then sets the limit.
fn Precedent.rank(self, plan: Plan, free: Plan) -> (Int, Bool, Int) {
  lapse = if is_about_as_good(plan, @plan) {
    0
  } else if is_about_as_good(plan, free) {
    1
  } else {
    2
  }

  (lapse, @is_cut_by(plan), weighted_shortfall(plan.cuts))
}

// Whether a plan cuts homes less, or doesn't plainly weigh more, in the tonnes that are shown.
fn is_about_as_good(plan: Plan, other: Plan) -> Bool {
  shown = other.shown_weighted_shortfall()
  plan.homes_cut() < other.homes_cut()
    or plan.shown_weighted_shortfall() <= shown + advice.plain_margin(shown)
}
