// Decides which plan comes next, for the desk, the figures beside a fix and the report's "As
// advised". There's a function for each thing that can happen. One that returns none leaves the
// last proposal standing, as each does while a trip is unanswered.
import ../rules/advice { Plan, Proposal }
import ../rules/forecast { Forecast }
import ../rules/replay
import ../rules/reserves { Reserve }
import ../rules/run { Run }
import ../rules/schedule { Schedule }
import ../rules/shift { Shift }
import ./planner
import ./precedents
import ./proposals

// The last proposal, and the forecast and the reserve that it was made for. The planner is too slow
// to run at every change, so its answer stands for as long as it's good. If a quiet hour made it,
// `followed` is the plan that was being followed then.
pub type Standing {
  pub readonly proposal: Proposal,
  forecast: Forecast,
  reserve: Reserve,
  followed: Schedule?,
}

fn Standing.new(shift: Shift, proposal: Proposal, followed: Schedule? = none) -> Standing {
  Standing { proposal, forecast: shift.forecast, reserve: shift.reserve, followed }
}

// A dispatcher who lets a quiet hour's offer go by is still following a plan.
pub fn Standing.is_followed_by(self, schedule: Schedule) -> Bool {
  schedule == @proposal.guarded or schedule == @followed
}

fn Standing.is_outdated(self, shift: Shift) -> Bool {
  shift.forecast != @forecast or shift.reserve != @reserve
}

// The schedule that a dispatcher who adopts every plan takes. A quiet hour's proposal has already
// been weighed against theirs.
pub fn Standing.advised(self, shift: Shift) -> Schedule {
  if @followed is not none { return @proposal.guarded }
  advice.advise(shift.run, shift.forecast, shift.schedule, @proposal, shift.reserve).schedule
}

pub fn at_start(shift: Shift) -> Standing { afresh(shift, shift.schedule, shift.forecast) }

// A shift that was saved with a trip unanswered gets its plan with the fix. One that was saved with
// its plans being adopted has its plan as its schedule, unless that's from before homes came first.
pub fn after_reload(shift: Shift, saved: replay.Record) -> Standing {
  (run, forecast, current) = (shift.run, shift.forecast, shift.schedule)
  followed = if saved.is_following and not shift.has_news() { some(current) } else { none }
  if awaits_fix(shift) {
    return Standing(shift, Proposal.just(current), followed: followed)
  }

  if saved.is_automatic and advice.yardstick(run, forecast, current).schedule == current {
    proposal = Proposal { unreserved: saved.unreserved else current, guarded: current }
    return Standing(shift, proposal, followed: followed)
  }

  if followed is not none { return in_quiet_hour(shift, current) }
  draft = saved.unreserved_after_move else planner.propose(run, forecast)
  from_draft(shift, draft, draft, forecast)
}

// After an event that the dispatcher brought about. `replaced` was the plan until then.
pub fn Standing.after_event(self, shift: Shift, replaced: Schedule) -> Standing? {
  if awaits_fix(shift) { none } else { afresh(shift, replaced, @forecast) }
}

// After an hour has run. `finished` is the schedule, less any edit that's under way. `is_on_plan`
// says whether that schedule is now the recommendation, and is asked only if it matters.
pub fn Standing.after_hour(
  self,
  shift: Shift,
  finished: Schedule,
  is_on_plan: fn() -> Bool,
) -> Standing? {
  if awaits_fix(shift) { return none }
  is_following = @is_followed_by(finished)
  planned = if is_following { finished } else { @proposal.guarded }
  hour = shift.now() - 1
  has_strayed = shift.schedule.hours[hour] != planned.hours[hour]
  if is_following and not has_strayed { return @while_following(shift, finished) }
  if has_strayed or @is_outdated(shift) { return afresh(shift, planned, @forecast) }
  draft = planner.redraft(shift.run, shift.forecast, @proposal.unreserved)
  if draft != @proposal.unreserved or shift.has_news() {
    return from_draft(shift, draft, planned, @forecast)
  }

  // A schedule that has come to stand as the plan hasn't been made to keep the reserve.
  if shift.reserve > 0 and is_on_plan() { @with_own_as_plan(shift) } else { none }
}

// After an hour or an event, for a dispatcher who has kept to the `followed` plan.
pub fn Standing.while_following(self, shift: Shift, followed: Schedule) -> Standing? {
  if awaits_fix(shift) { return none }
  if @is_outdated(shift) { return afresh(shift, followed, @forecast) }
  if not shift.has_news() { return in_quiet_hour(shift, followed) }

  // What a slider can reach depends on the hour, so even an old plan may now be bettered by one.
  from_draft(shift, planner.redraft(shift.run, shift.forecast, followed), followed, @forecast)
}

// After a change by hand. If the dispatcher's schedule is as good as the proposal, with the reserve
// or without it, it now stands as the plan.
pub fn Standing.after_edit(self, shift: Shift, is_on_plan: Bool) -> Standing? {
  if awaits_fix(shift) { return none }
  own = shift.schedule
  is_as_good = is_on_plan
    or advice.recommend(shift.run, shift.forecast, own, @proposal.unreserved).schedule == own
  if is_as_good { @with_own_as_plan(shift) } else { none }
}

fn awaits_fix(shift: Shift) -> Bool { shift.forecast.awaiting_fix() is not none }

// A schedule that stands as the plan has to meet the same tests as any other.
fn Standing.with_own_as_plan(self, shift: Shift) -> Standing {
  draft = if shift.reserve > 0 { shift.schedule } else { @proposal.unreserved }
  from_draft(shift, draft, shift.schedule, shift.forecast)
}

// The `followed` plan gives way only to one that's plainly better, or that puts homes first.
fn in_quiet_hour(shift: Shift, followed: Schedule) -> Standing {
  proposal = proposals.for_quiet_hour(shift.run, shift.forecast, followed, shift.reserve)
  Standing(shift, proposal, followed: followed)
}

fn afresh(shift: Shift, replaced: Schedule, expected: Forecast) -> Standing {
  from_draft(shift, planner.propose(shift.run, shift.forecast), replaced, expected)
}

// `replaced` was the plan until now, while the forecast was as `expected`.
fn from_draft(shift: Shift, draft: Schedule, replaced: Schedule, expected: Forecast) -> Standing {
  proposal = proposals.from_draft(
    shift.run,
    shift.forecast,
    shift.schedule,
    draft,
    shift.reserve,
    is_released: shift.has_released_reserve(),
    precedent: precedents.of(shift.run, shift.forecast, replaced, expected),
  )

  Standing(shift, proposal)
}

// The plan that would follow a fix, for a real trip or a supposed one. It's made afresh, and held
// to no earlier plan. `forecast` has the fix in it, and the slow `draft` depends on nothing else.
pub type AfterFix { run: Run, forecast: Forecast, draft: Schedule }

pub fn AfterFix.new(run: Run, forecast: Forecast) -> AfterFix {
  AfterFix { run, forecast, draft: planner.propose(run, forecast) }
}

pub fn AfterFix.proposal(self, current: Schedule, reserve: Reserve) -> Proposal {
  proposals.from_draft(@run, @forecast, current, @draft, reserve)
}

// A caller that has `kept` the proposal saves making it again.
pub fn AfterFix.plan(self, current: Schedule, reserve: Reserve, kept: Proposal? = none) -> Plan {
  advice.advise(@run, @forecast, current, kept else @proposal(current, reserve), reserve)
}
