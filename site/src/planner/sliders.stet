// Tries every move that a dispatcher could make with one slider: each control, at each value, for
// each span. That's some 3,000 schedules, so each is run only for as long as it could be the best.
// A move that cuts homes more is left out.
import ../rules/calendar { Day }
import ../rules/route { Customer, kg_per_tonne }
import ../rules/schedule { Control, Reach, Schedule }
import ../rules/shortfalls { Shortfall, is_cut }
import ./trials { Trial }

// The schedule after a move that brings its weighted shortfall under `limit`, if any does. A buyer
// who's told of a cut has to act on it, however small it is, so a move adds to the schedule's
// `cuts` only if every such move would.
export fn better_move(
  trial: Trial,
  schedule: Schedule,
  cuts: List<Shortfall>,
  limit: Int,
) -> Schedule? {
  if cuts.is_empty() { return none }
  best = try best_move(trial, schedule, cuts, limit, (_, _) => true)
  best_move(trial, schedule, cuts, limit, (customer, day) => is_cut(cuts, customer, day)) else best
}

// The schedule after a move that lowers its weighted shortfall, cuts nobody new, and ends a cut of
// under a tonne. That's too small to count as a plain gain, but its buyer would still have to act
// on it.
export fn tidying_move(trial: Trial, schedule: Schedule, cuts: List<Shortfall>) -> Schedule? {
  for small in cuts.filter(cut => cut.kg < kg_per_tonne) {
    rest = cuts.filter(cut => cut != small)
    limit = shortfalls.weighted_shortfall(cuts)
    moved = best_move(trial, schedule, cuts, limit, (customer, day) => is_cut(rest, customer, day))
    if moved is not none { return moved }
  }

  none
}

// The schedule after a move that keeps it half a bar inside every limit, if any does so without
// a higher weighted shortfall or cutting anyone new.
export fn clearing_move(trial: Trial, schedule: Schedule, cuts: List<Shortfall>) -> Schedule? {
  limit = shortfalls.weighted_shortfall(cuts) + 1
  best_move(
    trial,
    schedule,
    cuts,
    limit,
    (customer, day) => is_cut(cuts, customer, day),
    needs_room: true,
  )
}

// The move that leaves the least weighted shortfall. Of equal moves, the shortest is taken, and its
// slider goes no further than it has to.
pub fn best_move(
  trial: Trial,
  schedule: Schedule,
  cuts: [Shortfall],
  take limit: Int,
  may_cut: fn(Customer, Day) -> Bool,
  needs_room: Bool = false,
  is_allowed: fn(Schedule) -> Bool = any_schedule,
) -> Schedule? {
  homes = shortfalls.homes_tonnes(cuts)
  var best: Schedule? = none
  for until in Set.of(Reach.all.map(reach => reach.until(trial.now))) {
    for control in Control.all {
      for value in nearest_first(control, schedule.hours[trial.now].get(control)) {
        var moved = copy schedule
        for edit setting in moved.hours[trial.now..until] { setting.set(control, value) }
        weighted = trial.weighted_shortfall_under(
          moved,
          limit,
          homes,
          may_cut,
          needs_room: needs_room,
        ) else continue
        if is_allowed(moved) { (best, limit) = (some(moved), weighted) }
      }
    }
  }

  best
}

pub fn any_schedule(_: Schedule) -> Bool { true }

fn nearest_first(control: Control, present: Int) -> List<Int> {
  List.filled_by(control.top + 1, value => value).sorted_by(value => (value - present).abs())
}
