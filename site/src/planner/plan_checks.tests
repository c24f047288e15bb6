// The tests' own checks of a plan. They state README.md's rules again, apart from the planner's
// code, so that one slip can't change both.
import ../rules/advice { Plan }
import ../rules/calendar { Time }
import ../rules/forecast { Forecast }
import ../rules/line { Line }
import ../rules/run { Run }
import ../rules/schedule { Control, Schedule, Setting }
import ../rules/shortfalls { Shortfall }
import ./planner

// Tries each slider at every `step` of its range, for each of the three spans, and names the first
// move that gives a schedule that's wanted.
pub fn find_slider_move(
  schedule: Schedule,
  now: Time,
  controls: [Control],
  step: Size,
  is_wanted: fn(Schedule) -> Bool,
) -> Text? {
  for until in Set.of([min(now + 3, 72), now / 24 * 24 + 24, 72]) {
    for control in controls {
      for value in 0..=control.top by step {
        var moved = copy schedule
        for hour in now..until { moved.hours[hour].set(control, value) }
        if is_wanted(moved) {
          return "{control.label} at {value} from hour {now} to {until}"
        }
      }
    }
  }

  none
}

// A move of one slider that plainly betters a schedule's cuts, if there is one. Every move is
// projected in full.
pub fn plainly_better_move(run: Run, forecast: Forecast, schedule: Schedule) -> Text? {
  cuts = Plan(run, forecast, schedule).cuts
  (exact, shown) = weighted(cuts)
  if exact == 0 { return none }
  find_slider_move(schedule, run.now(), Control.all, 1, moved => {
    moved_cuts = Plan(run, forecast, moved).cuts
    if homes_short(moved_cuts) > homes_short(cuts) { return false }
    (left, left_shown) = weighted(moved_cuts)
    left == 0 or is_far_under(left, exact) or (left < exact and is_far_under(left_shown, shown))
  })
}

pub fn homes_short(cuts: [Shortfall]) -> Int {
  (cuts.sum(cut => if cut.customer == :homes { cut.kg } else { 0 }) + 999) / 1000
}

// The most tonnes that a plan may take from homes.
pub fn homes_limit(run: Run, forecast: Forecast, own: Schedule) -> Int {
  shut = Schedule.steady(Setting { loads: [100, 100, 0], border: 0, power: 0 })
  min(homes_short(Plan(run, forecast, own).cuts), homes_short(Plan(run, forecast, shut).cuts))
}

// Whether a new plan's cuts are reason enough to leave an old plan, in an hour with no news.
pub fn is_worth_a_quiet_change(before: [Shortfall], after: [Shortfall]) -> Bool {
  ((exact, shown), (left, left_shown)) = (weighted(before), weighted(after))
  is_better =
    (left == 0 and exact > 0) or (is_far_under(left, exact) and is_far_under(left_shown, shown))
  is_better and homes_short(after) <= homes_short(before) and after.all(new => {
    before.any(cut => cut.customer == new.customer and cut.day == new.day)
  })
}

// The weighted shortfall in kilograms: exactly, and from the whole tonnes that the page shows.
fn weighted(cuts: [Shortfall]) -> (Int, Int) {
  var exact = 0, shown = 0
  for cut in cuts {
    weight = match cut.customer {
      :homes => 10
      :border => 3
      :power => 1
    }

    exact += weight * cut.kg
    shown += weight * cut.kg.ceil_div(1000) * 1000
  }

  (exact, shown)
}

fn is_far_under(after: Int, before: Int) -> Bool {
  before - after > 10_000 and (before - after) * 100 > before * 2
}

// Each section's limits in bar, written out again.
const limits = [(50, 76), (50, 76), (48, 74), (48, 74), (52, 72), (52, 72)]

// Whether a schedule makes a small cut to homes or the power station, though no section ever comes
// within a third of a bar of its floor. A third of a bar in all six is 120 t, which is over a fifth
// of such a cut. The border doesn't count, since its meter alone can force a cut.
pub fn cuts_with_gas_in_hand(run: Run, forecast: Forecast, schedule: Schedule) -> Bool {
  plan = Plan(run, forecast, schedule)
  for reading in plan.projection.readings[run.now()..] {
    for i, (floor, _) in limits {
      if reading.line.gas[i] < floor * 60_000 + 20_000 { return false }
    }
  }

  plan.cuts.any(cut => cut.customer != :border) and weighted(plan.cuts).0 < 500_000
}

// Whether a line is at least half a bar inside every limit.
pub fn has_room(line: Line) -> Bool {
  for i, (floor, ceiling) in limits {
    if not (floor * 60_000 + 30_000 <= line.gas[i] <= ceiling * 60_000 - 30_000) { return false }
  }

  true
}

// If a schedule comes within half a bar of a limit, a plain way not to that takes nothing from any
// delivery, if there is one. It tries every move of one slider, and steady running.
pub fn way_to_keep_clear(run: Run, forecast: Forecast, schedule: Schedule) -> Text? {
  if keeps_clear(run, forecast, schedule) { return none }
  (now, cuts) = (run.now(), Plan(run, forecast, schedule).cuts)
  move = find_slider_move(schedule, now, Control.all, 1, moved => {
    keeps_clear(run, forecast, moved) and cuts_no_more(Plan(run, forecast, moved), cuts)
  })

  if move is not none { return move }
  for load in 40..=100 by 10 {
    for border in [450, 500, 600] {
      steady = Schedule.steady(Setting { loads: [min(load + 30, 100), load, load - 20], border })
      if keeps_clear(run, forecast, steady) and cuts_no_more(Plan(run, forecast, steady), cuts) {
        return "Steady running from hour {now}, with Brook at {load} and the border at {border}"
      }
    }
  }

  none
}

// An hour at which the line is clear and only the border is still to be cut, from which a schedule
// comes close to a limit again, though a plan made then wouldn't and would take no more from
// anyone.
pub fn needless_return(take run: Run, forecast: Forecast, schedule: Schedule) -> Int? {
  while not keeps_clear(run, forecast, schedule) {
    cuts = Plan(run, forecast, schedule).cuts
    if has_room(run.line()) and cuts.all(cut => cut.customer == :border) {
      anew = planner.propose(run, forecast)
      if keeps_clear(run, forecast, anew) and cuts_no_more(Plan(run, forecast, anew), cuts) {
        return run.now()
      }
    }

    run.advance(forecast, schedule.hours[run.now()])
  }

  none
}

fn keeps_clear(take run: Run, forecast: Forecast, schedule: Schedule) -> Bool {
  while run.now() < 72 {
    run.advance(forecast, schedule.hours[run.now()])
    if not has_room(run.line()) { return false }
  }

  true
}

pub fn cuts_no_more(plan: Plan, cuts: [Shortfall]) -> Bool {
  plan.cuts.all(new => {
    cuts.any(cut => cut.customer == new.customer and cut.day == new.day and cut.kg >= new.kg)
  })
}
