import ../rules/advice { Plan }
import ../rules/forecast { mild }
import ../rules/run { after, usual }
import ../rules/scenarios { Event, Scenario }
import ../rules/schedule { Setting }
import ../rules/shift { Shift }

type Step = wait(u8) | bring_about(Event) | set(Control, u16, from: Time, until: Time)

test "a trial finds just the weighted shortfall that a full projection does, and gives up only at its limit" (
  scenario: Scenario,
  steps: List<Step>,
) {
  var shift = Shift(scenario)
  for step in steps {
    match step {
      :wait(hours) => for _ in 0..hours % 24 { shift.advance() }
      :bring_about(event) => _ = shift.add(event)
      :set(control, value, from, until) => shift.set(control, value, from, until)
    }
  }

  plan = Plan(shift.run, shift.forecast, shift.schedule)
  (weighted, homes) = (shortfalls.weighted_shortfall(plan.cuts), plan.homes_cut())
  trial = Trial(shift.run, shift.forecast)
  expect trial.weighted_shortfall_under(shift.schedule, weighted + 1, homes, (_, _) => true)
    == weighted
  expect trial.weighted_shortfall_under(shift.schedule, weighted, homes, (_, _) => true) is none
  expect trial.spares_homes(shift.schedule, homes)
  expect homes == 0 or not trial.spares_homes(shift.schedule, homes - 1)
}

fn improved(run: Run, schedule: Schedule, limit: Int) -> Schedule? {
  better_move(Trial(run, mild()), schedule, Plan(run, mild(), schedule).cuts, limit)
}

test "the best move is the shortest and smallest of those that serve everyone" {
  // Wednesday's last six hours are 15 t/h short of its total, which three hours at 415 make up.
  run = after(66, mild(), usual)
  slow = Schedule.steady(Setting { ..usual, border: 385 })
  moved = improved(run, slow, 270_000) else panic("a faster flow meets the total")
  expect moved.hours[65..].map(setting => Int(setting.border))
    == [385, 415, 415, 415, 385, 385, 385]
  expect improved(run, moved, 1) is none
}

test "a move may have to hold for the rest of today, or of the shift" {
  until = each(48, 72)
  var starved = Schedule.steady(usual)
  for edit setting in starved.hours[30..until] { setting.power = 50 }
  expect improved(after(30, mild(), usual), starved, 1) == Schedule.steady(usual)
}
