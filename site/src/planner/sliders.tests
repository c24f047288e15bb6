import ../rules/advice { Plan }
import ../rules/forecast { mild }
import ../rules/run { Run, after, usual }
import ../rules/schedule { Setting }

fn improved(run: Run, schedule: Schedule, limit: Int) -> Schedule? {
  better_move(Trial(run, mild()), schedule, Plan(run, mild(), schedule).cuts, limit)
}

test "the best move is the shortest and smallest of those that serve everyone" {
  // Wednesday's last six hours are 15 t/h short of its total, which three hours at 415 make up.
  run = after(66, mild(), usual)
  slow = Schedule.steady(Setting { ..usual, border: 385 })
  moved = improved(run, slow, 270_000) else panic("a faster flow meets the total")
  expect moved.hours[65..].map(setting => Int(setting.border))
    == [385, 415, 415, 415, 385, 385, 385]
  expect improved(run, moved, 1) is none
}

test "a move may have to hold for the rest of today, or of the shift" {
  until = each(48, 72)
  var starved = Schedule.steady(usual)
  for edit setting in starved.hours[30..until] { setting.power = 50 }
  expect improved(after(30, mild(), usual), starved, 1) == Schedule.steady(usual)
}
