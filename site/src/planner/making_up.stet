// Makes up the last tonnes of a day's border total on the real line, whose valves and whole numbers
// the search knows nothing of.
import ../rules/calendar { Day, Time, day_of, shift_hours }
import ../rules/route { kg_per_tonne }
import ../rules/schedule { Control, Schedule }
import ./trials { Trial, Walk }

// A walk, with what it has missed so far: the gas for `homes`, the `weighted` shortfall, and what's
// `lacking` at the border on the days that matter.
data Losses { walk: Walk, homes: Int = 0, weighted: Int = 0, lacking: Int = 0 }

fn Losses.add_hours(
  edit self,
  trial: Trial,
  schedule: Schedule,
  days: [Day],
  from: Time,
  until: Time,
) {
  for hour in from..until {
    missed = @walk.run(trial, hour, schedule.hours[hour])
    @homes += missed.homes
    @weighted += trials.weighed(missed)
    if days.has(day_of(hour)) { @lacking += missed.border }
  }
}

// What a kilogram that's lacking costs in each sweep of the hours, over its usual weight. It starts
// low, so that the cheapest gas is found first.
const sweep_prices = [1, 1, 3, 3, 10, 30, 100, 1000]

// Moves one control in one hour at a time, until the border's totals for those days are met.
export fn made_up(trial: Trial, take schedule: Schedule, days: List<Day>) -> Schedule {
  opening = Losses { walk: trial.start() }
  var best = copy opening
  best.add_hours(trial, schedule, days, trial.now, shift_hours)
  most_homes = best.homes
  end = days.map(day => Int(day.end())).max() else return schedule
  for price in sweep_prices {
    for hour in reverse trial.now..end {
      if best.lacking == 0 { return schedule }
      var reached = copy opening
      reached.add_hours(trial, schedule, days, trial.now, hour)

      // Turning the border's flow down does nothing until it's under what really crosses.
      var after = copy reached
      after.add_hours(trial, schedule, days, hour, hour + 1)
      crossing = (reached.walk.owed_for(hour) - after.walk.owed_for(hour)).ceil_div(kg_per_tonne)
      for control in Control.all {
        for way in [1, -1] {
          var step = way
          while best.lacking > 0 {
            var moved = copy schedule, tried = copy reached
            var level = schedule.hours[hour].get(control)
            if control == :border and way < 0 { level = min(level, crossing) }
            moved.hours[hour].set(control, level + step)
            if moved.hours[hour] == schedule.hours[hour] { break }
            tried.add_hours(trial, moved, days, hour, shift_hours)
            if tried.homes > most_homes or tried.lacking >= best.lacking { break }
            if tried.weighted + price * tried.lacking >= best.weighted + price * best.lacking {
              break
            }

            (schedule, best, step) = (moved, tried, 2 * step)
          }
        }
      }
    }
  }

  schedule
}
