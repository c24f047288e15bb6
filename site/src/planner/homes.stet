// Brings a schedule that cuts homes too far within their limit. The search can't do that, since it
// goes by the weights and knows nothing of the valves.
import ../rules/calendar { Time }
import ../rules/schedule { Control, Schedule }
import ./trials { Trial }

// The border has the first call on any gas that homes can spare, and saving fuel has the last.
const give_back_order: List<Control> = [:border, :crag, :power, :brook, :ashby]

// A schedule that's near to `wanted` and cuts homes by at most `most` tonnes, as `safe` must. With
// it comes the time from which it's just as wanted.
export fn within_limit(
  trial: Trial,
  wanted: Schedule,
  safe: Schedule,
  most: Int,
) -> (Schedule, Time) {
  var until = trial.now
  while not trial.spares_homes(safe.then(wanted, until), most) { until += 1 }

  // Up to then, each control goes as far back as homes can bear, which is found by halving.
  var schedule = safe.then(wanted, until)
  for hour in trial.now..until {
    for control in give_back_order {
      var borne = safe.hours[hour].get(control), too_far = wanted.hours[hour].get(control)
      var value = too_far
      while value != borne {
        schedule.hours[hour].set(control, value)
        if trial.spares_homes(schedule, most) { borne = value } else { too_far = value }
        value = borne + (too_far - borne) / 2
      }

      schedule.hours[hour].set(control, borne)
    }
  }

  (schedule, until)
}
