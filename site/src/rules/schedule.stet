// How the controls are set for each hour of the shift.
import ./calendar { Hour, Time, day_of, shift_hours }
import ./line { Loads }
import ./orders { Rate }
import ./route { Percent, Station }

pub table Control | label: Str     | unit: Str | top: Int        | station: Station? {
  ashby           | "Ashby load"   | "%"       | 100             | :ashby
  brook           | "Brook load"   | "%"       | 100             | :brook
  crag            | "Crag load"    | "%"       | 100             | :crag
  border          | "Border flow"  | " t/h"    | orders.top_rate | none
  power           | "Power supply" | "%"       | 100             | none
}

// How far ahead a slider's setting holds.
pub table Reach | label: Str {
  hours         | "3 hours"
  today         | "Rest of today"
  shift         | "Rest of the shift"
}

pub fn Reach.until(self, now: Time) -> Time {
  match self {
    :hours => min(now + 3, shift_hours)
    :today => day_of(now).end()
    :shift => shift_hours
  }
}

// `power` is the share of the power station's order that it's allowed to take.
pub data Setting { loads: Loads, border: Rate, power: Percent = 100 }

pub fn Setting.get(self, control: Control) -> Int {
  if control.station is some(station) { return @loads[Int(station)] }
  if control == :border { @border } else { @power }
}

// A value past the end of a control's range sets it to that end.
pub fn Setting.set(edit self, control: Control, value: Int) {
  claim every other: Control {
    @get(other)
      == if other == control { max(0, min(value, control.top)) } else { (old self).get(other) }
  }

  level = value.clamp(0, control.top)
  if control.station is some(station) {
    @loads[Int(station)] = level
  } else if control == :border {
    @border = level
  } else {
    @power = level
  }
}

pub data Schedule { hours: [Setting; shift_hours] }

pub fn Schedule.steady(setting: Setting) -> Schedule { Schedule { hours: [setting; shift_hours] } }

// This schedule up to `now`, and `other` from then on.
pub fn Schedule.then(self, other: Schedule, now: Time) -> Schedule {
  claim every hour in 0..shift_hours {
    result.hours[hour] == if hour < now { @hours[hour] } else { other.hours[hour] }
  }

  var hours = @hours
  for hour in now..shift_hours { hours[hour] = other.hours[hour] }
  Schedule { hours }
}

test "each control is set by itself" (control: Control, setting: Setting) {
  var changed = copy setting
  changed.set(control, 9999)
  for other in Control.all {
    expect changed.get(other) == if other == control { control.top } else { setting.get(other) }
  }
}
