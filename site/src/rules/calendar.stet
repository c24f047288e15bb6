// A shift is three days long, and its hours are counted from midnight at its start.

pub const hours_per_day = 24
pub const shift_hours = 72

pub type Hour = Int where 0 <= it < shift_hours

// The number of hours that have gone. It's also the next hour to run, until the shift is over.
pub type Time = Int where 0 <= it <= shift_hours

pub table Day | label: Str  | start: Int {
  monday      | "Monday"    | 0
  tuesday     | "Tuesday"   | 24
  wednesday   | "Wednesday" | 48
}

// The first hour that's past this day.
pub fn Day.end(self) -> Time { @start + hours_per_day }

pub fn Day.next(self) -> Day? {
  claim if result is some(next) { next.start == @end() } else { @end() == shift_hours }

  Day.all.get(Int(self) + 1)
}

// The very end of the shift counts as its last day.
pub fn day_of(time: Time) -> Day {
  claim result.start <= time
  claim time < result.end() or time == shift_hours

  if time < 24 { :monday } else if time < 48 { :tuesday } else { :wednesday }
}

// A time of day, such as "07:00".
pub fn clock(time: Time) -> Text { "{(time - day_of(time).start).zero_pad(2)}:00" }

// A day and a time, such as "Tue 07:00".
pub fn stamp(time: Time) -> Text { "{day_of(time).label.first_bytes(3)} {clock(time)}" }

expect stamp(0) == "Mon 00:00" and stamp(23) == "Mon 23:00"
expect stamp(24) == "Tue 00:00" and stamp(72) == "Wed 24:00"
