// Compressor trips, and the two ways of mending one.
import ./calendar { Hour, Time }
import ./route { Percent, Station }

pub const spare_load = 65

// After `wait` hours stopped, a station runs on its spare unit for `spare_hours`, and is then
// whole.
pub table Fix | label: Str             | wait: Int | spare_hours: Int {
  repair      | "Repair the main unit" | 5         | 0
  spare       | "Start the spare unit" | 1         | 14
}

// A fix, and the hour at which it was ordered.
pub data Work { fix: Fix, ordered: Time }

pub fn Work.restarts(self) -> Int { @ordered + @fix.wait }

pub fn Work.ends(self) -> Int { @restarts() + @fix.spare_hours }

// A tripped station stays stopped until someone orders work on it.
pub data Outage { station: Station, from: Time, work: Work? = none }

pub fn Outage.top_load(self, hour: Hour) -> Percent {
  if hour < @from { return 100 }
  work = @work else return 0
  if hour < work.restarts() { 0 } else if hour < work.ends() { spare_load } else { 100 }
}

test "a station is stopped from its trip until the work on it is done" {
  tripped = Outage { station: :ashby, from: 10 }
  expect [9, 10, 71].map(hour => tripped.top_load(hour)) == [100, 0, 0]

  repaired = Outage { ..tripped, work: Work { fix: :repair, ordered: 12 } }
  expect [9, 10, 16, 17].map(hour => repaired.top_load(hour)) == [100, 0, 0, 100]

  spared = Outage { ..tripped, work: Work { fix: :spare, ordered: 12 } }
  expect [12, 13, 26, 27].map(hour => spared.top_load(hour)) == [0, 65, 65, 100]
}
