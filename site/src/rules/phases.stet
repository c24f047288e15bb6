// A projection, told as stretches of packing the line, holding it and drawing it down.
import ./calendar { Time }
import ./run { Run }

pub type Trend = pack | hold | draw

// `kg` is the change in the gas that's stored, from `from` until `until`.
pub data Phase { trend: Trend, from: Time, until: Time, kg: Int }

// An hour or a whole stretch that changes the store by less than these is only holding it.
const least_hourly_kg = 15_000
const least_phase_kg = 120_000

pub fn since(run: Run, now: Time) -> List<Phase> {
  var stretches = List<Phase>()
  for hour in now..run.now() {
    kg = run.readings[hour].flows.surplus()
    trend = trend_of(kg)
    extend(edit stretches, Phase { trend, from: hour, until: hour + 1, kg })
  }

  var phases = List<Phase>()
  for stretch in stretches {
    is_slight = stretch.kg.abs() < least_phase_kg
    extend(edit phases, Phase { ..stretch, trend: if is_slight { :hold } else { stretch.trend } })
  }

  phases
}

// What a change of so many kilograms in one hour amounts to.
pub fn trend_of(kg: Int) -> Trend {
  if kg >= least_hourly_kg { :pack } else if kg <= -least_hourly_kg { :draw } else { :hold }
}

fn extend(edit phases: List<Phase>, next: Phase) {
  if phases.last()?.trend != next.trend {
    phases.push(next)
    return
  }

  edit last = phases[phases.size - 1]
  last.until = next.until
  last.kg += next.kg
}
