// A projection, told as stretches of packing the line and drawing it down.
import ./calendar { Time }
import ./run { Run }

pub type Trend = pack | hold | draw

// `kg` is the change in the gas that's stored, from `from` until `until`.
pub data Phase { trend: Trend, from: Time, until: Time, kg: Int }

// A smaller turn than this, such as the dip at a mild breakfast time, doesn't start a new phase.
const least_swing_kg = 400_000

// The phases that aren't over by `now`. They're found over the whole run, so that they don't move
// as the hours pass.
pub fn since(run: Run, now: Time) -> List<Phase> {
  var phases = List<Phase>(), start: Time = 0
  while start < run.now() {
    (trend, until) = phase_from(run, start)
    from = max(start, now)
    if from < until {
      phases.push(Phase { trend, from, until, kg: gain(run, from, until) })
    }

    start = until
  }

  phases
}

// Which way the store next swings, and when it has gone furthest that way.
fn phase_from(run: Run, start: Time) -> (Trend, Time) {
  var turn = start
  while gain(run, start, turn).abs() < least_swing_kg {
    if turn == run.now() { return (:hold, turn) }
    turn += 1
  }

  way = gain(run, start, turn).sign()
  for time in turn..=run.now() {
    further = gain(run, turn, time) * way
    if further <= -least_swing_kg { break }
    if further > 0 { turn = time }
  }

  (if way > 0 { :pack } else { :draw }, turn)
}

fn gain(run: Run, from: Time, until: Time) -> Int {
  run.line_at(until).stored() - run.line_at(from).stored()
}
