// Settles a schedule that's meant to keep a reserve on the real line, which has the valves and the
// whole percents that the search knows nothing of.
import ../rules/advice { past_clearance }
import ../rules/calendar { Hour, Time, day_of, shift_hours }
import ../rules/line { Line, Loads }
import ../rules/reserves { Reserve }
import ../rules/route { Amounts, Percent, Section, Station }
import ../rules/schedule { Schedule, Setting }
import ../rules/shortfalls { Shortfall }
import ./matrix { Matrix, Vector }
import ./sliders
import ./trials { Trial, Walk }

// A walk, with what it has `missed` on its present day, and its `crowding` in all.
data Tally { walk: Walk, missed: Amounts = Amounts {}, crowding: Int = 0 }

fn opening(trial: Trial) -> Tally { Tally { walk: trial.start() } }

fn Tally.add_hour(edit self, trial: Trial, hour: Hour, setting: Setting) {
  if hour == day_of(hour).start { @missed = Amounts {} }
  @missed = @missed.plus(@walk.run(trial, hour, setting))
  @crowding += past_clearance(@walk.line)
}

// Rounds the search's loads for each hour to come. Each is rounded whichever way keeps the line
// clear of its limits and nearest to the search's `pressures`, so that the errors don't add up.
export fn rounded(
  trial: Trial,
  take schedule: Schedule,
  choices: Matrix,
  pressures: Matrix,
) -> Schedule {
  var tally = opening(trial)
  for at, choice in choices {
    hour = trial.now + at
    best = around(choice, trial.hours[hour].top_loads).min_by(loads => {
      var tried = copy tally
      tried.add_hour(trial, hour, Setting { ..schedule.hours[hour], loads })
      (tried.crowding, distance(tried.walk.line, pressures[at]))
    })

    schedule.hours[hour].loads = best else panic("there's always a way to round")
    tally.add_hour(trial, hour, schedule.hours[hour])
  }

  schedule
}

// The loads that are within one percent of a choice's.
fn around(choice: Vector, tops: Loads) -> List<Loads> {
  List.filled_by(27, way => {
    var loads = tops
    for i, by in [way % 3 - 1, way / 3 % 3 - 1, way / 9 - 1] {
      loads[i] = (choice[i].round() + F64(by)).to_int_clamped(0, tops[i])
    }

    loads
  })
}

// The sum of the squares of each section's error, in kilograms.
fn distance(line: Line, pressures: Vector) -> Int {
  Section.all.sum(section => {
    aim = (pressures[Int(section)] * F64(route.kg_per_bar)).to_int_clamped(0, section.ceiling_kg())
    (line.gas[Int(section)] - aim).pow(2)
  })
}

// A schedule's tally beside the unreserved plan's. `excess` is the kilograms by which it does worse
// in what outranks the reserve, and `withheld` is the part of those that customers get late or
// never. `deficit` is the tonnes by which its hours end under the reserve.
data Score { tally: Tally, excess: Int = 0, withheld: Int = 0, deficit: Int = 0 }

// In kilograms under the reserve, if one of excess is worth `price` of those.
fn Score.cost(self, price: Int) -> Int { @excess * price + @deficit * route.kg_per_tonne }

// No excess is ever added, and none of the half bar is traded for the reserve.
fn Score.beats(self, other: Score, price: Int) -> Bool {
  @cost(price) < other.cost(price)
    and (@excess, @tally.crowding) <= (other.excess, other.tally.crowding)
}

// `unreserved` has the unreserved plan's tally at the end of each hour to come.
data Judge { trial: Trial, unreserved: List<Tally>, reserve: Reserve }

fn Judge.new(trial: Trial, unreserved: Schedule, reserve: Reserve) -> Judge {
  var tally = opening(trial), tallies = List<Tally>()
  for hour in trial.now..shift_hours {
    tally.add_hour(trial, hour, unreserved.hours[hour])
    tallies.push(tally)
  }

  Judge { trial, unreserved: tallies, reserve }
}

fn Judge.run(self, edit score: Score, hour: Hour, setting: Setting) {
  score.tally.add_hour(@trial, hour, setting)
  (tally, unreserved) = (score.tally, @unreserved[hour - @trial.now])
  score.deficit += max(0, @reserve - tally.walk.line.in_hand())
  var withheld = max(0, tally.walk.owed_for(hour) - unreserved.walk.owed_for(hour))
  if hour + 1 == day_of(hour).end() {
    withheld += max(0, Int(tally.missed.homes) - unreserved.missed.homes)
    withheld += max(0, Int(tally.missed.power) - unreserved.missed.power)
  }

  score.withheld += withheld
  score.excess += withheld
  if past_clearance(unreserved.walk.line) == 0 { score.excess += past_clearance(tally.walk.line) }
  if hour + 1 == shift_hours { score.excess += max(0, tally.crowding - unreserved.crowding) }
}

// Runs on to the end of the shift, or until the excess is over `most`.
fn Judge.finish(self, take score: Score, schedule: Schedule, from: Time, most: Int) -> Score {
  for hour in from..shift_hours {
    if score.excess > most { break }
    @run(edit score, hour, schedule.hours[hour])
  }

  score
}

fn Judge.score(self, schedule: Schedule) -> Score {
  @finish(Score { tally: opening(@trial) }, schedule, @trial.now, Int.max_value())
}

// A schedule's score at the start of each hour to come.
fn Judge.openings(self, schedule: Schedule) -> List<Score> {
  var score = Score { tally: opening(@trial) }, scores = List<Score>()
  for hour in @trial.now..shift_hours {
    scores.push(score)
    @run(edit score, hour, schedule.hours[hour])
  }

  scores
}

// Schedules that come near the reserve, and should give up nothing that `unreserved` has. One is
// made from `eager`. That may spoil a later hour in which the line is hard pressed, so others go
// back to `safe` in time for it.
export fn settled(
  trial: Trial,
  eager: Schedule,
  safe: Schedule,
  unreserved: Schedule,
  reserve: Reserve,
) -> List<Schedule> {
  judge = Judge(trial, unreserved, reserve)
  var drafts: List<Schedule> = [eager]
  if judge.score(eager).excess > 0 {
    joined = List.filled_by(shift_hours - trial.now, at => {
      schedule = eager.then(safe, trial.now + at)
      (schedule, judge.score(schedule))
    })

    for price in [10, 1000] {
      (schedule, _) = joined.min_by(((_, score)) => score.cost(price)) else continue
      if not drafts.has(schedule) { drafts.push(schedule) }
    }
  }

  drafts.map(draft => judge.nudged(draft))
}

// The price of an excess in each sweep of the hours. It starts low, so that one is mended near to
// where it arises, and not by giving up the reserve for a day beforehand.
const sweep_prices = [1, 3, 10, 30, 100, 1000, 100_000, 100_000]

// Moves one load in one hour at a time, for as long as that lowers the excess or the deficit.
fn Judge.nudged(self, take schedule: Schedule) -> Schedule {
  var best = @score(schedule)
  for price in sweep_prices {
    before = copy schedule
    openings = @openings(schedule)
    for hour in reverse @trial.now..shift_hours {
      // An hour can do nothing for those before it.
      reached = openings[hour - @trial.now]
      if (reached.excess, reached.deficit) == (best.excess, best.deficit) { continue }
      for i, top in @trial.hours[hour].top_loads {
        for way in [1, -1] {
          var step = way
          loop {
            var moved = copy schedule
            load = min(schedule.hours[hour].loads[i], top)
            moved.hours[hour].loads[i] = (load + step).clamp(0, top)
            if moved.hours[hour].loads[i] == load { break }
            score = @finish(reached, moved, hour, best.excess)
            if not score.beats(best, price) { break }
            (schedule, best, step) = (moved, score, 2 * step)
          }
        }
      }
    }

    if best.excess == 0 and schedule == before { break }
  }

  schedule
}

// The schedule after a slider move that brings its weighted shortfall under `limit`, if any does so
// and keeps from nobody what `unreserved` would give.
export fn serving_move(
  trial: Trial,
  schedule: Schedule,
  cuts: List<Shortfall>,
  limit: Int,
  unreserved: Schedule,
) -> Schedule? {
  if cuts.is_empty() { return none }
  judge = Judge(trial, unreserved, 0)
  sliders.best_move(
    trial,
    schedule,
    cuts,
    limit,
    (_, _) => true,
    is_allowed: moved => judge.score(moved).withheld == 0,
  )
}
