// Finds cheap choices for every hour of a model, by the method that's known as iterative LQR. Each
// round works back from the last hour, to learn how each hour's choice affects all that follows,
// and then runs forward with better choices. Nothing here is trusted: rules/advice.stet tries the
// answer on the real line.
import ../rules/route { section_count }
import ./bowl { Bowl, Move }
import ./matrix { Matrix, Vector }
import ./model { Model, Stage, choice_size, state_size }

// The limits start soft, where it's easy to find the plan's general shape, and are then made firm.
const firmnesses = [0.001, 0.01, 0.1, 1.0]
const most_rounds = 30

// Gains of less than this many tonnes of fuel aren't worth another round.
const small_gain = 0.02

// Choices for each hour, the states between them, and what it all costs.
data Path { choices: Matrix, states: Matrix, cost: F64 }

export fn best_choices(model: Model, take choices: Matrix) -> Matrix {
  for firmness in firmnesses {
    var path = follow(model, firmness, (at, _) => choices[at])
    for _ in 0..most_rounds {
      better = improve(model, path, firmness) else break
      gain = path.cost - better.cost
      path = better
      if gain < small_gain { break }
    }

    choices = path.choices
  }

  choices
}

// Runs the model forward, with each hour's choice made from its position and its opening state.
fn follow(model: Model, firmness: F64, choose: fn(Size, Vector) -> Vector) -> Path {
  var path = Path { choices: [], states: [model.start], cost: 0.0 }
  for at, stage in model.stages {
    var choice = choose(at, path.states[at])
    for slot in 0..choice_size {
      choice[slot] = choice[slot].clamp(stage.least[slot], stage.most[slot])
      path.cost += stage.choice_cost(slot, choice[slot]).amount
    }

    (state, fuel) = stage.run(path.states[at], choice, firmness)
    path.cost += fuel + model.reserve_cost(state, firmness).amount
    for slot, value in state {
      path.cost += model.state_cost(stage.hour, slot, value, firmness).amount
    }

    path.choices.push(choice)
    path.states.push(state)
  }

  path
}

// Tries the moves in full, and then in ever smaller part, until the path is cheaper.
fn improve(model: Model, path: Path, firmness: F64) -> Path? {
  moves = work_back(model, path, firmness)
  var part = 1.0
  while part > 0.001 {
    tried = follow(model, firmness, (at, state) => {
      var choice = path.choices[at]
      for slot in 0..choice_size {
        choice[slot] += part * moves[at].step[slot]
        for i, reaction in moves[at].reactions {
          choice[slot] += reaction[slot] * (state[i] - path.states[at][i])
        }
      }

      choice
    })

    if tried.cost < path.cost { return tried }
    part /= 2.0
  }

  none
}

fn work_back(model: Model, path: Path, firmness: F64) -> List<Move> {
  var moves = List<Move>()

  // This is the cost of all the hours that follow, by the state that they start from.
  var ahead = Bowl.flat(state_size)
  for at, stage in reverse model.stages {
    for slot, value in path.states[at + 1] {
      cost = model.state_cost(stage.hour, slot, value, firmness)
      ahead.slope[slot] += cost.slope
      ahead.curve[slot][slot] += cost.curve
    }

    // The reserve is a matter of all the pressures together.
    lack = model.reserve_cost(path.states[at + 1], firmness)
    for row in 0..section_count {
      ahead.slope[row] += lack.slope
      for column in 0..section_count { ahead.curve[row][column] += lack.curve }
    }

    var bowl = hour_bowl(stage, path.states[at], path.choices[at], ahead, firmness)
    move = bowl.best_move(path.choices[at], stage.least, stage.most)
    bowl.shift(move.step + matrix.zeros(state_size))
    ahead = bowl.along(List.filled_by(state_size, i => move.reactions[i] + unit(state_size, i)))
    moves.push(move)
  }

  moves.reversed()
}

// The cost of this hour and all that follow, by its choice and then its opening state. The effect
// of each is measured by nudging it and running the hour again.
fn hour_bowl(stage: Stage, state: Vector, choice: Vector, ahead: Bowl, firmness: F64) -> Bowl {
  nudge = 0.0001
  (usual, usual_fuel) = stage.run(state, choice, firmness)
  var effects = List<Vector>(), fuel_slopes = List<F64>()
  for slot in 0..choice_size + state_size {
    var inputs = choice + state
    inputs[slot] += nudge
    (after, fuel) = stage.run(inputs[choice_size..], inputs[..choice_size], firmness)
    effects.push(List.filled_by(state_size, i => (after[i] - usual[i]) / nudge))
    fuel_slopes.push((fuel - usual_fuel) / nudge)
  }

  var bowl = ahead.along(effects)
  for slot, slope in fuel_slopes { bowl.slope[slot] += slope }
  for slot, value in choice {
    cost = stage.choice_cost(slot, value)
    bowl.slope[slot] += cost.slope
    bowl.curve[slot][slot] += cost.curve
  }

  bowl
}

fn unit(size: Size, axis: Size) -> Vector {
  List.filled_by(size, i => if i == axis { 1.0 } else { 0.0 })
}
