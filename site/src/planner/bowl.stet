// A quadratic picture of a cost near one point, and the best move that it suggests.
import ./matrix { Factored, Matrix, Vector }

pub data Bowl { slope: Vector, curve: Matrix }

pub fn Bowl.flat(size: Size) -> Bowl {
  Bowl { slope: matrix.zeros(size), curve: List.filled(size, matrix.zeros(size)) }
}

// The same cost, as it's felt along each of these directions.
pub fn Bowl.along(self, directions: [Vector]) -> Bowl {
  Bowl { slope: matrix.times(directions, @slope), curve: matrix.along(@curve, directions) }
}

// Moves the point that the picture is drawn around.
pub fn Bowl.shift(edit self, by: [F64]) {
  for i in 0..@slope.size { @slope[i] += matrix.dot(@curve[i], by) }
}

// How to change the first few variables: by `step`, and by `reactions[i]` more for each unit that
// the i-th of the other variables turns out to have moved.
pub data Move { step: Vector, reactions: Matrix }

// Heads for the bottom of the bowl, while each of the first few variables stays between its
// `least` and its `most`. One that reaches a bound on the way is pinned there, and the others go
// on.
pub fn Bowl.best_move(self, values: [F64], least: [F64], most: [F64]) -> Move {
  size = values.size
  var step = matrix.zeros(size)
  var is_pinned = List.filled_by(size, i => {
    if @slope[i] > 0.0 { values[i] <= least[i] } else { values[i] >= most[i] }
  })

  loop {
    free = @without(is_pinned)
    slope = List.filled_by(size, i => @slope[i] + matrix.dot(step, @curve[i]))
    way = free.solve(downhill(slope, is_pinned))
    var reach = 1.0, blocked: Size? = none
    for i in 0..size {
      room = (if way[i] > 0.0 { most[i] } else { least[i] }) - values[i] - step[i]
      if not is_pinned[i] and way[i].abs() * reach > room.abs() {
        (reach, blocked) = (room / way[i], some(i))
      }
    }

    for i in 0..size { step[i] += reach * way[i] }
    pinned = blocked else {
      reactions = @curve[size..].map(row => free.solve(downhill(row, is_pinned)))
      return Move { step, reactions }
    }

    is_pinned[pinned] = true
  }
}

// The curve among the first few variables, with the pinned ones cut loose from the rest.
fn Bowl.without(self, is_pinned: [Bool]) -> Factored {
  Factored(List.filled_by(is_pinned.size, row => {
    List.filled_by(is_pinned.size, column => {
      is_loose = row != column and (is_pinned[row] or is_pinned[column])
      if is_loose { 0.0 } else { @curve[row][column] }
    })
  }))
}

fn downhill(slope: [F64], is_pinned: [Bool]) -> Vector {
  List.filled_by(is_pinned.size, i => if is_pinned[i] { 0.0 } else { -slope[i] })
}

test "a move goes to the bottom, unless a bound is in the way" {
  // This is (a - 4)² + (b - a)² + (b - c)², around a = b = c = 0.
  bowl = Bowl {
    slope: [-8.0, 0.0, 0.0],
    curve: [[4.0, -2.0, 0.0], [-2.0, 4.0, -2.0], [0.0, -2.0, 2.0]],
  }

  free = bowl.best_move([0.0, 0.0], [0.0, 0.0], [9.0, 9.0])
  expect free.step.map(x => x.round_to(3)) == [2.667, 1.333]

  held = bowl.best_move([0.0, 0.0], [0.0, 0.0], [1.0, 9.0])
  expect held.step.map(x => x.round_to(3)) == [1.0, 0.5]
  expect held.reactions[0].map(x => x.round_to(3)) == [0.0, 0.5]
}
