import random

test "springs in a row share a pull, and a held axis doesn't move" {
  points = List.filled_by(3, i => GridPoint { x: i, y: 0 })
  springs = [Spring { a: 0, b: 1, stiffness: 1.0 }, Spring { a: 1, b: 2, stiffness: 0.5 }]
  net = Net(points, springs, [vec2(0.0, 0.0), vec2(1.0, 1.0), vec2(1.0, 0.0)])
  moves = net.give([vec2(9.0, 9.0), vec2(0.0, 3.0), vec2(2.0, 9.0)])
  for i, expected in [vec2(0.0, 0.0), vec2(2.0, 2.0), vec2(6.0, 0.0)] {
    expect (moves[i] - expected).length() < 1e-9
  }
}

test "the springs balance the force on every free point" (seed: Int, extra_points: u8) {
  count = Int(extra_points) + 2
  var rng = random.new(seed), points = List<GridPoint>(), springs = List<Spring>()
  var forces = List<Vector>(), freedoms = List<Vector>()
  for i in 0..count {
    points.push(GridPoint { x: rng.below(20), y: rng.below(20) })
    forces.push(vec2(rng.normal(), rng.normal()))
    freedoms.push(vec2(F64(min(rng.below(9), min(i, 1))), F64(min(rng.below(9), min(i, 1)))))
    for _ in 0..min(i, 2) {
      springs.push(Spring { a: i, b: rng.below(i), stiffness: 0.1 + rng.float() })
    }
  }

  moves = Net(points, springs, freedoms).give(forces)
  for spring in springs {
    tension = (moves[spring.a] - moves[spring.b]).scale(spring.stiffness)
    forces[spring.a] -= tension
    forces[spring.b] += tension
  }

  for i, freedom in freedoms {
    expect forces[i].times(freedom).length() < 1e-9
    expect moves[i].times(freedom) == moves[i]
  }
}
