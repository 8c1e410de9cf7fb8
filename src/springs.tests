import random
import ./grid { Grid }
import ./join { join }
import ./layout { triangulate }
import ./refine { refine }
import ./shapes { Point, Polygon, Region }
import ./sheet { rubber_sheet }
import /test/helpers/sketch { page }

test "springs in a row share a pull, and a held axis doesn't move" {
  springs = [Spring { a: 0, b: 1, stiffness: 1.0 }, Spring { a: 1, b: 2, stiffness: 0.5 }]
  net = Net(springs, [vec2(0.0, 0.0), vec2(1.0, 1.0), vec2(1.0, 0.0)])
  moves = net.give([vec2(9.0, 9.0), vec2(0.0, 3.0), vec2(2.0, 9.0)])
  for i, expected in [vec2(0.0, 0.0), vec2(2.0, 2.0), vec2(6.0, 0.0)] {
    expect (moves[i] - expected).length() < 1e-9
  }
}

test "the springs balance the force on every free point" (seed: Int, extra_points: u8) {
  count = Int(extra_points) + 2
  var rng = random.new(seed), springs = List<Spring>()
  var forces = List<Vector>(), freedoms = List<Vector>()
  for i in 0..count {
    forces.push(vec2(rng.normal(), rng.normal()))
    freedoms.push(vec2(F64(min(rng.below(9), min(i, 1))), F64(min(rng.below(9), min(i, 1)))))
    for _ in 0..min(i, 2) {
      springs.push(Spring { a: i, b: rng.below(i), stiffness: 0.1 + rng.float() })
    }
  }

  moves = Net(springs, freedoms).give(forces)
  for spring in springs {
    tension = (moves[spring.a] - moves[spring.b]).scale(spring.stiffness)
    forces[spring.a] -= tension
    forces[spring.b] += tension
  }

  for i, freedom in freedoms {
    expect forces[i].times(freedom).length() < 1e-9
    expect moves[i].times(freedom) == moves[i]
  }
}

// Returns two regions that face each other across a strait, whose width, bend and direction vary.
fn shores(seed: Int) -> List<Region> {
  var rng = random.new(seed), regions = List<Region>()
  width = 10.0.pow(-1.0 - 4.0 * rng.float())
  bend = if rng.chance(0.5) { 0.0 } else { rng.float() }
  angle = if rng.chance(0.5) { F64(rng.below(8)) * 45.0 } else { 360.0 * rng.float() }
  (cos, sin) = (angle.to_radians().cos(), angle.to_radians().sin())
  for side in [-1.0, 1.0] {
    pieces = if rng.chance(0.2) { 1 + rng.below(100) } else { 2000 }
    shore = List.filled_by(pieces + 1, i => {
      t = 2.0 * F64(i) / F64(pieces) - 1.0
      (side * (width + bend * t * t), 3.0 * t)
    })

    outline = (shore + [(3.0 * side, 3.0), (3.0 * side, -3.0)]).map(((x, y)) => Point {
      x: 5.0 + cos * x - sin * y,
      y: 5.0 + sin * x + cos * y,
    })

    regions.push(Region { name: "shore", polygons: [Polygon { outline }], value: 1.0 })
  }

  regions
}

// Any flat net of n points can be factored in a small multiple of n√n multiplications.
test "the work of factoring a map's sheet depends on its size, and not its shape" (seed: Int) {
  grid = Grid(page)
  var borders = join(shores(seed), page, grid, 1000.0)
  var mesh = triangulate(borders, grid.far_corner)
  (spacings, _) = refine(edit mesh, edit borders, 1.0 / grid.cell)
  starts = rubber_sheet(mesh, borders, spacings, grid.far_corner).starts

  count = mesh.points.size
  work = List.filled_by(count, column => (starts[column + 1] - starts[column]).pow(2)).sum()
  expect work <= 20 * count * count.isqrt()
}
