// Works out how far a net of springs gives way under forces.
//
// That's a sparse linear system for x and another for y. They differ only in which points are held,
// so both are factored at once, as L D Lᵀ, and each set of forces then takes two quick passes.

import vectors { Vec2, vec2 }
import ./elimination { elimination_order }

pub type Vector = Vec2<F64>

// One spring's stiffness may be negative, so long as the net as a whole resists every movement.
pub data Spring { a: Int, b: Int, stiffness: F64 }

// All but `order` are indexed by a point's position in `order`.
pub type Net {
  order: List<Int>,
  freedoms: List<Vector>,
  pivots: List<Vector>,
  // Column i of L is at starts[i]..starts[i + 1] in `rows` and `values`.
  starts: List<Int>,
  rows: List<u32>,
  values: List<Vector>,
}

// A spring, as seen from one of its ends.
data Tie { other: Int, stiffness: F64 }

// Each part of a point's freedom is 1 if it can move along that axis, and 0 if it's held.
pub fn Net.new(springs: [Spring], freedoms: [Vector]) -> Net {
  var ties = List<List<Tie>>.filled(freedoms.size, [])
  for spring in springs {
    ties[spring.a].push(Tie { other: spring.b, stiffness: spring.stiffness })
    ties[spring.b].push(Tie { other: spring.a, stiffness: spring.stiffness })
  }

  order = elimination_order(ties.map(own => own.map(tie => tie.other)))
  var rank = List.filled(order.size, 0)
  for position, point in order { rank[point] = position }
  ranked = order.map(point => ties[point].map(tie => Tie { ..tie, other: rank[tie.other] }))

  (parents, starts) = plan_columns(ranked)
  entry_count = starts[order.size]
  var net = Net {
    freedoms: order.map(point => freedoms[point]),
    order,
    pivots: [],
    starts,
    rows: List.filled(entry_count, u32(0)),
    values: List.filled(entry_count, Vector.zero()),
  }

  net.factor(ranked, parents)
  net
}

// Returns each column's parent, which is the first row that it has, and where each column starts.
fn plan_columns(ties: [List<Tie>]) -> (List<Int>, List<Int>) {
  count = ties.size
  var parents = List.filled(count, count), sizes = List.filled(count, 0)
  var seen_in = List.filled(count, count)
  for row in 0..count {
    for tie in ties[row] {
      var column = tie.other
      while column < row and seen_in[column] != row {
        seen_in[column] = row
        sizes[column] += 1
        parents[column] = min(parents[column], row)
        column = parents[column]
      }
    }
  }

  var starts: List<Int> = [0]
  for column, size in sizes { starts.push(starts[column] + size) }
  (parents, starts)
}

// Fills in L and D a row at a time.
fn Net.factor(edit self, ties: [List<Tie>], parents: [Int]) {
  count = ties.size
  var ends = copy @starts, seen_in = List.filled(count, count)
  var work = List.filled(count, Vector.zero()), columns = List<Int>()
  for row in 0..count {
    // The columns are stacked so that each comes off before those that depend on it.
    var diagonal = 0.0
    for tie in ties[row] {
      diagonal += tie.stiffness
      if tie.other > row { continue }
      work[tie.other] -= @freedoms[row].times(@freedoms[tie.other]).scale(tie.stiffness)

      var column = tie.other
      path_start = columns.size
      while column < row and seen_in[column] != row {
        seen_in[column] = row
        columns.push(column)
        column = parents[column]
      }

      columns[path_start..].reverse()
    }

    // The slight excess keeps rounding from making a pivot negative where springs are very stiff.
    var pivot = vec2(diagonal, diagonal).scale(1.0 + 1e-14)
    while columns.pop() is some(column) {
      entry = replace(edit work[column], Vector.zero())
      (start, end) = (@starts[column], ends[column])
      subtract_column(edit work, @rows[start..end], @values[start..end], entry)

      @rows[end] = u32(row)
      @values[end] = entry.over(@pivots[column])
      pivot -= @values[end].times(entry)
      ends[column] += 1
    }

    @pivots.push(pivot)
  }
}

fn subtract_column(edit work: [Vector], rows: [u32], values: [Vector], factor: Vector) {
  require rows.size == values.size

  for i, row in rows { work[row] -= values[i].times(factor) }
}

// Returns how far each point moves under these forces.
pub fn Net.give(self, forces: [Vector]) -> List<Vector> {
  count = @order.size
  var work = List.filled_by(count, i => forces[@order[i]].times(@freedoms[i]))
  for column in 0..count {
    (start, end) = (@starts[column], @starts[column + 1])
    subtract_column(edit work, @rows[start..end], @values[start..end], work[column])
  }

  var moves = List.filled(count, Vector.zero())
  for column in reverse 0..count {
    var move = work[column].over(@pivots[column])
    for at in @starts[column]..@starts[column + 1] { move -= @values[at].times(work[@rows[at]]) }
    work[column] = move
    moves[@order[column]] = move
  }

  moves
}
