// Chooses the order in which to solve for a net's points.
//
// Solving for a point removes it from the net, and ties all of its neighbors to each other. The
// work grows with the square of how many there are, so the point with the fewest goes next. This is
// the approximate minimum degree method, of Amestoy, Davis and Duff. It goes by the ties alone,
// since a map's points can be crowded along any line that might be chosen to divide them.

// A point is a hub if its ties outnumber the square root of the net's size by this factor. Hubs
// all end up tied to each other, so there mustn't be many.
const hub_factor = 4

// What's left of the net. Removed points leave holes, and all the points on a hole's rim count as
// tied. A hole has the index of the point whose removal made it.
type Remnant {
  // For each point, its ties that no hole accounts for, and the holes whose rims it's on.
  ties: List<List<u32>>,
  holes: List<List<u32>>,
  rims: List<List<u32>>,
  // The latest hole whose rim has each point, or has some of each hole's rim.
  met_by: List<Int>,
  // How many points of each hole's rim aren't on the rim of that latest one.
  beyond: List<Int>,
}

// Returns every point once. For each point, `ties` has the others that it's tied to.
pub fn elimination_order(ties: [List<Int>]) -> List<Int> {
  // A hub's ties would be looked over once for each of them, so hubs are just left until last.
  count = ties.size
  is_hub = ties.map(others => others.size > hub_factor * count.isqrt())
  var net = Remnant {
    ties: ties.map(others => others.filter(other => not is_hub[other]).map(other => u32(other))),
    holes: List.filled(count, []),
    rims: List.filled(count, []),
    met_by: List.filled(count, -1),
    beyond: List.filled(count, 0),
  }

  var queue = Queue { degrees: List.filled(count, none) }, hubs = List<Int>()
  for point in 0..count {
    if is_hub[point] { hubs.push(point) } else { queue.put(point, net.ties[point].size) }
  }

  var order = List<Int>()
  while queue.pop() is some(point) {
    order.push(point)
    var rim = net.remove(point)
    for other in rim {
      further = net.join_rim(other, point)
      if further > 0 {
        queue.put(other, further + rim.size - 1)
      } else {
        // Its neighbors are all tied to each other already, so it can go as well.
        queue.remove(other)
        order.push(other)
      }
    }

    rim.retain(other => queue.has(other))
    net.rims[point] = rim
  }

  order + hubs
}

// Makes one hole of a point and the holes beside it, and returns its rim.
fn Remnant.remove(edit self, point: Int) -> List<u32> {
  var rim = replace(edit @ties[point], [])
  for hole in replace(edit @holes[point], []) { rim.append(replace(edit @rims[hole], [])) }
  @met_by[point] = point
  rim.retain(other => replace(edit @met_by[other], point) != point)

  for other in rim {
    for hole in @holes[other] {
      if replace(edit @met_by[hole], point) != point { @beyond[hole] = @rims[hole].size }
      @beyond[hole] -= 1
    }
  }

  rim
}

// Puts a point on the latest hole's rim, and forgets whatever that makes redundant. Returns at
// least the number of its neighbors that aren't on that rim, and zero only if there are none.
fn Remnant.join_rim(edit self, point: Int, latest: Int) -> Int {
  @ties[point].retain(other => @met_by[other] != latest)
  @holes[point].retain(hole => @beyond[hole] > 0)
  further = @ties[point].size + @holes[point].sum(hole => @beyond[hole])
  @holes[point].push(u32(latest))
  further
}

// Points in piles, by their number of neighbors. One that moves leaves a stale entry behind.
type Queue { degrees: List<Int?>, piles: List<List<u32>> = [], lowest: Int = 0 }

fn Queue.has(self, point: Int) -> Bool { @degrees[point] is not none }
fn Queue.remove(edit self, point: Int) { @degrees[point] = none }

fn Queue.put(edit self, point: Int, degree: Int) {
  if replace(edit @degrees[point], degree) == degree { return }
  @piles.grow_to(degree + 1, [])
  @piles[degree].push(u32(point))
  @lowest = min(@lowest, degree)
}

// Removes and returns a point that has the fewest neighbors.
fn Queue.pop(edit self) -> Int? {
  while @lowest < @piles.size {
    while @piles[@lowest].pop() is some(point) {
      if @degrees[point] != @lowest { continue }
      @remove(point)
      return point
    }

    @lowest += 1
  }

  none
}
