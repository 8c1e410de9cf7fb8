// Finds the overlaps that are left after snapping, between two regions or one region's own rings.

import ../borders { Borders }
import ../grid { weighted_mean }
import ../mesh { Mesh }
import ../terms/links { Link }
import ./survey { Clash, Survey }

// An overlap may be thickest anywhere in a triangle, so it's measured at the middle, beside each
// corner and beside the middle of each side. These are the corners' weights for those places. All
// but the first are about a 64th of the way in from a side: that's near enough to see almost all of
// the overlap's thickness there, but off the border, where a point is on neither side.
const samples: List<[i128; 3]> = [
  [1, 1, 1],
  [62, 1, 1],
  [1, 62, 1],
  [1, 1, 62],
  [1, 32, 32],
  [32, 1, 32],
  [32, 32, 1],
]

// What each ring that goes round a place adds to its region there, which should be 1 for an outline
// and -1 for a hole. If that's no way for a map to be, `suspects` has the regions of those rings.
data Cover { layers: Map<Int, Int> = Map(), suspects: List<Int> = [] }

fn Cover.new(take layers: Map<Int, Int>, borders: Borders) -> Cover {
  layers.retain((_, layer) => layer != 0)
  var totals = Map<Int, Int>(), is_twisted = false
  for index, layer in layers {
    ring = borders.rings[index]
    totals.get_or_insert(ring.region, 0) += layer
    is_twisted = is_twisted or layer != if ring.is_hole { -1 } else { 1 }
  }

  claims = totals.values().filter(total => total != 0)
  is_sound = not is_twisted and (claims.is_empty() or claims == [1])
  Cover { layers, suspects: if is_sound { [] } else { totals.keys() } }
}

// Says of each triangle whether it's in a sliver, or fails if an overlap is more than that. It
// spreads inward from the frame, and keeps track of the rings that it's in as it crosses each
// border.
pub fn find_slivers(mesh: Mesh, borders: Borders, survey: Survey) -> List<Bool> fails Clash {
  var on_left = Map<Link, List<Int>>()
  for index, ring in borders.rings {
    for (from, to) in ring.edges() {
      edge = if ring.is_region_on_left { (from, to) } else { (to, from) }
      on_left.get_or_insert(edge, []).push(index)
    }
  }

  var entries = Deque<(Int, Frozen<Cover>)>()
  for side in 0..mesh.side_count() {
    if mesh.twin(side) is none { entries.push_back((side, Frozen.of(Cover {}))) }
  }

  var is_visited = List.filled(mesh.triangle_count(), false), is_sliver = copy is_visited
  while entries.pop_front() is some((side, outside)) {
    triangle = side / 3
    if replace(edit is_visited[triangle], true) { continue }

    var cover = outside
    if mesh.is_border(side) {
      (from, to) = (mesh.from(side), mesh.to(side))
      var layers = copy outside.layers
      for (edge, change) in [((from, to), 1), ((to, from), -1)] {
        for ring in on_left.get(edge) else continue { layers.get_or_insert(ring, 0) += change }
      }

      cover = Frozen.of(Cover.new(layers, borders))
    }

    if not cover.suspects.is_empty() {
      corners = mesh.corners(triangle).map(corner => mesh.points[corner])
      for weights in samples {
        if survey.clash_at(weighted_mean(corners, weights), cover.suspects) is some(clash) {
          fail clash
        }
      }

      is_sliver[triangle] = true
    }

    // Borders wait, so that a cover is worked out just once for all the ground that has it.
    for exit in 3 * triangle..3 * triangle + 3 {
      twin = mesh.twin(exit) else continue
      entry = (twin, cover)
      if mesh.is_border(exit) { entries.push_back(entry) } else { entries.push_front(entry) }
    }
  }

  is_sliver
}
