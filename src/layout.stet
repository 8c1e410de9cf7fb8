// Lays the borders into a mesh, which shows whether they make a map: one where nothing crosses, and
// no place is in two regions.

import ./borders { Borders, Ring }
import ./grid { Grid, GridPoint, turn, weighted_mean }
import ./mesh { Crossing, Mesh }
import ./shapes { Problem, Region }

// Two regions that both claim the ground near a point. They're the same if its own rings disagree.
data Clash { one: Int, other: Int, near: GridPoint }

// Returns a mesh that has every border as an edge. The borders' points keep their indexes.
pub fn triangulate(borders: Borders, corner: GridPoint) -> Mesh fails Crossing {
  claim if succeeds { borders.points.is_prefix_of(result.points) }

  var mesh = Mesh(borders.points, corner)
  for ring in borders.rings {
    for (from, to) in ring.edges() { mesh.add_border(from, to) }
  }

  mesh.restore_delaunay(List.filled_by(mesh.side_count(), side => side))
  mesh
}

pub fn check_layout(borders: Borders, regions: [Region], grid: Grid) fails Problem {
  claim succeeds or fails :tangled(_, _) or fails :overlap(_, _, _) or fails :no_area(_)

  {
    find_clash(borders, grid.corner)

    // A ring could also cross itself at a corner, and have other rings hide the damage.
    for ring in borders.rings {
      if Set.of(ring.corners).size < ring.corners.size {
        find_clash(alone(ring, borders), grid.corner)
      }
    }
  } catch clash {
    near = grid.point(clash.near)
    first = regions[min(clash.one, clash.other)].name
    if clash.one == clash.other { fail :tangled(first, near) }
    fail :overlap(first, regions[max(clash.one, clash.other)].name, near)
  }

  for index, area in borders.areas() {
    if area <= 0.0 { fail :no_area(regions[index].name) }
  }
}

// Returns a map that has just one ring, as an outline.
fn alone(ring: Ring, borders: Borders) -> Borders {
  var indexes = Map<Int, Int>(), corners = List<Int>()
  for corner in ring.corners {
    unused = indexes.size
    corners.push(indexes.get_or_insert(corner, unused))
  }

  is_region_on_left = ring.is_region_on_left != ring.is_hole
  Borders {
    points: indexes.keys().map(corner => borders.points[corner]),
    rings: [Ring { ..ring, corners, is_hole: false, is_region_on_left }],
    region_count: borders.region_count,
  }
}

// Spreads inward from the frame, and keeps track of which region it's in as it crosses each border.
fn find_clash(borders: Borders, corner: GridPoint) fails Clash {
  mesh = triangulate(borders, corner) catch crossing { fail clash_at(crossing, borders) }
  owners = left_owners(borders)

  var is_visited = List.filled(mesh.triangle_count(), false), entries = List<(Int, Int?)>()
  for side in 0..mesh.side_count() {
    if mesh.twin(side) is none { entries.push((side, none)) }
  }

  while entries.pop() is some((side, coming_from)) {
    (from, to) = (mesh.from(side), mesh.to(side))
    near = mesh.points[from]
    var inside = coming_from
    if owners.get((to, from)) is some(left_behind) {
      if inside != left_behind { fail Clash { one: left_behind, other: left_behind, near } }
      inside = none
    }

    if owners.get((from, to)) is some(entered) {
      if inside is some(other) { fail Clash { one: entered, other, near } }
      inside = entered
    }

    triangle = side / 3
    if is_visited[triangle] { continue }
    is_visited[triangle] = true
    for exit in 3 * triangle..3 * triangle + 3 {
      if mesh.twin(exit) is some(twin) { entries.push((twin, inside)) }
    }
  }
}

// Returns the region on the left of each edge, unless that region is on its right as well.
fn left_owners(borders: Borders) -> Map<(Int, Int), Int> fails Clash {
  var counts = Map<(Int, Int, Int), Int>()
  for ring in borders.rings {
    for (from, to) in ring.edges() {
      change = if ring.is_region_on_left == (from < to) { 1 } else { -1 }
      counts.get_or_insert((min(from, to), max(from, to), ring.region), 0) += change
    }
  }

  var owners = Map<(Int, Int), Int>()
  for (low, high, region), count in counts {
    edge = if count > 0 { (low, high) } else { (high, low) }
    for _ in 0..count.abs() {
      if owners.get(edge) is some(other) {
        fail Clash { one: region, other, near: borders.points[low] }
      }

      owners[edge] = region
    }
  }

  owners
}

fn clash_at(crossing: Crossing, borders: Borders) -> Clash {
  (a, b) = (borders.points[crossing.added.0], borders.points[crossing.added.1])
  (c, d) = (borders.points[crossing.existing.0], borders.points[crossing.existing.1])
  near = weighted_mean([a, b], [turn(c, d, b).abs(), turn(c, d, a).abs()])
  Clash {
    one: region_along(crossing.added, borders),
    other: region_along(crossing.existing, borders),
    near,
  }
}

fn region_along(edge: (Int, Int), borders: Borders) -> Int {
  ring =
    borders.rings.first_where(ring => ring.edges().any(it => it == edge or it == (edge.1, edge.0)))
  ring?.region else panic("every border comes from a ring")
}
