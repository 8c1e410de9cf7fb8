// Makes a map of borders that have just been snapped: one where nothing crosses, and no place is in
// two regions. Slivers are mended, and anything more is refused.
//
// Both repairs are made by detours. A detour takes all of the edges along one side of a triangle
// round its other two sides. So they stay shared and cross nothing, and the triangle goes to
// whatever is beyond that side.

import ../borders { Borders, Ring, edge_key }
import ../grid { GridPoint, is_obtuse }
import ../mesh { Mesh, next, previous }
import ../nearby { distance_to_segment }
import ../terms/frame { is_in_frame }
import ../terms/links { Waypoints }
import ./slivers { find_slivers }
import ./snap { Sources }
import ./survey { Clash, Survey }
import ./uncross { uncross }

pub fn mend(edit borders: Borders, sources: Sources, survey: Survey, far_corner: GridPoint)
    fails Clash {
  proved require is_in_frame(borders.points, far_corner)
  claim is_in_frame(borders.points, far_corner)

  mesh = uncross(edit borders, sources, survey, far_corner)
  is_sliver = find_slivers(mesh, borders, survey)

  // Both repairs are planned on this one mesh, which has the borders as they were before either.
  remove_slivers(edit borders.rings, mesh, is_sliver)
  join_passed_corners(edit borders.rings, borders.points, mesh, sources, survey.reach)
}

// Gives each triangle of a sliver to its neighbor along the longest side that has one.
fn remove_slivers(edit rings: [Ring], mesh: Mesh, take is_sliver: List<Bool>) {
  var detours = Waypoints(), shores = Heap<(F64, Int)>()
  for side in 0..mesh.side_count() {
    is_inner = mesh.twin(side) is some(twin) and is_sliver[twin / 3]
    if is_sliver[side / 3] and not is_inner { shores.push((mesh.length(side), side), is_longer) }
  }

  while shores.pop(is_longer) is some((_, side)) {
    if not replace(edit is_sliver[side / 3], false) { continue }
    detours[edge_key(mesh.from(side), mesh.to(side))] = mesh.opposite(side)
    for twin in sides_beyond(mesh, side) { shores.push((mesh.length(twin), twin), is_longer) }
  }

  for edit ring in rings { ring.reroute(detours) }
}

fn is_longer(one: (F64, Int), other: (F64, Int)) -> Bool { one.0 > other.0 }

// Snapping passes a corner by if others are nearer. This joins it after all, where it's beside an
// edge and nothing is in the way.
fn join_passed_corners(
  edit rings: [Ring],
  corners: [GridPoint],
  mesh: Mesh,
  sources: Sources,
  reach: F64,
) {
  var detours = Waypoints(), pending = List<Int>()
  for first in 0..mesh.side_count() {
    if not mesh.is_border(first) or mesh.twin(first) is none { continue }
    (a, b) = sources.get(edge_key(mesh.from(first), mesh.to(first))) else continue
    pending.push(first)
    while pending.pop() is some(side) {
      (from, to, apex) = (mesh.from(side), mesh.to(side), mesh.opposite(side))
      corner = corners.get(apex) else continue
      if not is_obtuse(corners[from], corner, corners[to]) { continue }
      if distance_to_segment(corner, a, b) > reach or detours.has(edge_key(from, to)) { continue }
      detours[edge_key(from, to)] = apex
      pending.extend(sides_beyond(mesh, side))
    }
  }

  for edit ring in rings { ring.reroute(detours) }
}

// Returns the twins of the other two sides of a side's triangle.
fn sides_beyond(mesh: Mesh, side: Int) -> List<Int> {
  [next(side), previous(side)].filter_map(other => mesh.twin(other))
}
