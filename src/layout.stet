// Lays the borders into a mesh, and makes them a map: one where nothing crosses, and no place is in
// two regions. Slivers are mended, and anything more is refused.

import ./borders { Borders }
import ./grid { GridPoint, is_obtuse, turn, weighted_mean }
import ./mesh { Crossing, Mesh, next, previous }
import ./nearby { distance_to_segment }
import ./snap { Sources, snap_finely, unordered }
import ./survey { Clash, Survey }
import ./terms/frame { is_in_frame }
import ./terms/links { Link, Middles }

// An overlap is measured at these blends of each triangle's corners.
const samples: List<[i128; 3]> = [
  [1, 1, 1],
  [62, 1, 1],
  [1, 62, 1],
  [1, 1, 62],
  [1, 32, 32],
  [32, 1, 32],
  [32, 32, 1],
]

// Returns a mesh that has every border as an edge. The borders' points keep their indexes.
pub fn triangulate(borders: Borders, corner: GridPoint) -> Mesh fails Crossing {
  claim if succeeds { borders.points.is_prefix_of(result.points) }

  (mesh, crossings) = lay(borders, corner)
  if crossings.first() is some(crossing) { fail crossing }
  mesh
}

// Does the same, but leaves out each edge that would cross an earlier one.
fn lay(borders: Borders, corner: GridPoint) -> (Mesh, List<Crossing>) {
  claim borders.points.is_prefix_of(result.0.points)

  var mesh = Mesh(borders.points, corner), crossings = List<Crossing>()
  for ring in borders.rings {
    for (from, to) in ring.edges() {
      mesh.add_border(from, to) catch crossing { crossings.push(crossing) }
    }
  }

  mesh.restore_delaunay(List.filled_by(mesh.side_count(), side => side))
  (mesh, crossings)
}

// Makes a map of borders that have just been snapped.
pub fn mend(edit borders: Borders, sources: Sources, survey: Survey, corner: GridPoint)
    fails Clash {
  proved require is_in_frame(borders.points, corner)
  claim is_in_frame(borders.points, corner)

  mesh = uncross(edit borders, sources, survey, corner)
  for detours in [
    out_of_slivers(mesh, find_slivers(mesh, borders, survey)),
    to_corners_in_reach(mesh, borders.points, sources, survey.reach),
  ] {
    for edit ring in borders.rings { ring.subdivide(detours) }
  }
}

// Gives edges a corner where they cross, and returns a mesh that has them all.
fn uncross(edit borders: Borders, sources: Sources, survey: Survey, corner: GridPoint) -> Mesh
    fails Clash {
  proved require is_in_frame(borders.points, corner)
  claim is_in_frame(borders.points, corner)

  loop {
    borders.rings = snap_finely(borders)
    (mesh, crossings) = lay(borders, corner)
    if crossings.is_empty() { return mesh }

    var known = Set.of(borders.points)
    for Crossing { added, existing } in crossings {
      (a, b) = (borders.points[added.0], borders.points[added.1])
      (c, d) = (borders.points[existing.0], borders.points[existing.1])
      near = weighted_mean([a, b], [turn(c, d, b).abs(), turn(c, d, a).abs()])
      if sources.get(unordered(added.0, added.1)) is some(one)
          and sources.get(unordered(existing.0, existing.1)) is some(other)
          and survey.is_clear_crossing(one, other) {
        fail Clash {
          one: region_along(added, borders),
          other: region_along(existing, borders),
          near,
        }
      }

      if near.x > corner.x or near.y > corner.y { panic("edges cross between their ends") }
      if known.add(near) { borders.points.push(near) }
    }
  }
}

fn region_along(edge: Link, borders: Borders) -> Int {
  ring =
    borders.rings.first_where(ring => ring.edges().any(it => it == edge or it == (edge.1, edge.0)))
  ring?.region else panic("every border comes from a ring")
}

// What each ring that goes round a place adds to its region there, which should be 1 for an outline
// and -1 for a hole. If that's no way for a map to be, `suspects` has the regions of those rings.
data Cover { layers: Map<Int, Int> = Map(), suspects: List<Int> = [] }

fn Cover.new(take layers: Map<Int, Int>, borders: Borders) -> Cover {
  layers.retain((_, layer) => layer != 0)
  var totals = Map<Int, Int>(), is_twisted = false
  for index, layer in layers {
    ring = borders.rings[index]
    totals.get_or_insert(ring.region, 0) += layer
    is_twisted = is_twisted or layer != if ring.is_hole { -1 } else { 1 }
  }

  claims = totals.values().filter(total => total != 0)
  is_sound = not is_twisted and (claims.is_empty() or claims == [1])
  Cover { layers, suspects: if is_sound { [] } else { totals.keys() } }
}

// Says of each triangle whether it's in a sliver. It spreads inward from the frame, and keeps track
// of the rings that it's in as it crosses each border.
fn find_slivers(mesh: Mesh, borders: Borders, survey: Survey) -> List<Bool> fails Clash {
  var on_left = Map<Link, List<Int>>()
  for index, ring in borders.rings {
    for (from, to) in ring.edges() {
      edge = if ring.is_region_on_left { (from, to) } else { (to, from) }
      on_left.get_or_insert(edge, []).push(index)
    }
  }

  var entries = Deque<(Int, Frozen<Cover>)>()
  for side in 0..mesh.side_count() {
    if mesh.twin(side) is none { entries.push_back((side, Frozen.of(Cover {}))) }
  }

  var is_visited = List.filled(mesh.triangle_count(), false), is_sliver = copy is_visited
  while entries.pop_front() is some((side, outside)) {
    triangle = side / 3
    if replace(edit is_visited[triangle], true) { continue }

    var cover = outside
    if mesh.is_border(side) {
      (from, to) = (mesh.from(side), mesh.to(side))
      var layers = copy outside.layers
      for (edge, change) in [((from, to), 1), ((to, from), -1)] {
        for ring in on_left.get(edge) else continue { layers.get_or_insert(ring, 0) += change }
      }

      cover = Frozen.of(Cover.new(layers, borders))
    }

    if not cover.suspects.is_empty() {
      corners = mesh.corners(triangle).map(corner => mesh.points[corner])
      for weights in samples {
        if survey.clash_at(weighted_mean(corners, weights), cover.suspects) is some(clash) {
          fail clash
        }
      }

      is_sliver[triangle] = true
    }

    // Borders wait, so that a cover is worked out just once for all the ground that has it.
    for exit in 3 * triangle..3 * triangle + 3 {
      twin = mesh.twin(exit) else continue
      entry = (twin, cover)
      if mesh.is_border(exit) { entries.push_back(entry) } else { entries.push_front(entry) }
    }
  }

  is_sliver
}

// A detour takes all of the edges along one side of a triangle round its other two sides. So they
// stay shared and cross nothing, and the triangle goes to whatever is beyond that side.
//
// These give each triangle of a sliver to its neighbor along the longest side that has one.
fn out_of_slivers(mesh: Mesh, take is_sliver: List<Bool>) -> Middles {
  var detours = Middles(), shores = Heap<(F64, Int)>()
  for side in 0..mesh.side_count() {
    is_inner = mesh.twin(side) is some(twin) and is_sliver[twin / 3]
    if is_sliver[side / 3] and not is_inner { shores.push((mesh.length(side), side), is_longer) }
  }

  while shores.pop(is_longer) is some((_, side)) {
    if not replace(edit is_sliver[side / 3], false) { continue }
    detours[unordered(mesh.from(side), mesh.to(side))] = mesh.opposite(side)
    for twin in sides_beyond(mesh, side) { shores.push((mesh.length(twin), twin), is_longer) }
  }

  detours
}

fn is_longer(one: (F64, Int), other: (F64, Int)) -> Bool { one.0 > other.0 }

// Snapping passes a corner by if others are nearer. These detours join it after all, where it's
// beside an edge and nothing is in the way.
fn to_corners_in_reach(mesh: Mesh, corners: [GridPoint], sources: Sources, reach: F64) -> Middles {
  var detours = Middles(), pending = List<Int>()
  for first in 0..mesh.side_count() {
    if not mesh.is_border(first) or mesh.twin(first) is none { continue }
    (a, b) = sources.get(unordered(mesh.from(first), mesh.to(first))) else continue
    pending.push(first)
    while pending.pop() is some(side) {
      (from, to, apex) = (mesh.from(side), mesh.to(side), mesh.opposite(side))
      corner = corners.get(apex) else continue
      if not is_obtuse(corners[from], corner, corners[to]) { continue }
      if distance_to_segment(corner, a, b) > reach or detours.has(unordered(from, to)) { continue }
      detours[unordered(from, to)] = apex
      pending.extend(sides_beyond(mesh, side))
    }
  }

  detours
}

// Returns the twins of the other two sides of a side's triangle.
fn sides_beyond(mesh: Mesh, side: Int) -> List<Int> {
  [next(side), previous(side)].filter_map(other => mesh.twin(other))
}
