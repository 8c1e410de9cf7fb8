// Adds points along long edges, so that borders can bend and the ground between them can stretch.

import ./borders { Borders, edge_key }
import ./grid { GridPoint, is_obtuse, turn }
import ./mesh { Mesh, next, previous }
import ./terms/frame { keeps_lines }
import ./terms/links { Waypoints, are_new, links, split_path }
import ./terms/rounds { is_same_but_for_corners }

// However small a ring is, edges at its corners should be about this share of its width.
const ring_spacing = 0.125

// Away from a small ring, edges get longer by this much for each unit of distance from it.
const grading = 1.0

// A corner counts as close to a border if its angle is over 173 degrees, whose cotangent is -8.
// With much less, thin layers would get more points each time they slid a little past each other.
const max_flatness = 8.0

// A point that's added to face a corner is a corner that the next border may have to face. Round a
// circle of thin regions that could go on for thousands of passes, where most maps need about 20.
// So after this many, only long edges are split, and the rest is left to the next round.
const max_facing_passes = 64

// Rounding to the grid would distort edges of fewer cells than this.
const finest_spacing = 65536.0

// Splits each edge that's longer than `longest`, or is long for a ring near it. Afterward the
// borders have the mesh's points, and run through those that were added along them.
// Returns the length that it aimed for at each point, and where it split the borders.
pub fn refine(
  edit mesh: Mesh,
  edit borders: Borders,
  longest: F64,
) -> (List<F64>, ProofOnly<Waypoints>) {
  claim borders.region_count == old borders.region_count
    and borders.rings.size == (old borders.rings).size
  claim every i, ring in old borders.rings {
    is_same_but_for_corners(ring, borders.rings[i])
      and links(borders.rings[i]) == split_path(result.1, links(ring))
  }

  claim are_new(result.1, (old mesh.points).size) and keeps_lines(result.1, mesh.points)
  claim borders.points == mesh.points and (old mesh.points).is_prefix_of(mesh.points)

  var spacings = List.filled(mesh.points.size, longest)
  for ring in borders.rings {
    if ring.twice_signed_area(borders.points) == 0 { continue }
    spacing = max(ring.span(borders.points) * ring_spacing, finest_spacing)
    for corner in ring.corners { spacings[corner] = min(spacings[corner], spacing) }
  }

  var waypoints = Waypoints(), passes = 0
  while split_long_edges(
    edit mesh,
    edit spacings,
    edit waypoints,
    longest,
    passes < max_facing_passes,
  ) {
    invariant are_added(waypoints, (old mesh.points).size, mesh.points)

    passes += 1
  }

  borders.points = mesh.points
  for edit ring in borders.rings { ring.reroute(waypoints) }
  (spacings, proof_only(waypoints))
}

spec fn are_added(waypoints: Waypoints, first: Int, points: [GridPoint]) -> Bool {
  are_new(waypoints, first) and first <= points.size and keeps_lines(waypoints, points)
}

// Makes one pass over the mesh, and says whether it split anything. `spacings` has the length that
// edges should have at each point, and `waypoints` gets the point that each border is split at.
fn split_long_edges(
  edit mesh: Mesh,
  edit spacings: List<F64>,
  edit waypoints: Waypoints,
  longest: F64,
  faces_corners: Bool,
) -> Bool {
  claim (old mesh.points).is_prefix_of(mesh.points)
  claim every first: Int {
    if are_added(old waypoints, first, old mesh.points) { are_added(waypoints, first, mesh.points) }
  }

  points_before = mesh.points.size
  for side in 0..mesh.side_count() {
    invariant every first: Int {
      if are_added(old waypoints, first, old mesh.points) {
        are_added(waypoints, first, mesh.points)
      }
    }

    (from, to) = (mesh.from(side), mesh.to(side))
    length = mesh.length(side)
    spacings[to] = min(spacings[to], spacings[from] + grading * length)

    spacing = min(min(spacings[from], spacings[to]) + grading * length / 2.0, longest)
    is_long = length > spacing and not would_crowd(mesh, side)
    foot = if faces_corners { foot_of_close_corner(mesh, side) } else { none }
    share = foot else if is_long { 0.5 } else { continue }

    is_border = mesh.is_border(side)
    added = mesh.split(side, share) else continue
    spacings.push(spacing)
    if is_border { waypoints[edge_key(from, to)] = added }
  }

  mesh.points.size > points_before
}

// Says whether an edge's middle could be close to a corner or to a border. Unless it's a border
// itself, such an edge is better left, since it gets flipped away as one beside it is split.
fn would_crowd(mesh: Mesh, side: Int) -> Bool {
  twin = mesh.twin(side) else return false
  if mesh.is_border(side) { return false }

  (a, b) = (mesh.points[mesh.from(side)], mesh.points[mesh.to(side)])
  [side, twin].any(it => is_obtuse(a, mesh.points[mesh.opposite(it)], b))
    or [next(side), previous(side), next(twin), previous(twin)].any(it => {
      is_fixed(mesh, it) and mesh.length(it) > 0.95 * a.distance(b)
    })
}

fn is_fixed(mesh: Mesh, side: Int) -> Bool { mesh.is_border(side) or mesh.twin(side) is none }

// Two borders that run close together can only bend where both have a point. So if a border passes
// close by its triangle's corner, this returns how far along it that corner is.
fn foot_of_close_corner(mesh: Mesh, side: Int) -> F64? {
  if not is_fixed(mesh, side) { return none }

  (a, b) = (mesh.points[mesh.from(side)], mesh.points[mesh.to(side)])
  corner = mesh.points[mesh.opposite(side)]
  if -corner.to(a).dot(corner.to(b)) <= max_flatness * F64(turn(a, b, corner)) { return none }
  a.to(corner).dot(a.to(b)) / a.to(b).length_squared()
}
