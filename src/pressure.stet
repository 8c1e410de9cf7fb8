// Pushes borders outward or inward, by treating the map as a rubber sheet and inflating its
// regions.
//
// A pressure p in a region grows every part of it by about p times its area, and slides the rest of
// the sheet out of the way with little change of area. That's what keeps shapes recognizable.

import math
import vectors { vec2 }
import ./borders { Borders }
import ./grid { GridPoint, turn }
import ./mesh { Mesh }
import ./springs { Net, Spring, Vector }

// Each region leaks a little, so one that's hemmed in can't build up an unlimited pressure.
const leak = 0.01

// The search for pressures ends when this share of the wanted growth is left, since the next step
// will make up for it.
const good_enough = 0.05
const max_adjustments = 20

// A triangle is stiffened if an edge that touches it is this many times its size, or if it's fewer
// than this many cells high.
const safe_contrast = 16.0
const safe_height = 1e5

// A border that's jagged at many scales adds up a strain from each. Stiffening its detail by this
// power of how fine it is keeps that sum small, so the detail rides along and keeps its shape.
const detail_stiffening = 0.75

// A ring is thin if it's this many times as long as it's wide. Its triangles then count as tiny or
// fine only beside a few times its width. Otherwise most would be stiffened, and the rest would
// have to do all of its shrinking, and be crushed.
const thin_aspect = 32.0
const thin_widths = 4.0

// Returns the mesh as a sheet that resists stretching evenly, and slides along the frame.
pub fn rubber_sheet(mesh: Mesh, borders: Borders, spacings: [F64], far_corner: GridPoint) -> Net {
  thicknesses = sheet_thicknesses(mesh, spacings, thin_scales(borders))
  var springs = List<Spring>()
  for side in 0..mesh.side_count() {
    var stiffness = thicknesses[side / 3] * side_stiffness(mesh, side)
    if mesh.twin(side) is some(twin) {
      if twin < side { continue }
      stiffness += thicknesses[twin / 3] * side_stiffness(mesh, twin)
    }

    springs.push(Spring { a: mesh.from(side), b: mesh.to(side), stiffness })
  }

  freedoms =
    mesh.points.map(point => vec2(freedom(point.x, far_corner.x), freedom(point.y, far_corner.y)))
  Net(springs, freedoms)
}

// Returns how much stiffer than the plain sheet each triangle is. That protects three kinds from
// being crushed: one that's tiny beside its neighbors, and so bears forces that are large for its
// size, one in a border's fine detail, and one that's getting too thin for the grid.
fn sheet_thicknesses(mesh: Mesh, spacings: [F64], scales: [F64]) -> List<F64> {
  lengths = List.filled_by(mesh.side_count(), side => mesh.length(side))
  var longest_at = List.filled(mesh.points.size, 0.0)
  for side, length in lengths {
    for end in [mesh.from(side), mesh.to(side)] { longest_at[end] = max(longest_at[end], length) }
  }

  List.filled_by(mesh.triangle_count(), triangle => {
    [a, b, c] = mesh.corners(triangle)
    base = max(lengths[3 * triangle], max(lengths[3 * triangle + 1], lengths[3 * triangle + 2]))
    height = F64(mesh.twice_area(triangle, mesh.points)) / base
    scale = max(scales[a], max(scales[b], scales[c]))
    load = min(scale, max(longest_at[a], max(longest_at[b], longest_at[c])))
    fineness = min(min(scale, spacings[a]), min(spacings[b], spacings[c])) / (safe_contrast * base)
    max(1.0, max(load / (safe_contrast * base), fineness.pow(detail_stiffening)))
      * max(1.0, safe_height / height)
  })
}

// Returns, for each point, the most that a triangle there is compared with if its ring is thin.
fn thin_scales(borders: Borders) -> List<F64> {
  var scales = List.filled(borders.points.size, F64.infinity())
  for ring in borders.rings {
    area = F64(ring.twice_signed_area(borders.points).abs()) / 2.0
    if area == 0.0 { continue }

    length = ring.span(borders.points)
    width = area / length
    if length < thin_aspect * width { continue }
    for corner in ring.corners { scales[corner] = min(scales[corner], thin_widths * width) }
  }

  scales
}

fn freedom(at: Int, end: Int) -> F64 {
  if 0 < at < end { 1.0 } else { 0.0 }
}

// Returns half the cotangent of the angle that faces a side. With that stiffness, springs act as an
// even sheet would, whatever the triangles' shapes.
fn side_stiffness(mesh: Mesh, side: Int) -> F64 {
  (a, b) = (mesh.points[mesh.from(side)], mesh.points[mesh.to(side)])
  apex = mesh.points[mesh.opposite(side)]
  apex.to(a).dot(apex.to(b)) / (2.0 * F64(turn(a, b, apex)))
}

// Returns a move for each point, such that the regions grow by about the amounts in `wanted`.
//
// One region's pressure affects its neighbors too, so the pressures are found together, by
// conjugate gradients.
pub fn push(sheet: Net, borders: Borders, wanted: [F64]) -> List<Vector> {
  areas = borders.areas()
  handles = border_handles(borders)
  var moves = List.filled(borders.points.size, Vector.zero())
  var unmet = copy wanted, pressures = per_area(unmet, areas)
  var energy = math.dot(unmet, pressures)

  // The energy is most sensitive to small regions, and the plain sum to large ones.
  enough_energy = energy * good_enough * good_enough
  enough_area = math.sum_of(wanted, area => area.abs()) * good_enough
  for _ in 0..max_adjustments {
    if energy <= enough_energy and math.sum_of(unmet, area => area.abs()) <= enough_area { break }

    var forces = List.filled(borders.points.size, Vector.zero())
    for handle in handles {
      forces[handle.point] += handle.outward.scale(pressures[handle.region])
    }

    response = sheet.give(forces)

    var growth = List.filled_by(areas.size, region => leak * areas[region] * pressures[region])
    for handle in handles {
      growth[handle.region] += handle.outward.dot(response[handle.point])
    }

    amount = energy / math.dot(pressures, growth)
    for point, edit move in moves { move += response[point].scale(amount) }
    for region, edit area in unmet { area -= growth[region] * amount }

    rates = per_area(unmet, areas)
    last_energy = replace(edit energy, math.dot(unmet, rates))
    for region, edit pressure in pressures {
      pressure = rates[region] + pressure * energy / last_energy
    }
  }

  moves
}

fn per_area(amounts: [F64], areas: [F64]) -> List<F64> {
  List.filled_by(areas.size, region => amounts[region] / areas[region])
}

// A corner of a region. Moving it by a small m adds `outward.dot(m)` to the region's area, and a
// pressure p pushes it with the force `outward.scale(p)`.
data Handle { region: Int, point: Int, outward: Vector }

fn border_handles(borders: Borders) -> List<Handle> {
  var handles = List<Handle>()
  for ring in borders.rings {
    var before = ring.corners.last() else continue
    half = if ring.is_region_on_left { 0.5 } else { -0.5 }
    for index, point in ring.corners {
      along = borders.points[before].to(borders.points[ring.corner_after(index)])
      handles.push(Handle {
        region: ring.region,
        point,
        outward: vec2(along.y, -along.x).scale(half),
      })

      before = point
    }
  }

  handles
}
