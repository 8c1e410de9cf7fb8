// Pushes borders outward or inward, by treating the map as a rubber sheet and inflating its
// regions.
//
// A pressure p in a region grows every part of it by about p times its area, and slides the rest of
// the sheet out of the way with little change of area. That's what keeps shapes recognizable.

import math
import vectors { vec2 }
import ./borders { Borders }
import ./springs { Net, Vector }

// Each region leaks a little, so one that's hemmed in can't build up an unlimited pressure.
const leak = 0.01

// The search for pressures ends when this share of the wanted growth is left, since the next step
// will make up for it.
const good_enough = 0.05
const max_adjustments = 20

// Returns a move for each point, such that the regions grow by about the amounts in `wanted`.
//
// One region's pressure affects its neighbors too, so the pressures are found together, by
// conjugate gradients.
pub fn push(sheet: Net, borders: Borders, wanted: [F64]) -> List<Vector> {
  areas = borders.areas()
  handles = border_handles(borders)
  var moves = List.filled(borders.points.size, Vector.zero())
  var unmet = copy wanted, pressures = per_area(unmet, areas)
  var energy = math.dot(unmet, pressures)

  // The energy is most sensitive to small regions, and the plain sum to large ones.
  enough_energy = energy * good_enough * good_enough
  enough_area = math.sum_of(wanted, area => area.abs()) * good_enough
  for _ in 0..max_adjustments {
    if energy <= enough_energy and math.sum_of(unmet, area => area.abs()) <= enough_area { break }

    var forces = List.filled(borders.points.size, Vector.zero())
    for handle in handles {
      forces[handle.point] += handle.outward.scale(pressures[handle.region])
    }

    response = sheet.give(forces)

    var growth = List.filled_by(areas.size, region => leak * areas[region] * pressures[region])
    for handle in handles {
      growth[handle.region] += handle.outward.dot(response[handle.point])
    }

    amount = energy / math.dot(pressures, growth)
    for point, edit move in moves { move += response[point].scale(amount) }
    for region, edit area in unmet { area -= growth[region] * amount }

    rates = per_area(unmet, areas)
    last_energy = replace(edit energy, math.dot(unmet, rates))
    for region, edit pressure in pressures {
      pressure = rates[region] + pressure * energy / last_energy
    }
  }

  moves
}

fn per_area(amounts: [F64], areas: [F64]) -> List<F64> {
  List.filled_by(areas.size, region => amounts[region] / areas[region])
}

// A corner of a region. Moving it by a small m adds `outward.dot(m)` to the region's area, and a
// pressure p pushes it with the force `outward.scale(p)`.
data Handle { region: Int, point: Int, outward: Vector }

fn border_handles(borders: Borders) -> List<Handle> {
  var handles = List<Handle>()
  for ring in borders.rings {
    var before = ring.corners.last() else continue
    half = if ring.is_region_on_left { 0.5 } else { -0.5 }
    for index, point in ring.corners {
      along = borders.points[before].to(borders.points[ring.corner_after(index)])
      handles.push(Handle {
        region: ring.region,
        point,
        outward: vec2(along.y, -along.x).scale(half),
      })

      before = point
    }
  }

  handles
}
