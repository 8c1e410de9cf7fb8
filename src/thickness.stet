// Thickens the rubber sheet where it would otherwise be crushed. Three kinds of triangle need that,
// and each has a function here that says how many times stiffer than the plain sheet it should be.
// A triangle's size is the length of its longest side.

import ./borders { Borders }
import ./mesh { Mesh }

// A triangle is small for its surroundings once they're this many times its size.
const safe_contrast = 16.0

// Detail is stiffened by this power of how fine it is.
const detail_power = 0.75

// A triangle is getting too flat for the grid once it's fewer than this many cells high.
const safe_height = 1e5

// A ring is thin if it's this many times as long as it's wide, and then a triangle in it is
// compared with nothing longer than this many of its widths.
const thin_aspect = 32.0
const thin_widths = 4.0

// Returns how much stiffer than the plain sheet each triangle is. `spacings` has the length that
// edges should have at each point.
pub fn sheet_thicknesses(mesh: Mesh, borders: Borders, spacings: [F64]) -> List<F64> {
  lengths = List.filled_by(mesh.side_count(), side => mesh.length(side))
  longest_edges = longest_edge_at_each_point(mesh, lengths)
  horizons = thin_ring_horizons(borders)
  List.filled_by(mesh.triangle_count(), triangle => {
    [a, b, c] = mesh.corners(triangle)
    size = max(lengths[3 * triangle], max(lengths[3 * triangle + 1], lengths[3 * triangle + 2]))
    height = F64(mesh.twice_area(triangle, mesh.points)) / size
    longest_neighbor = max(longest_edges[a], max(longest_edges[b], longest_edges[c]))
    spacing = min(spacings[a], min(spacings[b], spacings[c]))

    // This is infinite unless all three corners are on thin rings.
    horizon = max(horizons[a], max(horizons[b], horizons[c]))
    tiny = stiffness_if_tiny(size, min(longest_neighbor, horizon))
    detail = stiffness_if_detail(size, min(spacing, horizon))

    // The first two both make up for being small, so the larger does for both.
    max(tiny, detail) * stiffness_if_flat(height)
  })
}

// A triangle that's tiny beside an edge that touches it bears forces that are large for its size.
fn stiffness_if_tiny(size: F64, longest_neighbor: F64) -> F64 {
  max(1.0, longest_neighbor / (safe_contrast * size))
}

// A triangle that's much smaller than the spacing calls for is in a border's fine detail. A border
// that's jagged at many scales adds up a strain from each. Stiffening the finer scales more keeps
// that sum small, so the detail rides along and keeps its shape.
fn stiffness_if_detail(size: F64, spacing: F64) -> F64 {
  max(1.0, (spacing / (safe_contrast * size)).pow(detail_power))
}

// If a triangle that's only a few cells high were squeezed, rounding would fold it.
fn stiffness_if_flat(height: F64) -> F64 { max(1.0, safe_height / height) }

fn longest_edge_at_each_point(mesh: Mesh, lengths: [F64]) -> List<F64> {
  var longest = List.filled(mesh.points.size, 0.0)
  for side, length in lengths {
    for end in [mesh.from(side), mesh.to(side)] { longest[end] = max(longest[end], length) }
  }

  longest
}

// Thin rings are an exception. Most of a thin ring's triangles are small beside the long edges near
// them, and if those were stiffened, the rest would do all of its shrinking, and be crushed.
//
// So each point has a horizon, which is the longest length that a triangle there is compared with.
// On a thin ring it's a few times the ring's width, and elsewhere it's infinite.
fn thin_ring_horizons(borders: Borders) -> List<F64> {
  var horizons = List.filled(borders.points.size, F64.infinity())
  for ring in borders.rings {
    area = F64(ring.twice_signed_area(borders.points).abs()) / 2.0
    if area == 0.0 { continue }

    length = ring.span(borders.points)
    width = area / length
    if length < thin_aspect * width { continue }
    for corner in ring.corners {
      horizons[corner] = min(horizons[corner], thin_widths * width)
    }
  }

  horizons
}
