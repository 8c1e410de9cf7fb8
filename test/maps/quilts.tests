// Makes random maps that have all of the awkward parts: corners along other regions' edges, regions
// that meet at a point, lakes, enclaves, regions in several pieces, and zero and missing values.

import cartogram { Point, Polygon, Region }
import random { Rng }
import ../helpers/sketch { square_frame }

// A quilt fills the square from 0 to this.
pub const quilt_size = 16
pub const quilt_frame = square_frame(0.0, F64(quilt_size))

data Patch { left: Int, bottom: Int, right: Int, top: Int }

pub fn quilt(seed: Int) -> List<Region> {
  var rng = random.new(seed), regions = List<Region>()
  for polygon in pieces(edit rng) {
    if not regions.is_empty() and rng.chance(0.2) {
      if rng.chance(0.5) { regions[rng.below(regions.size)].polygons.push(polygon) }
      continue
    }

    var value: F64? = (1.5 * rng.normal()).exp()
    if not regions.is_empty() and rng.chance(0.15) {
      value = if rng.chance(0.5) { 0.0 } else { none }
    }

    regions.push(Region { name: "r{regions.size}", polygons: [polygon], value })
  }

  regions
}

fn pieces(edit rng: Rng) -> List<Polygon> {
  var patches: List<Patch> = [Patch { left: 0, bottom: 0, right: quilt_size, top: quilt_size }]
  for _ in 0..rng.between(1, 8) {
    index = rng.below(patches.size)
    patch = patches[index]
    if rng.chance(0.5) and patch.right - patch.left > 1 {
      patches[index].right = patch.left + 1 + rng.below(patch.right - patch.left - 1)
      patches.push(Patch { ..patch, left: patches[index].right })
    } else if patch.top - patch.bottom > 1 {
      patches[index].top = patch.bottom + 1 + rng.below(patch.top - patch.bottom - 1)
      patches.push(Patch { ..patch, bottom: patches[index].top })
    }
  }

  var polygons = List<Polygon>()
  for patch in patches {
    corners = patch.corners(0.0)
    match rng.below(4) {
      0 => {
        polygons.push(Polygon { outline: [corners[0], corners[1], corners[2]] })
        polygons.push(Polygon { outline: [corners[0], corners[3], corners[2]] })
      }
      1 => {
        polygons.push(Polygon { outline: corners, holes: [patch.corners(0.375)] })
        polygons.push(Polygon { outline: patch.corners(0.375) })
      }
      else => polygons.push(Polygon { outline: corners })
    }
  }

  polygons
}

fn Patch.corners(self, inset: F64) -> List<Point> {
  [
    Point { x: F64(@left) + inset, y: F64(@bottom) + inset },
    Point { x: F64(@right) - inset, y: F64(@bottom) + inset },
    Point { x: F64(@right) - inset, y: F64(@top) - inset },
    Point { x: F64(@left) + inset, y: F64(@top) - inset },
  ]
}
