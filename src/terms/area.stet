// What claims mean by an area. It's the shoelace formula, in exact arithmetic.

import ../borders { Borders, Ring }
import ../grid { GridPoint }

// No index of a real map is out of range, but a term needs a value for every input.
pub spec fn place(points: [GridPoint], index: Int) -> GridPoint {
  points.get(index) else GridPoint { x: 0, y: 0 }
}

pub spec fn places(ring: Ring, points: [GridPoint]) -> [GridPoint] {
  ring.corners.map(corner => place(points, corner))
}

// Twice the area inside a ring, which is negative if it runs clockwise.
pub spec fn shoelace(ring: [GridPoint]) -> Int {
  if ring.is_empty() { 0 } else { swept(ring) + cross(ring[ring.size - 1], ring[0]) }
}

spec fn swept(path: [GridPoint]) -> Int {
  if path.size < 2 { return 0 }
  swept(path[..path.size - 1]) + cross(path[path.size - 2], path[path.size - 1])
}

spec fn cross(a: GridPoint, b: GridPoint) -> Int { a.x * b.y - b.x * a.y }

// Twice a region's area: what its outlines enclose, less what its holes do.
pub spec fn twice_enclosed(borders: Borders, region: Int) -> Int {
  borders.rings.sum(ring => {
    area = shoelace(places(ring, borders.points)).abs()
    if ring.region != region { 0 } else if ring.is_hole { -area } else { area }
  })
}

// The same, going by which side each ring says that its region is on.
pub spec fn twice_bounded(rings: [Ring], points: [GridPoint], region: Int) -> Int {
  rings.sum(ring => {
    area = shoelace(places(ring, points))
    if ring.region != region { 0 } else if ring.is_region_on_left { area } else { -area }
  })
}
