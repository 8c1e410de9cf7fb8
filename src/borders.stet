// The regions' rings, joined up. A point that several rings share is stored once, and they refer to
// it by its index, so however it moves, it stays shared.

import ./grid { Grid, GridPoint }
import ./shapes { Point, Polygon }
import ./signed_area { twice_signed_area }
import ./terms/area { places, shoelace, twice_bounded, twice_enclosed }
import ./terms/drawing { Loop, drawn, loops, shows }
import ./terms/frame { keeps_places }
import ./terms/links {
  Link, Waypoints, are_distinct, is_ascending, is_chain, links, pieces_ahead, renumbered,
  split_path,
}
import ./terms/rounds { is_same_but_for_corners }

pub data Ring {
  region: Int,
  corners: List<Int>,
  is_hole: Bool,
  repeats_first: Bool = false,
  is_region_on_left: Bool = true,
}

// Each outline is followed by its holes, in the order that the caller gave them.
pub data Borders { points: List<GridPoint>, rings: List<Ring>, region_count: Size }

// Returns an edge's key, which is the same whichever way it runs.
pub fn edge_key(from: Int, to: Int) -> Link { (min(from, to), max(from, to)) }

// Takes each edge through its waypoint, if it has one, and then its two parts in the same way.
pub fn Ring.reroute(edit self, waypoints: Waypoints) {
  claim is_same_but_for_corners(old self, self)
  claim if is_ascending(waypoints) { links(self) == split_path(waypoints, links(old self)) }

  var corners = List<Int>(), ahead = List<Int>()
  spec var done: [Link] = []
  for index, start in @corners {
    invariant ahead.is_empty() and corners.first() == if index > 0 { @corners[0] } else { none }
    invariant is_chain(done, corners, if index > 0 { links(self)[index - 1].1 } else { 0 })
    invariant if is_ascending(waypoints) { done == split_path(waypoints, links(self)[..index]) }

    var from = start
    ahead.push(@corner_after(index))
    while ahead.last() is some(to) {
      invariant is_chain(done, corners, from) and (ahead.first() else from) == links(self)[index].1
      invariant (corners.first() else from) == @corners[0] and corners.size + ahead.size > 0
      invariant if is_ascending(waypoints) {
        done + pieces_ahead(waypoints, from, ahead) == split_path(waypoints, links(self)[..=index])
      }

      if waypoints.get(edge_key(from, to)) is some(waypoint) {
        ahead.push(waypoint)
      } else {
        spec done = done + [(from, to)]
        corners.push(from)
        from = to
        _ = ahead.pop()
      }
    }
  }

  @corners = corners
}

pub fn Ring.corner_after(self, index: Int) -> Int {
  @corners[if index + 1 == @corners.size { 0 } else { index + 1 }]
}

// Returns each edge's ends. A ring that has shrunk to one point has no edges.
pub fn Ring.edges(self) -> List<(Int, Int)> {
  if @corners.size < 2 { return [] }
  List.filled_by(@corners.size, index => (@corners[index], @corner_after(index)))
}

pub fn Ring.twice_signed_area(self, points: [GridPoint]) -> i128 {
  claim result == shoelace(places(self, points))

  twice_signed_area(@corners, corner => points[corner])
}

// Returns the diagonal of the box around a ring that has corners.
pub fn Ring.span(self, points: [GridPoint]) -> F64 {
  var low = points[@corners[0]], high = low
  for corner in @corners {
    point = points[corner]
    low = GridPoint { x: min(low.x, point.x), y: min(low.y, point.y) }
    high = GridPoint { x: max(high.x, point.x), y: max(high.y, point.y) }
  }

  low.distance(high)
}

// Returns each region's area in cells.
pub fn Borders.areas(self) -> List<F64> {
  claim result.size == @region_count
  claim every region, area in result { identical(area, F64(@twice_areas()[region]) / 2.0) }

  @twice_areas().map(area => F64(area) / 2.0)
}

pub fn Borders.twice_areas(self) -> List<i128> {
  claim result.size == @region_count
  claim every region, area in result { area == twice_bounded(@rings, @points, region) }

  var doubled = List<i128>.filled(@region_count, 0)
  for ring in @rings {
    area = ring.twice_signed_area(@points)
    doubled[ring.region] += if ring.is_region_on_left { area } else { -area }
  }

  doubled
}

// Says whether each ring still runs the way that it did. If not, `areas` would count it backward.
pub fn Borders.is_right_way_round(self) -> Bool {
  claim if result {
    every region in 0..@region_count {
      twice_bounded(@rings, @points, region) == twice_enclosed(self, region)
    }
  }

  @rings.all(ring => {
    area = ring.twice_signed_area(@points)
    area == 0 or ring.is_region_on_left == ((area > 0) != ring.is_hole)
  })
}

// Forgets the points that no ring uses, such as those that a mesh added between the borders.
// Returns each point's new number.
pub fn Borders.drop_unused_points(edit self) -> ProofOnly<List<Int?>> {
  claim @region_count == old @region_count and @rings.size == (old @rings).size
  claim every i, ring in old @rings {
    is_same_but_for_corners(ring, @rings[i])
      and @rings[i].corners == ring.corners.map(corner => renumbered(result, corner))
  }

  claim are_distinct(result, @points.size) and keeps_places(result, old @points, @points)
  claim every ring in old @rings {
    every corner in ring.corners { renumbered(result, corner) >= 0 }
  }

  var kept = List<GridPoint>(), numbers = List<Int?>.filled(@points.size, none)
  for ring in @rings {
    for corner in ring.corners {
      if numbers[corner] is not none { continue }
      numbers[corner] = kept.size
      kept.push(@points[corner])
    }
  }

  @points = kept
  for edit ring in @rings {
    ring.corners = ring.corners.map(corner => numbers[corner] else panic("it was just numbered"))
  }

  proof_only(numbers)
}

// Returns each region's polygons, in the caller's coordinates.
pub fn Borders.polygons(self, grid: Grid) -> List<List<Polygon>> {
  claim result.size == @region_count
  claim every region, polygons in result { shows(polygons, region, @rings, @points, grid) }

  var regions = List<List<Polygon>>.filled(@region_count, [])
  for at, ring in @rings {
    invariant regions.size == @region_count
    invariant every region, polygons in regions {
      shows(polygons, region, @rings[..at], @points, grid)
    }

    add_ring(edit regions[ring.region], ring.draw(@points, grid), ring.is_hole)
  }

  regions
}

fn Ring.draw(self, points: [GridPoint], grid: Grid) -> List<Point> {
  claim identical(result[..], drawn(self, points, grid))

  var line: List<Point> = @corners.map(corner => grid.point(points[corner]))
  if @repeats_first { line.push(line[0]) }
  line
}

fn add_ring(edit polygons: List<Polygon>, take points: List<Point>, is_hole: Bool) {
  claim identical(loops(polygons), loops(old polygons) + [Loop { is_hole, points }])

  if is_hole {
    spec before = polygons
    polygons[polygons.size - 1].holes.push(points)
    prove identical(polygons[..polygons.size - 1], before[..polygons.size - 1])
    prove identical(polygons[..], polygons[..polygons.size - 1] + [polygons[polygons.size - 1]])
    prove identical(before[..], before[..polygons.size - 1] + [before[polygons.size - 1]])
  } else {
    polygons.push(Polygon { outline: points })
  }
}
