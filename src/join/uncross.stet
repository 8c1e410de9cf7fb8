// Deals with the edges that still cross after snapping.

import ../borders { Borders, edge_key }
import ../grid { GridPoint, turn, weighted_mean }
import ../layout { lay }
import ../mesh { Crossing, Mesh }
import ../terms/frame { is_in_frame }
import ../terms/links { Link }
import ./snap { Sources, snap_finely }
import ./survey { Clash, Survey }

// Gives edges a corner where they cross, and returns a mesh that has them all. It fails if they cut
// clearly across each other, and aren't just the sides of a sliver.
pub fn uncross(
  edit borders: Borders,
  sources: Sources,
  survey: Survey,
  far_corner: GridPoint,
) -> Mesh fails Clash {
  proved require is_in_frame(borders.points, far_corner)
  claim is_in_frame(borders.points, far_corner)

  // A pass leaves a corner within a cell of each crossing that it finds, so the next one snaps both
  // edges through a corner there. Snapping passes no edge over another, so no new crossings appear,
  // and the loop ends when the old ones run out. That isn't proved. It may take several passes,
  // since `lay` finds only one crossing for each edge.
  loop {
    borders.rings = snap_finely(borders)
    (mesh, crossings) = lay(borders, far_corner)
    if crossings.is_empty() { return mesh }

    var known = Set.of(borders.points)
    for Crossing { added, existing } in crossings {
      (a, b) = (borders.points[added.0], borders.points[added.1])
      (c, d) = (borders.points[existing.0], borders.points[existing.1])
      near = weighted_mean([a, b], [turn(c, d, b).abs(), turn(c, d, a).abs()])
      if sources.get(edge_key(added.0, added.1)) is some(one)
          and sources.get(edge_key(existing.0, existing.1)) is some(other)
          and survey.is_clear_crossing(one, other) {
        fail Clash {
          one: region_along(added, borders),
          other: region_along(existing, borders),
          near,
        }
      }

      if near.x > far_corner.x or near.y > far_corner.y { panic("edges cross between their ends") }
      if known.add(near) { borders.points.push(near) }
    }
  }
}

fn region_along(edge: Link, borders: Borders) -> Int {
  ring =
    borders.rings.first_where(ring => ring.edges().any(it => it == edge or it == (edge.1, edge.0)))
  ring?.region else panic("every border comes from a ring")
}
