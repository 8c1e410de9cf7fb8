// Finds which way a ring runs, in the caller's own coordinates. The grid can't say, since rounding
// to it may turn a thin ring round, or give an area to one that has none.

import big { Integer }
import ./exact { exact }
import ./shapes { Point }

// Returns the sign of a ring's area, which is 1 if it runs counterclockwise. Its coordinates have
// to be finite.
pub fn direction(ring: [Point]) -> Int {
  var total = 0.0, magnitude = 0.0
  for i in 2..ring.size {
    gain = (ring[i - 1].x - ring[0].x) * (ring[i].y - ring[0].y)
    loss = (ring[i - 1].y - ring[0].y) * (ring[i].x - ring[0].x)
    total += gain - loss
    magnitude += gain.abs() + loss.abs()
  }

  doubt = F64(ring.size + 4) * (magnitude * F64.epsilon() + F64.smallest_normal())
  if total.abs() > doubt {
    return if total > 0.0 { 1 } else { -1 }
  }

  var area = Integer.from_int(0)
  for i, from in ring {
    to = ring[(i + 1) % ring.size]
    area = area.add(exact(from.x).mul(exact(to.y))).sub(exact(to.x).mul(exact(from.y)))
  }

  area.sign()
}
