# Reviews

## 2027-01-09, at fb19b72
Below, the frame runs from (0, 0) to (10, 10) and the options are the defaults, so `snap` is a distance of 1e-8. West is the square from (3, 4) to (5, 6), and East is the one from (5, 4) to (7, 6).

### Bug: a carried point leaves a region that shrinks a lot
Give East the value 1, and West the value below. `resize` ends `:within_tolerance`. Carry the point with `warp.carry`, and see which of the returned regions holds it.

| West's value | Point in East | Distance from East's border | It lands at | That's in |
|-|-|-|-|-|
| 1,000,000 | (6.95, 4.64) | 0.05, or 5,000,000 times `snap` | (6.373062042315723, 4.781596876986441) | no region |
| 100,000 | (5.0001, 4.8) | 10,000 times `snap` | (6.377360117781791, 4.83158189606911) | West |
| 10,000 | (5.000001, 4.56) | 100 times `snap` | (6.2852895241376245, 4.671304318035254) | West |
| 1,000 | (6.92, 5.99999998) | twice `snap` | (6.710765729731065, 5.501756878540618) | no region |

Each should land in East. Rule 7 of NOTES.md, and README.md, say that a point stays in its region unless it's within `snap` of the border. What they allow for squeezing covers hairs and lines, and not this rule. The first point is five pixels inland on a map that's 1,000 pixels wide.

It lands just outside (7e-13 for the first), so a drawing looks right, but a program that asks which region a town is in gets the wrong answer, with no warning. Exact fractions and `holds` in tests/plain.tests agree on all four. It also happened on 3 of 94 random maps, in regions that shrank 1,200 to 3,400 times, to points 1e-5 and 1e-4 inland. I didn't see it with West worth 300 or less.

### For the owner to decide
README.md or NOTES.md names each of these gaps, so I don't count them as bugs.
1. **A leeway does almost nothing for a district that follows borders,** though the ticket says that most added points should go. With West worth 300 and East 100, West's own square comes back with 70 points at a leeway of 0, 0.0005 or 1. On a map of 3,025 counties, 25 states of 121 counties each have 8,800 points. They come back with 9,513, and with 9,511 at 0.0005. That's the first open question in NOTES.md.
2. **A thin polygon can turn inside out, and still get a positive area.** With the same values and a leeway of 0.0005, the triangle (1, 2), (3, 2), (2, 2.002) comes back clockwise, and its area is 0.0003 where the full one's is 0.0020. That's the second open question.
3. **A round trip can be worse than README.md's figures.** East's coast went there and back to within 0.8 of a hair at 10,000 to 1, where README.md gives 0.3 for a border. At a million to 1 it was 18,700 hairs, where it gives 7,000: (7, 4.629) comes back as (6.816, 4.595), which is 19 pixels away. Nothing tells a caller that a map is squeezed this much.
4. **A good map doesn't always reach its targets.** Of 400 random maps, 3 stalled or ran out of steps with a total error of 0.11 to 0.25. Each had 100 regions with hairline gaps between them, and some that were about a ten-thousandth of the frame across. A region that's under a millionth of the frame across or thick often misses its own target too. `ending` said so each time.

### What I tried
I used a caller that isn't committed, and judged its answers with separate geometry. All the maps were synthetic. I found no panic, and nothing took over 20 s.
- **Resizing:** about 6,000 maps. They had ratios up to 1e12, zero and missing values, a tolerance of 0, enclaves, rings, spirals, combs, fractal coasts and 10,000 islets. Others had tight, long or huge frames, gaps, rounded or noisy borders, specks and scribbles, with `snap` from 0 to 0.15.
- **Carrying:** lines and polygons on about 200 random maps, there and back, through corners and along borders, with leeways from 1e-9 to 1. I checked their own points, their distance from the full line, the regions that they meet and their areas.
