# Reviews

## 2027-01-09, second review, at 3c870b4
The options are the defaults, except where they're given. The first review's bug, below, is still there.

### Bug: raising `snap` makes a good map fail as an overlap
The frame runs from (0, 0) to (10, 10), `snap` is 0.001, and each value is 1.
- North is (3, 5), (7, 5), (7, 7), (3, 7).
- West is (3, 5), (5, 5), (5.01, 4.99), (6, 4), (3, 4).
- East is (5, 5), (5.012, 5), (7, 5), (7, 4), (6, 4), (5.01, 4.99).

It should be resized, since nothing overlaps: North is above y = 5, and the other two are below it and list the same points along their border. README.md says that a good map is accepted, and that `snap` only joins borders and shrinks small islands. But `resize` fails, and says that North and East overlap near (5, 5). With a `snap` of 0, 0.0009 or 0.002, it ends `:within_tolerance`.

That input fails only in a narrow range of `snap`, but a detailed map has many such corners. I cut a quadrilateral in that frame into 50 convex regions, and gave each a point every 0.005 to 0.02 along its edges. Of 40 such maps, this many were refused:

| `snap` | As they were cut | Rounded to 3 decimals |
|-|-|-|
| the default | 0 | 40, since rounding made real overlaps |
| 0.00015 | not tried | 6 |
| 0.0003 | 10 | 24 |
| 0.001 | 34 | 34 |

README.md says to raise `snap` if coordinates were rounded, and 0.00015 is enough to cover this rounding. A user who's still refused will raise it further, and is then sent to mend overlaps that aren't there. Each rounded map did pass at some `snap`, but only trial and error finds one.

### Bug: a large map on which one region has all the value takes minutes and gigabytes
Take 55 by 55 unit squares from (0, 0), in a frame from (-8, -8) to (63, 63). Give the middle square the value 1, and all the others 0, as on the first day of an outbreak.

It should take seconds. Zero is an allowed value, and README.md gives 9 s and 250 MB for 3,000 regions, with no warning that the values matter. The same ground takes 0.1 s if the worthless squares are given as one region with a hole. But it took 163 s, 2.9 GB and 149 steps, and its 12,100 points came back as 420,000.

| Map | Values | Time | Memory | Ending |
|-|-|-|-|-|
| 31 by 31 squares | 1 in the middle, and 0 elsewhere | 7 s | 0.3 GB | `:within_tolerance` |
| 41 by 41 squares | the same | 40 s | 0.9 GB | `:within_tolerance` |
| 55 by 55 squares | 1 in five random squares, and 0 elsewhere | 21 s | 0.7 GB | `:within_tolerance` |
| The counties of test/large_map.stet | 1 in column 18 of row 27, and 0 elsewhere | 326 s | 5.9 GB | `:out_of_steps` |
| 30 by 30 squares that fill their frame | 1 in a corner, and 0 elsewhere | 74 s | 1.8 GB | `:within_tolerance` |

Up to four of these ran at once, on four cores.

### For the owner to decide
1. **Values of zero are enough to make a round trip miss by more than a hair.** README.md allows for that where a map is squeezed, but its example needs values of over 10,000 to 1. With one square worth 1 and the rest 0, a point went there and back to within 2 hairs on 3 by 3 squares that fill their frame, and 46 hairs on 20 by 20. The first review's bug shows on such maps too, in regions that shrank only 110 to 220 times, to points up to 440 times `snap` inland.
2. **A whole map that's a speck in its frame may not move at all.** Two adjoining squares of side 2, worth 3 and 1, in a frame from (-1e8, -1e8) to (1e8, 1e8), end `:stalled` after no steps. README.md says that tiny regions may stop short. At ±1e5 they reach their targets.

### What I tried
I used an uncommitted program that imports the package by `stet add`, as README.md says to. All the maps were synthetic, and none gave a panic. These showed nothing more:
- **Values:** up to 3,025 regions with many zeros, mostly missing values, checkerboards, one large city or a very wide spread. The widest took 49 s and 1.5 GB.
- **Options and frames:** `detail` from 1 to 200 and tolerances down to 0.0001, with filled, tight, long and huge frames.
- **Dirty borders:** 750 maps with needles, pinches, necks and nearly repeated points, from under `snap` to 100,000 times it.
- **Maps traced from pixels:** 900, with rings and holes that touch at corners. Their areas and neighbors were right, and each of the 161 with a planted overlap named the right two regions.
- **Lines** on 36 maps, most of them with zeros, stayed within a hair there and back, and within their leeway on the way there.

## 2027-01-09, at fb19b72
Below, the frame runs from (0, 0) to (10, 10) and the options are the defaults, so `snap` is a distance of 1e-8. West is the square from (3, 4) to (5, 6), and East is the one from (5, 4) to (7, 6).

### Bug: a carried point leaves a region that shrinks a lot
Give East the value 1, and West the value below. `resize` ends `:within_tolerance`. Carry the point with `warp.carry`, and see which of the returned regions holds it.

| West's value | Point in East | Distance from East's border | It lands at | That's in |
|-|-|-|-|-|
| 1,000,000 | (6.95, 4.64) | 0.05, or 5,000,000 times `snap` | (6.373062042315723, 4.781596876986441) | no region |
| 100,000 | (5.0001, 4.8) | 10,000 times `snap` | (6.377360117781791, 4.83158189606911) | West |
| 10,000 | (5.000001, 4.56) | 100 times `snap` | (6.2852895241376245, 4.671304318035254) | West |
| 1,000 | (6.92, 5.99999998) | twice `snap` | (6.710765729731065, 5.501756878540618) | no region |

Each should land in East. Rule 7 of NOTES.md, and README.md, say that a point stays in its region unless it's within `snap` of the border. What they allow for squeezing covers hairs and lines, and not this rule. The first point is five pixels inland on a map that's 1,000 pixels wide.

It lands just outside (7e-13 for the first), so a drawing looks right, but a program that asks which region a town is in gets the wrong answer, with no warning. Exact fractions and `holds` in tests/plain.tests agree on all four. It also happened on 3 of 94 random maps, in regions that shrank 1,200 to 3,400 times, to points 1e-5 and 1e-4 inland. I didn't see it with West worth 300 or less.

### For the owner to decide
README.md or NOTES.md names each of these gaps, so I don't count them as bugs.
1. **A leeway does almost nothing for a district that follows borders,** though the ticket says that most added points should go. With West worth 300 and East 100, West's own square comes back with 70 points at a leeway of 0, 0.0005 or 1. On a map of 3,025 counties, 25 states of 121 counties each have 8,800 points. They come back with 9,513, and with 9,511 at 0.0005. That's the first open question in NOTES.md.
2. **A thin polygon can turn inside out, and still get a positive area.** With the same values and a leeway of 0.0005, the triangle (1, 2), (3, 2), (2, 2.002) comes back clockwise, and its area is 0.0003 where the full one's is 0.0020. That's the second open question.
3. **A round trip can be worse than README.md's figures.** East's coast went there and back to within 0.8 of a hair at 10,000 to 1, where README.md gives 0.3 for a border. At a million to 1 it was 18,700 hairs, where it gives 7,000: (7, 4.629) comes back as (6.816, 4.595), which is 19 pixels away. Nothing tells a caller that a map is squeezed this much.
4. **A good map doesn't always reach its targets.** Of 400 random maps, 3 stalled or ran out of steps with a total error of 0.11 to 0.25. Each had 100 regions with hairline gaps between them, and some that were about a ten-thousandth of the frame across. A region that's under a millionth of the frame across or thick often misses its own target too. `ending` said so each time.

### What I tried
I used a caller that isn't committed, and judged its answers with separate geometry. All the maps were synthetic. I found no panic, and nothing took over 20 s.
- **Resizing:** about 6,000 maps. They had ratios up to 1e12, zero and missing values, a tolerance of 0, enclaves, rings, spirals, combs, fractal coasts and 10,000 islets. Others had tight, long or huge frames, gaps, rounded or noisy borders, specks and scribbles, with `snap` from 0 to 0.15.
- **Carrying:** lines and polygons on about 200 random maps, there and back, through corners and along borders, with leeways from 1e-9 to 1. I checked their own points, their distance from the full line, the regions that they meet and their areas.
