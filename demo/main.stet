// Resizes an imaginary island's provinces by population. It prints an SVG picture of the island
// before and after, and logs how close each province came.

import cartogram { Cartogram, Frame, Options, Point, Polygon, Region, Warp }
import markup

const frame = Frame { min: Point { x: 0.0, y: 0.0 }, max: Point { x: 500.0, y: 400.0 } }

// The grid and the river may stray by this share of the frame, which is a quarter of a pixel here.
const leeway = 0.0005

const colors: List<Text> = [
  "#b9d6a0", "#f2d49b", "#a9cfc4", "#ee9f80", "#d5b8dc", "#f4e98f", "#e8b4b8",
]

// A town is drawn with its province's name.
data Province { name: Text, population: F64?, town: Point, outline: List<Point> }

fn at(x: Int, y: Int) -> Point { Point { x: F64(x), y: F64(y) } }

fn points(text: Str) -> List<Point> {
  text.words().map(pair => {
    numbers = pair.split(',').map(number => number.to_int() else panic("the island is mistyped"))
    at(numbers[0], numbers[1])
  })
}

fn island() -> List<Province> {
  [
    Province {
      name: "Fells",
      population: 90_000.0,
      town: at(150, 130),
      outline: points("80,150 95,100 140,85 165,60 230,70 220,125 240,180 170,195 120,180"),
    },
    Province {
      name: "Wolds",
      population: 160_000.0,
      town: at(290, 130),
      outline: points("230,70 275,90 330,70 375,105 345,150 330,195 285,205 240,180 220,125"),
    },
    Province {
      name: "Marsh",
      population: 210_000.0,
      town: at(150, 245),
      outline: points(
        "80,150 120,180 170,195 240,180 225,240 210,305 160,320 130,280 85,265 100,205"
      ),
    },
    Province {
      name: "Port",
      population: 620_000.0,
      town: at(328, 232),
      outline: points("285,205 330,195 365,220 355,255 320,265 295,245"),
    },
    Province {
      name: "Vale",
      population: 330_000.0,
      town: at(262, 270),
      outline: points("240,180 285,205 295,245 320,265 305,310 260,330 210,305 225,240"),
    },
    Province {
      name: "Cape",
      population: 240_000.0,
      town: at(380, 170),
      outline: points("375,105 420,130 405,165 420,200 365,220 330,195 345,150"),
    },
    Province {
      name: "Skerry",
      population: none,
      town: at(410, 315),
      outline: points("380,305 410,288 442,305 432,338 392,340"),
    },
  ]
}

// It rises in the Fells, and its channel runs out through the sea and off the map.
fn river() -> List<Point> {
  points("125,110 185,115 205,160 255,165 270,215 310,215 340,245 400,250 540,230")
}

fn grid() -> List<List<Point>> {
  var lines = List<List<Point>>()
  for x in 25..500 by 25 { lines.push([at(x, 0), at(x, 400)]) }
  for y in 25..400 by 25 { lines.push([at(0, y), at(500, y)]) }
  lines
}

fn main() {
  provinces = island()
  regions = provinces.map(province => Region {
    name: province.name,
    polygons: [Polygon { outline: province.outline }],
    value: province.population,
  })

  map = cartogram.resize(regions, frame, Options { on_missing: :keep_area })
  for region in map.regions {
    growth = (region.area / region.original_area).to_fixed(2)
    Log.line(
      "{region.name}: {growth} times its size, {(100.0 * region.error).to_fixed(2)}% off target"
    )
  }

  for name in map.missing { Log.line("{name} has no value, and so kept its area") }

  // A map that takes no steps moves nothing, but its warp still cuts lines at the frame.
  ground = cartogram.resize(regions, frame, Options { on_missing: :keep_area, max_steps: 0 })
  (before, after) = (draw(provinces, ground), draw(provinces, map))
  picture: Html = """
    <svg xmlns="http://www.w3.org/2000/svg" viewBox="0 0 1020 400" font-family="sans-serif" font-size="13">
    <g>{before}</g><g transform="translate(520)">{after}</g>
    </svg>
    """
  Console.print(picture.text())
}

// Draws the provinces, with a grid, a river and towns that are carried through the map's warp.
fn draw(provinces: [Province], map: Cartogram) -> List<Html> {
  var parts: List<Html> = ["<rect width='500' height='400' fill='#e3f0f7'/>"]
  for i, province in provinces {
    rings = map.regions[i].polygons.flat_map(it => it.rings())
    outline = rings.map(ring => "{path(ring)}Z").join("")
    color: Str = if province.population is none { "#ccc" } else { colors[i] }
    parts.push("<path d='{outline}' fill='{color}' fill-rule='evenodd' stroke='#444'/>")
  }

  lines = grid().map(line => carried_path(line, map.warp)).join("")
  parts.push("<path d='{lines}' fill='none' stroke='#246' stroke-opacity='0.15'/>")

  stream = carried_path(river(), map.warp)
  parts.push("<path d='{stream}' fill='none' stroke='#27b' stroke-width='2'/>")

  for province in provinces {
    town = map.warp.carry(province.town) else panic("the towns are in the frame")
    (x, y) = (town.x.to_fixed(1), town.y.to_fixed(1))
    parts.push("<circle cx='{x}' cy='{y}' r='2.5'/>")
    parts.push("<text x='{x}' y='{y}' dy='-6' text-anchor='middle'>{province.name}</text>")
  }

  parts
}

fn carried_path(line: [Point], warp: Warp) -> Text {
  warp.carry_line(line, leeway).map(piece => path(piece)).join("")
}

fn path(points: [Point]) -> Text {
  "M" + points.map(point => "{point.x.to_fixed(1)},{point.y.to_fixed(1)}").join(" ")
}
