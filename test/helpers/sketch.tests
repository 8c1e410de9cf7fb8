// Short ways to write a map in a test, and to rearrange one.

import /src/shapes { Frame, Point, Polygon, Region }

pub const page = square_frame(0.0, 10.0)

// A millionth of the page's side.
pub const hair = 0.00001

pub fn at(x: F64, y: F64) -> Point { Point { x, y } }

pub fn square_frame(low: F64, high: F64) -> Frame {
  Frame { min: at(low, low), max: at(high, high) }
}

// Reads points that are written as in "1,1 4,1 4,2.5".
pub fn ring(text: Str) -> List<Point> {
  text.words().map(word => {
    numbers = word.split(',').map(number => number.to_float() else panic("not a number"))
    Point { x: numbers[0], y: numbers[1] }
  })
}

// Reads a polygon, in which "/" comes before each hole.
pub fn polygon(text: Str) -> Polygon {
  parts = text.split('/').map(part => ring(part))
  Polygon { outline: parts[0], holes: copy parts[1..] }
}

// Reads a region whose polygons are separated by "+".
pub fn region(name: Str, text: Str, value: F64? = 1.0) -> Region {
  Region { name, polygons: text.split('+').map(part => polygon(part)), value }
}

pub fn moved(regions: [Region], move: fn(Point) -> Point) -> List<Region> {
  regions.map(it => Region {
    ..it,
    polygons: it.polygons.map(part => Polygon {
      outline: part.outline.map(point => move(point)),
      holes: part.holes.map(hole => hole.map(point => move(point))),
    }),
  })
}

pub fn rings(polygons: [Polygon]) -> List<List<Point>> {
  polygons.flat_map(it => it.holes + [it.outline])
}
