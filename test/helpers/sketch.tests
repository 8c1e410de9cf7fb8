// Short ways to write a map in a test.

import ../../src/shapes { Frame, Point, Polygon, Region }

pub const page = Frame { min: Point { x: 0.0, y: 0.0 }, max: Point { x: 10.0, y: 10.0 } }

// Reads points that are written as in "1,1 4,1 4,2.5".
pub fn ring(text: Str) -> List<Point> {
  text.words().map(word => {
    numbers = word.split(',').map(number => number.to_float() else panic("not a number"))
    Point { x: numbers[0], y: numbers[1] }
  })
}

// Reads a region whose polygons are separated by "+", and in which "/" comes before each hole.
pub fn region(name: Str, text: Str, value: F64? = 1.0) -> Region {
  polygons = text.split('+').map(polygon => {
    rings = polygon.split('/').map(part => ring(part))
    Polygon { outline: rings[0], holes: copy rings[1..] }
  })

  Region { name, polygons, value }
}
