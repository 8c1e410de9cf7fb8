// What a caller brings, in the caller's own coordinates, and what can be wrong with it.

pub data Point { x: F64, y: F64 }

pub type Share = F64 where 0.0 <= it <= 1.0

// A rectangle that holds the map, both before and after it's resized.
pub data Frame { min: Point, max: Point }

// A ring may run either way round, and may repeat its first point at the end.
pub data Polygon { outline: List<Point>, holes: List<List<Point>> = [] }

// A region's polygons, such as a mainland and its islands, share its one value.
pub data Region { name: Text, polygons: List<Polygon>, value: F64? }

// Each text is a region's name.
pub type Problem =
  | bad_frame
  | missing_values(List<Text>)
  | bad_value(Text)
  | all_values_zero
  | outside_frame(Text, Point)
  | no_area(Text)
  | tangled(Text, Point)
  | overlap(Text, Text, Point)

pub Problem is Shown {
  fn text(self) -> Text {
    match self {
      :bad_frame => "the frame needs a finite width, height and area, all above zero"
      :missing_values(names) => "these regions have no value: {names.join(", ")}"
      :bad_value(name) => "the value of {name} is negative or isn't finite"
      :all_values_zero => "every value is zero, so there's nothing to share the area by"
      :outside_frame(name, at) => "{name} has a point outside the frame, at {at.x}, {at.y}"
      :no_area(name) => "{name} has no area to resize"
      :tangled(name, at) => "{name} crosses itself or has a misplaced ring, near {at.x}, {at.y}"
      :overlap(one, other, at) => "{one} and {other} overlap, near {at.x}, {at.y}"
    }
  }
}

pub data CarriedPolygon {
  polygon: Polygon,
  // This is what the outline encloses, less what the holes do.
  area: F64,
  // Whether some ring runs the other way from the one that was given, by the signs of their areas.
  has_turned_ring: Bool = false,
}

// Why a line or a polygon can't be carried. Each case has the first point that's at fault.
pub type CarryProblem = not_finite(Point) | outside_frame(Point)

pub CarryProblem is Shown {
  fn text(self) -> Text {
    match self {
      :not_finite(at) => "the point {at.x}, {at.y} has a coordinate that isn't finite"
      :outside_frame(at) => "the polygon has a point outside the frame, at {at.x}, {at.y}"
    }
  }
}

pub fn Point.is_finite(self) -> Bool { @x.is_finite() and @y.is_finite() }

pub fn Frame.has(self, point: Point) -> Bool {
  @min.x <= point.x <= @max.x and @min.y <= point.y <= @max.y
}

// Returns the outline, and then the holes.
pub fn Polygon.rings(self) -> List<List<Point>> {
  var rings: List<List<Point>> = [@outline]
  rings.extend(@holes)
  rings
}
