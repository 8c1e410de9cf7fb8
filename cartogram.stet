// Warps adjoining regions until their areas reflect the values that they're given.

pub module

import ./src/shapes

pub type Point = shapes.Point
pub type Frame = shapes.Frame
pub type Polygon = shapes.Polygon
pub type Region = shapes.Region
pub type Problem = shapes.Problem
