// Cuts a polygon into convex pieces that rearrange into another polygon of equal area.

pub module

import ./geometry/motion
import ./geometry/point
import ./geometry/polygon
import ./geometry/rational
import ./geometry/segment

pub type Rational = rational.Rational
pub type Point = point.Point
pub type Motion = motion.Motion
pub type Segment = segment.Segment
pub type Polygon = polygon.Polygon
pub type PolygonError = polygon.PolygonError
