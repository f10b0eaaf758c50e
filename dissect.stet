// Cuts a polygon into convex pieces that rearrange into another polygon of equal area.

pub module

import ./geometry/motion
import ./geometry/point
import ./geometry/rational

pub type Rational = rational.Rational
pub type Point = point.Point
pub type Motion = motion.Motion
