// Cuts a polygon into convex pieces that rearrange into another polygon of equal area.

pub module

import ./geometry/rational

pub type Rational = rational.Rational
