// Slices a convex piece along parallel lines.

import ../geometry/point { Point }
import ../geometry/ratio
import ../geometry/rational { Rational }
import ../geometry/vectors { wedge }

// Gives each point a level, as a height does. Points of one level form a line.
pub type Gauge { direction: Point, offset: Rational }

// The level is 0 on the line through `origin` along `direction`. It rises to the right of that
// line, by the area that `direction` sweeps out on the way.
pub fn Gauge.new(origin: Point, direction: Point) -> Gauge {
  Gauge { direction, offset: origin.cross(direction) }
}

// The level is 0 on the line through `origin` along `direction`, and 1 a `stride` away from it.
pub fn Gauge.in_strides(origin: Point, direction: Point, stride: Point) -> Gauge {
  proved require wedge(stride, direction) != 0

  rise = stride.cross(direction)
  Gauge.new(origin, direction.times(Rational(1).div(rise)))
}

pub fn Gauge.level(self, point: Point) -> Rational { point.cross(@direction).sub(@offset) }

data Corner { point: Point, level: Rational }

// A convex piece, with the levels of its corners and the lowest and highest of them.
pub type Measured { corners: List<Corner>, pub readonly low: Rational, pub readonly high: Rational }

pub fn Gauge.measure(self, piece: [Point]) -> Measured {
  corners = piece.map(point => Corner { point, level: @level(point) })
  first = corners.first() else panic("a piece has corners")
  var low = first.level, high = first.level
  for corner in corners[1..] {
    if corner.level.is_below(low) { low = corner.level }
    if high.is_below(corner.level) { high = corner.level }
  }

  Measured { corners, low, high }
}

// Cuts the piece at each level, and returns the slices from the lowest up. The levels have to rise
// and lie strictly between `low` and `high`, which is why every slice has area.
pub fn Measured.slice(take self, levels: [Rational]) -> List<List<Point>> {
  claim result.size == levels.size + 1

  var slices = List<List<Point>>(), rest = take @corners
  for level in levels {
    (below, above) = split(rest, level)
    slices.push(below)
    rest = above
  }

  slices.push(rest.map(corner => corner.point))
  slices
}

// Returns the parts below and above a level. A corner that's on it belongs to both.
fn split(corners: [Corner], level: Rational) -> (List<Point>, List<Corner>) {
  heights = corners.map(corner => corner.level.sub(level))
  var below = List<Point>(), above = List<Corner>()
  for at, corner in corners {
    if heights[at].sign() <= 0 { below.push(corner.point) }
    if heights[at].sign() >= 0 { above.push(corner) }

    next = (at + 1) % corners.size
    if heights[at].sign() * heights[next].sign() < 0 {
      share = share_before_zero(heights[at], heights[next])
      crossing = corner.point.add(corners[next].point.sub(corner.point).times(share))
      below.push(crossing)
      above.push(Corner { point: crossing, level })
    }
  }

  (below, above)
}

// How much of the way from one height to another, on the other side of zero, it takes to reach
// zero.
fn share_before_zero(start: Rational, end: Rational) -> Rational {
  proved require start.top() < 0 < end.top() or end.top() < 0 < start.top()
  claim result.top() > 0

  fall = start.sub(end)
  proof ratio.signs_agree(fall.ratio(), start.ratio().minus(end.ratio()))
  prove fall.top().sign() == start.top().sign()
  start.div(fall)
}
