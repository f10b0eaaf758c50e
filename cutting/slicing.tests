import ../geometry/polygon { Polygon }
import ../test/support/model { plainly_tiles }
import ../test/support/shapes { points }

type Small = Int where -3 <= it <= 3

test "a gauge counts strides from its line" {
  gauge = Gauge.in_strides(Point(1, 1), Point(2, 2), Point(-3, 0))
  expect points("5,5 -2,1 2,1").map(point => gauge.level(point))
    == [Rational(0), Rational(1), Rational(-1, 3)]
}

test "a cut through corners adds none" {
  square = Gauge(Point(0, 0), Point(1, 1)).measure(points("0,0 1,0 1,1 0,1"))
  expect square.slice([Rational(0)]) == [points("0,0 1,1 0,1"), points("0,0 1,0 1,1")]
}

test "slices tile the piece, and each lies between its two levels" (x: Small, y: Small) {
  hexagon = Polygon.parse("0,0 2,0 3,1 3,3 1,3 0,1")
  if x == 0 and y == 0 { return }

  gauge = Gauge(Point(1, 0), Point(x, y))
  measured = gauge.measure(hexagon.corners)
  levels = List
    .filled_by(61, at => Rational(at - 30, 2))
    .filter(level => measured.low.is_below(level) and level.is_below(measured.high))
  slices = measured.slice(levels)
  expect plainly_tiles(hexagon, slices)
  for at, level in levels {
    expect gauge.measure(slices[at]).high == level and gauge.measure(slices[at + 1]).low == level
  }
}
