// Points of the plane, which also stand for vectors. The y axis points up.

import big { Integer }
import ./plane { Spot, keeps_sign, leftness, precedes, rise, run }
import ./ratio { Ratio, equality_carries, sums_agree }
import ./rational { Rational }

pub data Point { x: Rational, y: Rational }

pub Point is Shown {
  fn text(self) -> Text { "({@x}, {@y})" }
}

pub spec fn Point.spot(self) -> Spot {
  Spot { x: @x.top() * @y.bottom(), y: @y.top() * @x.bottom(), scale: @x.bottom() * @y.bottom() }
}

// Points are compared by where they are, coordinate by coordinate.
pub proof fn Point.compares_by_place(self, other: Point) {
  claim (@x == other.x) == (run(@spot(), other.spot()) == 0)
  claim (@y == other.y) == (rise(@spot(), other.spot()) == 0)
  claim @x.is_below(other.x) == (run(@spot(), other.spot()) > 0)
  claim @y.is_below(other.y) == (rise(@spot(), other.spot()) > 0)

  @x.equals_by_value(other.x)
  @y.equals_by_value(other.y)
  across = other.x.top() * @x.bottom() - @x.top() * other.x.bottom()
  upward = other.y.top() * @y.bottom() - @y.top() * other.y.bottom()
  keeps_sign(across, @y.bottom() * other.y.bottom(), run(@spot(), other.spot()))
  keeps_sign(upward, @x.bottom() * other.x.bottom(), rise(@spot(), other.spot()))
}

pub fn Point.new(x: Int, y: Int) -> Point { Point { x: Rational(x), y: Rational(y) } }

// Reads a point such as "3,-1/2".
pub fn Point.parse(text: Str) -> Point? {
  (x, y) = text.cut(',')
  Point { x: try Rational.parse(x), y: try Rational.parse(try y) }
}

pub fn Point.add(self, other: Point) -> Point { Point { x: @x.add(other.x), y: @y.add(other.y) } }

pub fn Point.sub(self, other: Point) -> Point { Point { x: @x.sub(other.x), y: @y.sub(other.y) } }

pub fn Point.neg(self) -> Point { Point { x: @x.neg(), y: @y.neg() } }

pub fn Point.half(self) -> Point { Point { x: @x.half(), y: @y.half() } }

pub fn Point.times(self, factor: Rational) -> Point {
  Point { x: @x.mul(factor), y: @y.mul(factor) }
}

pub fn Point.dot(self, other: Point) -> Rational { @x.mul(other.x).add(@y.mul(other.y)) }

pub fn Point.squared_length(self) -> Rational {
  claim result.top() >= 0 and (result.top() == 0) == (@x.top() == 0 and @y.top() == 0)

  @x.mul(@x).add(@y.mul(@y))
}

// The area of the parallelogram on two vectors, which is positive if `other` points to the left.
pub fn Point.cross(self, other: Point) -> Rational {
  claim result.is_exactly(determinant(self, other))

  (forward, backward) = (@x.mul(other.y), @y.mul(other.x))
  proof sums_agree(
    forward.ratio(),
    backward.ratio(),
    @x.ratio().times(other.y.ratio()),
    @y.ratio().times(other.x.ratio()),
  )
  forward.sub(backward)
}

pub spec fn determinant(a: Point, b: Point) -> Ratio {
  a.x.ratio().times(b.y.ratio()).minus(a.y.ratio().times(b.x.ratio()))
}

// Returns 1 if the path from `a` through `b` to `c` turns left, -1 if it turns right, and 0 if the
// three points are in line.
pub fn turn(a: Point, b: Point, c: Point) -> Int {
  claim result == leftness(a.spot(), b.spot(), c.spot()).sign()

  // Only the sign matters, so nothing is reduced, and the denominators are multiplied out.
  forward = gap(a.x, b.x).mul(gap(a.y, c.y)).mul(b.y.denominator.mul(c.x.denominator))
  backward = gap(a.y, b.y).mul(gap(a.x, c.x)).mul(b.x.denominator.mul(c.y.denominator))
  prove forward.value() - backward.value() == leftness(a.spot(), b.spot(), c.spot())
  forward.compare(backward)
}

// The difference between two numbers, times both denominators.
fn gap(start: Rational, end: Rational) -> Integer {
  claim result.value() == end.top() * start.bottom() - start.top() * end.bottom()

  end.numerator.mul(start.denominator).sub(start.numerator.mul(end.denominator))
}

// Orders points from left to right, and upward where they tie. Along any line, that's the order in
// which they lie on it.
pub fn Point.is_before(self, other: Point) -> Bool {
  claim result == precedes(@spot(), other.spot())

  proof @compares_by_place(other)
  if @x == other.x { @y.is_below(other.y) } else { @x.is_below(other.x) }
}
