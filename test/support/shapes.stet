// Families of shapes, and ways to change one.

import dissect { Point, Polygon, Rational }
import math { tau }

// A zigzag with `bends` corners along each edge, which are `step` apart from left to right.
pub fn band(bends: Size, height: Int, thickness: Int, step: Int = 1) -> Polygon {
  lower = List.filled_by(bends, at => Point(step * at, at % 2 * height))
  Polygon(lower + lower.map(corner => corner.add(Point(0, thickness))).reversed())
}

// Its teeth, its gaps and its spine are 1 wide.
pub fn comb(teeth: Size, height: Int) -> Polygon {
  var outline: List<Point> = [Point(0, 0), Point(2 * teeth - 1, 0)]
  for tooth in reverse 0..teeth {
    outline.append([Point(2 * tooth + 1, height), Point(2 * tooth, height)])
    if tooth > 0 {
      outline.append([Point(2 * tooth, 1), Point(2 * tooth - 1, 1)])
    }
  }

  Polygon(outline)
}

// A strip that's 1 wide, and winds outward with gaps that are 1 wide.
pub fn spiral(arms: Size) -> Polygon {
  var left: List<Point> = [Point(0, 1).half()], right: List<Point> = [Point(0, -1).half()]
  var end = Point(0, 0), heading = Point(1, 0)
  for arm in 0..arms {
    end = end.add(heading.times(Rational(arm / 2 * 2 + 2)))
    next = Point { x: heading.y.neg(), y: heading.x }
    aside = (if arm + 1 < arms { next.sub(heading) } else { next }).half()
    left.push(end.add(aside))
    right.push(end.sub(aside))
    heading = next
  }

  Polygon(left + right.reversed())
}

pub fn circle(corners: Size) -> Polygon { curve(corners, angle => (angle.cos(), angle.sin())) }

// Has its corners at equal steps of the angle, to three decimal places.
pub fn curve(corners: Size, place: fn(F64) -> (F64, F64)) -> Polygon {
  Polygon(List.filled_by(corners, at => {
    (x, y) = place(tau * F64(at) / F64(corners))
    Point { x: rounded(x), y: rounded(y) }
  }))
}

fn rounded(number: F64) -> Rational {
  Rational((number * 1_000.0).round().to_int() else panic("it's small"), 1_000)
}

pub fn quarter_turn(shape: Polygon) -> Polygon {
  Polygon(shape.corners.map(corner => Point { x: corner.y.neg(), y: corner.x }))
}

pub type Axis = x | y

// Stretches or squeezes a shape until it has this area.
pub fn with_area(shape: Polygon, area: Rational, along: Axis) -> Polygon {
  factor = area.div(shape.area())
  Polygon(shape.corners.map(corner => match along {
    :x => Point { ..corner, x: corner.x.mul(factor) }
    :y => Point { ..corner, y: corner.y.mul(factor) }
  }))
}
