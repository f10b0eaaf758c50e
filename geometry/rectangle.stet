// Upright rectangles, with their lower left corner at (0, 0).

import ./point { Point }
import ./polygon { Polygon }
import ./rational { Rational }

// It's made as any other polygon is, so it's the same value as one whose corners were typed.
pub fn upright_rectangle(width: Rational, height: Rational) -> Polygon {
  require width.sign() > 0, height.sign() > 0

  Polygon(rectangle_outline(width, height)) catch _ { panic("a rectangle is simple") }
}

fn rectangle_outline(width: Rational, height: Rational) -> List<Point> {
  zero = Rational(0)
  [
    Point { x: zero, y: zero },
    Point { x: width, y: zero },
    Point { x: width, y: height },
    Point { x: zero, y: height },
  ]
}
