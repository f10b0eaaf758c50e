// Upright rectangles, with their lower left corner at (0, 0).

part proofs/rectangle

import ./outline { exact_signed_area, shoelace }
import ./point { Point, determinant }
import ./polygon { Polygon }
import ./ratio { Ratio, equality_carries }
import ./rational { Rational }

// True if these are the corners (0, 0), (width, 0), (width, height) and (0, height), in that order.
spec fn is_upright(corners: [Point], width: Rational, height: Rational) -> Bool {
  corners.size == 4
    and corners[0].x.top() == 0
    and corners[0].y.top() == 0
    and corners[1].x == width
    and corners[1].y.top() == 0
    and corners[2].x == width
    and corners[2].y == height
    and corners[3].x.top() == 0
    and corners[3].y == height
}

// True if this is the very polygon that those corners give when they're typed.
pub spec fn is_as_typed(made: Polygon, width: Rational, height: Rational) -> Bool {
  opaque
  every typed: List<Point> {
    if is_upright(typed, width, height) { Polygon(typed) returns same and same == made }
  }
}

// It's made as any other polygon is, so it's the same value as one whose corners were typed.
pub fn upright_rectangle(width: Rational, height: Rational) -> Polygon {
  require width.sign() > 0, height.sign() > 0
  claim result.exact_area().equals(width.ratio().times(height.ratio()))
  claim is_as_typed(result, width, height)

  zero = Rational(0)
  corners: List<Point> = [
    Point { x: zero, y: zero },
    Point { x: width, y: zero },
    Point { x: width, y: height },
    Point { x: zero, y: height },
  ]
  prove every typed: List<Point> {
    if is_upright(typed, width, height) { typed == corners }
  } by {
    if is_upright(typed, width, height) { corners_are_fixed(typed, corners, width, height) }
  }

  made = Polygon(corners) catch _ { panic("a rectangle is simple") }
  proof area_is_product(corners, width, height)
  proof equality_carries(
    made.exact_area(),
    exact_signed_area(corners),
    width.ratio().times(height.ratio()),
  )
  made
}
