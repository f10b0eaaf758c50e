// A circle of n corners takes at most 5n pieces to become its rectangle of width 1, 2 or 3.

import dissect { Polygon, Rational, rectangle_for }
import ./support/shapes { circle }
import ./support/timing { check_circle, cut_in_time }

fn main() {
  check_circle(19, width: 2, most: 95)
  check_circle(24, width: 2, most: 78)
  check_circle(36, width: 2, most: 180)
  check_circle(99, width: 1, most: 495)
  check_circle(100, width: 3, most: 500)

  // These are in the README's table.
  check_circle(25, width: 2, most: 73)
  check_circle(100, width: 2, most: 348)

  if dissect.cut(circle(25), rectangle_for(circle(25), Rational(2))).size != 389 {
    panic("the ordinary cut takes 389 pieces")
  }

  if dissect.cut(circle(100), rectangle_for(circle(100), Rational(2))).size != 2_607 {
    panic("the ordinary cut takes 2,607 pieces")
  }

  // No shape with more corners is sliced.
  (largest, rectangle) = (circle(120), rectangle_for(circle(120), Rational(2)))
  cut_in_time("circle of 120 to width 2", largest, rectangle).check_exactly(432)
  cut_in_time("circle of 120 from width 2", rectangle, largest).check_exactly(432)

  triangle = Polygon.parse("0,0 3,0 1,1563259/750000")
  cut_in_time("circle of 36 to a triangle", circle(36), triangle).check_exactly(129)
}
