// A circle of n corners takes at most 5n pieces to become its rectangle of width 1, 2 or 3.

import dissect { Polygon, Rational, rectangle_for }
import ./support/shapes { circle }
import ./support/timing { check_circle, cut_in_time }

// A row of the README's table, whose circles are cut to width 2.
fn check_table_row(corners: Size, ordinary: Size, puzzle: Size) {
  check_circle(corners, width: 2, most: puzzle)
  shape = circle(corners)
  if dissect.cut(shape, rectangle_for(shape, Rational(2))).size != ordinary {
    panic("the ordinary cut takes {ordinary} pieces")
  }
}

fn main() {
  check_circle(19, width: 2, most: 95)
  check_circle(24, width: 2, most: 78)
  check_circle(36, width: 2, most: 180)
  check_circle(99, width: 1, most: 495)
  check_circle(100, width: 3, most: 500)

  check_table_row(25, ordinary: 389, puzzle: 73)
  check_table_row(100, ordinary: 2_607, puzzle: 348)

  // No shape with more corners is sliced.
  (largest, rectangle) = (circle(120), rectangle_for(circle(120), Rational(2)))
  cut_in_time("circle of 120 to width 2", largest, rectangle).check_exactly(432)
  cut_in_time("circle of 120 from width 2", rectangle, largest).check_exactly(432)

  triangle = Polygon.parse("0,0 3,0 1,1563259/750000")
  cut_in_time("circle of 36 to a triangle", circle(36), triangle).check_exactly(129)
}
