// Figures that no promise covers, which the search has to find.

import dissect { Polygon, Rational, puzzle_cut }
import random
import ./support/judged_cuts { brief_cut, judged_cut, suits_scissors }
import ./support/model { plain_area }
import ./support/random_shapes { placed }
import ./support/shapes { with_area }

const tilted_square = "0,0 2,1 1,3 -1,2"
const house = "0,0 4,0 4,3 2,5 0,3"

fn takes_at_most(most: Int, first: Str, second: Str) -> Bool {
  suits_scissors(Polygon.parse(first), Polygon.parse(second), most)
}

test "an L, a house and an arrow become rectangles" {
  expect takes_at_most(2, "0,0 2,0 2,1 1,1 1,2 0,2", "0,0 3,0 3,1 0,1")
  expect takes_at_most(3, house, "0,0 4,0 4,4 0,4")
  expect takes_at_most(3, "0,1 4,1 4,0 6,2 4,4 4,3 0,3", "0,0 6,0 6,2 0,2")
}

test "a T becomes a tilted square" {
  expect takes_at_most(5, "0,2 1,2 1,0 2,0 2,2 3,2 3,3 0,3", tilted_square)
}

test "a cross becomes a tilted square" {
  set_time_limit(120s)
  expect takes_at_most(6, "1,0 2,0 2,1 3,1 3,2 2,2 2,3 1,3 1,2 0,2 0,1 1,1", tilted_square)
}

test "other figures from a classroom do as well" {
  (most, first, second) = each(
    (3, "1,0 3,0 4,2 3,4 1,4 0,2", "0,0 3,0 3,4 0,4"),                  // a hexagon
    (4, "2,0 4,4 2,6 0,4", "0,0 4,0 4,3 0,3"),                          // a kite
    (4, "0,0 4,0 4,1 3,1 3,2 2,2 2,3 1,3 1,4 0,4", "0,0 5,0 5,2 0,2"),  // stairs
    (4, "1,0 2,0 3,1 3,2 2,3 1,3 0,2 0,1", "0,0 3.5,0 3.5,2 0,2"),      // an octagon
    (4, house, "0,0 8,0 4,4"),
  )
  expect takes_at_most(most, first, second)
}

test "a figure does as well at any place, size and slant" (seed: u32) {
  var rng = random.new(seed)
  (letter, bar) = (Polygon.parse("0,0 2,0 2,1 1,1 1,2 0,2"), Polygon.parse("0,0 3,0 3,1 0,1"))
  (first, second) = placed(edit rng, letter.corners, bar.corners)
  expect suits_scissors(first, second, most: 2)
}

test "of the cuts with equally few pieces, the one with the largest small piece is chosen" {
  // The schoolbook's cut of this figure takes 5 pieces too, but one has an area of only 3/8.
  squares = Polygon.parse("0,0 7,0 7,3 4,3 4,4 0,4")
  pieces = judged_cut(squares, Polygon.parse("0,0 3,4 -1,7 -4,3"))
  expect pieces.size == 5
    and not pieces.any(piece => plain_area(piece.source).is_below(Rational(1)))
}

test "the pieces don't depend on how the outlines were written" {
  pieces = puzzle_cut(Polygon.parse(house), Polygon.parse("0,0 4,0 4,4 0,4"))
  rewritten = Polygon.parse("2,5 4,3 4,1.5 8/2,0 0,0 0,0 0,3")
  expect puzzle_cut(rewritten, Polygon.parse("4,4 4,0 2,0 0,0 0,4 4,4")) == pieces
}

test "figures whose numbers have nothing in common are cut into layers" {
  (most, first, second) = each(
    (6, "0,0 7.13,0 7.13,2.07 3.31,2.07 3.31,5.59 0,5.59", "0,0 5.1,0 5.1,5 0,5"),
    (7, "0,0 4.3,0 4.3,3.1 1.7,5.2 0,3.1", "0,0 3.7,0 3.7,5 0,5"),
    (13, "0,0 6.1,0.7 5.3,4.9 0.9,3.7", "0,0 5,0 5,4 0,4"),
  )
  shape = Polygon.parse(first)
  fitted = with_area(Polygon.parse(second), shape.area(), along: :y)
  expect brief_cut(shape, fitted).size <= most and brief_cut(fitted, shape).size <= most
}
