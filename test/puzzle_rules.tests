// The rules that hold for every puzzle cut.

import dissect { Polygon, Rational, TooManyPieces, UnequalAreas, cut, puzzle_cut, rectangle_for }
import ../cutting/steps { NoRoom }
import ../puzzle/choice { puzzle_fragments }
import ./support/judged_cuts { brief_budget, brief_cut }
import ./support/model { has_joinable_pair }
import ./support/random_shapes { random_polygon }
import ./support/shapes { band, with_area }

test "any two shapes take no more pieces than in the ordinary cut" (
  first_seed: u32,
  second_seed: u32,
) {
  first = random_polygon(first_seed)
  second = with_area(random_polygon(second_seed), first.area(), along: :x)
  expect brief_cut(first, second).size <= cut(first, second).size
}

test "the limit counts the pieces that are returned, and doesn't change them" (
  first_seed: u32,
  second_seed: u32,
) {
  first = random_polygon(first_seed)
  second = with_area(random_polygon(second_seed), first.area(), along: :x)
  pieces = puzzle_fragments(first, second, 10_000, brief_budget)
  expect puzzle_fragments(first, second, pieces.size, brief_budget) == pieces
  expect puzzle_fragments(first, second, pieces.size - 1, brief_budget) fails NoRoom {}
}

test "joining brings a shape of over 120 corners under a limit that the ordinary cut misses" {
  long = band(61, 1, 1)
  rectangle = rectangle_for(long, Rational(60))
  expect long.corners.size == 122 and cut(long, rectangle).size == 418
  expect cut(long, rectangle, max_pieces: 416) fails TooManyPieces { max_pieces: 416 }
  expect puzzle_cut(long, rectangle, max_pieces: 416).size == 416
  expect puzzle_cut(long, rectangle, max_pieces: 415) fails TooManyPieces { max_pieces: 415 }
}

test "unequal areas are refused before the limit" {
  (triangle, bar) = (Polygon.parse("0,0 4,0 1,2"), Polygon.parse("0,0 3,0 3,1 0,1"))
  (first, second, difference) = (Rational(4), Rational(3), Rational(1))
  expect puzzle_cut(triangle, bar, max_pieces: 0) fails UnequalAreas { first, second, difference }
}

test "a needle that would take a trillion pieces is refused" {
  square = Polygon.parse("0,0 1,0 1,1 0,1")
  needle = Polygon.parse("0,0 2000000000000,0 0,1/1000000000000")
  expect puzzle_cut(square, needle) fails TooManyPieces { max_pieces: 10_000 }
  expect puzzle_cut(needle, square) fails TooManyPieces { max_pieces: 10_000 }
}

test "the plain model sees that the ordinary cut's pieces could be joined" {
  square = Polygon.parse("0,0 1,0 1,1 0,1")
  expect has_joinable_pair(cut(square, square))
}

test "the README's puzzle cut prints what it says" {
  parallelogram = Polygon.parse("0,0 4,0 5,2 1,2")
  pieces = puzzle_cut(parallelogram, rectangle_for(parallelogram, Rational(4)))
  expect pieces.map(piece => "{piece.source}: {piece.motion}") == [
    "[(0, 0), (4, 0), (4, 2), (1, 2)]: shift by (0, 0)",
    "[(4, 0), (5, 2), (4, 2)]: shift by (-4, 0)",
  ]
}
