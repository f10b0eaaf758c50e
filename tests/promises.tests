// The puzzle cut's five promises, at any place, size and slant, however thin the shapes are.

import dissect { Motion, Point, Polygon, Rational, TooManyPieces, cut, puzzle_cut }
import random
import ../geometry/polygon { turn_at }
import ../helpers { random_outline, random_point }
import ./helpers as puzzles { judged_cut, placed, random_length }

test "a shape that's only shifted or turned is cut at its inward corners" (seed: u32) {
  var rng = random.new(seed)
  (tries, stretch) = (rng.below(120), random_length(edit rng))
  outline = random_outline(edit rng, grid: 9, tries)
    .map(((x, y)) => Point { x: Rational(x).mul(stretch), y: Rational(y) })
  (first, _) = placed(edit rng, outline, outline)
  point = random_point(edit rng, 50)
  motion: Motion = if rng.below(2) == 0 { :shift(point) } else { :half_turn(point) }
  second = Polygon(first.corners.map(corner => motion.apply(corner)))

  offset = second.corners[0].sub(first.corners[0])
  is_shifted = first.corners.map(corner => corner.add(offset)) == second.corners
  pieces = judged_cut(first, second)
  expect pieces.all(piece => piece.motion == if is_shifted { :shift(offset) } else { motion })

  turns = List.filled_by(first.corners.size, at => turn_at(first.corners, at))
  expect pieces.size <= turns.count(turn => turn < 0) + 1
}

test "an octagon is shifted whole, though a half turn would do too" {
  first = Polygon.parse("1,0 2,0 3,1 3,2 2,3 1,3 0,2 0,1")
  second = Polygon.parse("6,0 7,0 8,1 8,2 7,3 6,3 5,2 5,1")
  [piece] = puzzle_cut(first, second, max_pieces: 1) else panic("it takes one piece")
  expect piece.source == first.corners and piece.motion == :shift(Point(5, 0))
  expect puzzle_cut(first, second, max_pieces: 0) fails TooManyPieces { max_pieces: 0 }
}

test "a thin L is turned in two pieces, where the ordinary cut has too many" {
  first = Polygon.parse("0,0 10000,0 10000,1 1,1 1,10000 0,10000")
  second = Polygon.parse("0,0 -10000,0 -10000,-1 -1,-1 -1,-10000 0,-10000")
  motions = judged_cut(first, second).map(piece => piece.motion)
  expect motions == [:half_turn(Point(0, 0)), :half_turn(Point(0, 0))]
  expect cut(first, second) fails TooManyPieces { max_pieces: 10_000 }
}
