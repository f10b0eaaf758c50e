// The puzzle cut's five promises, at any place, size and slant, however thin the shapes are.

import dissect { Motion, Point, Polygon, Rational, TooManyPieces, cut, puzzle_cut }
import random
import ../geometry/polygon { turn_at }
import ./support/judged_cuts { brief_cut, judged_cut, suits_scissors }
import ./support/random_shapes { placed, random_length, random_outline, random_point }

test "a shape that's only shifted or turned is cut at its inward corners" (seed: u32) {
  var rng = random.new(seed)
  (tries, stretch) = (rng.below(120), random_length(edit rng))
  outline = random_outline(edit rng, grid: 9, tries)
    .map(((x, y)) => Point { x: Rational(x).mul(stretch), y: Rational(y) })
  (first, _) = placed(edit rng, outline, outline)
  point = random_point(edit rng, 50)
  motion: Motion = if rng.below(2) == 0 { :shift(point) } else { :half_turn(point) }
  second = Polygon(first.corners.map(corner => motion.apply(corner)))

  offset = second.corners[0].sub(first.corners[0])
  is_shifted = first.corners.map(corner => corner.add(offset)) == second.corners
  pieces = judged_cut(first, second)
  expect pieces.all(piece => piece.motion == if is_shifted { :shift(offset) } else { motion })

  turns = List.filled_by(first.corners.size, at => turn_at(first.corners, at))
  expect pieces.size <= turns.count(turn => turn < 0) + 1
}

test "an octagon is shifted whole, though a half turn would do too" {
  first = Polygon.parse("1,0 2,0 3,1 3,2 2,3 1,3 0,2 0,1")
  second = Polygon.parse("6,0 7,0 8,1 8,2 7,3 6,3 5,2 5,1")
  [piece] = puzzle_cut(first, second, max_pieces: 1) else panic("it takes one piece")
  expect piece.source == first.corners and piece.motion == :shift(Point(5, 0))
  expect puzzle_cut(first, second, max_pieces: 0) fails TooManyPieces { max_pieces: 0 }
}

test "a thin L is turned in two pieces, where the ordinary cut has too many" {
  first = Polygon.parse("0,0 10000,0 10000,1 1,1 1,10000 0,10000")
  second = Polygon.parse("0,0 -10000,0 -10000,-1 -1,-1 -1,-10000 0,-10000")
  motions = judged_cut(first, second).map(piece => piece.motion)
  expect motions == [:half_turn(Point(0, 0)), :half_turn(Point(0, 0))]
  expect cut(first, second) fails TooManyPieces { max_pieces: 10_000 }
}

// A trapezoid on a base from the origin, whose top runs from `left` to `right`.
fn trapezoid(base: Rational, height: Rational, left: Rational, right: Rational) -> List<Point> {
  top = [right, left].map(x => Point { x, y: height })
  [Point(0, 0), Point { x: base, y: Rational(0) }] + top
}

fn rectangle(width: Rational, height: Rational) -> List<Point> {
  trapezoid(width, height, Rational(0), width)
}

// From 0 to 1, and often at or very near one of those.
fn random_share(edit rng: random.Rng) -> Rational {
  if rng.below(4) == 0 { return Rational(rng.below(2)) }
  (part, rest) = (random_length(edit rng), random_length(edit rng))
  part.div(part.add(rest))
}

fn count_anywhere(edit rng: random.Rng, first: [Point], second: [Point]) -> Int {
  (one, other) = placed(edit rng, first, second)
  max(brief_cut(one, other).size, brief_cut(other, one).size)
}

test "parallelograms on equal bases take 2 pieces if their tops meet" (seed: u32) {
  var rng = random.new(seed)
  (base, height) = (random_length(edit rng), random_length(edit rng))
  lean = random_length(edit rng).sub(random_length(edit rng))
  further = lean.add(base.mul(random_share(edit rng)))
  first = trapezoid(base, height, lean, lean.add(base))
  second = trapezoid(base, height, further, further.add(base))
  expect count_anywhere(edit rng, first, second) <= 2
}

test "a trapezoid takes 3 pieces to become the rectangle of its height" (seed: u32) {
  var rng = random.new(seed)
  (base, height) = (random_length(edit rng), random_length(edit rng))
  right = base.mul(random_share(edit rng))
  left = right.mul(random_share(edit rng))
  width = base.add(right).sub(left).half()
  first = trapezoid(base, height, left, right)
  expect count_anywhere(edit rng, first, rectangle(width, height)) <= 3
}

test "a triangle takes 3 pieces to become the rectangle of its height or on its base" (seed: u32) {
  var rng = random.new(seed)
  (base, height) = (random_length(edit rng), random_length(edit rng))
  tip = base.mul(random_share(edit rng))
  second = if rng.below(2) == 0 {
    rectangle(base.half(), height)
  } else {
    rectangle(base, height.half())
  }

  expect count_anywhere(edit rng, trapezoid(base, height, tip, tip), second) <= 3
}

test "rectangles take 3 pieces if neither is more than twice as wide" (seed: u32) {
  var rng = random.new(seed)
  (width, height) = (random_length(edit rng), random_length(edit rng))
  factor = Rational(1).add(random_share(edit rng))
  wider = rectangle(width.mul(factor), height.div(factor))
  expect count_anywhere(edit rng, rectangle(width, height), wider) <= 3
}

test "Euclid's parallelogram takes 2 pieces, under a limit of 2 but not of 1" {
  (first, second) = (Polygon.parse("0,0 4,0 5,2 1,2"), Polygon.parse("0,0 4,0 4,2 0,2"))
  pieces = judged_cut(first, second)
  expect pieces.size == 2 and puzzle_cut(first, second, max_pieces: 2) == pieces
  expect puzzle_cut(first, second, max_pieces: 1) fails TooManyPieces { max_pieces: 1 }
  expect cut(first, second).size == 9
}

test "a triangle, a trapezoid and a rectangle from the schoolbook take 3 pieces" {
  (one, other) = each(
    ("0,0 4,0 1,2", "0,0 4,0 4,1 0,1"),
    ("0,0 6,0 4,2 2,2", "0,0 4,0 4,2 0,2"),
    ("0,0 25,0 25,16 0,16", "0,0 20,0 20,20 0,20"),
  )
  expect suits_scissors(Polygon.parse(one), Polygon.parse(other), most: 3)
}

test "two squares take 5 pieces to become the square on their hypotenuse" (seed: u32) {
  var rng = random.new(seed)
  (a, b, zero) = (random_length(edit rng), random_length(edit rng), Rational(0))
  squares = [(zero, zero), (a.add(b), zero), (a.add(b), b), (a, b), (a, a), (zero, a)].map(
    ((x, y)) => Point { x, y }
  )
  (x, y) = if rng.below(2) == 0 { (a, b) } else { (b, a) }
  (side, next) = (Point { x, y }, Point { x: y.neg(), y: x })
  expect count_anywhere(edit rng, squares, [Point(0, 0), side, side.add(next), next]) <= 5
}

test "Pythagoras's 3-4-5 figure takes 5 pieces, whichever way the square leans" {
  square = Polygon.parse(each("0,0 4,3 1,7 -3,4", "0,0 3,4 -1,7 -4,3"))
  expect suits_scissors(Polygon.parse("0,0 7,0 7,3 4,3 4,4 0,4"), square, most: 5)
}
