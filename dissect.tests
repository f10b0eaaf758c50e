import random
import ./test/support/model { plain_area, plainly_dissects }
import ./test/support/random_shapes { random_outline, random_polygon, random_skew }
import ./test/support/shapes { with_area }

const cross = "1,0 2,0 2,1 3,1 3,2 2,2 2,3 1,3 1,2 0,2 0,1 1,1"

fn is_dissected(first: Polygon, second: Polygon) -> Bool {
  plainly_dissects(cut(first, second), first, second)
}

test "familiar shapes are cut into each other" {
  (one, other) = each(
    ("0,0 4,0 1,2", "5,0 7,0 7,2 5,2"),
    ("0,0 1,0 1,1 0,1", "0,0 1,0 1,1 0,1"),
    ("0,0 2,0 2,1 0,1", "0,0 1,0 1,2 0,2"),
    ("0,0 5,0 5,5 0,5", "0,0 4,3 1,7 -3,4"),  // a square, and the same one tilted
    ("0,0 3,0 0,1", "0,0 -3,0 0,1"),          // mirror images
    (cross, "0,0 2,1 1,3 -1,2"),
    ("0,0 2,0 2,1 1,1 1,2 0,2", "-1/3,1/7 17/3,1/7 0.1,8/7"),
  )
  (first, second) = (Polygon.parse(one), Polygon.parse(other))
  expect is_dissected(first, second) and is_dissected(second, first)
}

fn piece_count(first: Str, second: Str) -> Int {
  cut(Polygon.parse(first), Polygon.parse(second)).size
}

test "simple shapes take few pieces, even if both are thin and slanted" {
  expect piece_count("0,0 4,0 1,2", "5,0 7,0 7,2 5,2") <= 7
  expect piece_count("0,0 3,0 0,1", "0,0 -3,0 0,1") <= 4
  expect piece_count("0,0 1000,1000 1000,1001", "0,0 1000,1001 1000,1002") <= 5
}

test "any two shapes of equal area are cut into each other" (first_seed: u32, second_seed: u32) {
  first = random_polygon(first_seed)
  expect is_dissected(first, with_area(random_polygon(second_seed), first.area(), along: :x))
}

fn skewed_polygon(edit rng: random.Rng) -> Polygon {
  (grid, tries) = (3 + rng.below(9), rng.below(12))
  cells = random_outline(edit rng, grid, tries)
  Polygon(random_skew(edit rng).place(cells))
}

test "slanted shapes with negative and fractional corners are cut into each other" (seed: u32) {
  var rng = random.new(seed)
  (first, other) = (skewed_polygon(edit rng), skewed_polygon(edit rng))

  // Scaling both ways brings the areas close, so that the last stretch leaves no needle.
  ratio = first.area().div(other.area()).to_float() else panic("both areas are small")
  scale = Rational((10.0 * ratio.sqrt()).to_int_clamped(1, 1_000), 10)
  near = Polygon(other.corners.map(corner => corner.times(scale)))
  expect is_dissected(first, with_area(near, first.area(), along: :x))
}

test "huge and tiny shapes far from the origin are cut exactly" {
  huge = Rational.parse("7".repeat(400)) else panic("it's a number")
  scale = each(huge, Rational(1).div(huge))
  [first, second] = [cross, "0,0 5,0 1,2"].map(text => {
    Polygon(Polygon.parse(text).corners
      .map(corner => corner.times(scale).add(Point { x: huge, y: scale })))
  }) else panic("there are two")

  expect is_dissected(first, second)
}

test "unequal areas are refused with their difference" (first_seed: u32, second_seed: u32) {
  (first, second) = (random_polygon(first_seed), random_polygon(second_seed))
  (one, other) = (plain_area(first.corners), plain_area(second.corners))
  if one != other {
    expect cut(first, second) fails UnequalAreas {
      first: one,
      second: other,
      difference: one.sub(other),
    }
  }
}

test "a difference too small for a float is still refused, whatever the limit" {
  (square, taller) =
    (Polygon.parse("0,0 1,0 1,1 0,1"), Polygon.parse("0,0 1,0 1,1 0,1.00000000000000000001"))
  message = "{cut(square, taller, max_pieces: each(0, 100)).size}" catch e { "{e}" }
  expect message
    == "the areas are 1 and 200000000000000000001/200000000000000000000, which differ by 1/200000000000000000000"
}

test "a difference of 1,200 digits is told in full" {
  zeros = "0".repeat(1_200)
  (square, taller) =
    (Polygon.parse("0,0 1,0 1,1 0,1"), Polygon.parse("0,0 1,0 1,1.{zeros}1 0,1.{zeros}1"))
  message = "{cut(square, taller).size}" catch e { "{e}" }
  expect message == "the areas are 1 and 1{zeros}1/10{zeros}, which differ by 1/10{zeros}"
}

type DigitCount = Int where 1 <= it <= 1_500

fn random_digits(edit rng: random.Rng, count: DigitCount) -> Text {
  List.filled_by(count, _ => "{1 + rng.below(9)}").join("")
}

test "every refusal gives its numbers exactly, however long they are" (
  top: DigitCount,
  bottom: DigitCount,
  seed: u32,
) {
  var rng = random.new(seed)
  text = "{random_digits(edit rng, top)}/{random_digits(edit rng, bottom)}"
  size = Rational.parse(text) else panic("it's a fraction")

  (small, large) = (Polygon.parse("0,0 2,0 0,{size}"), Polygon.parse("0,0 3,0 3,{size} 0,{size}"))
  unequal = "{cut(small, large).size}" catch e { "{e}" }
  expect unequal
    == "the areas are {size} and {size.mul(Rational(3))}, which differ by {size.add(size)}"

  (a, b) = (size.neg(), size)
  crossed = "{Polygon.parse("{a},{a} {b},{b} {b},{a} {a},{b}").area()}" catch e { "{e}" }
  expect crossed
    == "the polygon isn't simple: its side from ({a}, {a}) to ({b}, {b}) meets its side from ({b}, {a}) to ({a}, {b})"
}

test "the limit is exact, and doesn't change the pieces" (first_seed: u32, second_seed: u32) {
  first = random_polygon(first_seed)
  second = with_area(random_polygon(second_seed), first.area(), along: :x)
  pieces = cut(first, second)
  expect cut(first, second, max_pieces: pieces.size) == pieces
  for max_pieces in [0, pieces.size / 2, pieces.size - 1] {
    expect cut(first, second, max_pieces) fails TooManyPieces { max_pieces }
  }
}

test "a needle that would take a trillion pieces is refused" {
  square = Polygon.parse("0,0 1,0 1,1 0,1")
  needle = Polygon.parse("0,0 2000000000000,0 0,1/1000000000000")
  expect cut(square, needle) fails TooManyPieces { max_pieces: 10_000 }
  expect cut(needle, square) fails TooManyPieces { max_pieces: 10_000 }
}

test "the final check rejects a wrong motion, and a missing piece" {
  (first, second) = (Polygon.parse("0,0 4,0 1,2"), Polygon.parse("5,0 7,0 7,2 5,2"))
  var pieces = cut(first, second)
  expect not is_dissection(pieces[1..], first, second)
  expect not is_dissection(pieces, first, first) and not is_dissection(pieces, second, second)
  pieces[0].motion = pieces[0].motion.then(:shift(Point(0, 1)))
  expect not is_dissection(pieces, first, second)
}

test "the failure for the limit names it" {
  square = Polygon.parse("0,0 1,0 1,1 0,1")
  expect cut(square, square).size == 4
  message = "{cut(square, square, max_pieces: 3).size}" catch e { "{e}" }
  expect message == "the dissection has more pieces than max_pieces, which is 3"
}

test "a piece that doesn't move has a shift by nothing" {
  square = Polygon.parse("0,0 1,0 1,1 0,1")
  for piece in cut(square, square) { expect piece.motion == :shift(Point(0, 0)) }
}

test "a triangle takes 7 pieces to become a square, and a piece prints plainly" {
  pieces = cut(Polygon.parse("0,0 4,0 1,2"), Polygon.parse("5,0 7,0 7,2 5,2"))
  expect pieces.size == 7
  expect "{pieces[0].source}: {pieces[0].motion}"
    == "[(2, 0), (4, 0), (5/2, 1), (2, 1)]: shift by (3, 0)"
}

test "the figures in the README's table take as many pieces as it says" {
  expect piece_count("0,0 7,0 7,3 4,3 4,4 0,4", "0,0 3,4 -1,7 -4,3") == 36
  expect piece_count("0,2 1,2 1,0 2,0 2,2 3,2 3,3 0,3", "0,0 2,1 1,3 -1,2") == 39
  expect piece_count(cross, "0,0 2,1 1,3 -1,2") == 38

  star = Polygon.parse("2,0 5,2 8,0 7,4 10,6 6,6 5,10 4,6 0,6 3,4")
  expect cut(star, rectangle_for(star, Rational(6))).size == 69

  heptagon = Polygon.parse("0,0 5,-1 9,2 8,6 5,8 1,7 -2,3")
  expect cut(heptagon, rectangle_for(heptagon, Rational(7))).size == 52
}
