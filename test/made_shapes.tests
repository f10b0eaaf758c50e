// The rectangles and squares that the package makes to suit a shape.

import dissect {
  IrrationalSide, Polygon, Rational, WidthNotPositive, cut, puzzle_cut, rectangle_for, square_for,
}
import random
import ./support/judged_cuts { judged_cut }
import ./support/messages { square_refusal }
import ./support/model { plain_area }
import ./support/random_shapes { random_length, random_outline, random_skew }
import ./support/shapes { points, with_area }

const triangle = "0,0 4,0 1,2"

fn number(text: Str) -> Rational { Rational.parse(text) else panic("not a number: {text}") }

// It lies anywhere, at any slant, and has fractions for corners.
fn random_shape(edit rng: random.Rng) -> Polygon {
  tries = rng.below(20)
  outline = random_outline(edit rng, grid: 7, tries)
  Polygon(random_skew(edit rng).place(outline))
}

test "a rectangle has the width that was asked for, and the shape's area" {
  (shape, width, corners) = each(
    (triangle, "4", "0,0 4,0 4,1 0,1"),
    (triangle, "8", "0,0 8,0 8,1/2 0,1/2"),
    ("0,0 9/2,0 0,1", "1/4", "0,0 1/4,0 1/4,9 0,9"),
    ("-5,-5 -5,4 -1,4 -1,-5", "4", "0,0 4,0 4,9 0,9"),
  )
  expect rectangle_for(Polygon.parse(shape), number(width)).corners == points(corners)
}

test "any shape has a rectangle of any width, which is the one that I'd type" (seed: u32) {
  var rng = random.new(seed)
  shape = random_shape(edit rng)
  width = random_length(edit rng).div(random_length(edit rng))
  height = plain_area(shape.corners).div(width)
  typed = "0,0 {width},0 {width},{height} 0,{height}"
  made = rectangle_for(shape, width)
  expect made.corners == points(typed) and made == Polygon.parse(typed)
}

test "either cut takes a made rectangle, first or second, as it takes a typed one" {
  (shape, typed) = (Polygon.parse(triangle), Polygon.parse("8,1/2 8,0 0,0 0,0.5"))
  made = rectangle_for(shape, Rational(8))
  expect cut(shape, made) == cut(shape, typed) and cut(made, shape) == cut(typed, shape)
  expect puzzle_cut(shape, made) == puzzle_cut(shape, typed)
  expect puzzle_cut(made, shape) == puzzle_cut(typed, shape)
}

test "a width of zero or less is refused, and given in full" {
  width = number(each("0", "-2", "-1/1{"0".repeat(1_200)}"))
  shape = Polygon.parse(triangle)
  expect rectangle_for(shape, width) fails WidthNotPositive { width }
  message = "{rectangle_for(shape, width).corners}" catch e { "{e}" }
  expect message == "the width has to be more than zero, but it's {width}"
}

test "a square has the shape's area, wherever the shape lies" {
  (shape, corners) = each(
    (triangle, "0,0 2,0 2,2 0,2"),
    ("-5,-5 -5,4 -1,4 -1,-5", "0,0 6,0 6,6 0,6"),
    ("0,0 9/2,0 0,1", "0,0 3/2,0 3/2,3/2 0,3/2"),
    ("0,0 4,3 1,7 -3,4", "0,0 5,0 5,5 0,5"),
  )
  expect square_for(Polygon.parse(shape)).corners == points(corners)
}

test "a 4 by 9 rectangle and its square take at most 3 pieces, in either direction" {
  shape = Polygon.parse("-5,-5 -5,4 -1,4 -1,-5")
  square = square_for(shape)
  expect judged_cut(shape, square).size <= 3 and judged_cut(square, shape).size <= 3
}

test "a shape has the square that I'd type, and one of twice its area has none" (seed: u32) {
  var rng = random.new(seed)
  side = random_length(edit rng).div(random_length(edit rng))
  shape = with_area(random_shape(edit rng), side.mul(side), along: :x)
  typed = "0,0 {side},0 {side},{side} 0,{side}"
  made = square_for(shape)
  expect made.corners == points(typed) and made == Polygon.parse(typed)

  area = side.mul(side).mul(Rational(2))
  expect square_for(with_area(shape, area, along: :x)) fails IrrationalSide { area }
  expect "{IrrationalSide { area }}" == square_refusal(area)
}

test "a square whose side isn't a fraction is refused, however near it comes to one" {
  area = number(each("2", "5", "1/2", "4.{"0".repeat(1_200)}1"))
  shape = with_area(Polygon.parse(triangle), area, along: :x)
  expect square_for(shape) fails IrrationalSide { area }
  message = "{square_for(shape).corners}" catch e { "{e}" }
  expect message == square_refusal(area)
}

test "made shapes print their corners from the origin" {
  shape = Polygon.parse(triangle)
  expect "{rectangle_for(shape, Rational(8)).corners}" == "[(0, 0), (8, 0), (8, 1/2), (0, 1/2)]"
  expect "{square_for(shape).corners}" == "[(0, 0), (2, 0), (2, 2), (0, 2)]"
}
