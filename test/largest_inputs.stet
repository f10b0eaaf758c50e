// Cuts shapes that come close to the default limit of pieces, as a user's program would, and has
// the plain model judge each answer.

import dissect { Point, Polygon, Rational }
import ./support/model { plainly_dissects }

fn rectangle_like(shape: Polygon, width: Int) -> Polygon {
  (x, y, zero) = (Rational(width), shape.area().div(Rational(width)), Rational(0))
  Polygon([Point(0, 0), Point { x, y: zero }, Point { x, y }, Point { x: zero, y }])
}

// A band whose two edges zigzag unevenly.
fn ribbon(corners: Int) -> Polygon {
  lower = List.filled_by(corners / 2, at => Point(10 * at, at * at % 3 + at % 2 * 3))
  upper = List.filled_by(corners / 2, at => Point(10 * at, 12 + at * at % 5 + at % 2 * 5))
  Polygon(lower + upper.reversed())
}

// Corners on the unit circle, whose many different denominators make the numbers long.
fn disk(corners: Int) -> Polygon {
  scale = corners / 4
  half = List.filled_by(corners / 2, at => {
    (t, s) = (at - scale, scale)
    Point { x: Rational(s * s - t * t, s * s + t * t), y: Rational(2 * s * t, s * s + t * t) }
  })

  Polygon(half + half.map(corner => corner.neg()))
}

fn check(name: Str, first: Polygon, second: Polygon) {
  start = Clock.monotonic()
  pieces = dissect.cut(first, second)
  Console.print("{name}: {pieces.size} pieces in {Clock.monotonic() - start}")
  if not plainly_dissects(pieces, first, second) { panic("the plain model rejects the {name}") }

  puzzle = dissect.puzzle_cut(first, second)
  if puzzle.size > pieces.size or not plainly_dissects(puzzle, first, second) {
    panic("the plain model rejects the puzzle cut of the {name}, or it has more pieces")
  }
}

// The shape has 10,000 corners, and the square's side has 20,000 digits.
fn check_made_shapes() {
  shape = ribbon(10_000)
  if dissect.rectangle_for(shape, Rational(7)) != rectangle_like(shape, 7) {
    panic("the made rectangle isn't the typed one")
  }

  side = "{"7".repeat(20_000)}/3"
  triangle = Polygon.parse("-{side},0 {side},0 0,{side}")
  if dissect.square_for(triangle) != Polygon.parse("0,0 {side},0 {side},{side} 0,{side}") {
    panic("the made square isn't the typed one")
  }
}

fn main() {
  check_made_shapes()
  check("ribbon", ribbon(800), rectangle_like(ribbon(800), 4_000))
  check("disk", disk(100), rectangle_like(disk(100), 2))
  square = Polygon.parse("0,0 1,0 1,1 0,1")
  check("strip", square, rectangle_like(square, 2_000))
}
