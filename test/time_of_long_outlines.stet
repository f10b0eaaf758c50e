// Cutting an outline of thousands of corners should still take seconds, whether the answer is its
// pieces or that there are too many.

import dissect { Point, Polygon, TooManyPieces }
import tasks
import ./support/shapes { band }

const bends = 3_000

// About ten times what the slowest of these cuts takes.
const patience = 40s

// Cuts the zigzag to its rectangle by the ordinary cut. Returns none if there are too many pieces,
// and fails if it takes too long.
fn count_pieces(zigzag: Polygon, max_pieces: Size) -> Size? {
  height = 2 * (bends - 1)
  rectangle = Polygon([Point(0, 0), Point(4, 0), Point(4, height), Point(0, height)])
  tasks.isolated(limits: tasks.Limits { cpu: :total(patience) }, () => {
    pieces = dissect.cut(zigzag, rectangle, max_pieces) catch TooManyPieces(_) { return none }
    some(pieces.size)
  })
}

// Cuts a shape to its half turn by the puzzle cut. The ordinary cut would take minutes over these,
// or have too many pieces.
fn check_turned(name: Str, shape: Polygon, most: Int) {
  turned = Polygon(shape.corners.map(corner => corner.neg()))
  pieces = tasks.isolated(limits: tasks.Limits { cpu: :total(patience) }, () => {
    dissect.puzzle_cut(shape, turned, max_pieces: most)
  })

  Console.print("turned {name}: {pieces.size} pieces")
}

fn main() {
  // A thin band that winds has ears only at its two ends.
  zigzag = band(bends, 4, 2, step: 4)
  if count_pieces(zigzag, dissect.default_max_pieces) is not none {
    panic("it takes more than that")
  }

  count = count_pieces(zigzag, 40_000) else panic("it takes about 30,000 pieces")
  Console.print("zigzag: {count} pieces")

  check_turned("zigzag", zigzag, most: 2_999)
  check_turned("parabola", Polygon(List.filled_by(10_000, at => Point(at, at * at))), most: 1)
}
