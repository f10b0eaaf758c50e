// A thin band that winds has ears only at its two ends. Cutting a long one should still take
// seconds, whether the answer is its pieces or that there are too many.

import dissect { Point, Polygon, TooManyPieces }
import tasks
import ./support/shapes { band }

const bends = 3_000

// About ten times what either cut takes.
const patience = 40s

// Returns none if there are too many pieces, and fails if it takes too long.
fn count_pieces(max_pieces: Size) -> Size? {
  zigzag = band(bends, 4, 2, step: 4)
  height = 2 * (bends - 1)
  rectangle = Polygon([Point(0, 0), Point(4, 0), Point(4, height), Point(0, height)])
  tasks.isolated(limits: tasks.Limits { cpu: :total(patience) }, () => {
    pieces = dissect.cut(zigzag, rectangle, max_pieces) catch TooManyPieces(_) { return none }
    some(pieces.size)
  })
}

fn main() {
  if count_pieces(dissect.default_max_pieces) is not none { panic("it takes more than that") }
  count = count_pieces(40_000) else panic("it takes about 30,000 pieces")
  Console.print("zigzag: {count} pieces")
}
