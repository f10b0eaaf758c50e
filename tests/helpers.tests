// What the tests of the puzzle cut share.

import dissect { Piece, Polygon }
import ../test/model { has_joinable_pair, plainly_dissects }

// Makes a puzzle cut, and has the plain model judge it.
pub fn judged_cut(first: Polygon, second: Polygon) -> List<Piece> {
  pieces = dissect.puzzle_cut(first, second)
  expect plainly_dissects(pieces, first, second)
  expect not has_joinable_pair(pieces)
  pieces
}
