// Puzzle cuts that the plain model has judged.

import dissect { Piece, Polygon, Rational }
import ../../puzzle/budget { Budget }
import ../../puzzle/choice { puzzle_fragments }
import ./model { has_joinable_pair, plain_area, plainly_dissects }

// Makes a puzzle cut, and has the plain model judge it.
pub fn judged_cut(first: Polygon, second: Polygon) -> List<Piece> {
  judged(dissect.puzzle_cut(first, second), first, second)
}

// Tests that run hundreds of times search only this long.
pub const brief_budget = Budget(effort: 10_000)

pub fn brief_cut(first: Polygon, second: Polygon) -> List<Piece> {
  pieces = puzzle_fragments(first, second, dissect.default_max_pieces, brief_budget)
    .map(fragment => {
      source = fragment.moved(fragment.motion.inverse()).corners
      Piece { source, target: copy fragment.corners, motion: copy fragment.motion }
    })

  judged(pieces, first, second)
}

fn judged(take pieces: List<Piece>, first: Polygon, second: Polygon) -> List<Piece> {
  expect plainly_dissects(pieces, first, second)
  expect not has_joinable_pair(pieces)
  pieces
}

// True if it takes at most this many pieces either way, and none is under 1% of the area.
pub fn suits_scissors(first: Polygon, second: Polygon, most: Int) -> Bool {
  least = first.area().div(Rational(100))
  [judged_cut(first, second), judged_cut(second, first)].all(pieces => {
    pieces.size <= most and not pieces.any(piece => plain_area(piece.source).is_below(least))
  })
}
