// What the tests of the puzzle cut share.

import dissect { Piece, Point, Polygon, Rational }
import random
import ../helpers { random_point }
import ../puzzle/budget { Budget }
import ../puzzle/choice { puzzle_fragments }
import ../test/model { has_joinable_pair, plain_area, plainly_dissects }

// Makes a puzzle cut, and has the plain model judge it.
pub fn judged_cut(first: Polygon, second: Polygon) -> List<Piece> {
  judged(dissect.puzzle_cut(first, second), first, second)
}

// Tests that run hundreds of times search only this long.
pub const brief_budget = Budget(effort: 10_000)

pub fn brief_cut(first: Polygon, second: Polygon) -> List<Piece> {
  pieces = puzzle_fragments(first, second, dissect.default_max_pieces, brief_budget)
    .map(fragment => {
      source = fragment.moved(fragment.motion.inverse()).corners
      Piece { source, target: copy fragment.corners, motion: copy fragment.motion }
    })

  judged(pieces, first, second)
}

fn judged(take pieces: List<Piece>, first: Polygon, second: Polygon) -> List<Piece> {
  expect plainly_dissects(pieces, first, second)
  expect not has_joinable_pair(pieces)
  pieces
}

// Turns a pair of outlines by one angle, perhaps mirrors them, and scales them by up to 10^30
// either way. Each then goes to a place of its own.
pub fn placed(edit rng: random.Rng, first: [Point], second: [Point]) -> (Polygon, Polygon) {
  var right = Point(0, 0)
  while right == Point(0, 0) { right = random_point(edit rng, 3) }
  right = right.times(random_length(edit rng).div(random_length(edit rng)))
  left_hand = Point { x: right.y.neg(), y: right.x }
  up = if rng.below(2) == 0 { left_hand } else { left_hand.neg() }
  [one, other] = [first, second].map(outline => {
    origin = random_point(edit rng, 1_000)
    Polygon(outline.map(corner => origin.add(right.times(corner.x)).add(up.times(corner.y))))
  }) else panic("there are two")

  (one, other)
}

// Mostly a small whole number, so that lengths often tie, but sometimes a huge one.
pub fn random_length(edit rng: random.Rng) -> Rational {
  digits = if rng.below(4) == 0 { rng.below(30) } else { 0 }
  Rational.parse("{1 + rng.below(6)}{"7".repeat(digits)}") else panic("it's a number")
}

// True if it takes at most this many pieces either way, and none is under 1% of the area.
pub fn suits_scissors(first: Polygon, second: Polygon, most: Int) -> Bool {
  least = first.area().div(Rational(100))
  [judged_cut(first, second), judged_cut(second, first)].all(pieces => {
    pieces.size <= most and not pieces.any(piece => plain_area(piece.source).is_below(least))
  })
}
