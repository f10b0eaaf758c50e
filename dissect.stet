// Cuts a polygon into convex pieces that rearrange into another polygon of equal area.
//
//     triangle = dissect.Polygon.parse("0,0 4,0 1,2")
//     square = dissect.Polygon.parse("5,0 7,0 7,2 5,2")
//     for piece in dissect.cut(triangle, square) {
//       Console.print("{piece.source}: {piece.motion}")
//     }

pub module

must only panic explicitly

import ./cutting/overlay { fewest_fragments, pieces_needed }
import ./cutting/steps { Fragment, NoRoom }
import ./cutting/tiling { is_tiling, tiles }
import ./geometry/motion
import ./geometry/point
import ./geometry/polygon
import ./geometry/rational { in_full }
import ./geometry/segment
import ./geometry/ratio { equality_carries, sums_agree }
import ./geometry/plane
import ./geometry/rectangle { is_as_typed, upright_rectangle }
import ./geometry/root { is_root, square_root }
import ./puzzle/budget { Budget }
import ./puzzle/choice { puzzle_fragments }

pub type Rational = rational.Rational
pub type Point = point.Point
pub type Motion = motion.Motion
pub type Segment = segment.Segment
pub type Polygon = polygon.Polygon
pub type PolygonError = polygon.PolygonError

// Only claims use these, to state exact values.
pub type Ratio = ratio.Ratio
pub type Spot = plane.Spot

pub const default_max_pieces = 10_000

// A convex piece, by its corners in the first shape and in the second, both counterclockwise.
// `motion` carries each corner of `source` to the corner of `target` at the same position.
pub data Piece { source: List<Point>, target: List<Point>, motion: Motion }

pub spec fn Piece.is_carried(self) -> Bool {
  @source.size == @target.size
    and every at, corner in @source { @motion.carries(corner, @target[at]) }
}

// `difference` is the first shape's area minus the second's.
pub data UnequalAreas { first: Rational, second: Rational, difference: Rational }

pub data TooManyPieces { max_pieces: Size }

pub data WidthNotPositive { width: Rational }

// No fraction is the side of a square with this area.
pub data IrrationalSide { area: Rational }

UnequalAreas is Shown {
  fn text(self) -> LogLine {
    (first, second, difference) = (in_full(@first), in_full(@second), in_full(@difference.abs()))
    "the areas are {first} and {second}, which differ by {difference}"
  }
}

TooManyPieces is Shown {
  fn text(self) -> LogLine {
    "the dissection has more pieces than max_pieces, which is {@max_pieces}"
  }
}

WidthNotPositive is Shown {
  fn text(self) -> LogLine {
    "the width has to be more than zero, but it's {in_full(@width)}"
  }
}

IrrationalSide is Shown {
  fn text(self) -> LogLine {
    "an upright square of area {in_full(@area)} can't be made exactly, since its side isn't a whole number or a fraction; some areas have a slanted square with exact corners, which you can type instead"
  }
}

// Returns pieces that tile `first`, and that tile `second` once each has made its motion.
// `max_pieces` only decides whether the call fails, and never changes the pieces.
pub fn cut(first: Polygon, second: Polygon, max_pieces: Size = default_max_pieces) -> List<Piece>
    fails UnequalAreas | TooManyPieces {
  spec exact_difference = first.exact_area().minus(second.exact_area())

  claim (fails UnequalAreas) == (exact_difference.top != 0)
  claim if fails UnequalAreas(refusal) {
    refusal.first.is_exactly(first.exact_area())
      and refusal.second.is_exactly(second.exact_area())
      and refusal.difference.is_exactly(exact_difference)
  }

  claim (fails TooManyPieces)
    == (exact_difference.top == 0 and pieces_needed(first, second) > max_pieces)
  claim if fails TooManyPieces(refusal) { refusal.max_pieces == max_pieces }
  claim if succeeds { result.size <= max_pieces }
  claim if succeeds { is_tiling(first, result.map(piece => piece.source)) }
  claim if succeeds { is_tiling(second, result.map(piece => piece.target)) }
  claim if succeeds {
    every piece in result { piece.is_carried() }
  }

  claim terminates

  if compare_areas(first, second) is some(refusal) { fail refusal }
  fragments = fewest_fragments(first, second, max_pieces) catch NoRoom(_) {
    fail TooManyPieces { max_pieces }
  }

  checked_pieces(fragments, first, second)
}

// Like `cut`, but looks for few enough pieces to cut out with scissors, and never gives more.
// `max_pieces` counts only the pieces that it returns.
pub fn puzzle_cut(
  first: Polygon,
  second: Polygon,
  max_pieces: Size = default_max_pieces,
) -> List<Piece> fails UnequalAreas | TooManyPieces {
  spec exact_difference = first.exact_area().minus(second.exact_area())

  claim (fails UnequalAreas) == (exact_difference.top != 0)
  claim if fails UnequalAreas(refusal) {
    refusal.first.is_exactly(first.exact_area())
      and refusal.second.is_exactly(second.exact_area())
      and refusal.difference.is_exactly(exact_difference)
  }

  // Any limit that's enough for `cut` is enough for this.
  claim if fails TooManyPieces(refusal) {
    refusal.max_pieces == max_pieces and pieces_needed(first, second) > max_pieces
  }

  claim if succeeds { result.size <= pieces_needed(first, second) }
  claim if succeeds { result.size <= max_pieces }
  claim if succeeds { is_tiling(first, result.map(piece => piece.source)) }
  claim if succeeds { is_tiling(second, result.map(piece => piece.target)) }
  claim if succeeds {
    every piece in result { piece.is_carried() }
  }

  claim terminates

  if compare_areas(first, second) is some(refusal) { fail refusal }
  fragments = puzzle_fragments(first, second, max_pieces, Budget()) catch NoRoom(_) {
    fail TooManyPieces { max_pieces }
  }

  checked_pieces(fragments, first, second)
}

// The limit never changes the pieces.
pub proof fn limit_changes_nothing(first: Polygon, second: Polygon, one: Size, other: Size) {
  claim if cut(first, second, one) returns pieces and cut(first, second, other) returns same {
    pieces == same
  }
}

// The limit never changes a puzzle cut, and lets it through if it has no more pieces than that. The
// one exception is where the ordinary cut needs more than both the limit and 10,000.
pub proof fn puzzle_limit_counts_pieces(first: Polygon, second: Polygon, one: Size, other: Size) {
  claim if puzzle_cut(first, second, one) returns pieces
      and puzzle_cut(first, second, other) returns same {
    pieces == same
  }

  claim if puzzle_cut(first, second, one) returns pieces
      and puzzle_cut(first, second, other) fails TooManyPieces(_) {
    pieces.size > other or pieces_needed(first, second) > max(other, 10_000)
  }
}

// Makes the upright rectangle of this width that has the shape's area. Its lower left corner is at
// (0, 0).
pub fn rectangle_for(shape: Polygon, width: Rational) -> Polygon fails WidthNotPositive {
  claim succeeds == (width.top() > 0)
  claim if fails WidthNotPositive(refusal) { refusal.width == width }
  claim if succeeds {
    any height: Rational {
      width.ratio().times(height.ratio()).equals(shape.exact_area())
        and is_as_typed(result, width, height)
    }
  }

  claim if succeeds { result.exact_area().equals(shape.exact_area()) }
  claim terminates

  if width.sign() <= 0 { fail WidthNotPositive { width } }
  area = shape.area()
  height = area.div(width)
  proof equality_carries(width.ratio().times(height.ratio()), area.ratio(), shape.exact_area())
  upright_rectangle(width, height)
}

// Makes the upright square that has the shape's area. Its lower left corner is at (0, 0). Nothing
// is rounded, so it fails unless the area is the square of a fraction.
pub fn square_for(shape: Polygon) -> Polygon fails IrrationalSide {
  claim succeeds == any side: Rational { is_root(side, shape.exact_area()) }
  claim if fails IrrationalSide(refusal) { refusal.area.is_exactly(shape.exact_area()) }
  claim if succeeds {
    any side: Rational {
      side.top() > 0 and is_root(side, shape.exact_area()) and is_as_typed(result, side, side)
    }
  }

  claim if succeeds { result.exact_area().equals(shape.exact_area()) }
  claim terminates

  area = shape.area()
  prove every root: Rational {
    is_root(root, area.ratio()) == is_root(root, shape.exact_area())
  }

  side = square_root(area) else fail IrrationalSide { area }
  upright_rectangle(side, side)
}

// Returns none if the areas are equal.
fn compare_areas(first: Polygon, second: Polygon) -> UnequalAreas? {
  (first_area, second_area) = (first.area(), second.area())
  difference = first_area.sub(second_area)
  proof equality_carries(
    difference.ratio(),
    first_area.ratio().minus(second_area.ratio()),
    first.exact_area().minus(second.exact_area()),
  )
  if difference.is_zero() { return none }
  UnequalAreas { first: first_area, second: second_area, difference }
}

fn checked_pieces(fragments: [Fragment], first: Polygon, second: Polygon) -> List<Piece> {
  pieces = fragments.map(fragment => to_piece(fragment))
  if not is_dissection(pieces, first, second) { panic("the pieces should tile both polygons") }
  pieces
}

fn to_piece(fragment: Fragment) -> Piece {
  back = fragment.motion.inverse()
  Piece {
    source: fragment.corners.map(corner => back.apply(corner)),
    target: fragment.corners,
    motion: fragment.motion,
  }
}

fn is_dissection(pieces: [Piece], first: Polygon, second: Polygon) -> Bool {
  claim if result {
    is_tiling(first, pieces.map(piece => piece.source))
      and is_tiling(second, pieces.map(piece => piece.target))
      and every piece in pieces { piece.is_carried() }
  }

  pieces.all(piece => piece.source.map(corner => piece.motion.apply(corner)) == piece.target)
    and tiles(first, pieces.map(piece => piece.source))
    and tiles(second, pieces.map(piece => piece.target))
}
