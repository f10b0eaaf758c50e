// Simple polygons. Every Polygon has been checked, so the code that cuts one can rely on it.

import ./point { Point, determinant, turn }
import ./ratio { Ratio, equality_carries, sums_agree }
import ./rational { Rational }
import ./segment { Segment, sides }

// The corners run counterclockwise from the leftmost, and none is repeated or lies straight between
// its neighbors. So one shape is one value, however its outline was written.
pub type Polygon { pub readonly corners: List<Point> }

Polygon is Equal

pub type PolygonError = too_few_corners | sides_meet(Segment, Segment) | not_a_point(Text)

pub PolygonError is Shown {
  fn text(self) -> LogLine {
    match self {
      :too_few_corners => "a polygon needs at least three different corners"
      :sides_meet(first, second) =>
        "the polygon isn't simple: its side {first} meets its side {second}"
      :not_a_point(word) => "{word} isn't a point, such as 3,-1/2 or 0.25,4"
    }
  }
}

// Makes a polygon from its corners, which may run either way round. A corner may be given twice in
// a row, or again at the end.
pub fn Polygon.new(outline: [Point]) -> Polygon fails PolygonError {
  var corners = copy outline
  corners.dedup()
  if corners.size > 1 and corners[0] == corners[corners.size - 1] { _ = corners.pop() }
  if corners.size < 3 { fail :too_few_corners }

  check_simple(sides(corners))
  if signed_area(corners).sign() < 0 { corners.reverse() }
  Polygon { corners: from_leftmost(without_straight_corners(corners)) }
}

// Reads corners with spaces between them, as in "0,0 4,0 1/2,2.5".
pub fn Polygon.parse(text: Str) -> Polygon fails PolygonError {
  var outline = List<Point>()
  for word in text.words() { outline.push(Point.parse(word) else fail :not_a_point(word)) }
  Polygon.new(outline)
}

pub fn Polygon.area(self) -> Rational {
  claim result.is_exactly(@exact_area())

  signed_area(@corners)
}

pub spec fn Polygon.exact_area(self) -> Ratio { shoelace(@corners, @corners.size).half() }

// The first terms of the shoelace formula, all of which add up to twice the area.
pub spec fn shoelace(corners: [Point], terms: Int) -> Ratio {
  if not (0 < terms <= corners.size) { return Ratio { top: 0, bottom: 1 } }
  shoelace(corners, terms - 1).plus(determinant(corners[terms - 1], corners[terms % corners.size]))
}

// The area inside an outline, which is negative if the outline runs clockwise.
fn signed_area(corners: [Point]) -> Rational {
  claim result.is_exactly(shoelace(corners, corners.size).half())

  var doubled = Rational(0)
  for at, corner in corners {
    invariant doubled.is_exactly(shoelace(corners, at))

    next = corners[(at + 1) % corners.size]
    term = corner.cross(next)
    spec sum = doubled.ratio().plus(term.ratio())
    proof sums_agree(
      doubled.ratio(),
      term.ratio(),
      shoelace(corners, at),
      determinant(corner, next),
    )
    doubled = doubled.add(term)
    proof equality_carries(doubled.ratio(), sum, shoelace(corners, at + 1))
  }

  doubled.half()
}

// Sweeps from left to right, so that a side is only compared with those that start before it ends.
fn check_simple(outline: [Segment]) fails PolygonError {
  spans = outline.map(side => side.rightward())
  var order = List.filled_by(outline.size, at => at)
  order.sort_with((a, b) => spans[a].start.is_before(spans[b].start))

  for rank, first in order {
    for second in order[rank + 1..] {
      if spans[first].end.is_before(spans[second].start) { break }
      if sides_clash(outline, first, second) { fail :sides_meet(outline[first], outline[second]) }
    }
  }
}

// Neighboring sides always share a corner, so they only clash if one runs back along the other.
fn sides_clash(outline: [Segment], first: Int, second: Int) -> Bool {
  gap = (first - second).abs()
  if 1 < gap < outline.size - 1 { return outline[first].meets(outline[second]) }

  (one, other) = (outline[first].direction(), outline[second].direction())
  one.cross(other).is_zero() and one.dot(other).sign() < 0
}

// Returns which way the outline turns at a corner, as `turn` does.
pub fn turn_at(corners: [Point], at: Int) -> Int {
  turn(corners[(at - 1).floor_mod(corners.size)], corners[at], corners[(at + 1) % corners.size])
}

fn without_straight_corners(corners: [Point]) -> List<Point> {
  var kept = List<Point>()
  for at, corner in corners {
    if turn_at(corners, at) != 0 { kept.push(corner) }
  }

  kept
}

fn from_leftmost(corners: [Point]) -> List<Point> {
  var leftmost = 0
  for at, corner in corners {
    if corner.is_before(corners[leftmost]) { leftmost = at }
  }

  corners[leftmost..] + corners[..leftmost]
}
