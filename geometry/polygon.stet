// Simple polygons. Every Polygon has been checked, so the code that cuts one can rely on it.

import ./outline as outlines { exact_signed_area, retraces, shoelace, winding }
import ./plane { Spot, leftness }
import ./point { Point, determinant, turn }
import ./ratio { Ratio, equality_carries, sums_agree }
import ./rational { Rational }
import ./segment { Segment }
import ./simple { are_clashing_sides, find_clash, is_simple_outline }

// The corners run counterclockwise from the leftmost, and none is repeated or lies straight between
// its neighbors. So one shape is one value, however its outline was written.
pub type Polygon { pub readonly corners: List<Point> }
  claim @corners.size >= 3 and exact_signed_area(@corners).top > 0

Polygon is Equal

pub type PolygonError = too_few_corners | sides_meet(Segment, Segment) | not_a_point(Text)

pub PolygonError is Shown {
  fn text(self) -> LogLine {
    match self {
      :too_few_corners => "a polygon needs at least three different corners"
      :sides_meet(first, second) =>
        "the polygon isn't simple: its side {first} meets its side {second}"
      :not_a_point(word) => "{word} isn't a point, such as 3,-1/2 or 0.25,4"
    }
  }
}

// Makes a polygon from its corners, which may run either way round. A corner may be given twice in
// a row, or again at the end.
pub fn Polygon.new(outline: [Point]) -> Polygon fails PolygonError {
  spec given_area = exact_signed_area(outline)

  claim succeeds == is_simple_outline(unrepeated(outline))
  claim (fails :too_few_corners) == (unrepeated(outline).size < 3)
  claim if fails :sides_meet(one, other) {
    are_clashing_sides(unrepeated(outline), one, other)
      and any spot: Spot { one.has(spot) and other.has(spot) }
  }

  claim terminates

  // The polygon is the shape that was given, with the same area and the same inside.
  claim if succeeds { result.exact_area().equals(given_area.abs()) }
  claim if succeeds {
    every spot: Spot {
      winding(result.corners, spot) == given_area.top.sign() * winding(outline, spot)
    }
  }

  var corners = without_repeats(outline)
  if corners.size < 3 { fail :too_few_corners }
  if find_clash(corners) is some((one, other)) { fail :sides_meet(one, other) }

  area = signed_area(corners)
  if area.is_zero() { panic("a simple outline has area") }
  spec direction = area.sign()
  proof {
    ratio.signs_agree(area.ratio(), exact_signed_area(corners))
    ratio.signs_agree(exact_signed_area(corners), given_area)
    outlines.reversal_retraces(corners)
  }

  if area.sign() < 0 { corners.reverse() }
  turning = without_straight_corners(corners)
  ordered = from_leftmost(turning)

  // Each change retraced the outline, so its area and its winding are kept, but for their signs.
  proof {
    outlines.retracing_carries(turning, corners, outline, direction)
    outlines.retracing_carries(ordered, turning, outline, direction)
    prove every spot: Spot { winding(ordered, spot) == direction * winding(outline, spot) } by {
      outlines.retracing_keeps_winding(ordered, outline, direction, spot)
    }

    outlines.retracing_keeps_area(ordered, outline, direction)
    ratio.signs_agree(exact_signed_area(ordered), given_area.abs())
    outlines.area_needs_three_corners(ordered)
  }

  Polygon { corners: ordered }
}

// An outline's corners, without any that's the same as the next one round.
pub spec fn unrepeated(outline: [Point]) -> [Point] {
  corners = outline.deduped()
  if corners.size > 1 and corners[0] == corners[corners.size - 1] {
    corners[..corners.size - 1]
  } else {
    corners
  }
}

fn without_repeats(outline: [Point]) -> List<Point> {
  claim result == unrepeated(outline) and retraces(result, outline, 1)

  var corners = copy outline
  corners.dedup()
  proof outlines.dedup_retraces(outline)
  if corners.size > 1 and corners[0] == corners[corners.size - 1] {
    spec (front, last) = (corners[..corners.size - 1], corners[corners.size - 1])
    proof { outlines.shortcut_retraces(front, last, []) }

    _ = corners.pop()
  }

  corners
}

// Reads corners with spaces between them, as in "0,0 4,0 1/2,2.5".
pub fn Polygon.parse(text: Str) -> Polygon fails PolygonError {
  claim terminates

  var outline = List<Point>()
  for word in text.words() { outline.push(Point.parse(word) else fail :not_a_point(word)) }
  Polygon.new(outline)
}

pub fn Polygon.area(self) -> Rational {
  claim result.is_exactly(@exact_area())

  signed_area(@corners)
}

pub spec fn Polygon.exact_area(self) -> Ratio { exact_signed_area(@corners) }

// The area inside an outline, which is negative if the outline runs clockwise.
pub fn signed_area(corners: [Point]) -> Rational {
  claim result.is_exactly(exact_signed_area(corners))

  var doubled = Rational(0)
  for at, corner in corners {
    invariant doubled.is_exactly(shoelace(corners, at))

    next = corners[(at + 1) % corners.size]
    term = corner.cross(next)
    proof sums_agree(
      doubled.ratio(),
      term.ratio(),
      shoelace(corners, at),
      determinant(corner, next),
    )
    doubled = doubled.add(term)
  }

  doubled.half()
}

pub fn smallest_area(parts: [List<Point>]) -> Rational {
  var smallest = signed_area(parts.first() else panic("a shape has a part"))
  for part in parts[1..] {
    area = signed_area(part)
    if area.is_below(smallest) { smallest = area }
  }

  smallest
}

// Returns which way the outline turns at a corner, as `turn` does.
pub fn turn_at(corners: [Point], at: Int) -> Int {
  require 0 <= at < corners.size

  turn(corners[(at - 1).floor_mod(corners.size)], corners[at], corners[(at + 1) % corners.size])
}

// Each corner is judged by the neighbors that it has once the earlier ones have gone, so that no
// single drop changes the shape.
pub fn without_straight_corners(corners: [Point]) -> List<Point> {
  claim retraces(result, corners, 1)

  var kept = List<Point>()
  for at, corner in corners {
    invariant retraces(kept + corners[at..], corners, 1)

    previous = kept.last() else corners[corners.size - 1]
    next = corners.get(at + 1) else kept.first() else corner
    if turn(previous, corner, next) != 0 {
      kept.push(corner)
    } else {
      proof outlines.shortcut_retraces(kept, corner, corners[at + 1..])
    }
  }

  kept
}

// The same outline, from another of its corners.
pub fn starting_at(outline: [Point], at: Int) -> List<Point> {
  require 0 <= at < outline.size
  claim result.size == outline.size

  outline[at..] + outline[..at]
}

pub fn from_leftmost(corners: [Point]) -> List<Point> {
  claim retraces(result, corners, 1)

  var leftmost = 0
  for at, corner in corners {
    if corner.is_before(corners[leftmost]) { leftmost = at }
  }

  proof outlines.rotation_retraces(corners[..leftmost], corners[leftmost..])
  corners[leftmost..] + corners[..leftmost]
}
