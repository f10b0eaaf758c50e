// What claims say of a closed outline: its area, and how often it winds round a spot.

part proofs/outline

import ./plane { Spot, crossing, leftness }
import ./point { Point, determinant }
import ./ratio { Ratio }
import ./scale { fits, units }

// The area inside an outline by the shoelace formula, which is negative if it runs clockwise.
pub spec fn exact_signed_area(corners: [Point]) -> Ratio { shoelace(corners, corners.size).half() }

// The first terms of that formula, all of which add up to twice the area.
pub spec fn shoelace(corners: [Point], terms: Int) -> Ratio {
  claim result.bottom > 0

  if not (0 < terms <= corners.size) { return Ratio { top: 0, bottom: 1 } }
  shoelace(corners, terms - 1).plus(determinant(corners[terms - 1], corners[terms % corners.size]))
}

// How many times an outline goes counterclockwise round a spot. For a simple outline that runs
// counterclockwise, that's 1 inside it and 0 outside.
pub spec fn winding(corners: [Point], spot: Spot) -> Int { Measure.crossings(spot).around(corners) }

// Something that's added up over an outline's sides: how they cross below a spot, or twice the area
// that they sweep out, in units of 1 / scale. The same proofs serve for both.
pub spec type Measure = crossings(Spot) | sweep(Int)

pub spec fn Measure.of_side(self, a: Point, b: Point) -> Int {
  opaque
  match self {
    :crossings(spot) => crossing(a.spot(), b.spot(), spot)
    :sweep(scale) => units(a.x, scale) * units(b.y, scale) - units(a.y, scale) * units(b.x, scale)
  }
}

pub spec fn Measure.along(self, path: [Point]) -> Int {
  if path.size < 2 { return 0 }
  @along(path[..path.size - 1]) + @of_side(path[path.size - 2], path[path.size - 1])
}

pub spec fn Measure.around(self, corners: [Point]) -> Int {
  if corners.size == 0 { return 0 }
  @along(corners) + @of_side(corners[corners.size - 1], corners[0])
}

pub spec fn Measure.suits(self, point: Point) -> Bool {
  opaque
  match self {
    :crossings(_) => true
    :sweep(scale) => fits(point.x, scale) and fits(point.y, scale)
  }
}

// True if `after` has only corners of `before`, and measures the same but for this sign.
pub spec fn retraces(after: [Point], before: [Point], sign: Int) -> Bool {
  opaque
  every measure: Measure {
    if every corner in before { measure.suits(corner) } {
      (every corner in after { measure.suits(corner) })
        and measure.around(after) == sign * measure.around(before)
    }
  }
}
