// Why sides that cancel make a tiling. Whether a side crosses below a spot depends only on which of
// its ends are to the spot's left, on a line that's below it. So the balances at those ends add up
// to the winding numbers.

part of tiling

import ../../geometry/plane { crossing, keeps_sign, leftness }
import ../../geometry/ratio { Ratio }

spec fn is_slope(slope: Rational?, a: Spot, b: Spot) -> Bool {
  if slope is some(steepness) {
    run(a, b) != 0 and steepness.top() * run(a, b) == steepness.bottom() * rise(a, b)
  } else {
    run(a, b) == 0
  }
}

// Positive if the spot is above the line that has this slope through `start`.
spec fn height(start: Spot, slope: Rational, spot: Spot) -> Int {
  slope.bottom() * rise(start, spot) - slope.top() * run(start, spot)
}

// True if the ray from this point rightward along its line passes below the spot.
spec fn PointOnLine.passes_below(self, spot: Spot) -> Bool {
  opaque
  @slope is some(slope) and run(spot, @point.spot()) <= 0 and height(@point.spot(), slope, spot) > 0
}

spec fn tally(balances: Map<PointOnLine, i128>, spot: Spot) -> Int {
  balances.entry_list().sum(entry => if entry.key.passes_below(spot) { entry.value } else { 0 })
}

proof fn ends_give_crossing(start: Point, end: Point, slope: Rational?, spot: Spot) {
  require is_slope(slope, start.spot(), end.spot())
  claim crossing(start.spot(), end.spot(), spot)
    == (if PointOnLine { point: start, slope }.passes_below(spot) { 1 } else { 0 })
      - (if PointOnLine { point: end, slope }.passes_below(spot) { 1 } else { 0 })

  (a, b) = (start.spot(), end.spot())
  plane.runs_join(a, spot, b)
  if slope is some(steepness) { heights_agree(a, b, steepness, spot) }
}

proof fn heights_agree(a: Spot, b: Spot, slope: Rational, spot: Spot) {
  require is_slope(slope, a, b)

  spec is_above =
    leftness(a, b, spot) > 0 and run(a, b) > 0 or leftness(a, b, spot) < 0 and run(a, b) < 0
  claim (height(a, slope, spot) > 0) == is_above and (height(b, slope, spot) > 0) == is_above

  prove leftness(a, b, spot) * b.scale == run(a, b) * rise(b, spot) - rise(a, b) * run(b, spot)
  keeps_sign(leftness(a, b, spot), a.scale * slope.bottom(), run(a, b) * height(a, slope, spot))
  keeps_sign(leftness(a, b, spot), b.scale * slope.bottom(), run(a, b) * height(b, slope, spot))
}

proof fn slope_is_exact(start: Point, end: Point, direction: Point, slope: Rational) {
  spec (across, upward) =
    (end.x.ratio().minus(start.x.ratio()), end.y.ratio().minus(start.y.ratio()))

  require direction.x.is_exactly(across), direction.y.is_exactly(upward), across.top != 0
  require slope.is_exactly(direction.y.ratio().over(direction.x.ratio()))

  claim slope.top() * run(start.spot(), end.spot())
    == slope.bottom() * rise(start.spot(), end.spot())

  prove direction.y.ratio().over(direction.x.ratio()).equals(upward.over(across))
  ratio.equality_carries(
    slope.ratio(),
    direction.y.ratio().over(direction.x.ratio()),
    upward.over(across),
  )
}

// What the first sides of an outline add to its winding number.
spec fn crossings_up_to(corners: [Point], sides: Int, spot: Spot) -> Int {
  if 0 <= sides < corners.size {
    Measure.crossings(spot).along(corners[..sides + 1])
  } else {
    winding(corners, spot)
  }
}

proof fn one_more_crossing(corners: [Point], at: Int, spot: Spot) {
  require 0 <= at < corners.size

  spec end = corners[if at + 1 < corners.size { at + 1 } else { 0 }]
  claim crossings_up_to(corners, at + 1, spot)
    == crossings_up_to(corners, at, spot) + crossing(corners[at].spot(), end.spot(), spot)
}

proof fn windings_make_a_tiling(polygon: Polygon, pieces: [List<Point>]) {
  require every piece in pieces { is_strictly_convex(piece) }
  require every spot: Spot {
    pieces.sum(each => winding(each, spot)) == winding(polygon.corners, spot)
  }

  claim is_tiling(polygon, pieces)

  prove every spot: Spot {
    pieces.count(piece => surrounds(piece, spot)) <= winding(polygon.corners, spot)
      and (winding(polygon.corners, spot) == 0 or any piece in pieces { covers(piece, spot) })
  } by {
    windings_count_pieces(pieces, spot)
  }
}

proof fn windings_count_pieces(pieces: [List<Point>], spot: Spot) {
  require every piece in pieces { is_strictly_convex(piece) }

  spec total = pieces.sum(each => winding(each, spot))
  claim pieces.count(piece => surrounds(piece, spot)) <= total
  claim total == 0 or any piece in pieces { covers(piece, spot) }

  if pieces.last() is some(last) {
    windings_count_pieces(pieces[..pieces.size - 1], spot)
    convex.winds_round_its_inside(last, spot)
  }
}
