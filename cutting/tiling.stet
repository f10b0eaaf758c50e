// Checks that pieces tile a polygon. It knows nothing of how they were cut.

part proofs/tiling

import ../geometry/convex { covers, is_convex, is_strictly_convex, surrounds }
import ../geometry/outline { Measure, winding }
import ../geometry/plane { Spot, rise, run }
import ../geometry/point { Point }
import ../geometry/polygon { Polygon }
import ../geometry/rational { Rational }

// The pieces are convex and have area. No spot is inside more of them than the outline winds round
// it, so none overlap or stick out, and each spot that it winds round is in or on one of them.
pub spec fn is_tiling(polygon: Polygon, pieces: [List<Point>]) -> Bool {
  opaque
  (every piece in pieces { is_strictly_convex(piece) }) and every spot: Spot {
    pieces.count(piece => surrounds(piece, spot)) <= winding(polygon.corners, spot)
      and (winding(polygon.corners, spot) == 0 or any piece in pieces { covers(piece, spot) })
  }
}

// A point, and the slope of a line through it, which is none if the line is vertical.
data PointOnLine { point: Point, slope: Rational? }

// True if the pieces are convex, have area, and cover the polygon with no gap, overlap or overhang.
//
// A counterclockwise outline winds once around each point inside it. So if the pieces' sides cancel
// where they run against each other, and leave just the polygon's outline, then one piece covers
// each point inside the polygon and none covers any other. Sides cancel exactly when, at each point
// of each line, as many of them start as end.
pub fn tiles(polygon: Polygon, pieces: [List<Point>]) -> Bool {
  claim if result { is_tiling(polygon, pieces) }

  if not pieces.all(piece => is_convex(piece)) { return false }

  var balances = Map<PointOnLine, i128>()
  count_ends(edit balances, polygon.corners, -1)
  for at, piece in pieces {
    invariant every spot: Spot {
      tally(balances, spot)
        == pieces[..at].sum(each => winding(each, spot)) - winding(polygon.corners, spot)
    }

    count_ends(edit balances, piece, 1)
  }

  if not balances.all((_, balance) => balance == 0) { return false }
  prove every spot: Spot { tally(balances, spot) == 0 }
  proof windings_make_a_tiling(polygon, pieces)
  true
}

type Weight = Int where -1 <= it <= 1

fn count_ends(edit balances: Map<PointOnLine, i128>, corners: [Point], weight: Weight) {
  claim every spot: Spot {
    tally(balances, spot) == tally(old balances, spot) + weight * winding(corners, spot)
  }

  for at, start in corners {
    invariant every spot: Spot {
      tally(balances, spot)
        == tally(old balances, spot) + weight * crossings_up_to(corners, at, spot)
    }

    end = corners[if at + 1 < corners.size { at + 1 } else { 0 }]
    count_side(edit balances, start, end, weight)
    prove every spot: Spot {
      crossings_up_to(corners, at + 1, spot)
        == crossings_up_to(corners, at, spot) + plane.crossing(start.spot(), end.spot(), spot)
    } by {
      one_more_crossing(corners, at, spot)
    }
  }
}

fn count_side(edit balances: Map<PointOnLine, i128>, start: Point, end: Point, weight: Weight) {
  claim every spot: Spot {
    tally(balances, spot)
      == tally(old balances, spot) + weight * plane.crossing(start.spot(), end.spot(), spot)
  } by {
    ends_give_crossing(start, end, slope_between(start, end), spot)
  }

  slope = slope_between(start, end)
  add_to(edit balances, PointOnLine { point: start, slope }, weight)
  add_to(edit balances, PointOnLine { point: end, slope }, -weight)
}

fn add_to(edit balances: Map<PointOnLine, i128>, key: PointOnLine, weight: Weight) {
  claim every spot: Spot {
    tally(balances, spot)
      == tally(old balances, spot) + if key.passes_below(spot) { weight } else { 0 }
  } by {
    cases key.passes_below(spot), (old balances).has(key)
  }

  balances.get_or_insert(key, 0) += weight
}

fn slope_between(start: Point, end: Point) -> Rational? {
  claim is_slope(result, start.spot(), end.spot())

  direction = end.sub(start)
  proof start.compares_by_place(end)
  proof ratio.signs_agree(direction.x.ratio(), end.x.ratio().minus(start.x.ratio()))
  if direction.x.is_zero() { return none }
  slope = direction.y.div(direction.x)
  proof slope_is_exact(start, end, direction, slope)
  slope
}
