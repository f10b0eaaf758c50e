// Checks that pieces tile a polygon. It knows nothing of how they were cut.

import ../geometry/point { Point }
import ../geometry/polygon { Polygon, turn_at }
import ../geometry/rational { Rational }
import ../geometry/segment { sides }

// A point, and the slope of a line through it, which is none if the line is vertical.
data PointOnLine { point: Point, slope: Rational? }

// True if the pieces are convex, have area, and cover the polygon with no gap, overlap or overhang.
//
// A counterclockwise outline winds once around each point inside it. So if the pieces' sides cancel
// where they run against each other, and leave just the polygon's outline, then one piece covers
// each point inside the polygon and none covers any other. Sides cancel exactly when, at each point
// of each line, as many of them start as end.
pub fn tiles(polygon: Polygon, pieces: [List<Point>]) -> Bool {
  if not pieces.all(piece => is_convex(piece)) { return false }

  var balances = Map<PointOnLine, Int>()
  count_ends(edit balances, polygon.corners, -1)
  for piece in pieces { count_ends(edit balances, piece, 1) }
  balances.all((_, balance) => balance == 0)
}

// True if the outline turns left at every corner and goes round only once, which a star doesn't.
fn is_convex(corners: [Point]) -> Bool {
  var leftward_tips = 0
  for at, corner in corners {
    if turn_at(corners, at) != 1 { return false }
    previous = corners[(at - 1).floor_mod(corners.size)]
    next = corners[(at + 1) % corners.size]
    if corner.is_before(previous) and corner.is_before(next) { leftward_tips += 1 }
  }

  leftward_tips == 1
}

fn count_ends(edit balances: Map<PointOnLine, Int>, corners: [Point], weight: Int) {
  for side in sides(corners) {
    direction = side.direction()
    slope = if direction.x.is_zero() { none } else { some(direction.y.div(direction.x)) }
    balances.get_or_insert(PointOnLine { point: side.start, slope }, 0) += weight
    balances.get_or_insert(PointOnLine { point: side.end, slope }, 0) -= weight
  }
}
