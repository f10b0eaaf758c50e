// A slow, plain model of what it means to dissect a shape, and for an outline to be simple. It
// shares only the arithmetic with the package.

import dissect { Piece, Point, Polygon, Rational }

pub fn plainly_dissects(pieces: [Piece], first: Polygon, second: Polygon) -> Bool {
  pieces.all(piece => is_carried(piece))
    and plainly_tiles(first, pieces.map(piece => piece.source))
    and plainly_tiles(second, pieces.map(piece => piece.target))
}

// Spells out what each motion means, so that it doesn't rely on `Motion.apply`.
fn is_carried(piece: Piece) -> Bool {
  if piece.source.size != piece.target.size { return false }
  for at, start in piece.source {
    end = piece.target[at]
    arrives = match piece.motion {
      :shift(offset) => end.sub(start) == offset
      :half_turn(center) => end.sub(center) == center.sub(start)
    }

    if not arrives { return false }
  }

  true
}

// Convex pieces tile a polygon if they lie inside it, don't overlap, and add up to its area.
pub fn plainly_tiles(polygon: Polygon, pieces: [List<Point>]) -> Bool {
  if not pieces.all(piece => is_plainly_convex(piece)) { return false }

  // Each piece has to keep clear of the outline's sides and of the pieces before it.
  var obstacles = pairs(polygon.corners).map(((a, b)) => Obstacle.new([a, b]))
  var total = Rational(0)
  for piece in pieces {
    placed = Obstacle.new(piece)
    if obstacles.any(obstacle => obstacle.runs_into(placed)) { return false }
    middle = piece[0].add(piece[1]).add(piece[2]).times(Rational(1, 3))
    if not is_inside(middle, polygon.corners) { return false }

    obstacles.push(placed)
    total = total.add(plain_area(piece))
  }

  total == plain_area(polygon.corners)
}

// True if two pieces have the same motion, and together fill the convex hull of their corners.
pub fn has_joinable_pair(pieces: [Piece]) -> Bool {
  for at, one in pieces {
    for other in pieces[..at] {
      if one.motion != other.motion { continue }
      together = plain_area(one.source).add(plain_area(other.source))
      if hull_area(Set.of(copy one.source + other.source).keys()) == together { return true }
    }
  }

  false
}

// The hull's sides are the pairs with every other point on their left, or between the two.
fn hull_area(points: [Point]) -> Rational {
  var total = Rational(0)
  for a in points {
    for b in points {
      is_side = points.all(p => {
        is_left_of(p, a, b) or not is_left_of(p, b, a) and p.sub(a).dot(p.sub(b)).sign() <= 0
      })

      if is_side { total = total.add(a.cross(b).div(Rational(2))) }
    }
  }

  total
}

// Adds up the trapezoids between each side and the x axis.
pub fn plain_area(corners: [Point]) -> Rational {
  var total = Rational(0)
  for (a, b) in pairs(corners) {
    total = total.add(a.x.sub(b.x).mul(a.y.add(b.y)).div(Rational(2)))
  }

  total
}

fn pairs(corners: [Point]) -> List<(Point, Point)> {
  List.filled_by(corners.size, at => (corners[at], corners[(at + 1) % corners.size]))
}

fn is_left_of(p: Point, a: Point, b: Point) -> Bool {
  b.y.sub(a.y).mul(p.x.sub(a.x)).is_below(b.x.sub(a.x).mul(p.y.sub(a.y)))
}

pub fn is_plainly_convex(piece: [Point]) -> Bool {
  piece.size >= 3
    and pairs(piece).all(((a, b)) => piece.count(p => is_left_of(p, a, b)) == piece.size - 2)
}

// True if one of the piece's sides has all of `other` on or outside its line.
fn shuts_out(piece: [Point], other: [Point]) -> Bool {
  pairs(piece).any(((a, b)) => not other.any(p => is_left_of(p, a, b)))
}

// Counts the sides that a ray from the point to the right crosses.
fn is_inside(p: Point, outline: [Point]) -> Bool {
  var crossings = 0
  for at, a in outline {
    b = outline[(at + 1) % outline.size]
    if p.y.is_below(a.y) == p.y.is_below(b.y) { continue }
    (low, high) = if a.y.is_below(b.y) { (a, b) } else { (b, a) }
    if is_left_of(p, low, high) { crossings += 1 }
  }

  crossings % 2 == 1
}

// A convex piece or a side, with the box around it in floats.
data Obstacle { corners: List<Point>, left: F64, right: F64, bottom: F64, top: F64 }

fn Obstacle.new(corners: [Point]) -> Obstacle {
  (left, right) = rough_range(corners.map(corner => corner.x))
  (bottom, top) = rough_range(corners.map(corner => corner.y))
  Obstacle { corners, left, right, bottom, top }
}

fn Obstacle.runs_into(self, other: Obstacle) -> Bool {
  // This spares most pairs the exact test. It's safe because rounding never swaps two numbers.
  if @right < other.left or other.right < @left or @top < other.bottom or other.top < @bottom {
    return false
  }

  not shuts_out(@corners, other.corners) and not shuts_out(other.corners, @corners)
}

fn rough_range(numbers: [Rational]) -> (F64, F64) {
  var low = F64.infinity(), high = -F64.infinity()
  for number in numbers {
    rounded = number.to_float() else return (-F64.infinity(), F64.infinity())
    (low, high) = (min(low, rounded), max(high, rounded))
  }

  (low, high)
}

// A corner with whole coordinates.
pub type Cell = (Int, Int)

// Unless an end of one side lies on the other, this solves `a + s (b - a) = c + t (d - c)`.
fn share_a_point(a: Cell, b: Cell, c: Cell, d: Cell) -> Bool {
  if lies_on(a, c, d) or lies_on(b, c, d) or lies_on(c, a, b) or lies_on(d, a, b) { return true }
  bottom = (b.0 - a.0) * (d.1 - c.1) - (b.1 - a.1) * (d.0 - c.0)
  s = ((c.0 - a.0) * (d.1 - c.1) - (c.1 - a.1) * (d.0 - c.0)) * bottom.sign()
  t = ((c.0 - a.0) * (b.1 - a.1) - (c.1 - a.1) * (b.0 - a.0)) * bottom.sign()
  0 < s < bottom.abs() and 0 < t < bottom.abs()
}

fn lies_on(p: Cell, a: Cell, b: Cell) -> Bool {
  (p.0 - a.0) * (b.1 - a.1) == (p.1 - a.1) * (b.0 - a.0)
    and min(a.0, b.0) <= p.0 <= max(a.0, b.0)
    and min(a.1, b.1) <= p.1 <= max(a.1, b.1)
}

// Compares every pair of sides, in whole numbers.
pub fn is_simple(outline: [Cell]) -> Bool {
  var corners = List<Cell>()
  for at, corner in outline {
    if corner != outline[(at + 1) % outline.size] { corners.push(corner) }
  }

  count = corners.size
  if count < 3 { return false }
  for i in 0..count {
    (a, b, next) = (corners[i], corners[(i + 1) % count], corners[(i + 2) % count])
    if lies_on(next, a, b) or lies_on(a, b, next) { return false }
    for j in i + 2..i + count - 1 {
      if share_a_point(a, b, corners[j % count], corners[(j + 1) % count]) { return false }
    }
  }

  true
}
