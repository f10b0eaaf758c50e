// Shapes for the tests of every module, and a slow, plain model of what it means to tile one. The
// model shares only the arithmetic with the package.

import random
import ./geometry/point { Point }
import ./geometry/polygon { Polygon }
import ./geometry/rational { Rational }

pub fn points(text: Str) -> List<Point> {
  text.words().map(word => Point.parse(word) else panic("not a point: {word}"))
}

// Makes a polygon by putting in corners at random, and keeping those that leave it simple. The grid
// is small, so that many corners are in line or on one circle.
pub fn random_polygon(seed: u32) -> Polygon {
  var rng = random.new(seed), outline = points("2,2 3,2 2,3")
  for _ in 0..rng.below(30) {
    var longer = outline
    longer.insert(rng.below(outline.size), Point(rng.below(7), rng.below(7)))
    _ = Polygon.new(longer) catch _ { continue }
    outline = longer
  }

  Polygon.new(outline)
}

// Convex pieces tile a polygon if they lie inside it, don't overlap, and add up to its area.
pub fn plainly_tiles(polygon: Polygon, pieces: [List<Point>]) -> Bool {
  var total = Rational(0)
  for at, piece in pieces {
    if not is_plainly_convex(piece) or not is_within(piece, polygon.corners) { return false }
    if not pieces[..at].all(other => shuts_out(piece, other) or shuts_out(other, piece)) {
      return false
    }

    total = total.add(plain_area(piece))
  }

  total == plain_area(polygon.corners)
}

// Adds up the trapezoids between each side and the x axis.
pub fn plain_area(corners: [Point]) -> Rational {
  var total = Rational(0)
  for (a, b) in pairs(corners) {
    total = total.add(a.x.sub(b.x).mul(a.y.add(b.y)).div(Rational(2)))
  }

  total
}

fn pairs(corners: [Point]) -> List<(Point, Point)> {
  List.filled_by(corners.size, at => (corners[at], corners[(at + 1) % corners.size]))
}

fn is_left_of(p: Point, a: Point, b: Point) -> Bool {
  b.y.sub(a.y).mul(p.x.sub(a.x)).is_below(b.x.sub(a.x).mul(p.y.sub(a.y)))
}

fn is_plainly_convex(piece: [Point]) -> Bool {
  piece.size >= 3
    and pairs(piece).all(((a, b)) => piece.count(p => is_left_of(p, a, b)) == piece.size - 2)
}

// True if one of the piece's sides has all of `other` on or outside its line.
fn shuts_out(piece: [Point], other: [Point]) -> Bool {
  pairs(piece).any(((a, b)) => not other.any(p => is_left_of(p, a, b)))
}

// No side of the outline runs through the piece, and a point in the piece is inside the outline.
fn is_within(piece: [Point], outline: [Point]) -> Bool {
  p = piece[0].add(piece[1]).add(piece[2]).times(Rational(1, 3))
  var crossings = 0
  for (a, b) in pairs(outline) {
    if not shuts_out(piece, [a, b]) and not shuts_out([a, b], piece) { return false }
    (low, high) = if a.y.is_below(b.y) { (a, b) } else { (b, a) }
    if not p.y.is_below(low.y) and p.y.is_below(high.y) and is_left_of(p, low, high) {
      crossings += 1
    }
  }

  crossings % 2 == 1
}
