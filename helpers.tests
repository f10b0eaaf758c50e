// Shapes for the tests of every module, and a slow, plain model of what it means to be simple.

import random
import ./geometry/point { Point }
import ./geometry/polygon { Polygon }
import ./geometry/rational { Rational }

pub fn points(text: Str) -> List<Point> {
  text.words().map(word => Point.parse(word) else panic("not a point: {word}"))
}

// A corner with whole coordinates.
pub type Cell = (Int, Int)

// Puts in corners at random, and keeps those that leave the outline simple. The plain model decides
// that, so an outline that the package wrongly refused would fail a test.
pub fn random_outline(edit rng: random.Rng, grid: Int, tries: Int) -> List<Cell> {
  middle = (grid - 2) / 2
  var outline: List<Cell> = [(middle, middle), (middle + 1, middle), (middle, middle + 1)]
  for _ in 0..tries {
    var longer = outline
    longer.insert(rng.below(outline.size), (rng.below(grid), rng.below(grid)))
    if is_simple(longer) { outline = longer }
  }

  outline
}

// The grid is small, so that many corners are in line or on one circle.
pub fn random_polygon(seed: u32) -> Polygon {
  var rng = random.new(seed)
  tries = rng.below(30)
  Polygon.new(random_outline(edit rng, grid: 7, tries).map(((x, y)) => Point(x, y)))
}

// Widens or narrows a shape until it has this area.
pub fn with_area(shape: Polygon, area: Rational) -> Polygon {
  factor = area.div(shape.area())
  Polygon(shape.corners.map(corner => Point { x: corner.x.mul(factor), y: corner.y }))
}

// Where the grid's origin and its two unit steps go. That turns, mirrors, shears and stretches an
// outline, and doesn't change whether it's simple.
pub data Skew { origin: Point, right: Point, up: Point }

pub fn Skew.place(self, cells: [Cell]) -> List<Point> {
  cells.map(((x, y)) => @origin.add(@right.times(Rational(x))).add(@up.times(Rational(y))))
}

pub fn random_skew(edit rng: random.Rng) -> Skew {
  loop {
    (right, up) = (random_point(edit rng, 2), random_point(edit rng, 2))
    if Rational(1, 2).is_below(right.cross(up).abs()) {
      return Skew { origin: random_point(edit rng, 1_000), right, up }
    }
  }
}

// Each coordinate has its own denominator, and is at most `reach` either way.
pub fn random_point(edit rng: random.Rng, reach: Int) -> Point {
  Point { x: random_fraction(edit rng, reach), y: random_fraction(edit rng, reach) }
}

fn random_fraction(edit rng: random.Rng, reach: Int) -> Rational {
  bottom = 1 + rng.below(9)
  Rational(rng.below(2 * reach * bottom + 1) - reach * bottom, bottom)
}

// Unless an end of one side lies on the other, this solves `a + s (b - a) = c + t (d - c)`.
fn share_a_point(a: Cell, b: Cell, c: Cell, d: Cell) -> Bool {
  if lies_on(a, c, d) or lies_on(b, c, d) or lies_on(c, a, b) or lies_on(d, a, b) { return true }
  bottom = (b.0 - a.0) * (d.1 - c.1) - (b.1 - a.1) * (d.0 - c.0)
  s = ((c.0 - a.0) * (d.1 - c.1) - (c.1 - a.1) * (d.0 - c.0)) * bottom.sign()
  t = ((c.0 - a.0) * (b.1 - a.1) - (c.1 - a.1) * (b.0 - a.0)) * bottom.sign()
  0 < s < bottom.abs() and 0 < t < bottom.abs()
}

fn lies_on(p: Cell, a: Cell, b: Cell) -> Bool {
  (p.0 - a.0) * (b.1 - a.1) == (p.1 - a.1) * (b.0 - a.0)
    and min(a.0, b.0) <= p.0 <= max(a.0, b.0)
    and min(a.1, b.1) <= p.1 <= max(a.1, b.1)
}

// A plain model, in whole numbers, which compares every pair of sides.
pub fn is_simple(outline: [Cell]) -> Bool {
  var corners = List<Cell>()
  for at, corner in outline {
    if corner != outline[(at + 1) % outline.size] { corners.push(corner) }
  }

  count = corners.size
  if count < 3 { return false }
  for i in 0..count {
    (a, b, next) = (corners[i], corners[(i + 1) % count], corners[(i + 2) % count])
    if lies_on(next, a, b) or lies_on(a, b, next) { return false }
    for j in i + 2..i + count - 1 {
      if share_a_point(a, b, corners[j % count], corners[(j + 1) % count]) { return false }
    }
  }

  true
}
