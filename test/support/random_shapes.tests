// Draws shapes at random, for the tests of every module.

import dissect { Point, Polygon, Rational }
import random
import ./model { Cell, is_simple }

// Puts in corners at random, and keeps those that leave the outline simple. The plain model decides
// that, so an outline that the package wrongly refused would fail a test.
pub fn random_outline(edit rng: random.Rng, grid: Int, tries: Int) -> List<Cell> {
  middle = (grid - 2) / 2
  var outline: List<Cell> = [(middle, middle), (middle + 1, middle), (middle, middle + 1)]
  for _ in 0..tries {
    var longer = outline
    longer.insert(rng.below(outline.size), (rng.below(grid), rng.below(grid)))
    if is_simple(longer) { outline = longer }
  }

  outline
}

// The grid is small, so that many corners are in line or on one circle.
pub fn random_polygon(seed: u32) -> Polygon {
  var rng = random.new(seed)
  tries = rng.below(30)
  Polygon.new(random_outline(edit rng, grid: 7, tries).map(((x, y)) => Point(x, y)))
}

// Where the grid's origin and its two unit steps go. That turns, mirrors, shears and stretches an
// outline, and doesn't change whether it's simple.
pub data Skew { origin: Point, right: Point, up: Point }

pub fn Skew.place(self, cells: [Cell]) -> List<Point> {
  cells.map(((x, y)) => @origin.add(@right.times(Rational(x))).add(@up.times(Rational(y))))
}

pub fn random_skew(edit rng: random.Rng) -> Skew {
  loop {
    (right, up) = (random_point(edit rng, 2), random_point(edit rng, 2))
    if Rational(1, 2).is_below(right.cross(up).abs()) {
      return Skew { origin: random_point(edit rng, 1_000), right, up }
    }
  }
}

// Each coordinate has its own denominator, and is at most `reach` either way.
pub fn random_point(edit rng: random.Rng, reach: Int) -> Point {
  Point { x: random_fraction(edit rng, reach), y: random_fraction(edit rng, reach) }
}

fn random_fraction(edit rng: random.Rng, reach: Int) -> Rational {
  bottom = 1 + rng.below(9)
  Rational(rng.below(2 * reach * bottom + 1) - reach * bottom, bottom)
}

// Turns a pair of outlines by one angle, perhaps mirrors them, and scales them by up to 10^30
// either way. Each then goes to a place of its own.
pub fn placed(edit rng: random.Rng, first: [Point], second: [Point]) -> (Polygon, Polygon) {
  var right = Point(0, 0)
  while right == Point(0, 0) { right = random_point(edit rng, 3) }
  right = right.times(random_length(edit rng).div(random_length(edit rng)))
  left_hand = Point { x: right.y.neg(), y: right.x }
  up = if rng.below(2) == 0 { left_hand } else { left_hand.neg() }
  [one, other] = [first, second].map(outline => {
    origin = random_point(edit rng, 1_000)
    Polygon(outline.map(corner => origin.add(right.times(corner.x)).add(up.times(corner.y))))
  }) else panic("there are two")

  (one, other)
}

// Mostly a small whole number, so that lengths often tie, but sometimes a huge one.
pub fn random_length(edit rng: random.Rng) -> Rational {
  digits = if rng.below(4) == 0 { rng.below(30) } else { 0 }
  Rational.parse("{1 + rng.below(6)}{"7".repeat(digits)}") else panic("it's a number")
}
