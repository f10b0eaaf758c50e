// Chooses the base of the rectangle that both shapes become. Any base gives a correct dissection,
// but a poor one gives many more pieces.

import big { Integer }
import ../geometry/plane
import ../geometry/point { Point }
import ../geometry/rational { Rational }
import ../geometry/vectors { is_zero }
import ./route { Route }
import ./triangles { Triangle }

// Each side that's tried costs a pass over all the triangles, and trying more gains little.
const sides_to_try = 12

// Up to this many triangles, the estimate is too rough to go by and cutting is cheap.
const few_triangles = 12

type Candidate { base: Point, cost: Integer }
  claim not is_zero(@base) and @cost.value() >= 0

// Returns the bases that are worth cutting on, to see which gives the fewest pieces.
pub fn bases_to_try(triangles: [Triangle]) -> List<Point> {
  proved require triangles.size > 0
  claim result.size > 0, every base in result { not is_zero(base) }

  var bases: List<Point> = [most_promising(triangles)]
  if triangles.size <= few_triangles {
    for side in sample_sides(triangles) {
      invariant bases.size > 0 and every base in bases { not is_zero(base) }

      bases.push_unique(side)
      bases.push_unique(side.half())
    }
  }

  bases
}

// A triangle that stands on its own side needs few cuts, so the search starts from the best of the
// triangles' sides. It then halves or doubles that for as long as it helps.
fn most_promising(triangles: [Triangle]) -> Point {
  proved require triangles.size > 0
  claim not is_zero(result)

  var candidates = sample_sides(triangles).map(side => assess(side, triangles))
  candidates.sort_with((a, b) => a.cost.compare(b.cost) < 0)

  var best = candidates[0]
  for factor in [Rational(1, 2), Rational(2)] {
    loop {
      decreases best.cost.value()

      scaled = assess(best.base.times(factor), triangles)
      if scaled.cost.compare(best.cost) >= 0 { break }
      best = scaled
    }
  }

  best.base
}

// Returns different sides, spread evenly from the shortest to the longest.
fn sample_sides(triangles: [Triangle]) -> List<Point> {
  claim if triangles.size > 0 { result.size > 0 }
  claim every side in result { not is_zero(side) }

  var seen = Set<Point>()
  for at, triangle in triangles {
    invariant (at == 0 or seen.size > 0) and every side in seen { not is_zero(side) }

    proof plane.reordered(triangle.a.spot(), triangle.b.spot(), triangle.c.spot())
    seen.add(rightward(triangle.a, triangle.b))
    seen.add(rightward(triangle.b, triangle.c))
    seen.add(rightward(triangle.c, triangle.a))
  }

  var all = seen.keys()
  all.sort_with((a, b) => a.squared_length().is_below(b.squared_length()))
  count = min(all.size, sides_to_try)
  List.filled_by(count, at => all[at * all.size / count])
}

// The vector between two points, in whichever direction runs rightward.
fn rightward(one: Point, other: Point) -> Point {
  claim is_zero(result) == (one == other)

  (start, end) = if other.is_before(one) { (other, one) } else { (one, other) }
  vector = end.sub(start)
  proof vectors.zero_means_equal(vector, end, start)
  vector
}

fn assess(take base: Point, triangles: [Triangle]) -> Candidate {
  proved require not is_zero(base)

  // Counting in whole sixteenths keeps the sum's denominator from growing.
  var cost = Integer.from_int(0)
  for triangle in triangles {
    invariant cost.value() >= 0

    cost = cost.add(Route(triangle, base).cost().mul(Rational(16)).floor().numerator)
  }

  Candidate { base, cost }
}
