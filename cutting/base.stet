// Chooses the base of the rectangle that both shapes become. Any base gives a correct dissection,
// but a poor one gives many more pieces.

import ../geometry/point { Point }
import ../geometry/rational { Rational }
import ../geometry/segment { sides }
import ./route { Route }
import ./triangles { Triangle }

// Each side that's tried costs a pass over all the triangles, and trying more gains little.
const sides_to_try = 12

// Up to this many triangles, the estimate is too rough to go by and cutting is cheap.
const few_triangles = 12

data Candidate { base: Point, cost: Rational }

// Returns the bases that are worth cutting on, to see which gives the fewest pieces.
pub fn bases_to_try(triangles: [Triangle]) -> List<Point> {
  var bases: List<Point> = [most_promising(triangles)]
  if triangles.size <= few_triangles {
    for side in sample_sides(triangles) {
      bases.push_unique(side)
      bases.push_unique(side.half())
    }
  }

  bases
}

// A triangle that stands on its own side needs few cuts, so the search starts from the best of the
// triangles' sides. It then halves or doubles that for as long as it helps.
fn most_promising(triangles: [Triangle]) -> Point {
  require not triangles.is_empty()

  var candidates = sample_sides(triangles).map(side => assess(side, triangles))
  candidates.sort_with((a, b) => a.cost.is_below(b.cost))

  var best = candidates[0]
  for factor in [Rational(1, 2), Rational(2)] {
    loop {
      scaled = assess(best.base.times(factor), triangles)
      if not scaled.cost.is_below(best.cost) { break }
      best = scaled
    }
  }

  best.base
}

// Returns different sides, spread evenly from the shortest to the longest.
fn sample_sides(triangles: [Triangle]) -> List<Point> {
  all = triangles.flat_map(triangle => sides(triangle.corners()))
  var vectors = Set.of(all.map(side => side.rightward().direction())).keys()
  vectors.sort_with((a, b) => a.dot(a).is_below(b.dot(b)))
  count = min(vectors.size, sides_to_try)
  List.filled_by(count, at => vectors[at * vectors.size / count])
}

fn assess(take base: Point, triangles: [Triangle]) -> Candidate {
  // Counting in whole sixteenths keeps the sum's denominator from growing.
  var cost = Rational(0)
  for triangle in triangles {
    cost = cost.add(Route(triangle, base).cost().mul(Rational(16)).floor())
  }

  Candidate { base, cost }
}
