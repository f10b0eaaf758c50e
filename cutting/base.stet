// Chooses the base of the rectangle that both shapes become. Any base gives a correct dissection,
// but a poor one gives many more pieces.

import ../geometry/point { Point }
import ../geometry/rational { Rational }
import ../geometry/segment { sides }
import ./route { Route }
import ./triangles { Triangle }

// Each side that's tried costs a pass over all the triangles, and trying more gains little.
const sides_to_try = 12

data Candidate { base: Point, cost: Rational }

// A triangle that stands on its own side needs few cuts, so the search starts from the best of the
// triangles' sides. It then halves or doubles that for as long as it helps.
pub fn choose_base(triangles: [Triangle]) -> Point {
  require not triangles.is_empty()

  var candidates = sample_sides(triangles).map(side => assess(side, triangles))
  candidates.sort_with((a, b) => a.cost.is_below(b.cost))

  var best = candidates[0]
  for factor in [Rational(1, 2), Rational(2)] {
    loop {
      scaled = assess(best.base.times(factor), triangles)
      if not scaled.cost.is_below(best.cost) { break }
      best = scaled
    }
  }

  best.base
}

// Returns different sides, spread evenly from the shortest to the longest.
fn sample_sides(triangles: [Triangle]) -> List<Point> {
  all = triangles.flat_map(triangle => sides(triangle.corners()))
  var vectors = Set.of(all.map(side => side.rightward().direction())).keys()
  vectors.sort_with((a, b) => a.dot(a).is_below(b.dot(b)))
  count = min(vectors.size, sides_to_try)
  List.filled_by(count, at => vectors[at * vectors.size / count])
}

fn assess(take base: Point, triangles: [Triangle]) -> Candidate {
  // Counting in whole sixteenths keeps the sum's denominator from growing.
  var cost = Rational(0)
  for triangle in triangles {
    cost = cost.add(Route(triangle, base).cost().mul(Rational(16)).floor())
  }

  Candidate { base, cost }
}
