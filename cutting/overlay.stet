// Lays one shape's cuts over another's, on whichever base gives the fewest pieces.

import ../geometry/point { Point }
import ../geometry/polygon { Polygon }
import ../geometry/vectors { is_zero }
import ./base { bases_to_try }
import ./stack { Stack }
import ./steps { Fragment, NoRoom }
import ./triangles { Triangle, triangulate }

// Returns the pieces in their places in `second`. The two areas have to be equal.
pub fn fewest_fragments(first: Polygon, second: Polygon, room: Size) -> List<Fragment>
    fails NoRoom {
  claim fails == (pieces_needed(first, second) > room)
  claim if succeeds { result == unlimited(first, second) and result.size <= room }

  // Every triangle needs a piece, so there's no use in planning for more of them than that.
  if max(first.corners.size, second.corners.size) - 2 > room { fail NoRoom {} }

  plan = Plan(first, second)
  var fewest: List<Fragment>? = none
  for at, base in plan.bases {
    invariant (fewest is not none) == (at > 0 and plan.best_of(at).size <= room)
    invariant if fewest is some(fragments) { fragments == plan.best_of(at) }

    // A later base is given up as soon as it can't do better.
    allowed = if fewest is some(fragments) { fragments.size - 1 } else { room }
    fewest = plan.cut_on(base, Size.of(allowed) else continue) catch NoRoom(_) { continue }
  }

  fewest else fail NoRoom {}
}

type Plan { sources: List<Triangle>, targets: List<Triangle>, bases: List<Point> }
  claim every base in @bases { not is_zero(base) }

fn Plan.new(first: Polygon, second: Polygon) -> Plan {
  (sources, targets) = (triangulate(first), triangulate(second))
  Plan { bases: bases_to_try(sources + targets), sources, targets }
}

fn Plan.cut_on(self, base: Point, room: Size) -> List<Fragment> fails NoRoom {
  proved require not is_zero(base)
  claim fails == (@fragments_on(base).size > room)
  claim if succeeds { result == @fragments_on(base) }

  (source, target) = (Stack(@sources, base), Stack(@targets, base))
  proof target.scatter_joins_nothing(source.gathered())
  target.scatter(source.gather(room), room)
}

// The lowest limit that lets two shapes of equal area through. It's how many pieces they take with
// no limit, but at least as many as either shape has triangles.
pub spec fn pieces_needed(first: Polygon, second: Polygon) -> Int {
  opaque
  max(max(first.corners.size, second.corners.size) - 2, unlimited(first, second).size)
}

// What `fewest_fragments` returns if there's no limit.
pub spec fn unlimited(first: Polygon, second: Polygon) -> [Fragment] {
  plan = try_plan(first, second) else return []
  plan.best_of(plan.bases.size)
}

// The fewest fragments on any of the first few bases, and on the earliest if there's a tie.
spec fn Plan.best_of(self, count: Int) -> [Fragment] {
  if not (0 < count <= @bases.size) { return [] }
  (latest, earlier) = (@fragments_on(@bases[count - 1]), @best_of(count - 1))
  if count == 1 or latest.size < earlier.size { latest } else { earlier }
}

spec fn Plan.fragments_on(self, base: Point) -> [Fragment] {
  opaque

  require not is_zero(base)

  (source, target) = @try_stacks(base) else return []
  target.scattered(source.gathered())
}

// Only claims call these two. To them, a result is none if the call doesn't return.
fn try_plan(first: Polygon, second: Polygon) -> Plan? { Plan(first, second) }

fn Plan.try_stacks(self, base: Point) -> (Stack, Stack)? {
  proved require not is_zero(base)

  (Stack(@sources, base), Stack(@targets, base))
}
