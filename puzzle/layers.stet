// Cuts one block into another, by way of a parallelogram that one of them folds into.

import ../cutting/steps { Fragment }
import ../geometry/point { Point }
import ./pieces { chained, keep_better }
import ./slab { Slab, folds, is_block, reshape }

// A parallelogram has eight ways of three shears, and two rectangles are promised the best of them.
const tries = 8

pub fn layered(first: [Point], second: [Point]) -> List<Fragment>? {
  if not is_block(first) or not is_block(second) { return none }

  var best: List<Fragment>? = none
  for goal in goals(first, second) {
    sources = reshape(first, Point(0, 0), goal.along, goal.up, tries) else continue
    targets = reshape(second, Point(0, 0), goal.along, goal.up, tries) else continue
    keep_better(edit best, chained(sources, targets))

    // The parallelogram is the same upside down, but its cuts cross in other places.
    turned = sources.map(fragment => fragment.moved(:half_turn(Point(0, 0))))
    keep_better(edit best, chained(turned, targets))
  }

  best
}

// A block that's a parallelogram already needs no cuts of its own, so no other goal is tried.
fn goals(first: [Point], second: [Point]) -> List<Slab> {
  all = folds(first) + folds(second)
  if all.last_where(slab => slab.fragments.size == 1) is some(uncut) { [uncut] } else { all }
}
