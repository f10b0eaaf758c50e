// Cuts a shape into a block by a single plan, which slices it through its corners, parallel to the
// layers that the slices become. However thin a slice is, it then takes only a few pieces, unless
// it's much longer or shorter than its layer. This is what helps a round shape.

import ../cutting/steps { Fragment }
import ../geometry/polygon { Polygon }
import ../geometry/rational { Rational }
import ./partition { convex_parts_along }
import ./plan { Plan, trapezoids }
import ./slab { folds, is_block }

// These keep the time to about a second, since each piece takes about a millisecond.
const most_sliced_corners = 120
const most_sliced_pieces = 1_000

// Returns none unless `second` is a block, and `first` isn't.
pub fn sliced(first: Polygon, second: Polygon) -> List<Fragment>? {
  if not is_block(second.corners) or is_block(first.corners) { return none }
  if first.corners.size > most_sliced_corners { return none }

  var guesses = plans(first, second).map(plan => (plan, plan.likely_pieces()))
  guesses.sort_with((a, b) => a.1.is_below(b.1))
  (plan, pieces) = try guesses.first()
  if Rational(most_sliced_pieces).is_below(pieces) { return none }
  plan.unfolded(try plan.stacked(tries: 1, room: most_sliced_pieces))
}

// There's one for each side of each parallelogram that the block folds into.
fn plans(first: Polygon, second: Polygon) -> List<Plan> {
  var all = List<Plan>()
  for slab in folds(second.corners) {
    for goal in [slab.shape, slab.shape.on_other_side()] {
      parts = convex_parts_along(first.corners, goal.along)
      blocks = parts.flat_map(part => trapezoids(part, goal.along))
      all.push(Plan { blocks, goal, fold: slab.fragments })
    }
  }

  all
}
