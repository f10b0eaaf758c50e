// Cuts a shape with few corners into a block, by following many plans and keeping the best.

import ../cutting/steps { Fragment }
import ../cutting/triangles { triangulate }
import ../geometry/polygon { Polygon }
import ./parallelogram { Parallelogram }
import ./partition { convex_parts }
import ./pieces { keep_better }
import ./plan { Blocks, Plan, trapezoids }
import ./slab { folds, is_block }

// A parallelogram has eight ways of three shears, and two rectangles are promised the best of them.
const tries_alone = 8
const tries_among_others = 3

// These keep the time to about a second. No plan is begun once the earlier ones have made
// `most_work` pieces between them, and a block that takes more than `block_room` is given up.
const most_layered_corners = 24
const most_work = 500
const block_room = 60

// Returns none unless `second` is a block.
pub fn layered(first: Polygon, second: Polygon) -> List<Fragment>? {
  if not is_block(second.corners) or first.corners.size > most_layered_corners { return none }

  var best: List<Fragment>? = none, work: i128 = 0
  for plan in plans(first, second) {
    if work >= most_work { break }
    tries = if plan.blocks.size == 1 { tries_alone } else { tries_among_others }
    cut = plan.stacked(tries, block_room)
    work += cut?.size else block_room * plan.blocks.size
    if cut is some(filling) { keep_better(edit best, plan.unfolded(filling)) }
  }

  best
}

// Those with the fewest blocks come first.
fn plans(first: Polygon, second: Polygon) -> List<Plan> {
  var all = List<Plan>()
  for slab in folds(second.corners) {
    for blocks in divisions(first, slab.shape) {
      plan = Plan { blocks, goal: slab.shape, fold: slab.fragments }
      all.push(plan)
      if plan.blocks.size > 1 { all.push(Plan { ..plan, goal: plan.goal.on_other_side() }) }
    }
  }

  all.sort_by_int(plan => plan.blocks.size)
  all
}

// A shape is divided into trapezoids that lie along either of the goal's sides, or into triangles.
fn divisions(shape: Polygon, goal: Parallelogram) -> List<Blocks> {
  if is_block(shape.corners) { return [[shape.corners]] }

  parts = convex_parts(shape.corners)
  var all = [goal.along, goal.up].map(side => parts.flat_map(part => trapezoids(part, side)))
  all.dedup()
  all.push_unique(triangulate(shape).map(triangle => triangle.corners()))
  all
}
