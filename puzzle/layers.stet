// Cuts a shape into a block, by way of a parallelogram that the block folds into. The shape is
// divided into blocks of its own, and each of those becomes a layer of the parallelogram.

import ../cutting/slicing { Gauge }
import ../cutting/steps { Fragment }
import ../cutting/triangles { triangulate }
import ../geometry/motion { Motion }
import ../geometry/point { Point }
import ../geometry/polygon { Polygon, signed_area }
import ./partition { convex_parts }
import ./pieces { chained, keep_better }
import ./slab { Slab, folds, is_block, reshape, room }

// A parallelogram has eight ways of three shears, and two rectangles are promised the best of them.
const tries_alone = 8
const tries_among_others = 3

// These keep the time to about a second. No plan is begun once the earlier ones have made this many
// pieces between them.
const most_corners = 24
const most_work = 500

type Blocks = List<List<Point>>

// The layers are stacked on the goal's side `along`, or else on its side `up`.
data Plan { blocks: Blocks, goal: Slab, is_sideways: Bool }

// Returns none unless `second` is a block.
pub fn layered(first: Polygon, second: Polygon) -> List<Fragment>? {
  if not is_block(second.corners) or first.corners.size > most_corners { return none }

  var best: List<Fragment>? = none, work: i128 = 0
  for plan in plans(first, second) {
    if work >= most_work { break }
    cut = plan.stacked()
    work += cut?.size else room * plan.blocks.size
    filling = cut else continue

    // The parallelogram is the same upside down, but its cuts then cross in other places.
    goal = plan.goal
    turn = Motion.half_turn(goal.corner.add(goal.along.add(goal.up).half()))
    keep_better(edit best, chained(filling, goal.fragments))
    keep_better(edit best, chained(filling.map(fragment => fragment.moved(turn)), goal.fragments))
  }

  best
}

// Those with the fewest blocks come first.
fn plans(first: Polygon, second: Polygon) -> List<Plan> {
  var all = List<Plan>()
  for goal in folds(second.corners) {
    for blocks in divisions(first, goal) {
      all.push(Plan { blocks: copy blocks, goal: copy goal, is_sideways: false })
      if blocks.size > 1 {
        all.push(Plan { blocks, goal: copy goal, is_sideways: true })
      }
    }
  }

  all.sort_by_int(plan => plan.blocks.size)
  all
}

// A shape is divided into trapezoids that lie along either of the goal's sides, or into triangles.
fn divisions(shape: Polygon, goal: Slab) -> List<Blocks> {
  if is_block(shape.corners) { return [[shape.corners]] }

  parts = convex_parts(shape.corners)
  var all = [goal.along, goal.up].map(side => parts.flat_map(part => trapezoids(part, side)))
  all.dedup()
  all.push_unique(triangulate(shape).map(triangle => triangle.corners()))
  all
}

// Slices a convex part through each of its corners, unless it's a block already.
fn trapezoids(part: [Point], direction: Point) -> Blocks {
  if is_block(part) { return [part] }

  gauge = Gauge(Point(0, 0), direction)
  measured = gauge.measure(part)
  var levels = Set.of(part.map(corner => gauge.level(corner))).keys()
  levels.retain(level => level != measured.low and level != measured.high)
  levels.sort_with((a, b) => a.is_below(b))
  measured.slice(levels)
}

// Fills the goal with a layer for each block.
fn Plan.stacked(self) -> List<Fragment>? {
  (along, up) = if @is_sideways { (@goal.up, @goal.along) } else { (@goal.along, @goal.up) }
  area = along.cross(up).abs()
  if area.is_zero() { panic("a parallelogram has area") }

  tries = if @blocks.size == 1 { tries_alone } else { tries_among_others }
  var fragments = List<Fragment>(), floor = @goal.corner
  for block in @blocks {
    rise = up.times(signed_area(block).div(area))
    center = floor.add(along.add(rise).half())
    fragments.append(try reshape(block, center, along, rise, tries))
    floor = floor.add(rise)
  }

  fragments
}
