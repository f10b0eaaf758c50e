// Cuts a shape into a block, by way of a parallelogram that the block folds into. The shape is
// divided into blocks of its own, and each of those becomes a layer of the parallelogram.

import ../cutting/slicing { Gauge }
import ../cutting/steps { Fragment }
import ../cutting/triangles { triangulate }
import ../geometry/motion { Motion }
import ../geometry/point { Point }
import ../geometry/polygon { Polygon, signed_area }
import ../geometry/rational { Rational }
import ../geometry/segment { sides }
import ./partition { convex_parts, convex_parts_along }
import ./pieces { chained, keep_better }
import ./slab { Slab, folds, is_block, reshape }

// A parallelogram has eight ways of three shears, and two rectangles are promised the best of them.
const tries_alone = 8
const tries_among_others = 3

// These keep the time to about a second. No plan is begun once the earlier ones have made this many
// pieces between them, and a block that takes more than `block_room` is given up.
const few_corners = 24
const most_work = 500
const block_room = 60

// The same for `sliced`, which follows just one plan, and takes about a millisecond for each piece.
const most_corners = 120
const most_pieces = 1_000

type Blocks = List<List<Point>>

// The layers are stacked on the goal's side `along`, or else on its side `up`.
data Plan { blocks: Blocks, goal: Slab, is_sideways: Bool }

// The parallelogram that a block becomes.
data Layer { block: List<Point>, center: Point, along: Point, rise: Point }

// Compares many plans for a shape with few corners. Returns none unless `second` is a block.
pub fn layered(first: Polygon, second: Polygon) -> List<Fragment>? {
  if not is_block(second.corners) or first.corners.size > few_corners { return none }

  var best: List<Fragment>? = none, work: i128 = 0
  for plan in plans(first, second) {
    if work >= most_work { break }
    tries = if plan.blocks.size == 1 { tries_alone } else { tries_among_others }
    cut = plan.stacked(tries, block_room)
    work += cut?.size else block_room * plan.blocks.size
    if cut is some(filling) { keep_unfolded(edit best, filling, plan.goal) }
  }

  best
}

// Slices a shape through its corners, parallel to the layers that the slices become. However thin
// a slice is, it then takes only a few pieces, unless it's much longer or shorter than its layer.
// Returns none unless `second` is a block.
pub fn sliced(first: Polygon, second: Polygon) -> List<Fragment>? {
  if not is_block(second.corners) or is_block(first.corners) { return none }
  if first.corners.size > most_corners { return none }

  var guesses = List<(Plan, Rational)>()
  for goal in folds(second.corners) {
    for (side, is_sideways) in [(goal.along, false), (goal.up, true)] {
      blocks = convex_parts_along(first.corners, side).flat_map(part => trapezoids(part, side))
      plan = Plan { blocks, goal: copy goal, is_sideways }
      guesses.push((plan, plan.likely_pieces()))
    }
  }

  guesses.sort_with((a, b) => a.1.is_below(b.1))
  (plan, pieces) = try guesses.first()
  if Rational(most_pieces).is_below(pieces) { return none }

  var best: List<Fragment>? = none
  keep_unfolded(edit best, try plan.stacked(tries: 1, room: most_pieces), plan.goal)
  best
}

// Takes the fragments that fill the goal out to the block that it was folded from.
fn keep_unfolded(edit best: List<Fragment>?, filling: [Fragment], goal: Slab) {
  // The parallelogram is the same upside down, but its cuts then cross in other places.
  turn = Motion.half_turn(goal.corner.add(goal.along.add(goal.up).half()))
  keep_better(edit best, chained(filling, goal.fragments))
  keep_better(edit best, chained(filling.map(fragment => fragment.moved(turn)), goal.fragments))
}

// Those with the fewest blocks come first.
fn plans(first: Polygon, second: Polygon) -> List<Plan> {
  var all = List<Plan>()
  for goal in folds(second.corners) {
    for blocks in divisions(first, goal) {
      all.push(Plan { blocks: copy blocks, goal: copy goal, is_sideways: false })
      if blocks.size > 1 {
        all.push(Plan { blocks, goal: copy goal, is_sideways: true })
      }
    }
  }

  all.sort_by_int(plan => plan.blocks.size)
  all
}

// A shape is divided into trapezoids that lie along either of the goal's sides, or into triangles.
fn divisions(shape: Polygon, goal: Slab) -> List<Blocks> {
  if is_block(shape.corners) { return [[shape.corners]] }

  parts = convex_parts(shape.corners)
  var all = [goal.along, goal.up].map(side => parts.flat_map(part => trapezoids(part, side)))
  all.dedup()
  all.push_unique(triangulate(shape).map(triangle => triangle.corners()))
  all
}

// Slices a convex part through each of its corners, unless it's a block already.
fn trapezoids(part: [Point], direction: Point) -> Blocks {
  if is_block(part) { return [part] }

  gauge = Gauge(Point(0, 0), direction)
  measured = gauge.measure(part)
  var levels = Set.of(part.map(corner => gauge.level(corner))).keys()
  levels.retain(level => level != measured.low and level != measured.high)
  levels.sort_with((a, b) => a.is_below(b))
  measured.slice(levels)
}

fn Plan.layers(self) -> List<Layer> {
  (along, up) = if @is_sideways { (@goal.up, @goal.along) } else { (@goal.along, @goal.up) }
  area = along.cross(up).abs()
  if area.is_zero() { panic("a parallelogram has area") }

  var layers = List<Layer>(), floor = @goal.corner
  for block in @blocks {
    rise = up.times(signed_area(block).div(area))
    layers.push(Layer { block, center: floor.add(along.add(rise).half()), along, rise })
    floor = floor.add(rise)
  }

  layers
}

// Fills the goal with a layer for each block.
fn Plan.stacked(self, tries: Size, room: Size) -> List<Fragment>? {
  var fragments = List<Fragment>()
  for layer in @layers() {
    fragments.append(try reshape(layer.block, layer.center, layer.along, layer.rise, tries, room))
  }

  fragments
}

// A block's sides cross the cuts about as often as it fits into the parallelograms that they span
// with its layer's sides. That counts each cut twice, and the fold adds about three pieces.
fn Plan.likely_pieces(self) -> Rational {
  var pieces = Rational(0)
  for layer in @layers() {
    area = signed_area(layer.block)
    if area.is_zero() { panic("a block has area") }

    var spanned = Rational(0)
    for side in sides(layer.block) {
      way = side.direction()
      spanned = spanned.add(way.cross(layer.along).abs()).add(way.cross(layer.rise).abs())
    }

    // Rounding keeps the sum's denominator from growing.
    pieces = pieces.add(spanned.div(area).floor().half()).add(Rational(3))
  }

  pieces
}
