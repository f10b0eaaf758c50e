// Cuts a shape into a block, by way of a parallelogram that the block folds into. The shape is
// divided into blocks of its own, and each of those becomes a layer of the parallelogram.
// layers.stet and slices.stet are two ways to choose a plan.

import ../cutting/slicing { Gauge }
import ../cutting/steps { Fragment }
import ../geometry/motion { Motion }
import ../geometry/point { Point }
import ../geometry/polygon { signed_area }
import ../geometry/rational { Rational }
import ../geometry/segment { sides }
import ./parallelogram { Parallelogram }
import ./pieces { better_of, chained }
import ./slab { is_block, reshape }

pub type Blocks = List<List<Point>>

// The layers fill `goal`, and are stacked on its base. `fold` is the cut that takes the second
// shape to the goal, so undoing it is the way out.
pub data Plan { blocks: Blocks, goal: Parallelogram, fold: List<Fragment> }

// A block, and the parallelogram that it becomes.
data Layer { block: List<Point>, shape: Parallelogram }

// Slices a convex part through each of its corners, unless it's a block already.
pub fn trapezoids(part: [Point], direction: Point) -> Blocks {
  if is_block(part) { return [part] }

  gauge = Gauge(Point(0, 0), direction)
  measured = gauge.measure(part)
  var levels = Set.of(part.map(corner => gauge.level(corner))).keys()
  levels.retain(level => level != measured.low and level != measured.high)
  levels.sort_with((a, b) => a.is_below(b))
  measured.slice(levels)
}

fn Plan.layers(self) -> List<Layer> {
  area = @goal.along.cross(@goal.up).abs()
  if area.is_zero() { panic("a parallelogram has area") }

  var layers = List<Layer>(), floor = @goal.corner
  for block in @blocks {
    rise = @goal.up.times(signed_area(block).div(area))
    layers.push(Layer { block, shape: Parallelogram { ..@goal, corner: floor, up: rise } })
    floor = floor.add(rise)
  }

  layers
}

// Fills the goal with a layer for each block.
pub fn Plan.stacked(self, tries: Size, room: Size) -> List<Fragment>? {
  var fragments = List<Fragment>()
  for layer in @layers() {
    fragments.append(try reshape(layer.block, layer.shape, tries, room))
  }

  fragments
}

// Takes the fragments that fill the goal out to the block that it was folded from.
pub fn Plan.unfolded(self, filling: [Fragment]) -> List<Fragment> {
  // The parallelogram is the same upside down, but its cuts then cross in other places.
  turn = Motion.half_turn(@goal.center())
  turned = filling.map(fragment => fragment.moved(turn))
  better_of(chained(filling, @fold), chained(turned, @fold))
}

// A block's sides cross the cuts about as often as it fits into the parallelograms that they span
// with its layer's sides. That counts each cut twice, and the fold adds about three pieces.
pub fn Plan.likely_pieces(self) -> Rational {
  var pieces = Rational(0)
  for layer in @layers() {
    area = signed_area(layer.block)
    if area.is_zero() { panic("a block has area") }

    var spanned = Rational(0)
    for side in sides(layer.block) {
      way = side.direction()
      spanned = spanned.add(way.cross(layer.shape.along).abs()).add(way.cross(layer.shape.up).abs())
    }

    // Rounding keeps the sum's denominator from growing.
    pieces = pieces.add(spanned.div(area).floor().half()).add(Rational(3))
  }

  pieces
}
