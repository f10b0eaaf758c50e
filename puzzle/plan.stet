// Cuts a shape into a block, by way of a parallelogram that the block folds into. The shape is
// divided into blocks of its own, and each of those becomes a layer of the parallelogram.
// layers.stet and slices.stet are two ways to choose a plan.

import ../cutting/slicing { Gauge }
import ../cutting/steps { Fragment }
import ../geometry/motion { Motion }
import ../geometry/point { Point }
import ../geometry/polygon { signed_area }
import ../geometry/rational { Rational }
import ../geometry/segment { sides }
import ./pieces { better_of, chained }
import ./slab { Slab, is_block, reshape }

pub type Blocks = List<List<Point>>

// The layers are stacked on the goal's side `along`, or else on its side `up`.
pub data Plan { blocks: Blocks, goal: Slab, is_sideways: Bool }

// The parallelogram that a block becomes.
data Layer { block: List<Point>, center: Point, along: Point, rise: Point }

// Slices a convex part through each of its corners, unless it's a block already.
pub fn trapezoids(part: [Point], direction: Point) -> Blocks {
  if is_block(part) { return [part] }

  gauge = Gauge(Point(0, 0), direction)
  measured = gauge.measure(part)
  var levels = Set.of(part.map(corner => gauge.level(corner))).keys()
  levels.retain(level => level != measured.low and level != measured.high)
  levels.sort_with((a, b) => a.is_below(b))
  measured.slice(levels)
}

fn Plan.layers(self) -> List<Layer> {
  (along, up) = if @is_sideways { (@goal.up, @goal.along) } else { (@goal.along, @goal.up) }
  area = along.cross(up).abs()
  if area.is_zero() { panic("a parallelogram has area") }

  var layers = List<Layer>(), floor = @goal.corner
  for block in @blocks {
    rise = up.times(signed_area(block).div(area))
    layers.push(Layer { block, center: floor.add(along.add(rise).half()), along, rise })
    floor = floor.add(rise)
  }

  layers
}

// Fills the goal with a layer for each block.
pub fn Plan.stacked(self, tries: Size, room: Size) -> List<Fragment>? {
  var fragments = List<Fragment>()
  for layer in @layers() {
    fragments.append(try reshape(layer.block, layer.center, layer.along, layer.rise, tries, room))
  }

  fragments
}

// Takes the fragments that fill the goal out to the block that it was folded from.
pub fn Plan.unfolded(self, filling: [Fragment]) -> List<Fragment> {
  // The parallelogram is the same upside down, but its cuts then cross in other places.
  turn = Motion.half_turn(@goal.corner.add(@goal.along.add(@goal.up).half()))
  turned = filling.map(fragment => fragment.moved(turn))
  better_of(chained(filling, @goal.fragments), chained(turned, @goal.fragments))
}

// A block's sides cross the cuts about as often as it fits into the parallelograms that they span
// with its layer's sides. That counts each cut twice, and the fold adds about three pieces.
pub fn Plan.likely_pieces(self) -> Rational {
  var pieces = Rational(0)
  for layer in @layers() {
    area = signed_area(layer.block)
    if area.is_zero() { panic("a block has area") }

    var spanned = Rational(0)
    for side in sides(layer.block) {
      way = side.direction()
      spanned = spanned.add(way.cross(layer.along).abs()).add(way.cross(layer.rise).abs())
    }

    // Rounding keeps the sum's denominator from growing.
    pieces = pieces.add(spanned.div(area).floor().half()).add(Rational(3))
  }

  pieces
}
