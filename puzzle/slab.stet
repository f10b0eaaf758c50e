// Turns a triangle or a trapezoid into any parallelogram of the same area, by a fold and up to
// three shears. That's what a Route does, but here many ways are cut and joined, to see which is
// best.

import ../cutting/slicing { Gauge }
import ../cutting/steps { Fragment, NoRoom, Step, follow }
import ../geometry/motion { Motion }
import ../geometry/point { Point }
import ../geometry/rational { Rational }
import ../geometry/vectors
import ./joining { joined }
import ./partition { starting_at }
import ./pieces { keep_better }

// A parallelogram, by its two sides from one corner, and the fragments that fill it.
pub data Slab { corner: Point, along: Point, up: Point, fragments: List<Fragment> }

// A block is a triangle, or a quadrilateral with two parallel sides.
pub fn is_block(outline: [Point]) -> Bool {
  [a, b, c, d] = outline else return outline.size == 3
  b.sub(a).cross(c.sub(d)).is_zero() or c.sub(b).cross(d.sub(a)).is_zero()
}

// Returns the parallelograms that a block makes with at most one cut.
pub fn folds(block: [Point]) -> List<Slab> {
  var slabs = List<Slab>()
  for at in 0..block.size {
    ring = starting_at(block, at)
    [left, right, top_right, ..] = ring else panic("a block has three corners")
    top_left = ring[ring.size - 1]
    (base, top) = (right.sub(left), top_right.sub(top_left))
    if base == top {
      fragments: List<Fragment> = [Fragment.at_rest(block)]
      return [Slab { corner: left, along: base, up: top_left.sub(left), fragments }]
    }

    if not base.cross(top).is_zero() or base.dot(base.sub(top)).sign() < 0 { continue }
    for (foot, head, pivot) in [
      (left, top_left, right.add(top_right).half()),
      (right, top_right, left.add(top_left).half()),
    ] {
      // The cut runs from the middle of one leg, parallel to the base or to the other leg.
      (leg, midline) = (head.sub(foot), pivot.sub(foot.add(head).half()))
      slabs.push(folded(block, pivot, foot, along: midline.add(midline), up: leg.half()))
      if block.size == 4 {
        slabs.push(folded(block, pivot, foot, along: leg, up: midline))
      }
    }
  }

  slabs
}

// Cuts parallel to `along`, and turns what's further up about the pivot.
fn folded(block: [Point], pivot: Point, corner: Point, along: Point, up: Point) -> Slab {
  step = Step.fold(strides(pivot, along, up), pivot)
  fragments = follow(Fragment.at_rest(block), [step], 2) catch _ { panic("a fold makes one cut") }
  Slab { corner, along, up, fragments }
}

pub fn strides(origin: Point, direction: Point, stride: Point) -> Gauge {
  rise = stride.cross(direction)
  if rise.is_zero() { panic("a parallelogram has area") }
  proof vectors.cross_has_its_sign(rise, stride, direction)
  Gauge.in_strides(origin, direction, stride)
}

// A slab's way to its goal. Each shear keeps `along`, and slides `up` to the next of `sides`, which
// the shear after it keeps.
data Way { start: Slab, sides: List<Point>, cost: Rational }

// Cuts a block into the parallelogram that has these sides and this center. It tries every way that
// takes a single shear, and as many of the most promising others as `tries` says. It gives up
// on a way that takes more pieces than `room`.
pub fn reshape(
  block: [Point],
  center: Point,
  along: Point,
  up: Point,
  tries: Size,
  room: Size,
) -> List<Fragment>? {
  var ways = List<Way>()
  for slab in folds(block) {
    for start in [slab, Slab { ..slab, along: slab.up, up: slab.along }] {
      ways.append(start.ways_to(along, up) + start.ways_to(up, along))
    }
  }

  var longer = ways.filter(way => way.sides.size > 1)
  longer.sort_with((a, b) => a.cost.is_below(b.cost))

  var best: List<Fragment>? = none
  for way in ways.filter(way => way.sides.size == 1) + longer.first_items(tries) {
    // Three shears do no better than this.
    if way.sides.size > 1 and best is some(fragments) and fragments.size <= 3 { break }

    var slabs: List<Slab> = [way.start]
    for side in way.sides { slabs = slabs.flat_map(slab => slab.sheared(side, room)) }
    for slab in slabs {
      shift = Motion.shift(center.sub(slab.corner.add(slab.along.add(slab.up).half())))
      keep_better(edit best, slab.fragments.map(fragment => fragment.moved(shift)))
    }
  }

  best
}

fn Slab.ways_to(self, base: Point, side: Point) -> List<Way> {
  if @along == base or @along == base.neg() { return [@way([side])] }
  climb = base.cross(@along)
  if climb.is_zero() { return [] }

  // The first shear gives the goal's height, on one side of its base or the other.
  area = base.cross(side)
  [area, area.neg()].map(height => {
    raised = @up.add(@along.times(height.sub(base.cross(@up)).div(climb)))
    @way([raised, copy base, copy side])
  })
}

// Two sides' cuts cross about as often as the slab fits into the parallelogram that they span. A
// side that comes twice costs nothing more, since its shear makes no cut.
fn Slab.way(self, sides: [Point]) -> Way {
  var seen = List<Point>(), cost = Rational(0)
  for side in [@along, @up] + sides {
    if seen.has(side) or seen.has(side.neg()) { continue }
    for earlier in seen { cost = cost.add(earlier.cross(side).abs()) }
    seen.push(side)
  }

  Way { start: self, sides, cost }
}

// Returns the slabs whose sides are `side` or its opposite, and then this one's `along`. There are
// two, since either the bottom or the top can stay where it is.
fn Slab.sheared(self, side: Point, room: Size) -> List<Slab> {
  up = if @along.cross(side) == @along.cross(@up) { side } else { side.neg() }
  if up == @up { return [Slab { ..self, along: up, up: @along }] }

  [@corner, @corner.add(@up).sub(up)].filter_map(corner => {
    steps = [Step.wrap(strides(corner, up, @along), copy @along)]
    var parts = List<Fragment>()
    for fragment in @fragments {
      parts.append(follow(fragment, steps, room - parts.size) catch NoRoom(_) { return none })
    }

    some(Slab { corner, along: up, up: @along, fragments: joined(parts) })
  })
}
