// Turns a triangle or a trapezoid into any parallelogram of the same area, by a fold and up to
// three shears. That's what a Route does, but here many ways are cut and joined, to see which is
// best.

import ../cutting/steps { Fragment, NoRoom, Step, follow }
import ../geometry/motion { Motion }
import ../geometry/point { Point }
import ../geometry/polygon { starting_at }
import ../geometry/rational { Rational }
import ./joining { joined }
import ./parallelogram { Parallelogram }
import ./pieces { keep_better }

// A parallelogram that has been cut from a block, and the fragments that fill it.
pub data Slab { shape: Parallelogram, fragments: List<Fragment> }

// A block is a triangle, or a quadrilateral with two parallel sides.
pub fn is_block(outline: [Point]) -> Bool {
  [a, b, c, d] = outline else return outline.size == 3
  b.sub(a).cross(c.sub(d)).is_zero() or c.sub(b).cross(d.sub(a)).is_zero()
}

// Returns the parallelograms that a block makes with at most one cut.
pub fn folds(block: [Point]) -> List<Slab> {
  var slabs = List<Slab>()
  for at in 0..block.size {
    ring = starting_at(block, at)
    [left, right, top_right, ..] = ring else panic("a block has three corners")
    top_left = ring[ring.size - 1]
    (base, top) = (right.sub(left), top_right.sub(top_left))
    if base == top {
      shape = Parallelogram { corner: left, along: base, up: top_left.sub(left) }
      return [Slab { shape, fragments: [Fragment.at_rest(block)] }]
    }

    if not base.cross(top).is_zero() or base.dot(base.sub(top)).sign() < 0 { continue }
    for (foot, head, pivot) in [
      (left, top_left, right.add(top_right).half()),
      (right, top_right, left.add(top_left).half()),
    ] {
      // The cut runs from the middle of one leg, parallel to the base or to the other leg.
      (leg, midline) = (head.sub(foot), pivot.sub(foot.add(head).half()))
      low = Parallelogram { corner: foot, along: midline.add(midline), up: leg.half() }
      slabs.push(folded(block, pivot, low))
      if block.size == 4 {
        slabs.push(folded(block, pivot, Parallelogram { corner: foot, along: leg, up: midline }))
      }
    }
  }

  slabs
}

// Cuts through the pivot, parallel to the shape's base, and turns what's further up about it.
fn folded(block: [Point], pivot: Point, take shape: Parallelogram) -> Slab {
  step = Step.fold(Parallelogram { ..shape, corner: pivot }.gauge(), pivot)
  fragments = follow(Fragment.at_rest(block), [step], 2) catch _ { panic("a fold makes one cut") }
  Slab { shape, fragments }
}

// A slab's way to its goal. Each shear keeps `along`, and slides `up` to the next of `sides`, which
// the shear after it keeps.
data Way { start: Slab, sides: List<Point>, cost: Rational }

// Cuts a block into the goal. It tries every way that takes a single shear, and as many of the most
// promising others as `tries` says. It gives up on a way that takes more pieces than `room`.
pub fn reshape(block: [Point], goal: Parallelogram, tries: Size, room: Size) -> List<Fragment>? {
  var ways = List<Way>()
  for slab in folds(block) {
    for start in [slab, slab.on_other_side()] {
      ways.append(start.ways_to(goal) + start.ways_to(goal.on_other_side()))
    }
  }

  var longer = ways.filter(way => way.sides.size > 1)
  longer.sort_with((a, b) => a.cost.is_below(b.cost))

  center = goal.center()
  var best: List<Fragment>? = none
  for way in ways.filter(way => way.sides.size == 1) + longer.first_items(tries) {
    // Three shears do no better than this.
    if way.sides.size > 1 and best is some(fragments) and fragments.size <= 3 { break }

    var slabs: List<Slab> = [way.start]
    for side in way.sides { slabs = slabs.flat_map(slab => slab.sheared(side, room)) }
    for slab in slabs {
      shift = Motion.shift(center.sub(slab.shape.center()))
      keep_better(edit best, slab.fragments.map(fragment => fragment.moved(shift)))
    }
  }

  best
}

fn Slab.on_other_side(self) -> Slab { Slab { ..self, shape: @shape.on_other_side() } }

fn Slab.ways_to(self, goal: Parallelogram) -> List<Way> {
  (along, up, base) = (@shape.along, @shape.up, goal.along)
  if along == base or along == base.neg() { return [@way([goal.up])] }
  climb = base.cross(along)
  if climb.is_zero() { return [] }

  // The first shear gives the goal's height, on one side of its base or the other.
  area = base.cross(goal.up)
  [area, area.neg()].map(height => {
    raised = up.add(along.times(height.sub(base.cross(up)).div(climb)))
    @way([raised, copy base, copy goal.up])
  })
}

// Two sides' cuts cross about as often as the slab fits into the parallelogram that they span. A
// side that comes twice costs nothing more, since its shear makes no cut.
fn Slab.way(self, sides: [Point]) -> Way {
  var seen = List<Point>(), cost = Rational(0)
  for side in [@shape.along, @shape.up] + sides {
    if seen.has(side) or seen.has(side.neg()) { continue }
    for earlier in seen { cost = cost.add(earlier.cross(side).abs()) }
    seen.push(side)
  }

  Way { start: self, sides, cost }
}

// Returns the slabs whose sides are `side` or its opposite, and then this one's `along`. There are
// two, since either the bottom or the top can stay where it is.
fn Slab.sheared(self, side: Point, room: Size) -> List<Slab> {
  (along, up) = (@shape.along, @shape.up)
  slanted = if along.cross(side) == along.cross(up) { side } else { side.neg() }
  if slanted == up { return [@on_other_side()] }

  [@shape.corner, @shape.corner.add(up).sub(slanted)].filter_map(corner => {
    shape = Parallelogram { corner, along: slanted, up: along }
    steps = [shape.wrap()]
    var parts = List<Fragment>()
    for fragment in @fragments {
      parts.append(follow(fragment, steps, room - parts.size) catch NoRoom(_) { return none })
    }

    some(Slab { shape, fragments: joined(parts) })
  })
}
