// The steps that cut pieces and move their parts.

part proofs/steps

import ../geometry/motion { Motion }
import ../geometry/point { Point }
import ../geometry/rational { Rational }
import ./slicing { Gauge, Measured }

// A convex piece on its way: where it is now, and the motion that brought it there.
pub data Fragment { corners: List<Point>, motion: Motion }

pub type Step =
  // Moves everything.
  | move(Motion)
  // Cuts at level 0, and gives what's above a half turn about a point.
  | fold(Gauge, Point)
  // Cuts at each whole level, and slides each slice to between 0 and 1. The vector rises one level.
  | wrap(Gauge, Point)

// There would be more fragments than there's room for. A step never joins fragments, so that's
// final.
pub data NoRoom {}

pub fn Fragment.at_rest(take corners: List<Point>) -> Fragment {
  Fragment { corners, motion: :shift(Point(0, 0)) }
}

// What the steps make of a fragment if there's no limit.
pub spec fn followed(fragment: Fragment, steps: [Step]) -> [Fragment] {
  claim result.size >= 1

  last = steps.last() else return [fragment]
  step_joins_nothing(last, followed(fragment, steps[..steps.size - 1]))
  followed(fragment, steps[..steps.size - 1]).flat_map(part => last.parts(part))
}

// Takes a fragment through the steps, and returns its parts.
pub fn follow(take fragment: Fragment, steps: [Step], room: Int) -> List<Fragment> fails NoRoom {
  spec all = followed(old fragment, steps)
  claim fails == (all.size > room)
  claim if succeeds { result == all }

  if room < 1 { fail NoRoom {} }
  var parts: List<Fragment> = [fragment]
  for done, step in steps {
    invariant parts == followed(old fragment, steps[..done]) and parts.size <= room

    spec before = parts
    proof parts_only_grow(old fragment, steps, done + 1)
    var next = List<Fragment>()
    for at, part in take parts {
      invariant next == before[..at].flat_map(each => step.parts(each)) and next.size <= room

      next.append(step.apply(part, room - next.size))
    }

    parts = next
  }

  parts
}

spec fn Step.parts(self, fragment: Fragment) -> [Fragment] {
  opaque

  claim result.size >= 1

  if @apply_freely(fragment) is some(parts) { parts } else { too_many(fragment) }
}

// Parts that can't be made, as when they wouldn't fit in memory, count as more than any limit.
pub spec fn too_many(fragment: Fragment) -> [Fragment] {
  opaque

  claim result.size > Int.max_value()

  range_list(0, Int.max_value() + 1).map(_ => fragment)
}

// Only claims call this. To them, its result is none if it doesn't return.
fn Step.apply_freely(self, fragment: Fragment) -> List<Fragment>? {
  match self {
    :move(motion) => some([fragment.moved(motion)])
    :fold(gauge, center) => fragment.fold(gauge, center)
    :wrap(gauge, stride) => fragment.wrap(gauge.measure(fragment.corners), stride)
  }
}

fn Step.apply(self, take fragment: Fragment, room: Int) -> List<Fragment> fails NoRoom {
  claim fails == (@parts(old fragment).size > room)
  claim if succeeds { result == @parts(old fragment) }

  proof unfold @parts(fragment)
  parts: List<Fragment> = match self {
    :move(motion) => [fragment.moved(motion)]
    :fold(gauge, center) => fragment.fold(gauge, center)
    :wrap(gauge, stride) => {
      measured = gauge.measure(fragment.corners)

      // This comes before any cutting, since a sliver can need more slices than would fit in
      // memory.
      if needs_more_strips(measured, room) { fail NoRoom {} }
      fragment.wrap(measured, stride)
    }
  }

  if parts.size > room { fail NoRoom {} }
  parts
}

pub fn Fragment.moved(self, motion: Motion) -> Fragment {
  Fragment { corners: @corners.map(corner => motion.apply(corner)), motion: @motion.then(motion) }
}

fn Fragment.fold(take self, gauge: Gauge, center: Point) -> List<Fragment> {
  claim result.size >= 1

  measured = gauge.measure(@corners)
  if measured.high.sign() <= 0 { return [self] }
  if measured.low.sign() >= 0 { return [@moved(:half_turn(center))] }

  parts = measured.slice([Rational(0)]).map(corners => Fragment { corners, motion: @motion })
  [parts[0], parts[1].moved(:half_turn(center))]
}

fn needs_more_strips(measured: Measured, strips: Int) -> Bool {
  claim result == (strips < strip_count(measured))

  first = measured.low.floor()
  level = first.add(Rational(strips))
  proof level_is_below_top(measured, first, strips, level)
  level.is_below(measured.high)
}

fn Fragment.wrap(self, take measured: Measured, stride: Point) -> List<Fragment> {
  claim result.size == max(strip_count(old measured), 1)

  first = measured.low.floor()
  var levels = List<Rational>()
  loop {
    invariant levels.size < max(strip_count(measured), 1)
    decreases max(strip_count(measured), 1) - levels.size

    level = first.add(Rational(levels.size + 1))
    proof level_is_below_top(measured, first, levels.size + 1, level)
    if not level.is_below(measured.high) { break }
    levels.push(level)
  }

  var parts = List<Fragment>()
  for at, corners in take measured.slice(levels) {
    strides = first.add(Rational(at))
    part = Fragment { corners, motion: @motion }
    parts.push(
      if strides.is_zero() { part } else { part.moved(:shift(stride.times(strides.neg()))) }
    )
  }

  parts
}
