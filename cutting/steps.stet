// The steps that cut pieces and move their parts.

import ../geometry/motion { Motion }
import ../geometry/point { Point }
import ../geometry/rational { Rational }
import ./slicing { Gauge }

// A convex piece on its way: where it is now, and the motion that brought it there.
pub data Fragment { corners: List<Point>, motion: Motion }

pub type Step =
  // Moves everything.
  | move(Motion)
  // Cuts at level 0, and gives what's above a half turn about a point.
  | fold(Gauge, Point)
  // Cuts at each whole level, and slides each slice to between 0 and 1. The vector rises one level.
  | wrap(Gauge, Point)

// There would be more fragments than there's room for. A step never joins fragments, so that's
// final.
pub data NoRoom {}

pub fn Fragment.at_rest(take corners: List<Point>) -> Fragment {
  Fragment { corners, motion: :shift(Point(0, 0)) }
}

// Takes a fragment through the steps, and returns its parts.
pub fn follow(take fragment: Fragment, steps: [Step], room: Int) -> List<Fragment> fails NoRoom {
  claim if succeeds { result.size <= room }

  if room < 1 { fail NoRoom {} }
  var parts: List<Fragment> = [fragment]
  for step in steps {
    var next = List<Fragment>()
    for part in take parts { next.append(step.apply(part, room - next.size)) }
    if next.size > room { fail NoRoom {} }
    parts = next
  }

  parts
}

// Only a wrap looks at `room`, since it could make any number of slices.
fn Step.apply(self, take fragment: Fragment, room: Int) -> List<Fragment> fails NoRoom {
  match self {
    :move(motion) => [fragment.moved(motion)]
    :fold(gauge, center) => fragment.fold(gauge, center)
    :wrap(gauge, stride) => fragment.wrap(gauge, stride, room)
  }
}

fn Fragment.moved(self, motion: Motion) -> Fragment {
  Fragment { corners: @corners.map(corner => motion.apply(corner)), motion: @motion.then(motion) }
}

fn Fragment.fold(take self, gauge: Gauge, center: Point) -> List<Fragment> {
  measured = gauge.measure(@corners)
  if measured.high.sign() <= 0 { return [self] }
  if measured.low.sign() >= 0 { return [@moved(:half_turn(center))] }

  parts = measured.slice([Rational(0)]).map(corners => Fragment { corners, motion: @motion })
  [parts[0], parts[1].moved(:half_turn(center))]
}

fn Fragment.wrap(self, gauge: Gauge, stride: Point, room: Int) -> List<Fragment> fails NoRoom {
  measured = gauge.measure(@corners)
  first = measured.low.floor()

  // This comes before any cutting, since a sliver can need more slices than would fit in memory.
  if first.add(Rational(room)).is_below(measured.high) { fail NoRoom {} }

  var levels = List<Rational>(), level = first.add(Rational(1))
  while level.is_below(measured.high) {
    levels.push(level)
    level = level.add(Rational(1))
  }

  var parts = List<Fragment>()
  for at, corners in take measured.slice(levels) {
    strides = first.add(Rational(at))
    part = Fragment { corners, motion: @motion }
    parts.push(
      if strides.is_zero() { part } else { part.moved(:shift(stride.times(strides.neg()))) }
    )
  }

  parts
}
