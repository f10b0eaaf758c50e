// Compares and combines cuts. A cut is a list of fragments, each where its motion has brought it.

import ../cutting/slicing { Gauge }
import ../cutting/steps { Fragment }
import ../geometry/point { Point }
import ../geometry/polygon { smallest_area }
import ../geometry/rational { Rational }
import ../geometry/segment { sides }
import ./joining { joined }

// The best cut so far has the fewest pieces, and then the largest smallest piece. The earliest wins
// a tie.
pub fn keep_better(edit best: List<Fragment>?, take cut: List<Fragment>) {
  claim best is some(kept) and kept.size <= (old cut).size

  if best is some(kept) and not is_better(cut, kept) { return }
  best = cut
}

// The first wins a tie.
pub fn better_of(take one: List<Fragment>, take other: List<Fragment>) -> List<Fragment> {
  if is_better(other, one) { other } else { one }
}

fn is_better(cut: [Fragment], other: [Fragment]) -> Bool {
  if cut.size != other.size { return cut.size < other.size }
  smallest_piece(other).is_below(smallest_piece(cut))
}

fn smallest_piece(cut: [Fragment]) -> Rational {
  smallest_area(cut.map(fragment => fragment.corners))
}

// The same cut, from the second shape to the first.
pub fn undone(cut: [Fragment]) -> List<Fragment> {
  cut.map(fragment => Fragment.at_rest(copy fragment.corners).moved(fragment.motion.inverse()))
}

// Given the cuts that take two shapes to the same place, returns one from the first to the second.
pub fn chained(first: [Fragment], second: [Fragment]) -> List<Fragment> {
  var cut = List<Fragment>()
  for other in second {
    walls = sides(other.corners).map(side => Gauge(side.start, side.direction()))
    back = other.motion.inverse()
    for one in first {
      corners = clipped(one.corners, walls) else continue
      cut.push(Fragment { corners, motion: one.motion }.moved(back))
    }
  }

  joined(cut)
}

// The part of a convex piece that's below level 0 on every gauge, or none if that has no area.
fn clipped(piece: [Point], walls: [Gauge]) -> List<Point>? {
  var corners = copy piece
  for wall in walls {
    measured = wall.measure(corners)
    if measured.low.sign() >= 0 { return none }
    if measured.high.sign() > 0 { corners = measured.slice([Rational(0)])[0] }
  }

  corners
}
