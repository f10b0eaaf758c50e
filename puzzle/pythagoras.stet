// The schoolbook cut of two squares into the square on the hypotenuse.
//
// Copies of the two squares tile the plane like a pinwheel, and so do copies of the tilted square,
// by the same shifts. Laying one tiling over the other cuts the larger square in three, and the
// smaller in two. No angle is measured, so it works just as well on a sheared figure.

import ../cutting/steps { Fragment, NoRoom, Step, follow }
import ../geometry/point { Point }
import ../geometry/polygon { Polygon }
import ../geometry/rational { Rational }
import ./partition { starting_at }
import ./slab { strides }

// The larger square has sides `along` and `up` from `origin`. The smaller one stands next to it
// `along` the same line, and is `ratio` times its size.
data Squares { origin: Point, along: Point, up: Point, ratio: Rational }

// Returns none unless `first` is two squares side by side, and `second` is on their hypotenuse.
pub fn squares_into_one(first: Polygon, second: Polygon) -> List<Fragment>? {
  if second.corners.size != 4 or first.corners.size > 6 { return none }

  for outline in [first.corners, first.corners.reversed()] {
    for at in 0..outline.size {
      squares = read_squares(starting_at(outline, at), first) else continue

      // The pinwheel turns one way or the other, depending on where the smaller square is put.
      if squares.cut_into(second, squares.along, squares.up) is some(cut) { return cut }
      if squares.cut_into(second, squares.up, squares.along) is some(cut) { return cut }
    }
  }

  none
}

// Returns none unless the shape is two squares that stand on the ring's first side.
fn read_squares(ring: [Point], shape: Polygon) -> Squares? {
  [origin, end, low_top, .., high_top] = ring else return none
  (up, low) = (high_top.sub(origin), low_top.sub(end))
  (high_length, low_length) = (up.dot(up), low.dot(up))
  if low_length.sign() <= 0 or high_length.sign() <= 0 { return none }
  if high_length.is_below(low_length) { return none }

  ratio = low_length.div(high_length)
  along = end.sub(origin).times(high_length.div(high_length.add(low_length)))
  foot = origin.add(along)
  outline = [
    origin,
    end,
    end.add(up.times(ratio)),
    foot.add(up.times(ratio)),
    foot.add(up),
    high_top,
  ]
  if (Polygon(outline) catch _ { return none }) != shape { return none }
  Squares { origin, along, up, ratio }
}

// Puts the smaller square at the end of the larger one's side `beside`, whose other is `across`.
fn Squares.cut_into(self, goal: Polygon, beside: Point, across: Point) -> List<Fragment>? {
  (one, other) = (beside.add(across.times(@ratio)), across.sub(beside.times(@ratio)))
  start = goal.corners[0].add(goal.corners[2]).sub(one).sub(other).half()
  if Set.of(parallelogram(start, one, other)) != Set.of(goal.corners) { return none }

  large = parallelogram(@origin, @along, @up)
  small = parallelogram(@origin.add(@along), @along.times(@ratio), @up.times(@ratio))
  offset = start.sub(@origin)
  placed = [
    Fragment.at_rest(large).moved(:shift(offset)),
    Fragment.at_rest(small).moved(:shift(offset.add(beside).sub(@along))),
  ]

  steps = [Step.wrap(strides(start, other, one), one), Step.wrap(strides(start, one, other), other)]
  placed.flat_map(square => follow(square, steps, 3)) catch NoRoom(_) {
    panic("neither square is cut in more than three")
  }
}

// The corners run counterclockwise.
fn parallelogram(corner: Point, one: Point, other: Point) -> List<Point> {
  corners: List<Point> = [corner, corner.add(one), corner.add(one).add(other), corner.add(other)]
  if one.cross(other).sign() > 0 { corners } else { corners.reversed() }
}
