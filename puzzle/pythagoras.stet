// The schoolbook cut of two squares into the square on the hypotenuse.
//
// Copies of the two squares tile the plane like a pinwheel, and so do copies of the tilted square,
// by the same shifts. Laying one tiling over the other cuts the larger square in three, and the
// smaller in two. No angle is measured, so it works just as well on a sheared figure.

import ../cutting/steps { Fragment, NoRoom, follow }
import ../geometry/point { Point }
import ../geometry/polygon { Polygon, starting_at }
import ../geometry/rational { Rational }
import ./parallelogram { Parallelogram }

// The smaller square stands next to the larger one, on the line of its base, and is `ratio` times
// its size.
data Squares { large: Parallelogram, ratio: Rational }

// Returns none unless `first` is two squares side by side, and `second` is on their hypotenuse.
pub fn squares_into_one(first: Polygon, second: Polygon) -> List<Fragment>? {
  if second.corners.size != 4 or first.corners.size > 6 { return none }

  for outline in [first.corners, first.corners.reversed()] {
    for at in 0..outline.size {
      squares = read_squares(starting_at(outline, at), first) else continue

      // The pinwheel turns one way or the other, depending on where the smaller square is put.
      (along, up) = (squares.large.along, squares.large.up)
      if squares.cut_into(second, along, up) is some(cut) { return cut }
      if squares.cut_into(second, up, along) is some(cut) { return cut }
    }
  }

  none
}

// Returns none unless the shape is two squares that stand on the ring's first side.
fn read_squares(ring: [Point], shape: Polygon) -> Squares? {
  [origin, end, low_top, .., high_top] = ring else return none
  (up, low) = (high_top.sub(origin), low_top.sub(end))
  (high_length, low_length) = (up.dot(up), low.dot(up))
  if low_length.sign() <= 0 or high_length.sign() <= 0 { return none }
  if high_length.is_below(low_length) { return none }

  ratio = low_length.div(high_length)
  along = end.sub(origin).times(high_length.div(high_length.add(low_length)))
  foot = origin.add(along)
  outline = [
    origin,
    end,
    end.add(up.times(ratio)),
    foot.add(up.times(ratio)),
    foot.add(up),
    high_top,
  ]
  if (Polygon(outline) catch _ { return none }) != shape { return none }
  Squares { large: Parallelogram { corner: origin, along, up }, ratio }
}

// Puts the smaller square at the end of the larger one's side `beside`, whose other is `across`.
fn Squares.cut_into(self, goal: Polygon, beside: Point, across: Point) -> List<Fragment>? {
  tilted = Parallelogram.around(
    center: goal.corners[0].add(goal.corners[2]).half(),
    along: beside.add(across.times(@ratio)),
    up: across.sub(beside.times(@ratio)),
  )
  if Set.of(tilted.corners()) != Set.of(goal.corners) { return none }

  small = Parallelogram {
    corner: @large.corner.add(@large.along),
    along: @large.along.times(@ratio),
    up: @large.up.times(@ratio),
  }

  offset = tilted.corner.sub(@large.corner)
  placed = [
    Fragment.at_rest(@large.corners()).moved(:shift(offset)),
    Fragment.at_rest(small.corners()).moved(:shift(offset.add(beside).sub(@large.along))),
  ]

  steps = [tilted.on_other_side().wrap(), tilted.wrap()]
  placed.flat_map(square => follow(square, steps, 3)) catch NoRoom(_) {
    panic("neither square is cut in more than three")
  }
}
