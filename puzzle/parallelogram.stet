// The shape that blocks are folded into and sheared between, and that Pythagoras's squares are.

import ../cutting/slicing { Gauge }
import ../cutting/steps { Step }
import ../geometry/point { Point }
import ../geometry/vectors

// Its base runs `along` from `corner`, and its other side runs `up`, to either hand of the base.
pub data Parallelogram { corner: Point, along: Point, up: Point }

pub fn Parallelogram.around(center: Point, along: Point, up: Point) -> Parallelogram {
  Parallelogram { corner: center.sub(along.add(up).half()), along, up }
}

pub fn Parallelogram.center(self) -> Point { @corner.add(@along.add(@up).half()) }

// They run counterclockwise.
pub fn Parallelogram.corners(self) -> List<Point> {
  end = @corner.add(@along)
  corners: List<Point> = [@corner, end, end.add(@up), @corner.add(@up)]
  if @along.cross(@up).sign() > 0 { corners } else { corners.reversed() }
}

// The same shape in the same place, with its other side as its base.
pub fn Parallelogram.on_other_side(self) -> Parallelogram {
  Parallelogram { corner: @corner, along: @up, up: @along }
}

// The level is 0 on the base, and 1 on the top.
pub fn Parallelogram.gauge(self) -> Gauge {
  rise = @up.cross(@along)
  if rise.is_zero() { panic("a parallelogram has area") }
  proof vectors.cross_has_its_sign(rise, @up, @along)
  Gauge.in_strides(@corner, @along, @up)
}

// Cuts parallel to the base, and slides each slice by `up` until it's between the base and the top.
pub fn Parallelogram.wrap(self) -> Step { :wrap(@gauge(), @up) }
