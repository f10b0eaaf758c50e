// Puts two shapes on the grid, and takes pieces back from it.
//
// Shifts and half turns stay what they are when the plane is stretched or sheared. So the grid
// follows two of the first shape's sides, and a figure is the same on it at any size or slant.

import ../cutting/steps { Fragment }
import ../geometry/motion { Motion }
import ../geometry/point { Point }
import ../geometry/rational { Rational }
import ./grid { Dot, Edge, Move, Ring, extent, ring_through }
import ./partition { convex_parts }

// Each shape's first corner is at the origin of its ring. `right` and `up` are the grid's steps.
pub type Frame {
  pub readonly first: Ring,
  pub readonly second: Ring,
  first_origin: Point,
  second_origin: Point,
  right: Point,
  up: Point,
}

// Returns none if the shapes' numbers are too long for the grid.
pub fn Frame.around(first: [Point], second: [Point]) -> Frame? {
  [first_origin, next, .., previous] = first else return none
  second_origin = try second.first()
  (right, up) = (next.sub(first_origin), previous.sub(first_origin))
  area = right.cross(up)
  if area.sign() <= 0 { panic("an outline turns left at its first corner") }

  ways =
    first.map(corner => corner.sub(first_origin)) + second.map(corner => corner.sub(second_origin))
  (xs, columns) = try whole_numbers(ways.map(way => way.cross(up).div(area)))
  (ys, rows) = try whole_numbers(ways.map(way => right.cross(way).div(area)))
  if xs.size != ys.size or xs.size < first.size { panic("each corner has both coordinates") }
  dots = List.filled_by(xs.size, at => Dot(xs[at], ys[at]))

  widest = try dots.map(dot => max(dot.x.abs(), dot.y.abs())).max()
  edges = ring_through(dots[..first.size]) + ring_through(dots[first.size..])
  scale = fineness(edges, most: extent / max(widest, 1))
  fine = dots.map(dot => Dot(i128(dot.x) * scale, i128(dot.y) * scale))
  Frame {
    first: ring_through(fine[..first.size]),
    second: ring_through(fine[first.size..]),
    first_origin,
    second_origin,
    right: right.times(Rational(1, columns).mul(Rational(1, scale))),
    up: up.times(Rational(1, rows).mul(Rational(1, scale))),
  }
}

type Count = Int where 1 <= it <= extent

// Returns the numerators over a common denominator, and that denominator, if they fit the grid.
fn whole_numbers(numbers: [Rational]) -> (List<Int>, Count)? {
  var common: Count = 1
  for number in numbers {
    common = try common_multiple(common, try Count.of(try number.denominator.to_int()))
  }

  var wholes = List<Int>()
  for number in numbers {
    whole = try number.mul(Rational(common)).numerator.to_int()
    if not (-extent <= whole <= extent) { return none }
    wholes.push(whole)
  }

  (wholes, common)
}

// How many steps to divide each of the grid's into. Two edges cross on the grid if it's a multiple
// of the area that their headings span, and each generation of crossings needs that factor again.
fn fineness(edges: [Edge], most: Int) -> Count {
  var spans = Set<Count>.of([2])
  for one in edges {
    for other in edges {
      span = one.heading.cross(other.heading)
      if 1 <= span <= extent { spans.add(Int(span)) }
    }
  }

  var factor: Count = 1
  for span in spans.keys().sorted() {
    if common_multiple(factor, span) is some(finer) and finer <= most { factor = finer }
  }

  var scale: Count = 1
  for step in [factor, Count(2)] {
    while step > 1 and product(scale, step) is some(finer) and finer <= most {
      decreases extent - scale

      scale = finer
    }
  }

  scale
}

fn common_multiple(one: Count, other: Count) -> Count? {
  product(one, try Count.of(other / try Count.of(one.gcd(other))))
}

fn product(one: Count, other: Count) -> Count? { Count.of(try one.checked_mul(other)) }

// Makes convex pieces of a ring in the second shape, which `move` brought there from the first.
pub fn Frame.fragments(self, ring: [Edge], move: Move) -> List<Fragment> {
  landing = @in_second(move.offset)
  motion: Motion = if move.turns {
    :half_turn(landing.add(@first_origin).half())
  } else {
    :shift(landing.sub(@first_origin))
  }

  convex_parts(ring.map(edge => @in_second(edge.start)))
    .map(corners => Fragment { corners, motion })
}

fn Frame.in_second(self, dot: Dot) -> Point {
  @second_origin.add(@right.times(Rational(dot.x))).add(@up.times(Rational(dot.y)))
}
