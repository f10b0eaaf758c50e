// Plans how a triangle becomes a rectangle on a given base, and how it changes back.
//
// Turning its tip over makes the triangle a parallelogram. Three shears follow, each of which keeps
// one side and slides the other along it. The first gives the parallelogram the rectangle's height,
// the second lays it on the base, and the third stands it upright. A shear keeps the area and needs
// no square root, so every corner stays rational.

import ../geometry/point { Point }
import ../geometry/rational { Rational }
import ./slicing { Gauge }
import ./steps { Step }
import ./triangles { Triangle }

// Makes a triangle a parallelogram, by cutting parallel to the side from `corner` to `hinge_end`,
// halfway up, and turning the tip about the middle of the side from `hinge_end` to `tip`.
data Fold { corner: Point, hinge_end: Point, tip: Point }

// A parallelogram's two sides from one corner. `up` points to the left of `along`.
data Sides { along: Point, up: Point }

// `stages` are the parallelogram's sides before, between and after the shears. They all start from
// the corner that's at `anchor` after the fold.
pub type Route { fold: Fold, anchor: Point, stages: [Sides; 4] }

// Of all the ways to fold and shear the triangle, returns the one that promises the fewest pieces.
pub fn Route.new(triangle: Triangle, base: Point) -> Route {
  require base != Point(0, 0)

  var best: (Route, Rational)? = none
  for fold in folds(triangle) {
    for (anchor, sides) in fold.corners() {
      route = Route { fold, anchor, stages: stages(sides, base) else continue }
      cost = route.cost()
      if best is some((_, lowest)) and not cost.is_below(lowest) { continue }
      best = (route, cost)
    }
  }

  (best else panic("a triangle has a side that isn't parallel to the base")).0
}

// Estimates how many pieces the shears make. Each multiplies them by about one more than its slant.
pub fn Route.cost(self) -> Rational {
  [folded, raised, laid, upright] = @stages
  area = folded.area()
  slants = [folded.up.cross(raised.up), raised.along.cross(laid.along), laid.up.cross(upright.up)]
  var cost = Rational(1)
  for slant in slants { cost = cost.mul(slant.abs().div(area).add(Rational(1))) }
  cost
}

// The steps that take the triangle to the rectangle whose base starts at `place`.
pub fn Route.forward(self, place: Point) -> List<Step> {
  [_, raised, laid, upright] = @stages
  [
    @fold.forward(),
    :move(:shift(place.sub(@anchor))),
    raised.wrap_along(place),
    laid.wrap_up(place),
    upright.wrap_along(place),
  ]
}

// The steps that undo those of `forward`.
pub fn Route.backward(self, place: Point) -> List<Step> {
  [folded, raised, laid, _] = @stages
  [
    laid.wrap_along(place),
    raised.wrap_up(place),
    folded.wrap_along(place),
    :move(:shift(@anchor.sub(place))),
    @fold.backward(),
  ]
}

// The side of a rectangle that has this base and area.
pub fn upright_side(base: Point, area: Rational) -> Point {
  Point { x: base.y.neg(), y: base.x }.times(area.div(base.dot(base)))
}

// Returns none if the first shear runs parallel to the base, and so can't correct the height.
fn stages(folded: Sides, base: Point) -> [Sides; 4]? {
  area = folded.area()
  var up = folded.up
  if folded.along != base {
    climb = base.cross(folded.along)
    if climb.is_zero() { return none }
    up = up.add(folded.along.times(area.sub(base.cross(up)).div(climb)))
  }

  [
    folded,
    Sides { along: folded.along, up },
    Sides { along: base, up },
    Sides { along: base, up: upright_side(base, area) },
  ]
}

fn Sides.area(self) -> Rational { @along.cross(@up) }

// Slides pieces by whole `along` sides into the parallelogram that has a corner at `place`.
fn Sides.wrap_along(self, place: Point) -> Step {
  :wrap(Gauge.in_strides(place, @up, @along), @along)
}

// The same, by whole `up` sides.
fn Sides.wrap_up(self, place: Point) -> Step { :wrap(Gauge.in_strides(place, @along, @up), @up) }

fn folds(triangle: Triangle) -> List<Fold> {
  Triangle { a, b, c } = triangle
  [(a, b, c), (b, a, c), (b, c, a), (c, b, a), (c, a, b), (a, c, b)].map(
    ((corner, hinge_end, tip)) => Fold { corner, hinge_end, tip }
  )
}

// Returns each corner of the folded parallelogram, with its sides from there.
fn Fold.corners(self) -> [(Point, Sides); 4] {
  (whole, halved) = (@hinge_end.sub(@corner), @tip.sub(@corner).half())
  (along, up) = if whole.cross(halved).sign() > 0 { (whole, halved) } else { (halved, whole) }
  [
    (@corner, Sides { along, up }),
    (@corner.add(along), Sides { along: up, up: along.neg() }),
    (@corner.add(along).add(up), Sides { along: along.neg(), up: up.neg() }),
    (@corner.add(up), Sides { along: up.neg(), up: along }),
  ]
}

fn Fold.pivot(self) -> Point { @hinge_end.add(@tip).half() }

fn Fold.forward(self) -> Step {
  :fold(Gauge.in_strides(@pivot(), @hinge_end.sub(@corner), @tip.sub(@corner)), @pivot())
}

fn Fold.backward(self) -> Step {
  :fold(Gauge.in_strides(@pivot(), @tip.sub(@hinge_end), @tip.sub(@corner)), @pivot())
}
