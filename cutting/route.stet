// Plans how a triangle becomes a rectangle on a given base, and how it changes back.
//
// Turning its tip over makes the triangle a parallelogram. Three shears follow, each of which keeps
// one side and slides the other along it. The first gives the parallelogram the rectangle's height,
// the second lays it on the base, and the third stands it upright. A shear keeps the area and needs
// no square root, so every corner stays rational.
//
// For a tall rectangle, it takes far fewer cuts to treat its upright side as the base, so both ways
// are tried.

import ../geometry/point { Point }
import ../geometry/rational { Rational }
import ./slicing { Gauge }
import ./steps { Step }
import ./triangles { Triangle }

// Makes a triangle a parallelogram, by cutting parallel to the side from `corner` to `hinge_end`,
// halfway up, and turning the tip about the middle of the side from `hinge_end` to `tip`.
data Fold { corner: Point, hinge_end: Point, tip: Point }

// A parallelogram's two sides from one corner. `up` points to the left of `along`.
data Sides { along: Point, up: Point }

// `stages` are the parallelogram's sides before, between and after the shears. They all start from
// one corner, which is at `anchor` after the fold, and ends up at `landing` from the base's start.
pub type Route { fold: Fold, anchor: Point, landing: Point, stages: [Sides; 4] }

// Chooses a fold, and then the shears that promise the fewest pieces.
pub fn Route.new(triangle: Triangle, base: Point) -> Route {
  require base != Point(0, 0)

  side = upright_side(base, triangle.area())
  rectangle = Sides { along: base, up: side }
  goals = [(Point(0, 0), rectangle), (base, Sides { along: side, up: base.neg() })]
  fold = best_fold(triangle, rectangle)

  var best: (Route, Rational)? = none
  for (anchor, sides) in fold.corners() {
    for (landing, goal) in goals {
      route = Route { fold, anchor, landing, stages: stages(sides, goal) else continue }
      cost = route.cost()
      if best is some((_, lowest)) and not cost.is_below(lowest) { continue }
      best = (route, cost)
    }
  }

  (best else panic("a parallelogram has a side that isn't parallel to the base")).0
}

// Estimates how many pieces the shears make. Two sides' cuts cross about as often as the area fits
// into the parallelogram that they span, and even the slightest shear adds about two pieces.
pub fn Route.cost(self) -> Rational {
  [folded, raised, _, goal] = @stages
  spanned = folded.spans(goal).add(span(raised.up, folded.up)).add(span(raised.up, goal.up))
  shears = [1, 2, 3].count(at => @stages[at] != @stages[at - 1])
  spanned.div(goal.area()).add(Rational(2 * shears))
}

// The steps that take the triangle to the rectangle whose base starts at `place`.
pub fn Route.forward(self, place: Point) -> List<Step> {
  [_, raised, laid, upright] = @stages
  corner = place.add(@landing)
  [
    @fold.forward(),
    :move(:shift(corner.sub(@anchor))),
    raised.wrap_along(corner),
    laid.wrap_up(corner),
    upright.wrap_along(corner),
  ]
}

// The steps that undo those of `forward`.
pub fn Route.backward(self, place: Point) -> List<Step> {
  [folded, raised, laid, _] = @stages
  corner = place.add(@landing)
  [
    laid.wrap_along(corner),
    raised.wrap_up(corner),
    folded.wrap_along(corner),
    :move(:shift(@anchor.sub(corner))),
    @fold.backward(),
  ]
}

// The side of a rectangle that has this base and area.
pub fn upright_side(base: Point, area: Rational) -> Point {
  Point { x: base.y.neg(), y: base.x }.times(area.div(base.dot(base)))
}

// Returns none if the first shear runs parallel to the base, and so can't correct the height.
fn stages(folded: Sides, goal: Sides) -> [Sides; 4]? {
  (base, area) = (goal.along, goal.area())
  var up = folded.up
  if folded.along != base {
    climb = base.cross(folded.along)
    if climb.is_zero() { return none }
    up = up.add(folded.along.times(area.sub(base.cross(up)).div(climb)))
  }

  [folded, Sides { along: folded.along, up }, Sides { along: base, up }, goal]
}

fn Sides.area(self) -> Rational { @along.cross(@up) }

// The area of the parallelogram on two vectors.
fn span(one: Point, other: Point) -> Rational { one.cross(other).abs() }

// Adds up the spans of each of these sides with each of the others.
fn Sides.spans(self, other: Sides) -> Rational {
  span(@along, other.along)
    .add(span(@along, other.up))
    .add(span(@up, other.along))
    .add(span(@up, other.up))
}

// Slides pieces by whole `along` sides into the parallelogram that has a corner at `place`.
fn Sides.wrap_along(self, place: Point) -> Step {
  :wrap(Gauge.in_strides(place, @up, @along), @along)
}

// The same, by whole `up` sides.
fn Sides.wrap_up(self, place: Point) -> Step { :wrap(Gauge.in_strides(place, @along, @up), @up) }

// Returns the fold whose parallelogram is most like the goal.
fn best_fold(triangle: Triangle, goal: Sides) -> Fold {
  Triangle { a, b, c } = triangle
  var folds = List<(Fold, Rational)>()
  for (corner, hinge_end, tip) in [
    (a, b, c),
    (b, a, c),
    (b, c, a),
    (c, b, a),
    (c, a, b),
    (a, c, b),
  ] {
    fold = Fold { corner, hinge_end, tip }
    folds.push((fold, fold.sides().spans(goal)))
  }

  folds.sort_with((one, other) => one.1.is_below(other.1))
  folds[0].0
}

fn Fold.sides(self) -> Sides {
  (whole, halved) = (@hinge_end.sub(@corner), @tip.sub(@corner).half())
  if whole.cross(halved).sign() > 0 {
    Sides { along: whole, up: halved }
  } else {
    Sides { along: halved, up: whole }
  }
}

// Returns each corner of the folded parallelogram, with its sides from there.
fn Fold.corners(self) -> [(Point, Sides); 4] {
  Sides { along, up } = @sides()
  [
    (@corner, Sides { along, up }),
    (@corner.add(along), Sides { along: up, up: along.neg() }),
    (@corner.add(along).add(up), Sides { along: along.neg(), up: up.neg() }),
    (@corner.add(up), Sides { along: up.neg(), up: along }),
  ]
}

fn Fold.pivot(self) -> Point { @hinge_end.add(@tip).half() }

fn Fold.forward(self) -> Step {
  :fold(Gauge.in_strides(@pivot(), @hinge_end.sub(@corner), @tip.sub(@corner)), @pivot())
}

fn Fold.backward(self) -> Step {
  :fold(Gauge.in_strides(@pivot(), @tip.sub(@hinge_end), @tip.sub(@corner)), @pivot())
}
