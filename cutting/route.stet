// Plans how a triangle becomes a rectangle on a given base, and how it changes back.
//
// Turning its tip over makes the triangle a parallelogram. Three shears follow, each of which keeps
// one side and slides the other along it. The first gives the parallelogram the rectangle's height,
// the second lays it on the base, and the third stands it upright. A shear keeps the area and needs
// no square root, so every corner stays rational.
//
// For a tall rectangle, it takes far fewer cuts to treat its upright side as the base, so both ways
// are tried.

import ../geometry/plane { leftness, reordered }
import ../geometry/point { Point }
import ../geometry/ratio
import ../geometry/rational { Rational }
import ../geometry/vectors { is_zero, wedge }
import ./slicing { Gauge }
import ./steps { Step }
import ./triangles { Triangle }

// Makes a triangle a parallelogram, by cutting parallel to the side from `corner` to `hinge_end`,
// halfway up, and turning the tip about the middle of the side from `hinge_end` to `tip`.
type Fold { corner: Point, hinge_end: Point, tip: Point }
  claim leftness(@corner.spot(), @hinge_end.spot(), @tip.spot()) != 0

// A parallelogram's two sides from one corner. `up` points to the left of `along`.
type Sides { along: Point, up: Point }
  claim wedge(@along, @up) > 0

// `stages` are the parallelogram's sides before, between and after the shears. They all start from
// one corner, which is at `anchor` after the fold, and ends up at `landing` from the base's start.
pub type Route { fold: Fold, anchor: Point, landing: Point, stages: [Sides; 4] }

// Chooses a fold, and then the shears that promise the fewest pieces.
pub fn Route.new(triangle: Triangle, base: Point) -> Route {
  proved require not is_zero(base)

  rectangle = Sides { along: base, up: upright_side(base, triangle.area()) }
  goals = [(Point(0, 0), rectangle), (base, rectangle.at_next_corner())]
  fold = best_fold(triangle, rectangle)

  var best: (Route, Rational)? = none
  corners = fold.corners()
  proof vectors.one_side_climbs(base, corners[0].1.along, corners[0].1.up)
  for at, (anchor, sides) in corners {
    invariant best is not none or every i in 0..at { wedge(base, corners[i].1.along) == 0 }

    for tried, (landing, goal) in goals {
      invariant best is not none
        or (every i in 0..at { wedge(base, corners[i].1.along) == 0 })
          and (tried == 0 or wedge(base, sides.along) == 0)

      route = Route { fold, anchor, landing, stages: stages(sides, goal) else continue }
      cost = route.cost()
      if best is some((_, lowest)) and not cost.is_below(lowest) { continue }
      best = (route, cost)
    }
  }

  // One of the parallelogram's sides isn't parallel to the base.
  (best else never).0
}

// Estimates how many pieces the shears make. Two sides' cuts cross about as often as the area fits
// into the parallelogram that they span, and even the slightest shear adds about two pieces.
pub fn Route.cost(self) -> Rational {
  claim result.top() >= 0

  [folded, raised, _, goal] = @stages
  spanned = folded.spans(goal).add(span(raised.up, folded.up)).add(span(raised.up, goal.up))
  shears = [1, 2, 3].count(at => @stages[at] != @stages[at - 1])
  spanned.div(goal.area()).add(Rational(2 * shears))
}

// The steps that take the triangle to the rectangle whose base starts at `place`.
pub fn Route.forward(self, place: Point) -> List<Step> {
  [_, raised, laid, upright] = @stages
  corner = place.add(@landing)
  [
    @fold.forward(),
    :move(:shift(corner.sub(@anchor))),
    raised.wrap_along(corner),
    laid.wrap_up(corner),
    upright.wrap_along(corner),
  ]
}

// The steps that undo those of `forward`.
pub fn Route.backward(self, place: Point) -> List<Step> {
  [folded, raised, laid, _] = @stages
  corner = place.add(@landing)
  [
    laid.wrap_along(corner),
    raised.wrap_up(corner),
    folded.wrap_along(corner),
    :move(:shift(@anchor.sub(corner))),
    @fold.backward(),
  ]
}

// The side of a rectangle that has this base and area.
pub fn upright_side(base: Point, area: Rational) -> Point {
  proved require not is_zero(base)
  claim if area.top() > 0 { wedge(base, result) > 0 }

  (across, factor) = (Point { x: base.y.neg(), y: base.x }, area.div(base.squared_length()))
  side = across.times(factor)
  proof unfold wedge(base, across)
  proof if area.top() > 0 {
    vectors.stretch_keeps_side(base, across, side, factor.ratio())
  }

  side
}

// Returns none if the first shear runs parallel to the base, and so can't correct the height.
fn stages(folded: Sides, goal: Sides) -> [Sides; 4]? {
  claim if result is none { wedge(goal.along, folded.along) == 0 }

  (base, area) = (goal.along, goal.area())
  if folded.along == base { return [folded, folded, folded, goal] }

  climb = base.cross(folded.along)
  proof vectors.cross_has_its_sign(climb, base, folded.along)
  if climb.is_zero() { return none }

  held = base.cross(folded.up)
  missing = area.sub(held)
  factor = missing.div(climb)
  slide = folded.along.times(factor)
  up = folded.up.add(slide)
  proof vectors.slide_keeps_side(folded.along, folded.up, factor.ratio(), slide, up)
  proof vectors.slide_makes_up(
    base, folded.along, folded.up, slide, up, area, held, missing, climb, factor,
  )
  [folded, Sides { along: folded.along, up }, Sides { along: base, up }, goal]
}

fn Sides.area(self) -> Rational {
  claim result.top() > 0

  area = @along.cross(@up)
  proof vectors.cross_has_its_sign(area, @along, @up)
  area
}

// The same parallelogram's sides, from the corner at the end of `along`.
fn Sides.at_next_corner(self) -> Sides {
  claim result.along == @up

  Sides { along: @up, up: @along.neg() }
}

// The area of the parallelogram on two vectors.
fn span(one: Point, other: Point) -> Rational { one.cross(other).abs() }

// Adds up the spans of each of these sides with each of the others.
fn Sides.spans(self, other: Sides) -> Rational {
  claim result.top() >= 0

  span(@along, other.along)
    .add(span(@along, other.up))
    .add(span(@up, other.along))
    .add(span(@up, other.up))
}

// Slides pieces by whole `along` sides into the parallelogram that has a corner at `place`.
fn Sides.wrap_along(self, place: Point) -> Step {
  :wrap(Gauge.in_strides(place, @up, @along), @along)
}

// The same, by whole `up` sides.
fn Sides.wrap_up(self, place: Point) -> Step {
  proof vectors.swapping_negates(@along, @up)
  :wrap(Gauge.in_strides(place, @along, @up), @up)
}

// Returns the fold whose parallelogram is most like the goal.
fn best_fold(triangle: Triangle, goal: Sides) -> Fold {
  (a, b, c) = (triangle.a, triangle.b, triangle.c)
  proof reordered(a.spot(), b.spot(), c.spot())
  var folds = List<(Fold, Rational)>()
  for (corner, hinge_end, tip) in [
    (a, b, c),
    (b, a, c),
    (b, c, a),
    (c, b, a),
    (c, a, b),
    (a, c, b),
  ] {
    fold = Fold { corner, hinge_end, tip }
    folds.push((fold, fold.sides().spans(goal)))
  }

  folds.sort_with((one, other) => one.1.is_below(other.1))
  folds[0].0
}

fn Fold.sides(self) -> Sides {
  (whole, rising) = (@hinge_end.sub(@corner), @tip.sub(@corner))
  halved = rising.half()
  area = whole.cross(halved)
  proof {
    vectors.sides_turn_alike(whole, rising, @corner, @hinge_end, @tip)
    vectors.stretch_keeps_side(whole, rising, halved, ratio.Ratio { top: 1, bottom: 2 })
    vectors.cross_has_its_sign(area, whole, halved)
    vectors.swapping_negates(whole, halved)
  }

  if area.sign() > 0 {
    Sides { along: whole, up: halved }
  } else {
    Sides { along: halved, up: whole }
  }
}

// Returns each corner of the folded parallelogram, with its sides from there.
fn Fold.corners(self) -> [(Point, Sides); 4] {
  claim result[1].1.along == result[0].1.up

  first = @sides()
  second = first.at_next_corner()
  third = second.at_next_corner()
  [
    (@corner, first),
    (@corner.add(first.along), second),
    (@corner.add(first.along).add(first.up), third),
    (@corner.add(first.up), third.at_next_corner()),
  ]
}

fn Fold.pivot(self) -> Point { @hinge_end.add(@tip).half() }

fn Fold.forward(self) -> Step {
  (direction, stride) = (@hinge_end.sub(@corner), @tip.sub(@corner))
  proof vectors.sides_turn_alike(direction, stride, @corner, @hinge_end, @tip)
  :fold(Gauge.in_strides(@pivot(), direction, stride), @pivot())
}

fn Fold.backward(self) -> Step {
  (direction, stride) = (@tip.sub(@hinge_end), @tip.sub(@corner))
  proof vectors.sides_meet_alike(stride, direction, @tip, @corner, @hinge_end)
  proof reordered(@corner.spot(), @hinge_end.spot(), @tip.spot())
  :fold(Gauge.in_strides(@pivot(), direction, stride), @pivot())
}
