// Which way one vector points from another, and how arithmetic on vectors changes that.

import ./plane { keeps_sign, leftness }
import ./point { Point, determinant }
import ./ratio { Ratio, equality_carries, products_agree, signs_agree, sums_agree }
import ./rational { Rational }

// Positive if `v` points to the left of `u`, and zero if they're parallel.
pub spec fn wedge(u: Point, v: Point) -> Int {
  opaque
  determinant(u, v).top
}

pub spec fn is_zero(u: Point) -> Bool { u.x.top() == 0 and u.y.top() == 0 }

pub spec fn is_difference(u: Point, end: Point, start: Point) -> Bool {
  u.x.is_exactly(end.x.ratio().minus(start.x.ratio()))
    and u.y.is_exactly(end.y.ratio().minus(start.y.ratio()))
}

pub spec fn is_sum(sum: Point, u: Point, v: Point) -> Bool {
  sum.x.is_exactly(u.x.ratio().plus(v.x.ratio()))
    and sum.y.is_exactly(u.y.ratio().plus(v.y.ratio()))
}

pub spec fn is_multiple(multiple: Point, u: Point, factor: Ratio) -> Bool {
  multiple.x.is_exactly(u.x.ratio().times(factor))
    and multiple.y.is_exactly(u.y.ratio().times(factor))
}

pub proof fn cross_has_its_sign(cross: Rational, u: Point, v: Point) {
  require cross.is_exactly(determinant(u, v))
  claim cross.top().sign() == wedge(u, v).sign()

  signs_agree(cross.ratio(), determinant(u, v))
}

pub proof fn zero_means_equal(u: Point, end: Point, start: Point) {
  require is_difference(u, end, start)
  claim is_zero(u) == (end == start)

  end.x.equals_by_value(start.x)
  end.y.equals_by_value(start.y)
  signs_agree(u.x.ratio(), end.x.ratio().minus(start.x.ratio()))
  signs_agree(u.y.ratio(), end.y.ratio().minus(start.y.ratio()))
}

pub proof fn swapping_negates(u: Point, v: Point) {
  claim wedge(v, u) == -wedge(u, v)
  claim if wedge(u, v) != 0 { not is_zero(u) and not is_zero(v) }
}

spec fn exact_cross(ux: Ratio, uy: Ratio, vx: Ratio, vy: Ratio) -> Ratio {
  ux.times(vy).minus(uy.times(vx))
}

proof fn crosses_agree(u: Point, v: Point, ux: Ratio, uy: Ratio, vx: Ratio, vy: Ratio) {
  require u.x.is_exactly(ux), u.y.is_exactly(uy), v.x.is_exactly(vx), v.y.is_exactly(vy)
  require ux.bottom > 0, uy.bottom > 0, vx.bottom > 0, vy.bottom > 0
  claim determinant(u, v).equals(exact_cross(ux, uy, vx, vy))
  claim wedge(u, v).sign() == exact_cross(ux, uy, vx, vy).top.sign()

  sums_agree(
    u.x.ratio().times(v.y.ratio()),
    u.y.ratio().times(v.x.ratio()),
    ux.times(vy),
    uy.times(vx),
  )
  signs_agree(determinant(u, v), exact_cross(ux, uy, vx, vy))
}

proof fn cross_of_gaps(a: Point, b: Point, c: Point, ux: Ratio, uy: Ratio, vx: Ratio, vy: Ratio) {
  spec (bx, by) = (b.x.ratio().minus(a.x.ratio()), b.y.ratio().minus(a.y.ratio()))
  spec (cx, cy) = (c.x.ratio().minus(a.x.ratio()), c.y.ratio().minus(a.y.ratio()))

  require ux.top * vy.top == bx.top * cy.top, uy.top * vx.top == by.top * cx.top
  require ux.bottom == bx.bottom,
    uy.bottom == by.bottom,
    vx.bottom == cx.bottom,
    vy.bottom == cy.bottom

  claim exact_cross(ux, uy, vx, vy).top.sign() == leftness(a.spot(), b.spot(), c.spot()).sign()

  (forward, backward) = (b.y.bottom() * c.x.bottom(), b.x.bottom() * c.y.bottom())
  factor_out(
    ux.times(vy),
    uy.times(vx),
    forward,
    backward,
    a.x.bottom() * a.y.bottom(),
    leftness(a.spot(), b.spot(), c.spot()),
  )
}

proof fn factor_out(p: Ratio, q: Ratio, of_q: Int, of_p: Int, shared: Int, rest: Int) {
  require shared > 0, p.bottom == of_p * shared, q.bottom == of_q * shared
  require rest == p.top * of_q - q.top * of_p
  claim p.minus(q).top.sign() == rest.sign()
}

// Two sides from one corner of a triangle turn as the triangle does.
pub proof fn sides_turn_alike(u: Point, v: Point, a: Point, b: Point, c: Point) {
  require is_difference(u, b, a), is_difference(v, c, a)
  claim wedge(u, v).sign() == leftness(a.spot(), b.spot(), c.spot()).sign()

  (ux, uy) = (b.x.ratio().minus(a.x.ratio()), b.y.ratio().minus(a.y.ratio()))
  (vx, vy) = (c.x.ratio().minus(a.x.ratio()), c.y.ratio().minus(a.y.ratio()))
  crosses_agree(u, v, ux, uy, vx, vy)
  cross_of_gaps(a, b, c, ux, uy, vx, vy)
}

// So do two sides that lead to one corner.
pub proof fn sides_meet_alike(u: Point, v: Point, a: Point, b: Point, c: Point) {
  require is_difference(u, a, b), is_difference(v, a, c)
  claim wedge(u, v).sign() == leftness(a.spot(), b.spot(), c.spot()).sign()

  (ux, uy) = (a.x.ratio().minus(b.x.ratio()), a.y.ratio().minus(b.y.ratio()))
  (vx, vy) = (a.x.ratio().minus(c.x.ratio()), a.y.ratio().minus(c.y.ratio()))
  crosses_agree(u, v, ux, uy, vx, vy)
  cross_of_gaps(a, b, c, ux, uy, vx, vy)
}

pub proof fn stretch_keeps_side(u: Point, v: Point, stretched: Point, factor: Ratio) {
  require is_multiple(stretched, v, factor), factor.top > 0, factor.bottom > 0
  claim wedge(u, stretched).sign() == wedge(u, v).sign()

  (x, y) = (v.x.ratio().times(factor), v.y.ratio().times(factor))
  crosses_agree(u, stretched, u.x.ratio(), u.y.ratio(), x, y)
  unfold wedge(u, v)
  keeps_sign(
    wedge(u, v),
    factor.top * factor.bottom,
    exact_cross(u.x.ratio(), u.y.ratio(), x, y).top,
  )
}

proof fn cross_distributes(
  bx: Ratio,
  by: Ratio,
  ux: Ratio,
  uy: Ratio,
  vx: Ratio,
  vy: Ratio,
  factor: Ratio,
) {
  require bx.bottom > 0,
    by.bottom > 0,
    ux.bottom > 0,
    uy.bottom > 0,
    vx.bottom > 0,
    vy.bottom > 0,
    factor.bottom > 0

  spec (x, y) = (ux.plus(vx.times(factor)), uy.plus(vy.times(factor)))
  spec parts = exact_cross(bx, by, ux, uy).plus(exact_cross(bx, by, vx, vy).times(factor))
  claim exact_cross(bx, by, x, y).equals(parts)

  forward = bx.times(uy).plus(bx.times(vy).times(factor))
  backward = by.times(ux).plus(by.times(vx).times(factor))
  ratio.product_distributes(bx, uy, vy, factor)
  ratio.product_distributes(by, ux, vx, factor)
  sums_agree(bx.times(y), by.times(x), forward, backward)
  ratio.differences_regroup(bx.times(uy), bx.times(vy), by.times(ux), by.times(vx), factor)
  equality_carries(exact_cross(bx, by, x, y), forward.minus(backward), parts)
}

// Sliding `up` by a multiple of `along` adds that multiple of `along`'s cross with any vector.
pub proof fn slide_adds_cross(
  base: Point,
  along: Point,
  up: Point,
  factor: Ratio,
  slide: Point,
  slid: Point,
) {
  require is_multiple(slide, along, factor), is_sum(slid, up, slide), factor.bottom > 0
  claim determinant(base, slid)
    .equals(determinant(base, up).plus(determinant(base, along).times(factor)))

  (x, y) = (
    up.x.ratio().plus(along.x.ratio().times(factor)),
    up.y.ratio().plus(along.y.ratio().times(factor)),
  )
  sums_agree(up.x.ratio(), slide.x.ratio(), up.x.ratio(), along.x.ratio().times(factor))
  sums_agree(up.y.ratio(), slide.y.ratio(), up.y.ratio(), along.y.ratio().times(factor))
  equality_carries(slid.x.ratio(), up.x.ratio().plus(slide.x.ratio()), x)
  equality_carries(slid.y.ratio(), up.y.ratio().plus(slide.y.ratio()), y)
  crosses_agree(base, slid, base.x.ratio(), base.y.ratio(), x, y)
  cross_distributes(
    base.x.ratio(),
    base.y.ratio(),
    up.x.ratio(),
    up.y.ratio(),
    along.x.ratio(),
    along.y.ratio(),
    factor,
  )
  equality_carries(
    determinant(base, slid),
    exact_cross(base.x.ratio(), base.y.ratio(), x, y),
    determinant(base, up).plus(determinant(base, along).times(factor)),
  )
}

pub proof fn slide_keeps_side(along: Point, up: Point, factor: Ratio, slide: Point, slid: Point) {
  require is_multiple(slide, along, factor), is_sum(slid, up, slide), factor.bottom > 0
  claim wedge(along, slid).sign() == wedge(along, up).sign()

  slide_adds_cross(along, along, up, factor, slide, slid)
  nothing = determinant(along, along).times(factor)
  prove nothing.top == 0 and nothing.bottom > 0
  equality_carries(
    determinant(along, slid),
    determinant(along, up).plus(nothing),
    determinant(along, up),
  )
  signs_agree(determinant(along, slid), determinant(along, up))
}

// A slide by `missing / climb` makes up what the cross with the base was missing.
pub proof fn slide_makes_up(
  base: Point,
  along: Point,
  up: Point,
  slide: Point,
  slid: Point,
  area: Rational,
  held: Rational,
  missing: Rational,
  climb: Rational,
  factor: Rational,
) {
  require is_multiple(slide, along, factor.ratio()), is_sum(slid, up, slide)
  require held.is_exactly(determinant(base, up)), climb.is_exactly(determinant(base, along))
  require missing.is_exactly(area.ratio().minus(held.ratio()))
  require factor.is_exactly(missing.ratio().over(climb.ratio()))
  claim wedge(base, slid).sign() == area.top().sign()

  slide_adds_cross(base, along, up, factor.ratio(), slide, slid)
  gained = determinant(base, along).times(factor.ratio())
  products_agree(determinant(base, along), factor.ratio(), climb.ratio(), factor.ratio())
  equality_carries(gained, climb.ratio().times(factor.ratio()), missing.ratio())
  equality_carries(gained, missing.ratio(), area.ratio().minus(held.ratio()))
  sums_agree(determinant(base, up), gained, held.ratio(), area.ratio().minus(held.ratio()))
  equality_carries(
    determinant(base, up).plus(gained),
    held.ratio().plus(area.ratio().minus(held.ratio())),
    area.ratio(),
  )
  equality_carries(determinant(base, slid), determinant(base, up).plus(gained), area.ratio())
  signs_agree(determinant(base, slid), area.ratio())
}

// No vector but zero is parallel to both sides of a parallelogram.
pub proof fn one_side_climbs(base: Point, along: Point, up: Point) {
  require not is_zero(base), wedge(along, up) != 0
  claim wedge(base, along) != 0 or wedge(base, up) != 0

  (b, u, v) = (base.spot(), along.spot(), up.spot())
  prove wedge(along, up) * b.x == wedge(base, up) * u.x - wedge(base, along) * v.x
  prove wedge(along, up) * b.y == wedge(base, up) * u.y - wedge(base, along) * v.y
  prove b.x != 0 or b.y != 0
}
