// Why the tests in `meets` and `is_doubled_by` find a shared spot exactly when there is one. The
// segments here run from `a` to `b`, and from `c` to `d`.

part of segment

import ../plane { keeps_sign, order_carries, reordered, rises_join, seen_from, swapped }

spec fn all_precede(a: Spot, b: Spot, c: Spot, d: Spot) -> Bool {
  precedes(a, c) and precedes(a, d) and precedes(b, c) and precedes(b, d)
}

spec fn all_below(a: Spot, b: Spot, c: Spot, d: Spot) -> Bool {
  rise(a, c) > 0 and rise(a, d) > 0 and rise(b, c) > 0 and rise(b, d) > 0
}

spec fn reaches(a: Spot, b: Spot, c: Spot, d: Spot) -> Bool {
  not (leftness(c, d, a) > 0 and leftness(c, d, b) > 0
    or leftness(c, d, a) < 0 and leftness(c, d, b) < 0)
}

spec fn may_meet(a: Spot, b: Spot, c: Spot, d: Spot) -> Bool {
  not all_precede(a, b, c, d) and not all_below(a, b, c, d) and reaches(a, b, c, d)
}

// Along a line, being between two spots is being between them in order.
pub proof fn lies_in_order(a: Spot, b: Spot, spot: Spot) {
  claim lies_on(a, b, spot)
    == (leftness(a, b, spot) == 0
      and not (precedes(spot, a) and precedes(spot, b))
      and not (precedes(a, spot) and precedes(b, spot)))
  claim if lies_on(a, b, spot) {
    not (rise(spot, a) > 0 and rise(spot, b) > 0) and not (rise(a, spot) > 0 and rise(b, spot) > 0)
  }

  seen_from(spot, a, b)
  swapped(spot, a)
}

proof fn shared_spot_passes(a: Spot, b: Spot, c: Spot, d: Spot, spot: Spot) {
  require lies_on(a, b, spot), lies_on(c, d, spot)
  claim may_meet(a, b, c, d)

  lies_in_order(a, b, spot)
  lies_in_order(c, d, spot)
  (far, near) = (if precedes(a, spot) { b } else { a }, if precedes(spot, c) { d } else { c })
  order_carries(far, spot, near)
  (high, low) = (if rise(a, spot) > 0 { b } else { a }, if rise(spot, c) > 0 { d } else { c })
  rises_join(low, spot, high)
  line_is_reached(a, b, c, d, spot)
}

proof fn line_is_reached(a: Spot, b: Spot, c: Spot, d: Spot, spot: Spot) {
  require lies_on(a, b, spot), leftness(c, d, spot) == 0
  claim reaches(a, b, c, d)

  (at_a, at_b) = (leftness(c, d, a), leftness(c, d, b))
  prove run(spot, a) * at_b - run(spot, b) * at_a
    == run(c, d) * leftness(a, b, spot) + run(b, a) * leftness(c, d, spot)
  prove rise(spot, a) * at_b - rise(spot, b) * at_a
    == rise(c, d) * leftness(a, b, spot) + rise(b, a) * leftness(c, d, spot)
  if coincide(spot, a) { plane.rewritten(c, d, spot, a) }
}

proof fn blend_lies_on(a: Spot, b: Spot, of_a: Int, of_b: Int, spot: Spot) {
  require of_a >= 0, of_b >= 0
  require spot.x == of_a * a.x + of_b * b.x, spot.y == of_a * a.y + of_b * b.y
  require spot.scale == of_a * a.scale + of_b * b.scale
  claim lies_on(a, b, spot)

  prove run(spot, a) == -of_b * run(a, b) and run(spot, b) == of_a * run(a, b)
  prove rise(spot, a) == -of_b * rise(a, b) and rise(spot, b) == of_a * rise(a, b)
}

// Each segment's ends, weighted by how far the opposite end is from the other line, give one spot.
proof fn shared_spot_exists(a: Spot, b: Spot, c: Spot, d: Spot) {
  require may_meet(a, b, c, d), may_meet(c, d, a, b)
  claim any spot: Spot { lies_on(a, b, spot) and lies_on(c, d, spot) }

  (at_a, at_b, at_c, at_d) =
    (leftness(c, d, a), leftness(c, d, b), leftness(a, b, c), leftness(a, b, d))

  // The two weighted sums are the same spot, which is where the lines cross.
  prove at_b * a.x - at_a * b.x == at_c * d.x - at_d * c.x
    and at_b * a.y - at_a * b.y == at_c * d.y - at_d * c.y
    and at_b * a.scale - at_a * b.scale == at_c * d.scale - at_d * c.scale

  keeps_sign(at_a, b.scale, at_a * b.scale)
  keeps_sign(at_b, a.scale, at_b * a.scale)
  keeps_sign(at_c, d.scale, at_c * d.scale)
  keeps_sign(at_d, c.scale, at_d * c.scale)
  if at_b > at_a {
    spot = Spot {
      x: at_b * a.x - at_a * b.x,
      y: at_b * a.y - at_a * b.y,
      scale: at_b * a.scale - at_a * b.scale,
    }

    blend_lies_on(a, b, at_b, -at_a, spot)
    blend_lies_on(c, d, -at_d, at_c, spot)
    return
  }

  if at_b < at_a {
    spot = Spot {
      x: at_a * b.x - at_b * a.x,
      y: at_a * b.y - at_b * a.y,
      scale: at_a * b.scale - at_b * a.scale,
    }

    blend_lies_on(a, b, -at_b, at_a, spot)
    blend_lies_on(c, d, at_d, -at_c, spot)
    return
  }

  an_end_is_shared(a, b, c, d)
}

proof fn ends_lie_on(a: Spot, b: Spot) { claim lies_on(a, b, a) and lies_on(a, b, b) }

proof fn an_end_is_shared(a: Spot, b: Spot, c: Spot, d: Spot) {
  require leftness(c, d, a) == 0,
    leftness(c, d, b) == 0,
    leftness(a, b, c) == 0,
    leftness(a, b, d) == 0
  require not all_precede(a, b, c, d), not all_precede(c, d, a, b)
  claim any spot: Spot { lies_on(a, b, spot) and lies_on(c, d, spot) }

  lies_in_order(c, d, a)
  lies_in_order(c, d, b)
  lies_in_order(a, b, c)
}

proof fn meeting_is_decided(one: Segment, other: Segment) {
  spec (a, b, c, d) = (one.start.spot(), one.end.spot(), other.start.spot(), other.end.spot())
  claim (may_meet(a, b, c, d) and may_meet(c, d, a, b))
    == any spot: Spot { one.has(spot) and other.has(spot) }

  prove every spot: Spot {
    if one.has(spot) and other.has(spot) { may_meet(a, b, c, d) and may_meet(c, d, a, b) }
  } by {
    shared_spot_passes(a, b, c, d, spot)
  }

  if may_meet(a, b, c, d) and may_meet(c, d, a, b) { shared_spot_exists(a, b, c, d) }
}

// Here the second segment runs from `b` to `c`.
proof fn doubling_is_decided(a: Spot, b: Spot, c: Spot) {
  spec doubles = leftness(a, b, c) == 0
    and (precedes(a, b) and precedes(c, b) or precedes(b, a) and precedes(b, c))
  claim doubles == any spot: Spot {
    lies_on(a, b, spot) and lies_on(b, c, spot) and not coincide(spot, b)
  }

  prove every spot: Spot {
    if lies_on(a, b, spot) and lies_on(b, c, spot) and not coincide(spot, b) { doubles }
  } by {
    lies_in_order(a, b, spot)
    lies_in_order(b, c, spot)
    swapped(spot, b)
    order_carries(a, spot, b)
    order_carries(c, spot, b)
    order_carries(b, spot, a)
    order_carries(b, spot, c)
    lines_join(a, b, c, spot)
  }

  if doubles {
    ends_lie_on(a, b)
    lies_in_order(b, c, a)
    lies_in_order(a, b, c)
  }
}

proof fn lines_join(a: Spot, b: Spot, c: Spot, spot: Spot) {
  require leftness(a, b, spot) == 0, leftness(b, c, spot) == 0, not coincide(spot, b)
  claim leftness(a, b, c) == 0

  prove leftness(a, b, c) * run(spot, b)
    == leftness(b, c, spot) * run(a, b) + leftness(a, b, spot) * run(c, b)
  prove leftness(a, b, c) * rise(spot, b)
    == leftness(b, c, spot) * rise(a, b) + leftness(a, b, spot) * rise(c, b)
}
