// Lemmas about the changes that leave an outline the same shape.

part of outline

import ../plane { crossing_turns_back, crossings_add_up, keeps_sign }
import ../ratio { equality_carries }
import ../scale { multiple_fits, product_units }

pub proof fn side_turns_back(measure: Measure, a: Point, b: Point) {
  claim measure.of_side(b, a) == -measure.of_side(a, b)

  if measure is :crossings(spot) { crossing_turns_back(a.spot(), b.spot(), spot) }
}

proof fn straight_sides_join(measure: Measure, a: Point, b: Point, c: Point) {
  require measure.suits(a), measure.suits(b), measure.suits(c)
  require leftness(a.spot(), b.spot(), c.spot()) == 0
  claim measure.of_side(a, b) + measure.of_side(b, c) + measure.of_side(c, a) == 0

  if measure is :crossings(spot) { crossings_add_up(a.spot(), b.spot(), c.spot(), spot) }
  if measure is :sweep(scale) {
    spot_in_units(a, scale)
    plane.rescaled(
      a.spot(),
      b.spot(),
      c.spot(),
      in_units(a, scale),
      in_units(b, scale),
      in_units(c, scale),
    )
    keeps_sign(
      measure.of_side(a, b) + measure.of_side(b, c) + measure.of_side(c, a),
      scale,
      leftness(in_units(a, scale), in_units(b, scale), in_units(c, scale)),
    )
  }
}

spec fn in_units(point: Point, scale: Int) -> Spot {
  Spot { x: units(point.x, scale), y: units(point.y, scale), scale: max(scale, 1) }
}

proof fn spot_in_units(point: Point, scale: Int) {
  require Measure.sweep(scale).suits(point)
  claim scale > 0 and plane.coincide(point.spot(), in_units(point, scale))

  unfold Measure.sweep(scale).suits(point)
  unfold fits(point.x, scale)
}

pub proof fn paths_join(measure: Measure, front: [Point], back: [Point]) {
  require front.size > 0, back.size > 0
  claim measure.along(front + back)
    == measure.along(front) + measure.of_side(front[front.size - 1], back[0]) + measure.along(back)

  if back.size > 1 { paths_join(measure, front, back[..back.size - 1]) }
}

proof fn start_is_ignored(measure: Measure, front: [Point], back: [Point]) {
  claim measure.around(back + front) == measure.around(front + back)

  if front.size > 0 and back.size > 0 { paths_join(measure, front, back) }
}

proof fn path_turns_back(measure: Measure, path: [Point]) {
  claim measure.along(path.reversed()) == -measure.along(path)

  if path.size >= 2 {
    (front, last) = (path[..path.size - 1], path[path.size - 1])
    path_turns_back(measure, front)
    paths_join(measure, [last], front.reversed())
    side_turns_back(measure, path[path.size - 2], last)
  }
}

proof fn repeats_add_nothing(measure: Measure, path: [Point]) {
  claim measure.along(path.deduped()) == measure.along(path)
  claim if path.size > 0 { path.deduped()[0] == path[0] }

  if path.size >= 2 {
    (front, last) = (path[..path.size - 1], path[path.size - 1])
    repeats_add_nothing(measure, front)
    side_turns_back(measure, last, last)
  }
}

pub proof fn retracing_carries(last: [Point], middle: [Point], first: [Point], sign: Int) {
  require retraces(last, middle, 1) and retraces(middle, first, sign)
    or retraces(last, middle, sign) and retraces(middle, first, 1)
  claim retraces(last, first, sign)
}

pub proof fn rotation_retraces(front: [Point], back: [Point]) {
  claim retraces(back + front, front + back, 1)

  prove every measure: Measure { measure.around(back + front) == measure.around(front + back) } by {
    start_is_ignored(measure, front, back)
  }
}

pub proof fn reversal_retraces(corners: [Point]) {
  claim retraces(corners.reversed(), corners, -1)

  prove every measure: Measure {
    measure.around(corners.reversed()) == -measure.around(corners)
  } by {
    path_turns_back(measure, corners)
    if corners.size > 0 {
      side_turns_back(measure, corners[0], corners[corners.size - 1])
    }
  }
}

pub proof fn dedup_retraces(corners: [Point]) {
  claim retraces(corners.deduped(), corners, 1)

  prove every measure: Measure { measure.around(corners.deduped()) == measure.around(corners) } by {
    repeats_add_nothing(measure, corners)
  }
}

// A corner that's in line with its neighbors can go, which covers one that repeats a neighbor.
pub proof fn shortcut_retraces(front: [Point], corner: Point, back: [Point]) {
  spec rest = back + front

  require rest.size == 0 or leftness(rest[rest.size - 1].spot(), corner.spot(), rest[0].spot()) == 0

  claim retraces(front + back, front + [corner] + back, 1)

  whole = front + [corner] + back
  prove every measure: Measure {
    if every point in whole { measure.suits(point) } {
      measure.around(front + back) == measure.around(whole)
    }
  } by {
    start_is_ignored(measure, front, back)
    start_is_ignored(measure, front + [corner], back)
    prove back + (front + [corner]) == rest + [corner]
    side_turns_back(measure, corner, corner)
    if rest.size > 0 {
      prove whole[front.size] == corner
      prove every point in front { measure.suits(point) }
      prove every point in back { measure.suits(point) }
      paths_join(measure, rest, [corner])
      straight_sides_join(measure, rest[rest.size - 1], corner, rest[0])
      side_turns_back(measure, rest[rest.size - 1], rest[0])
    }
  }

  unfold retraces(front + back, whole, 1)
}

pub proof fn retracing_keeps_winding(after: [Point], before: [Point], sign: Int, spot: Spot) {
  require retraces(after, before, sign)
  claim winding(after, spot) == sign * winding(before, spot)
}

pub proof fn retracing_keeps_area(after: [Point], before: [Point], sign: Int) {
  require retraces(after, before, sign)
  claim exact_signed_area(after).equals(Ratio {
    top: sign * exact_signed_area(before).top,
    bottom: exact_signed_area(before).bottom,
  })

  scale = common_scale(before)
  common_scale_suits(before, 1)
  sweep_is_area(before, scale)
  swept = Ratio { top: Measure.sweep(scale).around(after), bottom: 2 * scale * scale }
  equality_carries(exact_signed_area(after), swept, Ratio {
    top: sign * exact_signed_area(before).top,
    bottom: exact_signed_area(before).bottom,
  })
}

spec fn common_scale(corners: [Point]) -> Int {
  claim result > 0

  last = corners.last() else return 1
  common_scale(corners[..corners.size - 1]) * last.x.bottom() * last.y.bottom()
}

proof fn common_scale_suits(corners: [Point], factor: Int) {
  require factor > 0
  claim every corner in corners { Measure.sweep(factor * common_scale(corners)).suits(corner) }

  if corners.last() is some(last) {
    (front, scale) = (corners[..corners.size - 1], factor * common_scale(corners))
    common_scale_suits(front, factor * last.x.bottom() * last.y.bottom())
    multiple_fits(last.x, factor * common_scale(front) * last.y.bottom(), scale)
    multiple_fits(last.y, factor * common_scale(front) * last.x.bottom(), scale)
  }
}

proof fn sweep_is_area(corners: [Point], scale: Int) {
  require scale > 0, every corner in corners { Measure.sweep(scale).suits(corner) }
  claim exact_signed_area(corners)
    .equals(Ratio { top: Measure.sweep(scale).around(corners), bottom: 2 * scale * scale })

  if corners.size > 0 { sweep_is_shoelace(corners, scale, corners.size) }
}

proof fn sweep_is_shoelace(corners: [Point], scale: Int, terms: Int) {
  require corners.size > 0, 0 <= terms <= corners.size
  require scale > 0, every corner in corners { Measure.sweep(scale).suits(corner) }

  spec closed = corners + [corners[0]]
  claim shoelace(corners, terms)
    .equals(Ratio { top: Measure.sweep(scale).along(closed[..terms + 1]), bottom: scale * scale })

  if terms > 0 {
    (measure, a, b) = (Measure.sweep(scale), corners[terms - 1], corners[terms % corners.size])
    sweep_is_shoelace(corners, scale, terms - 1)
    sweep_is_determinant(a, b, scale)
    ratio.tops_add(
      shoelace(corners, terms - 1),
      determinant(a, b),
      measure.along(closed[..terms]),
      measure.of_side(a, b),
      scale * scale,
    )
  }
}

proof fn sweep_is_determinant(a: Point, b: Point, scale: Int) {
  require Measure.sweep(scale).suits(a), Measure.sweep(scale).suits(b)
  claim determinant(a, b)
    .equals(Ratio { top: Measure.sweep(scale).of_side(a, b), bottom: scale * scale })

  unfold Measure.sweep(scale).suits(a)
  unfold Measure.sweep(scale).suits(b)
  unfold Measure.sweep(scale).of_side(a, b)
  product_units(a.y, b.x, scale)
}

pub proof fn area_needs_three_corners(corners: [Point]) {
  require exact_signed_area(corners).top != 0
  claim corners.size >= 3

  unfold shoelace(corners, corners.size) 3
}
