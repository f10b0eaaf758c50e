// A convex piece is a fan of triangles from its first corner, and it winds as they do together.

part of convex

import ../outline { Measure }
import ../plane { crossing, keeps_sign, reordered, run, runs_join, swapped }

// True if the spot is left of the line from `a` to `b`. For one that's on the line, this goes by a
// spot that's just below it, as `crossing` does.
spec fn leans_left(a: Spot, b: Spot, spot: Spot) -> Bool {
  leftness(a, b, spot) > 0
    or leftness(a, b, spot) == 0 and (run(a, b) < 0 or run(a, b) == 0 and plane.rise(a, b) < 0)
}

spec fn triangle_winding(a: Spot, b: Spot, c: Spot, spot: Spot) -> Int {
  crossing(a, b, spot) + crossing(b, c, spot) + crossing(c, a, spot)
}

proof fn triangle_winds(a: Spot, b: Spot, c: Spot, spot: Spot) {
  require leftness(a, b, c) > 0

  spec count = triangle_winding(a, b, c, spot)
  claim count >= 0
  claim count == 0
    or leftness(a, b, spot) >= 0 and leftness(b, c, spot) >= 0 and leftness(c, a, spot) >= 0
  claim if leans_left(a, b, spot) and leftness(b, c, spot) > 0 and leans_left(c, a, spot) {
    count > 0
  }

  winds_from_corner(a, b, c, spot)
  winds_from_corner(b, c, a, spot)
  winds_from_corner(c, a, b, spot)
  crossings_of(a, b, spot)
  crossings_of(c, a, spot)
  if leans_left(a, b, spot) and leftness(b, c, spot) > 0 and leans_left(c, a, spot) {
    has_corners_on_both_hands(a, b, c, spot)
  }
}

proof fn crossings_of(a: Spot, b: Spot, spot: Spot) {
  claim crossing(a, b, spot)
    == if run(spot, a) <= 0 < run(spot, b) and leftness(a, b, spot) > 0 {
      1
    } else if run(spot, b) <= 0 < run(spot, a) and leftness(a, b, spot) < 0 {
      -1
    } else {
      0
    }

  claim if run(spot, a) <= 0 < run(spot, b) { run(a, b) > 0 }
  claim if run(spot, b) <= 0 < run(spot, a) { run(a, b) < 0 }

  runs_join(a, spot, b)
}

// Where the upright line through the spot has `a` alone on one side, it meets the two sides from
// `a`.
proof fn winds_from_corner(a: Spot, b: Spot, c: Spot, spot: Spot) {
  require leftness(a, b, c) > 0

  spec (out, across, back) = (leftness(a, b, spot), leftness(b, c, spot), leftness(c, a, spot))
  spec is_alone =
    (run(spot, a) > 0) != (run(spot, b) > 0) and (run(spot, b) > 0) == (run(spot, c) > 0)
  claim if is_alone and run(spot, a) <= 0 { back >= 0 or out > 0 }
  claim if is_alone and run(spot, a) > 0 { out >= 0 or back > 0 }
  claim if is_alone and out >= 0 and back >= 0 { across >= 0 }

  prove back * run(a, b) + out * run(a, c) == leftness(a, b, c) * run(a, spot)
  prove across * run(spot, a) + back * run(spot, b) + out * run(spot, c) == 0
  prove across * a.scale + back * b.scale + out * c.scale == leftness(a, b, c) * spot.scale
  swapped(a, spot)
}

proof fn has_corners_on_both_hands(a: Spot, b: Spot, c: Spot, spot: Spot) {
  require leftness(a, b, c) > 0
  require leans_left(a, b, spot), leftness(b, c, spot) > 0, leans_left(c, a, spot)
  claim run(spot, a) <= 0 or run(spot, b) <= 0 or run(spot, c) <= 0
  claim run(spot, a) > 0 or run(spot, b) > 0 or run(spot, c) > 0

  (out, across, back) = (leftness(a, b, spot), leftness(b, c, spot), leftness(c, a, spot))
  prove across * run(spot, a) + back * run(spot, b) + out * run(spot, c) == 0
  if run(spot, a) <= 0 and run(spot, b) <= 0 and run(spot, c) <= 0 {
    swapped(a, c)
    runs_join(a, spot, b)
    runs_join(a, spot, c)
    prove leftness(a, b, c) * a.scale == run(a, b) * plane.rise(a, c) - plane.rise(a, b) * run(a, c)
  }
}

// A line that has a triangle's corners on its left has all of the triangle there.
proof fn triangle_stays_left(a: Spot, b: Spot, c: Spot, start: Spot, end: Spot, spot: Spot) {
  require leftness(a, b, c) > 0
  require leftness(a, b, spot) >= 0, leftness(b, c, spot) >= 0, leftness(c, a, spot) >= 0
  require leftness(start, end, a) >= 0, leftness(start, end, b) >= 0, leftness(start, end, c) >= 0
  claim leftness(start, end, spot) >= 0

  prove leftness(a, b, c) * leftness(start, end, spot)
    == leftness(b, c, spot) * leftness(start, end, a)
      + leftness(c, a, spot) * leftness(start, end, b)
      + leftness(a, b, spot) * leftness(start, end, c)
}

proof fn covers_its_corner(piece: [Point], at: Int, corner: Int) {
  require is_strictly_convex(piece), 0 <= at < piece.size, 0 <= corner < piece.size
  claim depth(piece, at, piece[corner].spot()) >= 0

  next = if at + 1 < piece.size { at + 1 } else { 0 }
  reordered(piece[at].spot(), piece[next].spot(), piece[corner].spot())
}

proof fn fan_grows(piece: [Point], count: Int, spot: Spot) {
  require 3 <= count <= piece.size
  claim winding(piece[..count], spot)
    == winding(piece[..count - 1], spot)
      + triangle_winding(piece[0].spot(), piece[count - 2].spot(), piece[count - 1].spot(), spot)

  (measure, a, b, c) = (Measure.crossings(spot), piece[0], piece[count - 2], piece[count - 1])
  outline.side_turns_back(measure, a, b)
  unfold measure.of_side(b, c)
}

proof fn fan_winds(piece: [Point], count: Int, spot: Spot) {
  require is_strictly_convex(piece), 2 <= count <= piece.size

  spec fan = winding(piece[..count], spot)
  claim fan >= 0 and (fan == 0 or covers(piece, spot))
  claim if surrounds(piece, spot) and leans_left(piece[count - 1].spot(), piece[0].spot(), spot) {
    fan > 0
  }

  (a, b, c) = (piece[0].spot(), piece[count - 2].spot(), piece[count - 1].spot())
  if surrounds(piece, spot) { prove depth(piece, count - 2, spot) > 0 }
  if count == 2 { return }

  fan_winds(piece, count - 1, spot)
  fan_grows(piece, count, spot)
  triangle_winds(a, b, c, spot)
  prove leftness(a, b, c) * a.scale == run(a, b) * plane.rise(a, c) - plane.rise(a, b) * run(a, c)
  prove not plane.coincide(a, b)
  if triangle_winding(a, b, c, spot) != 0 {
    prove every at in 0..piece.size { depth(piece, at, spot) >= 0 } by {
      covers_its_corner(piece, at, 0)
      covers_its_corner(piece, at, count - 2)
      covers_its_corner(piece, at, count - 1)
      triangle_stays_left(
        a,
        b,
        c,
        piece[at].spot(),
        piece[if at + 1 < piece.size { at + 1 } else { 0 }].spot(),
        spot,
      )
    }
  }
}

// True if a corner is left of the first side, of the side before it, and of the line from the first
// corner to the one before it.
spec fn extends_fan(corners: [Point], k: Int) -> Bool {
  require 2 <= k < corners.size

  leftness(corners[0].spot(), corners[1].spot(), corners[k].spot()) > 0
    and leftness(corners[0].spot(), corners[k - 1].spot(), corners[k].spot()) > 0
    and leftness(corners[k - 2].spot(), corners[k - 1].spot(), corners[k].spot()) > 0
}

proof fn fan_is_convex(corners: [Point]) {
  require corners.size >= 3, every k in 2..corners.size { extends_fan(corners, k) }
  claim is_strictly_convex(corners)

  prove every k in 0..corners.size {
    every j in 0..k {
      every i in 0..j {
        leftness(corners[i].spot(), corners[j].spot(), corners[k].spot()) > 0
      }
    }
  } by {
    fan_turns_left(corners, i, j, k)
  }
}

// Each turn follows from five that come earlier, seen from one corner.
proof fn fan_turns_left(corners: [Point], i: Int, j: Int, k: Int) {
  require 0 <= i < j < k < corners.size, every at in 2..corners.size { extends_fan(corners, at) }
  claim leftness(corners[i].spot(), corners[j].spot(), corners[k].spot()) > 0
  decreases (k, if i == 0 { 0 } else if j == k - 1 { 1 } else { 2 })

  (first, a, b) = (corners[0].spot(), corners[i].spot(), corners[j].spot())
  (before, last) = (corners[k - 1].spot(), corners[k].spot())
  prove extends_fan(corners, k)
  if i == 0 and 1 < j < k - 1 {
    fan_turns_left(corners, 0, 1, j)
    fan_turns_left(corners, 0, 1, k - 1)
    fan_turns_left(corners, 0, j, k - 1)
    rays_keep_order(first, corners[1].spot(), b, before, last)
  } else if 0 < i < k - 2 and j == k - 1 {
    fan_turns_left(corners, 0, i, j)
    fan_turns_left(corners, 0, k - 2, j)
    fan_turns_left(corners, i, k - 2, j)
    reordered(first, b, last)
    reordered(first, a, b)
    reordered(a, corners[k - 2].spot(), b)
    reordered(corners[k - 2].spot(), b, last)
    rays_keep_order(b, last, first, a, corners[k - 2].spot())
  } else if 0 < i and j < k - 1 {
    fan_turns_left(corners, 0, i, j)
    fan_turns_left(corners, 0, j, k - 1)
    fan_turns_left(corners, i, j, k - 1)
    fan_turns_left(corners, 0, j, k)
    fan_turns_left(corners, j, k - 1, k)
    rays_keep_order(b, before, last, first, a)
  }
}

// Of four rays that lead counterclockwise from a hub, if one pair that skips a ray is less than a
// half turn apart, then so is the other.
proof fn rays_keep_order(hub: Spot, a: Spot, b: Spot, c: Spot, d: Spot) {
  require leftness(hub, a, b) > 0, leftness(hub, b, c) > 0, leftness(hub, c, d) > 0
  require leftness(hub, a, d) > 0
  claim (leftness(hub, a, c) > 0) == (leftness(hub, b, d) > 0)

  prove leftness(hub, a, c) * leftness(hub, b, d)
    == leftness(hub, a, b) * leftness(hub, c, d) + leftness(hub, a, d) * leftness(hub, b, c)
}
