// Lemmas about a few spots at a time.

part of plane

pub proof fn keeps_sign(number: Int, factor: Int, product: Int) {
  require factor > 0, product == number * factor
  claim (product > 0) == (number > 0) and (product < 0) == (number < 0)
}

pub proof fn swapped(a: Spot, b: Spot) {
  claim run(b, a) == -run(a, b) and rise(b, a) == -rise(a, b)
}

pub proof fn reordered(a: Spot, b: Spot, c: Spot) {
  claim leftness(b, c, a) == leftness(a, b, c) and leftness(c, a, b) == leftness(a, b, c)
  claim leftness(b, a, c) == -leftness(a, b, c) and leftness(a, c, b) == -leftness(a, b, c)
  claim leftness(c, b, a) == -leftness(a, b, c)
  claim leftness(a, a, c) == 0 and leftness(a, c, a) == 0 and leftness(a, c, c) == 0
}

pub proof fn crossing_turns_back(a: Spot, b: Spot, spot: Spot) {
  claim crossing(b, a, spot) == -crossing(a, b, spot)
}

pub proof fn crossings_add_up(a: Spot, b: Spot, c: Spot, spot: Spot) {
  require leftness(a, b, c) == 0
  claim crossing(a, b, spot) + crossing(b, c, spot) + crossing(c, a, spot) == 0

  corner_alone(a, b, c, spot)
  corner_alone(b, c, a, spot)
  corner_alone(c, a, b, spot)
}

// Where the upright line through a spot has `a` alone on one side, it meets the two sides from `a`.
// This says which of the two it meets higher up.
proof fn corner_alone(a: Spot, b: Spot, c: Spot, spot: Spot) {
  spec (whole, out, back) = (leftness(a, b, c), leftness(a, b, spot), leftness(c, a, spot))
  spec is_alone =
    (run(spot, a) > 0) != (run(spot, b) > 0) and (run(spot, b) > 0) == (run(spot, c) > 0)
  claim if is_alone and whole == 0 { (out > 0) == (back < 0) and (out < 0) == (back > 0) }

  prove back * run(a, b) + out * run(a, c) == whole * run(a, spot)
  runs_join(a, spot, b)
  runs_join(a, spot, c)
}

pub proof fn runs_join(a: Spot, b: Spot, c: Spot) {
  claim if run(a, b) >= 0 and run(b, c) >= 0 {
    run(a, c) >= 0 and (run(a, c) == 0) == (run(a, b) == 0 and run(b, c) == 0)
  }

  claim if run(a, b) <= 0 and run(b, c) <= 0 {
    run(a, c) <= 0 and (run(a, c) == 0) == (run(a, b) == 0 and run(b, c) == 0)
  }

  prove run(a, c) * b.scale == run(a, b) * c.scale + run(b, c) * a.scale
}

// How a spot is written doesn't change which side of a line it's on.
pub proof fn rewritten(a: Spot, b: Spot, c: Spot, same_c: Spot) {
  require coincide(c, same_c)
  claim leftness(a, b, c).sign() == leftness(a, b, same_c).sign()

  prove leftness(a, b, same_c) * c.scale - leftness(a, b, c) * same_c.scale
    == run(a, b) * rise(c, same_c) - rise(a, b) * run(c, same_c)
}

pub proof fn rescaled(a: Spot, b: Spot, c: Spot, same_a: Spot, same_b: Spot, same_c: Spot) {
  require coincide(a, same_a), coincide(b, same_b), coincide(c, same_c)
  claim leftness(a, b, c).sign() == leftness(same_a, same_b, same_c).sign()

  rewritten(a, b, c, same_c)
  rewritten(same_c, a, b, same_b)
  rewritten(same_b, same_c, a, same_a)
}

pub proof fn rises_join(a: Spot, b: Spot, c: Spot) {
  claim if rise(a, b) >= 0 and rise(b, c) >= 0 {
    rise(a, c) >= 0 and (rise(a, c) == 0) == (rise(a, b) == 0 and rise(b, c) == 0)
  }

  prove rise(a, c) * b.scale == rise(a, b) * c.scale + rise(b, c) * a.scale
}

pub proof fn order_carries(a: Spot, b: Spot, c: Spot) {
  claim not (precedes(a, b) and precedes(b, a))
  claim if precedes(a, c) { precedes(a, b) or precedes(b, c) }
  claim if precedes(a, b) and not precedes(c, b) or not precedes(b, a) and precedes(b, c) {
    precedes(a, c)
  }

  runs_join(a, b, c)
  rises_join(a, b, c)
  rises_join(c, b, a)
}

// A turn, in terms of the ways from one of its spots to the other two.
pub proof fn seen_from(spot: Spot, a: Spot, b: Spot) {
  claim leftness(a, b, spot) * spot.scale
    == run(spot, a) * rise(spot, b) - rise(spot, a) * run(spot, b)
}
