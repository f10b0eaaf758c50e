// How motions combine, one coordinate at a time.

part of motion

import ../scale {
  difference_units, equal_units, fits, half_units, multiple_fits, negated_units, sum_units, units,
}

// A scale on which all three numbers are whole, and so are the halves of the last two.
spec fn common_scale(x: Rational, a: Rational, b: Rational) -> Int {
  opaque

  claim fits(x, result)
    and fits(a, result)
    and fits(b, result)
    and units(a, result) % 2 == 0
    and units(b, result) % 2 == 0

  scale = 2 * x.bottom() * a.bottom() * b.bottom()
  multiple_fits(x, 2 * a.bottom() * b.bottom(), scale)
  multiple_fits(a, 2 * x.bottom() * b.bottom(), scale)
  multiple_fits(b, 2 * x.bottom() * a.bottom(), scale)
  scale
}

proof fn opposite_units(x: Rational, center: Rational, scale: Int) {
  require fits(x, scale), fits(center, scale)
  claim fits(opposite(x, center), scale)
    and units(opposite(x, center), scale) == 2 * units(center, scale) - units(x, scale)

  difference_units(center, x, scale)
  sum_units(center, center.sub(x), scale)
}

proof fn shift_is_undone(x: Rational, a: Rational) {
  claim x.add(a).add(a.neg()) == x

  scale = common_scale(x, a, a)
  sum_units(x, a, scale)
  negated_units(a, scale)
  sum_units(x.add(a), a.neg(), scale)
  equal_units(x.add(a).add(a.neg()), x, scale)
}

proof fn turn_is_undone(x: Rational, a: Rational) {
  claim opposite(opposite(x, a), a) == x

  scale = common_scale(x, a, a)
  opposite_units(x, a, scale)
  opposite_units(opposite(x, a), a, scale)
  equal_units(opposite(opposite(x, a), a), x, scale)
}

proof fn shift_then_shift(x: Rational, a: Rational, b: Rational) {
  claim x.add(a.add(b)) == x.add(a).add(b)

  scale = common_scale(x, a, b)
  sum_units(a, b, scale)
  sum_units(x, a.add(b), scale)
  sum_units(x, a, scale)
  sum_units(x.add(a), b, scale)
  equal_units(x.add(a.add(b)), x.add(a).add(b), scale)
}

proof fn shift_then_turn(x: Rational, a: Rational, b: Rational) {
  claim opposite(x, b.sub(a.half())) == opposite(x.add(a), b)

  scale = common_scale(x, a, b)
  half_units(a, scale, units(a, scale) / 2)
  difference_units(b, a.half(), scale)
  opposite_units(x, b.sub(a.half()), scale)
  sum_units(x, a, scale)
  opposite_units(x.add(a), b, scale)
  equal_units(opposite(x, b.sub(a.half())), opposite(x.add(a), b), scale)
}

proof fn turn_then_shift(x: Rational, a: Rational, b: Rational) {
  claim opposite(x, a.add(b.half())) == opposite(x, a).add(b)

  scale = common_scale(x, a, b)
  half_units(b, scale, units(b, scale) / 2)
  sum_units(a, b.half(), scale)
  opposite_units(x, a.add(b.half()), scale)
  opposite_units(x, a, scale)
  sum_units(opposite(x, a), b, scale)
  equal_units(opposite(x, a.add(b.half())), opposite(x, a).add(b), scale)
}

proof fn turn_then_turn(x: Rational, a: Rational, b: Rational) {
  claim x.add(b.add(b).sub(a.add(a))) == opposite(opposite(x, a), b)

  scale = common_scale(x, a, b)
  sum_units(a, a, scale)
  sum_units(b, b, scale)
  difference_units(b.add(b), a.add(a), scale)
  sum_units(x, b.add(b).sub(a.add(a)), scale)
  opposite_units(x, a, scale)
  opposite_units(opposite(x, a), b, scale)
  equal_units(x.add(b.add(b).sub(a.add(a))), opposite(opposite(x, a), b), scale)
}
