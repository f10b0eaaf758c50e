// Counts fractions in units of 1 / scale. On a scale that fits them all, fractions are whole
// numbers, and the prover can do their algebra by itself.

import ./ratio { Ratio, equality_carries }
import ./rational { Rational }

pub spec fn units(number: Rational, scale: Int) -> Int {
  opaque
  number.top() * scale / number.bottom()
}

// True if the number is a whole count of units.
pub spec fn fits(number: Rational, scale: Int) -> Bool {
  opaque
  scale > 0 and units(number, scale) * number.bottom() == number.top() * scale
}

pub proof fn counted(number: Rational, scale: Int, count: Int) {
  require scale > 0, count * number.bottom() == number.top() * scale
  claim fits(number, scale) and units(number, scale) == count
}

pub proof fn multiple_fits(number: Rational, factor: Int, scale: Int) {
  require factor > 0, scale == factor * number.bottom()
  claim fits(number, scale) and units(number, scale) == factor * number.top()

  counted(number, scale, factor * number.top())
}

pub proof fn equal_units(a: Rational, b: Rational, scale: Int) {
  require fits(a, scale), fits(b, scale), units(a, scale) == units(b, scale)
  claim a == b

  shared = Ratio { top: units(a, scale), bottom: scale }
  equality_carries(a.ratio(), shared, b.ratio())
  a.equals_by_value(b)
}

pub proof fn sum_units(a: Rational, b: Rational, scale: Int) {
  require fits(a, scale), fits(b, scale)
  claim fits(a.add(b), scale) and units(a.add(b), scale) == units(a, scale) + units(b, scale)

  total = Ratio { top: units(a, scale) + units(b, scale), bottom: scale }
  prove a.ratio().plus(b.ratio()).equals(total)
  counted(a.add(b), scale, total.top)
}

pub proof fn difference_units(a: Rational, b: Rational, scale: Int) {
  require fits(a, scale), fits(b, scale)
  claim fits(a.sub(b), scale) and units(a.sub(b), scale) == units(a, scale) - units(b, scale)

  total = Ratio { top: units(a, scale) - units(b, scale), bottom: scale }
  prove a.ratio().minus(b.ratio()).equals(total)
  counted(a.sub(b), scale, total.top)
}

pub proof fn negated_units(a: Rational, scale: Int) {
  require fits(a, scale)
  claim fits(a.neg(), scale) and units(a.neg(), scale) == -units(a, scale)

  unfold fits(a, scale)
  counted(a.neg(), scale, -units(a, scale))
}

pub proof fn half_units(a: Rational, scale: Int, half: Int) {
  require fits(a, scale), units(a, scale) == 2 * half
  claim fits(a.half(), scale) and units(a.half(), scale) == half

  unfold fits(a, scale)
  counted(a.half(), scale, half)
}

pub proof fn product_units(a: Rational, b: Rational, scale: Int) {
  require fits(a, scale), fits(b, scale)
  claim a.ratio()
    .times(b.ratio())
    .equals(Ratio { top: units(a, scale) * units(b, scale), bottom: scale * scale })
}
