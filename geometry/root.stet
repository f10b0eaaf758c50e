// Exact square roots.

import big { Integer }
import ./rational { Rational }

// Returns the positive fraction whose square is this number, or none if no fraction has that
// square.
pub fn square_root(number: Rational) -> Rational? {
  require number.sign() > 0

  // A fraction in lowest terms is a square only if its top and its bottom both are.
  Rational.of_big(try whole_root(number.numerator), try whole_root(number.denominator))
}

fn whole_root(number: Integer) -> Integer? {
  require number.sign() > 0

  root = number.magnitude.sqrt().to_integer()
  if root.mul(root).compare(number) == 0 { root } else { none }
}
