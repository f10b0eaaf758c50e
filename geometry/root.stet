// Exact square roots.

part proofs/root

import big { Integer }
import ./gcd { lowest_terms_are_unique, squares_stay_coprime }
import ./ratio { Ratio }
import ./rational { Rational }

pub spec fn is_root(root: Rational, square: Ratio) -> Bool {
  opaque
  root.ratio().times(root.ratio()).equals(square)
}

spec fn is_whole_root(root: Int, square: Int) -> Bool {
  opaque
  root * root == square
}

// Returns the positive fraction whose square is this number, or none if no fraction has that
// square.
pub fn square_root(number: Rational) -> Rational? {
  require number.sign() > 0
  claim if result is some(root) { root.top() > 0 and is_root(root, number.ratio()) }
  claim if result is none {
    every root: Rational { not is_root(root, number.ratio()) }
  }

  // A fraction in lowest terms is a square only if its top and its bottom both are.
  (some(top), some(bottom)) = (whole_root(number.numerator), whole_root(number.denominator)) else {
    prove every root: Rational { not is_root(root, number.ratio()) } by {
      if is_root(root, number.ratio()) { roots_split(root, number) }
    }

    return none
  }

  spec (above, below) = (top.value(), bottom.value())
  root = try Rational.of_big(top, bottom)
  proof roots_join(root, above, below, number.ratio())
  root
}

fn whole_root(number: Integer) -> Integer? {
  require number.sign() > 0
  claim if result is some(root) {
    root.value() > 0 and is_whole_root(root.value(), number.value())
  }

  claim if result is none {
    every root: Integer { not is_whole_root(root.value(), number.value()) }
  }

  root = number.magnitude.sqrt().to_integer()
  (next, excess) = (root.add_int(1), number.compare(root.mul(root)))

  // The root from `big` isn't proved, and a wrong one would refuse a square that can be made.
  if excess < 0 or number.compare(next.mul(next)) >= 0 { panic("the root should be rounded down") }
  if excess == 0 { return root }

  prove every other: Integer { not is_whole_root(other.value(), number.value()) }

  none
}
