// The greatest common divisor, for numbers of any size. The one in `big` isn't proved, and `==` on
// fractions is only right if this is.

part proofs/gcd

import big { Integer, Nat }

// Takes a pair (x, y) to (a x + b y, c x + d y).
pub spec data Matrix { a: Int, b: Int, c: Int, d: Int }

// True if the matrix takes (x, y) to (first, second), and another of whole numbers takes them back.
pub spec fn Matrix.links(self, first: Int, second: Int, x: Int, y: Int) -> Bool {
  first == @a * x + @b * y
    and second == @c * x + @d * y
    and (@a * @d - @b * @c == 1 or @a * @d - @b * @c == -1)
}

// Each pair is made of whole multiples of the other, so the two have the same common divisors.
pub spec fn same_divisors(first: Int, second: Int, x: Int, y: Int) -> Bool {
  opaque
  any matrix: Matrix { matrix.links(first, second, x, y) }
}

pub spec fn are_coprime(first: Int, second: Int) -> Bool { same_divisors(first, second, 1, 0) }

pub fn common_divisor(first: Integer, second: Integer) -> Integer {
  claim result.value() >= 0 and same_divisors(first.value(), second.value(), result.value(), 0)
  claim terminates

  var x = first.abs(), y = second.abs()
  proof signs_are_ignored(first.value(), second.value(), x.value(), y.value())
  loop {
    invariant x.value() >= 0 and y.value() >= 0
    invariant same_divisors(first.value(), second.value(), x.value(), y.value())
    decreases y.value()

    if x.to_int() is some(small_x) and y.to_int() is some(small_y) {
      divisor = small_common_divisor(small_x, small_y)
      proof links_join(first.value(), second.value(), small_x, small_y, divisor, 0)
      return Integer.from_int(divisor)
    }

    if leap(x, y) is some((next_x, next_y)) and next_y.compare(y) < 0 {
      proof links_join(
        first.value(),
        second.value(),
        x.value(),
        y.value(),
        next_x.value(),
        next_y.value(),
      )
      (x, y) = (next_x, next_y)
      continue
    }

    division = x.div_rem_floor(y) else return x
    proof euclid_step(
      first.value(),
      second.value(),
      x.value(),
      y.value(),
      division.quotient.value(),
      division.remainder.value(),
    )
    (x, y) = (y, division.remainder)
  }
}

pub fn small_common_divisor(first: Int, second: Int) -> Int {
  require first >= 0, second >= 0
  claim result >= 0 and same_divisors(first, second, result, 0)
  claim terminates

  var x = first, y = second
  proof signs_are_ignored(first, second, x, y)
  while y != 0 {
    invariant x >= 0 and y >= 0 and same_divisors(first, second, x, y)

    proof euclid_step(first, second, x, y, x / y, x % y)
    (x, y) = (y, x % y)
  }

  x
}

// Lehmer's shortcut, which works out many of Euclid's steps from the leading bits alone. A wrong
// guess would only cost time, since these steps keep the common divisors whatever their quotients.
fn leap(x: Integer, y: Integer) -> (Integer, Integer)? {
  claim if result is some((next_x, next_y)) {
    next_x.value() >= 0
      and next_y.value() >= 0
      and same_divisors(x.value(), y.value(), next_x.value(), next_y.value())
  }

  dropped = max(max(x.magnitude.bit_length(), y.magnitude.bit_length()) - 63, 0)
  (lead_x, lead_y) = (bits_from(x.magnitude, dropped), bits_from(y.magnitude, dropped))
  if lead_y < trusted_size { return none }

  var u = lead_x, v = lead_y, a = 1, b = 0, c = 0, d = 1
  while v >= trusted_size {
    invariant a >= 0 and b >= 0 and c >= 0 and d >= 0 and u >= 0 and v >= 0
    invariant Matrix { a, b, c, d }.links(lead_x, lead_y, u, v)
    decreases v

    quotient = u / v
    prove lead_x == (a * quotient + b) * v + a * (u % v)
    prove lead_y == (c * quotient + d) * v + c * (u % v)
    (u, v) = (v, u % v)
    (a, b, c, d) = (a * quotient + b, a, c * quotient + d, c)
  }

  (next_x, next_y) = (x.mul_int(d).sub(y.mul_int(b)), y.mul_int(a).sub(x.mul_int(c)))
  proof undone(Matrix { a, b, c, d }, x.value(), y.value(), next_x.value(), next_y.value())
  (next_x.magnitude.to_integer(), next_y.magnitude.to_integer())
}

// Once a remainder is down to half of the leading bits, the bits that were dropped begin to matter.
const trusted_size = 1 << 32

// Returns 63 bits of a number, starting from this one.
fn bits_from(number: Nat, lowest: Int) -> Int {
  require lowest >= 0
  claim result >= 0

  (at, shift) = (lowest / 64, lowest % 64)
  (low, high) = (number.limbs.get(at) else 0, number.limbs.get(at + 1) else 0)
  Int(((low >> shift) | (high <<% 1 <<% (63 - shift))) & 0x7fff_ffff_ffff_ffff)
}
