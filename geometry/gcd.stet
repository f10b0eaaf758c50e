// The greatest common divisor, for numbers of any size. The one in `big` isn't proved, and `==` on
// fractions is only right if this is.

part proofs/gcd

import big { Integer, Nat, limbs_value }

// Takes a pair (x, y) to (a x + b y, c x + d y).
pub spec data Matrix { a: Int, b: Int, c: Int, d: Int }

// True if the matrix takes (x, y) to (first, second), and another of whole numbers takes them back.
pub spec fn Matrix.links(self, first: Int, second: Int, x: Int, y: Int) -> Bool {
  first == @a * x + @b * y
    and second == @c * x + @d * y
    and (@a * @d - @b * @c == 1 or @a * @d - @b * @c == -1)
}

// Each pair is made of whole multiples of the other, so the two have the same common divisors.
pub spec fn same_divisors(first: Int, second: Int, x: Int, y: Int) -> Bool {
  opaque
  any matrix: Matrix { matrix.links(first, second, x, y) }
}

pub spec fn are_coprime(first: Int, second: Int) -> Bool { same_divisors(first, second, 1, 0) }

pub fn common_divisor(first: Integer, second: Integer) -> Integer {
  claim result.value() >= 0 and same_divisors(first.value(), second.value(), result.value(), 0)
  claim terminates

  var x = first.abs(), y = second.abs()
  proof signs_are_ignored(first.value(), second.value(), x.value(), y.value())
  loop {
    // The pair shrinks, and keeps its common divisors.
    invariant same_divisors(first.value(), second.value(), x.value(), y.value())
    decreases y.value()

    if x.to_int() is some(small_x) and y.to_int() is some(small_y) {
      divisor = small_common_divisor(small_x, small_y)
      proof links_join(first.value(), second.value(), small_x, small_y, divisor, 0)
      return Integer.from_int(divisor)
    }

    if leap(x, y) is some((next_x, next_y)) and next_y.compare(y) < 0 {
      proof links_join(
        first.value(),
        second.value(),
        x.value(),
        y.value(),
        next_x.value(),
        next_y.value(),
      )
      (x, y) = (next_x, next_y)
      continue
    }

    division = x.div_rem_floor(y) else return x
    proof euclid_step(
      first.value(),
      second.value(),
      x.value(),
      y.value(),
      division.quotient.value(),
      division.remainder.value(),
    )
    (x, y) = (y, division.remainder)
  }
}

pub fn small_common_divisor(first: Int, second: Int) -> Int {
  require first >= 0, second >= 0
  claim result >= 0 and same_divisors(first, second, result, 0)
  claim terminates

  var x = first, y = second
  proof signs_are_ignored(first, second, x, y)
  while y != 0 {
    proof euclid_step(first, second, x, y, x / y, x % y)
    (x, y) = (y, x % y)
  }

  x
}

// Lehmer's shortcut, which works out many of Euclid's steps at a time from the leading bits alone.
// A wrong guess would only cost time, since these steps keep the common divisors whatever their
// quotients. Returns none if it can't gain anything.
fn leap(first: Integer, second: Integer) -> (Integer, Integer)? {
  proved require first.value() >= 0, second.value() >= 0
  claim if result is some((x, y)) {
    x.value() >= 0
      and y.value() >= 0
      and same_divisors(first.value(), second.value(), x.value(), y.value())
  }

  size = max(first.magnitude.limbs.size, second.magnitude.limbs.size)
  if size - min(first.magnitude.limbs.size, second.magnitude.limbs.size) > 1 { return none }

  var x = padded(first.magnitude, size), y = padded(second.magnitude, size)
  proof signs_are_ignored(first.value(), second.value(), first.value(), second.value())

  // A pass takes off about 30 bits, and the caller carries on with whatever is left.
  for pass in 0..3 * size {
    // Each pass keeps the common divisors, however good its guess was.
    invariant same_divisors(first.value(), second.value(), limbs_value(x), limbs_value(y))

    if x.size < 2 { break }
    dropped = 64 * x.size - 63 - Int((x[x.size - 1] | y[x.size - 1]).leading_zeros())
    steps = guess_steps(bits_from(x, dropped), bits_from(y, dropped)) else {
      if pass == 0 { return none }
      break
    }

    spec (was_x, was_y) = (limbs_value(x), limbs_value(y))
    if not steps.apply(edit x, edit y) { return none }
    proof undone(steps.matrix(), was_x, was_y, limbs_value(x), limbs_value(y))
    proof links_join(first.value(), second.value(), was_x, was_y, limbs_value(x), limbs_value(y))
    if x[x.size - 1] == 0 and y[x.size - 1] == 0 {
      // A top limb of zero adds nothing to either value.
      proof {
        big.prefix_value_step(x, x.size - 1)
        big.prefix_value_step(y, x.size - 1)
      }

      x.truncate(x.size - 1)
      y.truncate(x.size)
    }
  }

  (Nat.from_limbs(x).to_integer(), Nat.from_limbs(y).to_integer())
}

fn padded(number: Nat, size: Size) -> List<u64> {
  require size >= number.limbs.size
  claim result.size == size and limbs_value(result) == number.value()

  var limbs = copy number.limbs
  while limbs.size < size {
    proof big.value_after_push(limbs, 0)
    limbs.push(0)
  }

  limbs
}

// Returns 63 bits of a number, starting from this one.
fn bits_from(limbs: [u64], lowest: Int) -> Int {
  require lowest >= 0
  claim result >= 0

  (at, shift) = (lowest / 64, lowest % 64)
  (low, high) = (limbs.get(at) else 0, limbs.get(at + 1) else 0)
  Int(((low >> shift) | (high <<% 1 <<% (63 - shift))) & 0x7fff_ffff_ffff_ffff)
}

// Once a remainder is down to half of the leading bits, the bits that were dropped begin to matter.
const trusted_size = 1 << 32

type Factor = Int where -trusted_size <= it <= trusted_size

// Several of Euclid's steps in one, which take (x, y) to (a x + b y, c x + d y).
type Steps { a: Factor, b: Factor, c: Factor, d: Factor }
  claim @a * @d - @b * @c == 1 or @a * @d - @b * @c == -1

spec fn Steps.matrix(self) -> Matrix { Matrix { a: @a, b: @b, c: @c, d: @d } }

// Returns none if not even one step can be trusted.
fn guess_steps(x: Int, y: Int) -> Steps? {
  require x >= 0, y >= 0
  claim terminates

  if y < trusted_size { return none }

  var u = x, v = y, a = 1, b = 0, c = 0, d = 1, is_odd = false
  loop {
    invariant x == a * u + b * v and y == c * u + d * v

    // Each step flips the determinant's sign, so the steps can always be undone.
    invariant a * d - b * c == if is_odd { -1 } else { 1 }
    decreases v

    (quotient, remainder) = (u / v, u % v)
    if remainder < trusted_size { break }

    (u, v) = (v, remainder)
    (a, b, c, d) = (a * quotient + b, a, c * quotient + d, c)
    is_odd = not is_odd
  }

  if v == y { return none }
  if is_odd { Steps { a: -d, b, c, d: -a } } else { Steps { a: d, b: -b, c: -c, d: a } }
}

// Returns false if either number would be negative or longer, which leaves both meaningless.
fn Steps.apply(self, edit x: [u64], edit y: [u64]) -> Bool {
  require x.size == y.size
  spec was_x = limbs_value(old x)
  spec was_y = limbs_value(old y)
  claim if result {
    limbs_value(x) == @a * was_x + @b * was_y and limbs_value(y) == @c * was_x + @d * was_y
  }

  var carry_x = 0, carry_y = 0
  for at in 0..x.size {
    invariant is_mix(x[..at], carry_x, @a, (old x)[..at], @b, (old y)[..at])
    invariant is_mix(y[..at], carry_y, @c, (old x)[..at], @d, (old y)[..at])

    (limb_x, limb_y) = (i128(x[at]), i128(y[at]))
    total_x = limb_x * @a + limb_y * @b + carry_x
    total_y = limb_x * @c + limb_y * @d + carry_y
    spec (done_x, done_y) = (x[..at], y[..at])
    proof mix_grows(done_x, carry_x, @a, old x, @b, old y, u64.wrap(total_x), Int(total_x >> 64))
    proof mix_grows(done_y, carry_y, @c, old x, @d, old y, u64.wrap(total_y), Int(total_y >> 64))
    x[at] = u64.wrap(total_x)
    y[at] = u64.wrap(total_y)
    (carry_x, carry_y) = (Int(total_x >> 64), Int(total_y >> 64))
  }

  prove x[..x.size] == x
    and y[..x.size] == y
    and (old x)[..x.size] == old x
    and (old y)[..x.size] == old y
  carry_x == 0 and carry_y == 0
}
