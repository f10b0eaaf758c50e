// Lemmas about common divisors.

part of gcd

proof fn linked_by(matrix: Matrix, first: Int, second: Int, x: Int, y: Int) {
  require matrix.links(first, second, x, y)
  claim same_divisors(first, second, x, y)
}

pub proof fn signs_are_ignored(first: Int, second: Int, x: Int, y: Int) {
  require x == first or x == -first, y == second or y == -second
  claim same_divisors(first, second, x, y)

  (a, d) = (if x == first { 1 } else { -1 }, if y == second { 1 } else { -1 })
  linked_by(Matrix { a, b: 0, c: 0, d }, first, second, x, y)
}

pub proof fn links_join(first: Int, second: Int, x: Int, y: Int, u: Int, v: Int) {
  require same_divisors(first, second, x, y), same_divisors(x, y, u, v)
  claim same_divisors(first, second, u, v)

  prove every m: Matrix {
    every n: Matrix {
      if m.links(first, second, x, y) and n.links(x, y, u, v) { same_divisors(first, second, u, v) }
    }
  } by {
    product = Matrix {
      a: m.a * n.a + m.b * n.c,
      b: m.a * n.b + m.b * n.d,
      c: m.c * n.a + m.d * n.c,
      d: m.c * n.b + m.d * n.d,
    }

    // Determinants multiply, so the product can be undone too.
    prove product.a * product.d - product.b * product.c
      == (m.a * m.d - m.b * m.c) * (n.a * n.d - n.b * n.c)
    linked_by(product, first, second, u, v)
  }
}

proof fn euclid_step(first: Int, second: Int, x: Int, y: Int, quotient: Int, remainder: Int) {
  require same_divisors(first, second, x, y), x == quotient * y + remainder
  claim same_divisors(first, second, y, remainder)

  linked_by(Matrix { a: quotient, b: 1, c: 1, d: 0 }, x, y, y, remainder)
  links_join(first, second, x, y, y, remainder)
}

proof fn undone(m: Matrix, x: Int, y: Int, u: Int, v: Int) {
  require m.links(u, v, x, y)
  claim same_divisors(x, y, u, v)

  prove m.d * u - m.b * v == (m.a * m.d - m.b * m.c) * x
  prove m.a * v - m.c * u == (m.a * m.d - m.b * m.c) * y

  if m.a * m.d - m.b * m.c == 1 {
    linked_by(Matrix { a: m.d, b: -m.b, c: -m.c, d: m.a }, x, y, u, v)
  } else {
    linked_by(Matrix { a: -m.d, b: m.b, c: m.c, d: -m.a }, x, y, u, v)
  }
}

// True if these limbs, with the carry above them, are `a` times `x` plus `b` times `y`.
spec fn is_mix(limbs: [u64], carry: Int, a: Int, x: [u64], b: Int, y: [u64]) -> Bool {
  opaque
  limbs_value(limbs) + big.place_value(2 * limbs.size) * carry
    == a * limbs_value(x) + b * limbs_value(y)
}

proof fn mix_grows(
  limbs: [u64],
  carry: Int,
  a: Int,
  x: [u64],
  b: Int,
  y: [u64],
  limb: u64,
  next_carry: Int,
) {
  spec at = limbs.size

  require at < x.size, at < y.size, is_mix(limbs, carry, a, x[..at], b, y[..at])
  require limb + (1 << 64) * next_carry == a * x[at] + b * y[at] + carry

  claim is_mix(limbs + [limb], next_carry, a, x[..at + 1], b, y[..at + 1])

  big.value_after_push(limbs, limb)
  big.prefix_value_step(x, at)
}

// Dividing a pair by its greatest common divisor leaves no remainders, and nothing more in common.
pub proof fn divides_out(
  first: Int,
  second: Int,
  divisor: Int,
  x: Int,
  y: Int,
  x_rest: Int,
  y_rest: Int,
) {
  require same_divisors(first, second, divisor, 0) or same_divisors(first, second, -divisor, 0)
  require first == x * divisor + x_rest, second == y * divisor + y_rest
  require max(x_rest, -x_rest) < max(divisor, -divisor),
    max(y_rest, -y_rest) < max(divisor, -divisor)
  claim x_rest == 0 and y_rest == 0 and are_coprime(x, y)

  signs_are_ignored(-divisor, 0, divisor, 0)
  if same_divisors(first, second, -divisor, 0) {
    links_join(first, second, -divisor, 0, divisor, 0)
  }
}

proof fn small_multiple_is_zero(factor: Int, divisor: Int) {
  require max(factor * divisor, -factor * divisor) < max(divisor, -divisor)
  claim factor == 0
}

// A fraction has only one way to be written in lowest terms.
pub proof fn lowest_terms_are_unique(p: Int, q: Int, r: Int, s: Int) {
  require are_coprime(p, q), are_coprime(r, s), q > 0, s > 0, p * s == r * q
  claim p == r and q == s

  lowest_bottom_is_least(p, q, r, s)
  lowest_bottom_is_least(r, s, p, q)
}

proof fn lowest_bottom_is_least(p: Int, q: Int, r: Int, s: Int) {
  require are_coprime(p, q), q > 0, s > 0, p * s == r * q
  claim q <= s

  prove every m: Matrix {
    if m.links(p, q, 1, 0) { q <= s }
  } by {
    if s < q { small_multiple_is_zero(r * m.d - m.b * s, q) }
  }
}

pub proof fn sign_keeps_coprime(first: Int, second: Int) {
  require are_coprime(first, second)
  claim are_coprime(-first, second)

  signs_are_ignored(-first, second, first, second)
  links_join(-first, second, first, second, 1, 0)
}

pub proof fn one_is_coprime(number: Int) {
  claim are_coprime(number, 1)

  linked_by(Matrix { a: number, b: 1, c: 1, d: 0 }, number, 1, 1, 0)
}

pub proof fn squares_stay_coprime(first: Int, second: Int) {
  require are_coprime(first, second)
  claim are_coprime(first * first, second * second)

  prove every m: Matrix {
    if m.links(first, second, 1, 0) { are_coprime(first * first, second * second) }
  } by {
    // The determinant is u + v, and each term of its cube has first or second squared in it.
    (u, v) = (first * m.d, -second * m.b)
    squares = Matrix {
      a: first * first,
      b: -m.b * m.b * (v + 3 * u),
      c: second * second,
      d: m.d * m.d * (u + 3 * v),
    }

    prove squares.a * squares.d - squares.b * squares.c == (u + v) * (u + v) * (u + v)
    if m.links(first, second, 1, 0) { linked_by(squares, first * first, second * second, 1, 0) }
  }
}
