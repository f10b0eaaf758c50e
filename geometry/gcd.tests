import random

fn random_number(edit rng: random.Rng) -> Integer {
  limbs =
    List.filled_by(rng.below(6), _ => (u64(rng.below(1 << 32)) << 32) | u64(rng.below(1 << 32)))
  Integer.from_sign_and_magnitude(rng.below(2) == 0, Nat.from_limbs(limbs).shr(rng.below(64)))
}

test "it agrees with the library's, on long numbers that share a factor" (seed: u32) {
  var rng = random.new(seed)
  factor = random_number(edit rng)
  (first, second) = (random_number(edit rng).mul(factor), random_number(edit rng).mul(factor))
  expect common_divisor(first, second).magnitude == first.magnitude.gcd(second.magnitude)
}

// The proof allows a leap that gains nothing, which would leave all the work to long division.
test "a leap takes most of the bits off two long numbers" {
  (first, second) = (Integer.from_int(3).pow(400), Integer.from_int(7).pow(225))
  (x, y) = leap(first, second) else panic("they're about as long as each other")
  expect max(x.magnitude.bit_length(), y.magnitude.bit_length()) <= 64
}
