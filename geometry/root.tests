import random

fn root_of(text: Str) -> Text? {
  number = Rational.parse(text) else panic("it's a number")
  square_root(number).map(root => "{root}")
}

test root_of {
  "1"    => "1"
  "36"   => "6"
  "9/4"  => "3/2"
  "18/8" => "3/2"
  "0.01" => "1/10"
  "2"    => none
  "9/2"  => none
  "2/9"  => none
  "0.1"  => none
}

type DigitCount = Int where 1 <= it <= 200

test "a long number's square has it for a root, and the numbers beside that have none" (
  count: DigitCount,
  seed: u32,
) {
  var rng = random.new(seed)
  digits = List.filled_by(count, _ => "{2 + rng.below(8)}").join("")
  root = Rational.parse(digits) else panic("it's a number")
  (one, square) = (Rational(1), root.mul(root))
  expect square_root(square) == root and square_root(one.div(square)) == one.div(root)
  for near in [square.sub(one), square.add(one)] {
    expect square_root(near) is none and square_root(one.div(near)) is none
  }
}
