type Denominator = i16 where it != 0

fn reread(text: Str) -> Text? { Rational.parse(text).map(number => "{number}") }

test reread {
  "3"     => "3"
  "-14/4" => "-7/2"
  "3/-6"  => "-1/2"
  "0/9"   => "0"
  "0.125" => "1/8"
  "-0.50" => "-1/2"
  "-.5"   => "-1/2"
  ""      => none
  "."     => none
  ".-5"   => none
  "1/0"   => none
  "1/2/3" => none
  "1.5/2" => none
  "1e3"   => none
}

test "arithmetic agrees with the schoolbook rules" (
  p: i16,
  q: Denominator,
  r: i16,
  s: Denominator,
) {
  (a, b, c, d) = (Int(p), Int(q), Int(r), Int(s))
  (left, right) = (Rational(a, b), Rational(c, d))
  expect left.add(right) == Rational(a * d + c * b, b * d)
  expect left.sub(right) == Rational(a * d - c * b, b * d)
  expect left.mul(right) == Rational(a * c, b * d)
  expect left.half() == Rational(a, 2 * b)
  expect left.floor() == Rational(a.floor_div(b))
  expect left.is_below(right) == ((a * d - c * b) * b * d < 0)
  if c != 0 { expect left.div(right) == Rational(a * d, b * c) }
}

test "equal values are equal however they're written" (
  top: i16,
  bottom: Denominator,
  scale: Denominator,
) {
  expect Rational(Int(top) * scale, Int(bottom) * scale) == Rational(top, bottom)
}

test "a number of 6,000 digits isn't rounded" {
  huge = Rational.parse("1" + "0".repeat(6_000)) else panic("it's a number")
  tiny = Rational(1).div(huge)
  expect huge.add(tiny).sub(huge) == tiny
  expect huge.to_float() is none
  expect Rational.parse("{tiny}") == tiny
}

test "a decimal or a fraction is read exactly" (
  is_negative: Bool,
  whole: u32,
  places: u16,
  bottom: Denominator,
) {
  (minus, sign) = if is_negative { ("-", -1) } else { ("", 1) }
  expect Rational.parse("{minus}{whole}.{Int(places).zero_pad(7)}")
    == Rational(sign * (Int(whole) * 10_000_000 + places), 10_000_000)
  expect Rational.parse("{minus}{whole}/{bottom}") == Rational(sign * whole, bottom)
}
