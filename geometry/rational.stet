// Exact fractions of any size.

import big { Integer }
import ./gcd { are_coprime, common_divisor, small_common_divisor }
import ./ratio { Ratio }

// A fraction in lowest terms, so `==` compares values.
pub type Rational { pub readonly numerator: Integer, pub readonly denominator: Integer }
  claim @bottom() > 0 and are_coprime(@top(), @bottom())

Rational is Equal

pub proof fn Rational.equals_by_value(self, other: Rational) {
  claim (self == other) == @is_exactly(other.ratio())

  @numerator.equals_by_value(other.numerator)
  @denominator.equals_by_value(other.denominator)
  if @is_exactly(other.ratio()) {
    gcd.lowest_terms_are_unique(@top(), @bottom(), other.top(), other.bottom())
  }
}

pub Rational is Shown {
  fn text(self) -> Text {
    if @denominator.to_int() == 1 { "{@numerator}" } else { "{@numerator}/{@denominator}" }
  }
}

// Writes a number for a message. A LogLine would take its text for outside data, which it quotes
// and cuts short if it's long, so this puts it in a digit at a time.
pub fn in_full(number: Rational) -> LogLine {
  top = digits(number.numerator)
  fraction: LogLine = if number.denominator.to_int() == 1 {
    top
  } else {
    "{top}/{digits(number.denominator)}"
  }

  if number.sign() < 0 { "-{fraction}" } else { fraction }
}

fn digits(number: Integer) -> LogLine {
  var line: LogLine = ""
  for byte in number.magnitude.decimal().bytes { line = "{line}{Int(byte) - '0'}" }
  line
}

pub spec fn Rational.top(self) -> Int { @numerator.value() }
pub spec fn Rational.bottom(self) -> Int { @denominator.value() }
pub spec fn Rational.ratio(self) -> Ratio { Ratio { top: @top(), bottom: @bottom() } }
pub spec fn Rational.is_exactly(self, value: Ratio) -> Bool { @ratio().equals(value) }

pub fn Rational.new(numerator: Int, denominator: Int = 1) -> Rational {
  require denominator != 0
  claim result.is_exactly(Ratio { top: numerator, bottom: denominator })

  reduced(Integer.from_int(numerator), Integer.from_int(denominator))
}

// Returns none if the denominator is zero.
pub fn Rational.of_big(take numerator: Integer, take denominator: Integer) -> Rational? {
  claim (result is none) == ((old denominator).value() == 0)
  claim if result is some(number) {
    number.is_exactly(Ratio { top: (old numerator).value(), bottom: (old denominator).value() })
  }

  if denominator.is_zero() { none } else { reduced(numerator, denominator) }
}

// Reads a number such as "3", "-7/2" or "0.125".
pub fn Rational.parse(text: Str) -> Rational? {
  if text.cut('/') is (top, some(bottom)) {
    return Rational.of_big(try parse_integer(top), try parse_integer(bottom))
  }

  (whole, after_point) = text.cut('.')
  places = after_point else ""
  if not places.bytes.all(byte => byte.is_digit()) { return none }
  Rational.of_big(try parse_integer(whole + places), Integer.from_int(10).pow(places.size))
}

fn parse_integer(text: Str) -> Integer? { Integer.parse_decimal(text, max_digits: text.size) }

fn reduced(take top: Integer, take bottom: Integer) -> Rational {
  proved require bottom.value() != 0
  claim result.is_exactly(Ratio { top: (old top).value(), bottom: (old bottom).value() })

  if top.to_int() is some(p) and bottom.to_int() is some(q) and p > Int.min_value() and q > 0 {
    // Most numbers are short, and this way they need no memory on the way.
    factor = small_common_divisor(p.abs(), q)
    proof gcd.signs_are_ignored(p, q, p.abs(), q)
    proof gcd.links_join(p, q, p.abs(), q, factor, 0)
    if factor == 1 { return Rational { numerator: top, denominator: bottom } }

    proof gcd.divides_out(p, q, factor, p / factor, q / factor, p % factor, q % factor)
    return Rational {
      numerator: Integer.from_int(p / factor),
      denominator: Integer.from_int(q / factor),
    }
  }

  greatest = common_divisor(top, bottom)
  common = Integer.from_sign_and_magnitude(bottom.negative, greatest.magnitude)
  if common.to_int() == 1 { return Rational { numerator: top, denominator: bottom } }

  above = top.div_rem_truncated(common) else never
  below = bottom.div_rem_truncated(common) else never
  proof gcd.divides_out(
    top.value(),
    bottom.value(),
    common.value(),
    above.quotient.value(),
    below.quotient.value(),
    above.remainder.value(),
    below.remainder.value(),
  )
  Rational { numerator: above.quotient, denominator: below.quotient }
}

pub fn Rational.add(self, other: Rational) -> Rational {
  claim result.is_exactly(@ratio().plus(other.ratio()))
  claim if @top() >= 0 and other.top() >= 0 {
    result.top() >= 0 and (result.top() > 0) == (@top() > 0 or other.top() > 0)
  }

  top = @numerator.mul(other.denominator).add(other.numerator.mul(@denominator))
  reduced(top, @denominator.mul(other.denominator))
}

pub fn Rational.sub(self, other: Rational) -> Rational {
  claim result.is_exactly(@ratio().minus(other.ratio()))

  top = @numerator.mul(other.denominator).sub(other.numerator.mul(@denominator))
  reduced(top, @denominator.mul(other.denominator))
}

pub fn Rational.mul(self, other: Rational) -> Rational {
  claim result.is_exactly(@ratio().times(other.ratio()))
  claim (result.top() > 0) == (@top() * other.top() > 0)
    and (result.top() < 0) == (@top() * other.top() < 0)

  reduced(@numerator.mul(other.numerator), @denominator.mul(other.denominator))
}

pub fn Rational.div(self, divisor: Rational) -> Rational {
  require not divisor.is_zero()
  claim result.is_exactly(@ratio().over(divisor.ratio()))
  claim result.top().sign() == if divisor.top() > 0 { @top().sign() } else { -@top().sign() }

  reduced(@numerator.mul(divisor.denominator), @denominator.mul(divisor.numerator))
}

pub fn Rational.half(self) -> Rational {
  claim result.is_exactly(@ratio().half())

  reduced(@numerator, @denominator.mul_int(2))
}

pub fn Rational.neg(self) -> Rational {
  claim result.top() == -@top() and result.bottom() == @bottom()

  proof gcd.sign_keeps_coprime(@top(), @bottom())
  Rational { numerator: @numerator.neg(), denominator: @denominator }
}

pub fn Rational.abs(self) -> Rational {
  claim result.top() == max(@top(), -@top()) and result.bottom() == @bottom()

  proof gcd.sign_keeps_coprime(@top(), @bottom())
  Rational { numerator: @numerator.abs(), denominator: @denominator }
}

// Returns the largest whole number that isn't above this one.
pub fn Rational.floor(self) -> Rational {
  claim result.bottom() == 1
  claim result.top() * @bottom() <= @top() < (result.top() + 1) * @bottom()

  division = @numerator.div_rem_floor(@denominator) else never
  proof gcd.one_is_coprime(division.quotient.value())
  Rational { numerator: division.quotient, denominator: Integer.from_int(1) }
}

pub fn Rational.is_zero(self) -> Bool {
  claim result == (@top() == 0)

  @numerator.is_zero()
}

// Returns -1, 0 or 1.
pub fn Rational.sign(self) -> Int {
  claim result == if @top() < 0 { -1 } else if @top() == 0 { 0 } else { 1 }

  @numerator.sign()
}

pub fn Rational.is_below(self, other: Rational) -> Bool {
  claim result == (@top() * other.bottom() < other.top() * @bottom())

  if @denominator == other.denominator { return @numerator.compare(other.numerator) < 0 }
  @numerator.mul(other.denominator).compare(other.numerator.mul(@denominator)) < 0
}

// Returns the nearest float, for drawing, or none if the number is too large for one.
pub fn Rational.to_float(self) -> F64? { @numerator.divide_to_float(@denominator) }
