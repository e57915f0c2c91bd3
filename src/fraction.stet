// Exact fractions of any size.
import big { Integer }
import decimal
import printf
import system

// It's kept in lowest terms, so `==` compares values.
pub type Fraction { pub readonly numerator: Integer, pub readonly denominator: Integer }
  claim @denominator.value() > 0

pub Fraction is Equal

pub Fraction is Shown {
  fn text(self) -> Text {
    if @denominator.to_int() == 1 { "{@numerator}" } else { "{@numerator}/{@denominator}" }
  }
}

// Whether this fraction equals `above / below`, where `below` isn't 0.
pub spec fn Fraction.is_quotient(self, above: Int, below: Int) -> Bool {
  @numerator.value() * below == above * @denominator.value()
}

pub spec fn Fraction.is_product(self, a: Fraction, b: Fraction) -> Bool {
  @is_quotient(
    a.numerator.value() * b.numerator.value(),
    a.denominator.value() * b.denominator.value(),
  )
}

pub spec fn Fraction.is_sum(self, a: Fraction, b: Fraction) -> Bool {
  @is_quotient(
    a.numerator.value() * b.denominator.value() + b.numerator.value() * a.denominator.value(),
    a.denominator.value() * b.denominator.value(),
  )
}

pub spec fn Fraction.is_difference(self, a: Fraction, b: Fraction) -> Bool {
  @is_quotient(
    a.numerator.value() * b.denominator.value() - b.numerator.value() * a.denominator.value(),
    a.denominator.value() * b.denominator.value(),
  )
}

// Divides by a number that's known to be a factor.
pub fn divide_exactly(number: Integer, factor: Integer) -> Integer {
  claim factor.value() != 0 and result.value() * factor.value() == number.value()

  division = number.div_rem_truncated(factor) else panic("a factor isn't 0")
  if not division.remainder.is_zero() { panic("a factor leaves no remainder") }
  division.quotient
}

pub fn Fraction.of(above: Integer, below: Integer) -> Fraction {
  require not below.is_zero()

  claim result.is_quotient(above.value(), below.value())

  common = Integer.from_sign_and_magnitude(below.negative, above.magnitude.gcd(below.magnitude))
  Fraction { numerator: divide_exactly(above, common), denominator: divide_exactly(below, common) }
}

pub fn Fraction.whole(number: Int) -> Fraction {
  claim result.is_quotient(number, 1)

  Fraction { numerator: Integer.from_int(number), denominator: Integer.from_int(1) }
}

// Reads a decimal number, such as 29.7 or 2.97e1, without rounding it. It has to be within the
// range of a float, or a few bytes such as 1e999999999 would fill the memory.
pub fn Fraction.read(text: Str) -> Fraction? {
  written = try decimal.split(text)
  (digits, exponent) = written.significant()
  if digits.is_empty() { return Fraction.whole(0) }

  nearest = try text.to_float()
  if nearest == 0.0 or not nearest.is_finite() { return none }

  magnitude = big.Nat.parse_decimal(digits, system.no_limit) else panic("they are all digits")
  number = Integer.from_sign_and_magnitude(written.is_negative, magnitude)
  ten = Integer.from_int(10)
  Fraction.of(number.mul(ten.pow(max(exponent, 0))), ten.pow(max(-exponent, 0)))
}

// A few steps of binary arithmetic are off by much less than one part in this many.
const noise_parts = 100_000_000_000_000

// The fraction that a float stands for, without the noise of binary arithmetic. It takes
// 20.520000000000003 to be 20.52, and 9.066666666666666 to be 136/15. That finds any fraction whose
// numerator times its denominator is below half of `noise_parts`, since no simpler one is as close.
pub fn Fraction.of_float(number: F64) -> Fraction? {
  (try Fraction.read(printf.format_double(number, 'e', 16))).simplified()
}

// Follows this number's continued fraction until what's left is only noise.
fn Fraction.simplified(self) -> Fraction {
  // It's within one part in 10^14 of this number.
  claim (
    result.numerator.value() * @denominator.value()
      - @numerator.value() * result.denominator.value()
  ).abs() * 100_000_000_000_000 <= (@numerator.value() * result.denominator.value()).abs()

  (zero, one) = (Integer.from_int(0), Integer.from_int(1))
  var dividend = @numerator, divisor = @denominator
  var earlier = (zero, one), latest = (one, zero)
  loop {
    division = dividend.div_rem_floor(divisor) else panic("the last step leaves no gap")
    above = division.quotient.mul(latest.0).add(earlier.0)
    below = division.quotient.mul(latest.1).add(earlier.1)
    guess = Fraction.of(above, below)
    if guess.is_within_noise_of(self) { return guess }

    earlier = replace(edit latest, (above, below))
    dividend = replace(edit divisor, division.remainder)
  }
}

fn Fraction.is_within_noise_of(self, other: Fraction) -> Bool {
  target = other.numerator.mul(@denominator)
  gap = @numerator.mul(other.denominator).sub(target)
  gap.abs().mul_int(noise_parts).compare(target.abs()) <= 0
}

pub fn Fraction.is_zero(self) -> Bool { @numerator.is_zero() }
pub fn Fraction.is_negative(self) -> Bool { @numerator.negative }

pub fn Fraction.is_positive(self) -> Bool {
  claim result == (@numerator.value() > 0)

  not @is_negative() and not @is_zero()
}

pub fn Fraction.abs(self) -> Fraction { Fraction { ..self, numerator: @numerator.abs() } }

pub fn Fraction.mul(self, other: Fraction) -> Fraction {
  claim result.is_product(self, other)

  Fraction.of(@numerator.mul(other.numerator), @denominator.mul(other.denominator))
}

pub fn Fraction.times(self, count: Int) -> Fraction {
  claim result.is_quotient(@numerator.value() * count, @denominator.value())

  Fraction.of(@numerator.mul_int(count), @denominator)
}

pub fn Fraction.div(self, other: Fraction) -> Fraction {
  require not other.is_zero()

  claim @is_product(other, result)

  Fraction.of(@numerator.mul(other.denominator), @denominator.mul(other.numerator))
}

pub fn Fraction.add(self, other: Fraction) -> Fraction {
  claim result.is_sum(self, other)

  sum = @numerator.mul(other.denominator).add(other.numerator.mul(@denominator))
  Fraction.of(sum, @denominator.mul(other.denominator))
}

pub fn Fraction.sub(self, other: Fraction) -> Fraction {
  claim result.is_difference(self, other)

  difference = @numerator.mul(other.denominator).sub(other.numerator.mul(@denominator))
  Fraction.of(difference, @denominator.mul(other.denominator))
}

// Rounds for display, with ties going away from 0.
pub fn Fraction.to_fixed(self, places: Size) -> Text {
  require places >= 1

  scaled = @numerator.mul(Integer.from_int(10).pow(places))
  rounded = scaled.div_rounded(@denominator, :half_up) else panic("a denominator isn't 0")
  digits = rounded.magnitude.decimal().pad_start(places + 1, '0')
  point = digits.size - places
  sign = if rounded.negative { "-" } else { "" }
  "{sign}{digits[..point]}.{digits[point..]}"
}
