// Frequencies as the claims state them, apart from the code's own arithmetic. None of this runs.
import ./fraction { Fraction }
import ./speeds { Speeds }

// How often something happens, as a quotient that needn't be in lowest terms.
pub spec data Rate { above: Int, below: Int }

pub spec fn of(number: Fraction) -> Rate {
  Rate { above: number.numerator.value(), below: number.denominator.value() }
}

pub spec fn Rate.equals(self, number: Fraction) -> Bool {
  @below != 0 and number.is_quotient(@above, @below)
}

pub spec fn Rate.times(self, count: Int) -> Rate { Rate { above: @above * count, below: @below } }

pub spec fn Rate.plus(self, other: Rate) -> Rate {
  Rate { above: @above * other.below + other.above * @below, below: @below * other.below }
}

pub spec fn Rate.scaled(self, factor: Fraction) -> Rate {
  Rate { above: @above * factor.numerator.value(), below: @below * factor.denominator.value() }
}

// How many times `shaft` turns against `frame`, in either direction, in one turn of the input.
pub spec fn turns(speeds: Speeds, shaft: Int, frame: Int) -> Rate {
  motion = speeds.motion()
  Rate {
    above: (motion.speed(shaft) - motion.speed(frame)).abs(),
    below: motion.speed(speeds.input).abs(),
  }
}

// How far apart two numbers are.
pub spec fn gap(a: Fraction, b: Fraction) -> Rate {
  Rate {
    above: (
      a.numerator.value() * b.denominator.value() - b.numerator.value() * a.denominator.value()
    ).abs(),
    below: a.denominator.value() * b.denominator.value(),
  }
}

pub spec fn Rate.is_same(self, other: Rate) -> Bool {
  @below != 0 and other.below != 0 and @above * other.below == other.above * @below
}

pub proof fn gap_of_quotients(a: Fraction, b: Fraction, x: Int, y: Int, below: Int) {
  require below != 0, a.is_quotient(x, below), b.is_quotient(y, below)
  claim gap(a, b).is_same(Rate { above: (x - y).abs(), below: below.abs() })
}

pub proof fn same_when_scaled(a: Rate, b: Rate, factor: Fraction) {
  require a.is_same(b)
  claim a.scaled(factor).is_same(b.scaled(factor))
}

pub proof fn rate_of_product(rate: Rate, number: Fraction, factor: Fraction, product: Fraction) {
  require rate.equals(number), product.is_product(number, factor)
  claim rate.scaled(factor).equals(product)
}

pub proof fn only_one_factor(rate: Rate, a: Fraction, b: Fraction, product: Fraction) {
  require rate.above != 0, rate.scaled(a).equals(product), rate.scaled(b).equals(product)
  claim of(a).equals(b)

  common = rate.above * product.denominator.value()
  prove a.numerator.value() * b.denominator.value() * common
    == b.numerator.value() * a.denominator.value() * common
}

pub proof fn rate_of_multiple(rate: Rate, number: Fraction, count: Int, multiple: Fraction) {
  require rate.equals(number),
    multiple.is_quotient(number.numerator.value() * count, number.denominator.value())
  claim rate.times(count).equals(multiple)
}

pub proof fn rate_of_difference(a: Rate, b: Rate, x: Fraction, y: Fraction, difference: Fraction) {
  require a.equals(x), b.equals(y), difference.is_difference(x, y)
  claim a.plus(b.times(-1)).equals(difference)

  (left, right, below) = (a.above * b.below, b.above * a.below, a.below * b.below)
  quotient_of_difference(x, y, difference, left, right, below)
}

proof fn quotient_of_difference(
  a: Fraction,
  b: Fraction,
  difference: Fraction,
  x: Int,
  y: Int,
  below: Int,
) {
  require a.is_quotient(x, below), b.is_quotient(y, below), difference.is_difference(a, b)
  claim difference.is_quotient(x - y, below)

  (a_below, b_below) = (a.denominator.value(), b.denominator.value())
  prove difference.numerator.value() * below * (a_below * b_below)
    == (x - y) * difference.denominator.value() * (a_below * b_below)
}

pub proof fn quotient_of_sum(a: Fraction, b: Fraction, sum: Fraction, x: Int, y: Int, below: Int) {
  require a.is_quotient(x, below), b.is_quotient(y, below), sum.is_sum(a, b)
  claim sum.is_quotient(x + y, below)
}
