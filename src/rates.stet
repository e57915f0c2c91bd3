// Frequencies as the claims state them, apart from the code's own arithmetic. None of this runs.
import ./fraction { Fraction }
import ./speeds { Speeds }

// How often something happens, as a quotient that needn't be in lowest terms.
pub spec data Rate { above: Int, below: Int }

pub spec fn of(number: Fraction) -> Rate {
  Rate { above: number.numerator.value(), below: number.denominator.value() }
}

pub spec fn Rate.equals(self, number: Fraction) -> Bool {
  @below != 0 and number.is_quotient(@above, @below)
}

pub spec fn Rate.times(self, count: Int) -> Rate { Rate { above: @above * count, below: @below } }

pub spec fn Rate.scaled(self, factor: Fraction) -> Rate {
  Rate { above: @above * factor.numerator.value(), below: @below * factor.denominator.value() }
}

// How many times `shaft` turns against `frame`, in either direction, in one turn of the input.
pub spec fn turns(speeds: Speeds, shaft: Int, frame: Int) -> Rate {
  motion = speeds.motion()
  Rate {
    above: (motion.speed(shaft) - motion.speed(frame)).abs(),
    below: motion.speed(speeds.input).abs(),
  }
}

pub proof fn rate_of_product(rate: Rate, number: Fraction, factor: Fraction, product: Fraction) {
  require rate.equals(number), product.is_product(number, factor)
  claim rate.scaled(factor).equals(product)
}

pub proof fn rate_of_multiple(rate: Rate, number: Fraction, count: Int, multiple: Fraction) {
  require rate.equals(number),
    multiple.is_quotient(number.numerator.value() * count, number.denominator.value())
  claim rate.times(count).equals(multiple)
}
