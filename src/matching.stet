// Decides which signals fit a peak. No number is rounded on the way.
import big { Integer }
import ./fraction { Fraction }
import ./signals { Signal }

// How far a frequency may be from a peak: a percentage of the peak, or a number of hertz.
pub type Unit = percent | hertz
pub data Tolerance { amount: Fraction, unit: Unit }

// A signal is also looked for at its multiples, up to `harmonics` times its frequency.
pub type Harmonic = Int where it >= 1
pub data Criteria { tolerance: Tolerance, harmonics: Harmonic }

pub data Match { signal: Signal, harmonic: Harmonic }

// Whether |harmonic * hertz - peak| is within the tolerance, with the denominators multiplied out.
// A part that stands still fits nothing.
pub spec fn fits(hertz: Fraction, harmonic: Int, peak: Fraction, tolerance: Tolerance) -> Bool {
  (f, f_below) = (hertz.numerator.value(), hertz.denominator.value())
  (p, p_below) = (peak.numerator.value(), peak.denominator.value())
  (t, t_below) = (tolerance.amount.numerator.value(), tolerance.amount.denominator.value())
  gap = (harmonic * f * p_below - p * f_below).abs()
  f > 0 and match tolerance.unit {
    :percent => gap * t_below * 100 <= t * p * f_below
    :hertz => gap * t_below <= t * p_below * f_below
  }
}

pub spec fn can_fit(hertz: Fraction, peak: Fraction, criteria: Criteria) -> Bool {
  any harmonic in 1..=criteria.harmonics { fits(hertz, harmonic, peak, criteria.tolerance) }
}

pub fn matches(signals: [Signal], peak: Fraction, criteria: Criteria) -> List<Match> {
  // Every signal that fits is named, however many others do, and however much better they fit.
  claim every signal in signals {
    if can_fit(signal.hertz, peak, criteria) {
      any found in result { found.signal == signal }
    }
  }

  // Nothing else is.
  claim every found in result {
    signals.has(found.signal)
      and found.harmonic <= criteria.harmonics
      and fits(found.signal.hertz, found.harmonic, peak, criteria.tolerance)
  }

  var found = List<Match>()
  for signal in signals {
    harmonic = fitting_harmonic(signal.hertz, peak, criteria) else continue
    found.push(Match { signal, harmonic })
  }

  found
}

// Only the nearest harmonic has to be tried, since no other can fit if it doesn't.
fn fitting_harmonic(hertz: Fraction, peak: Fraction, criteria: Criteria) -> Harmonic? {
  claim (result is not none) == can_fit(hertz, peak, criteria)
  claim if result is some(harmonic) {
    harmonic <= criteria.harmonics and fits(hertz, harmonic, peak, criteria.tolerance)
  }

  if not hertz.is_positive() { return none }

  // Both frequencies, over a common denominator.
  step = hertz.numerator.mul(peak.denominator)
  target = peak.numerator.mul(hertz.denominator)
  harmonic = nearest_multiple(step, target, criteria.harmonics)
  gap = step.mul_int(harmonic).sub(target).abs()

  amount = criteria.tolerance.amount
  (scaled_gap, allowed) = match criteria.tolerance.unit {
    :percent => (gap.mul(amount.denominator).mul_int(100), amount.numerator.mul(target))
    :hertz =>
      (gap.mul(amount.denominator), amount.numerator.mul(peak.denominator).mul(hertz.denominator))
  }

  prove fits(hertz, harmonic, peak, criteria.tolerance) == (scaled_gap.value() <= allowed.value())
  if scaled_gap.compare(allowed) <= 0 { harmonic } else { none }
}

// The number of steps, from 1 to `most`, that comes closest to `target`.
fn nearest_multiple(step: Integer, target: Integer, most: Harmonic) -> Harmonic {
  proved require step.value() > 0

  claim result <= most
  claim every other in 1..=most {
    (result * step.value() - target.value()).abs() <= (other * step.value() - target.value()).abs()
  }

  if target.compare(step) <= 0 { return 1 }
  if target.compare(step.mul_int(most)) >= 0 { return most }
  nearest = target.div_rounded(step, :half_down) else panic("a step isn't 0")
  nearest.to_int() else panic("it's between 1 and `most`")
}
