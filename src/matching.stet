// Decides which signals fit a peak. No number is rounded on the way.
part proofs/matching

import big { Integer }
import ./fraction { Fraction }
import ./rates { Rate }
import ./signals { Sidebands, Signal }

// How far a frequency may be from a peak: a percentage of the peak, or a number of hertz.
pub type Unit = percent | hertz
pub data Tolerance { amount: Fraction, unit: Unit }

// A signal is also looked for at its multiples, up to `harmonics` times its frequency.
pub type Harmonic = Int where it >= 1

// And at its sidebands, up to `sidebands` spacings on each side of each multiple of their centre.
pub type Reach = Int where 0 <= it <= 20
pub data Criteria { tolerance: Tolerance, harmonics: Harmonic, sidebands: Reach = 0 }

// How many spacings a sideband is above its centre, or below it if that's negative.
pub type Offset = Int where it != 0

// The one of a fault's sidebands that's at `harmonic` x centre + `offset` x spacing.
pub data Sideband { series: read Sidebands, harmonic: Harmonic, offset: Offset }

// Which of a signal's frequencies fits a peak.
pub type Fit =
  | harmonic(Harmonic)  // A multiple of its own frequency.
  | sideband(Sideband)

// A signal that fits a peak. `rank` is only for sorting: it rises through a method's signals.
pub data Match { signal: read Signal, rank: Size, fit: Fit }

pub fn Match.hertz(self) -> Fraction {
  match @fit {
    :harmonic(harmonic) => @signal.hertz.times(harmonic)
    :sideband(sideband) => sideband.hertz()
  }
}

fn Sideband.hertz(self) -> Fraction {
  @series.centre.times(@harmonic).add(@series.spacing.times(@offset))
}

// A wide tolerance lets a sideband fit a peak that its centre explains at least as well.
pub fn Sideband.is_nearer_than_centre(self, peak: Fraction) -> Bool {
  claim result == @beats_centre(peak)

  Sidebands { centre, spacing, .. } = @series

  // From the peak to the centre, and from there to the sideband, over a common denominator.
  to_centre = centre.numerator.mul_int(@harmonic)
    .mul(peak.denominator)
    .sub(peak.numerator.mul(centre.denominator))
    .mul(spacing.denominator)
  shift = spacing.numerator.mul_int(@offset).mul(centre.denominator).mul(peak.denominator)
  prove distance(sideband_at(@series, @harmonic, 0), peak) == to_centre.value().abs()
  prove distance(sideband_at(@series, @harmonic, @offset), peak)
    == (to_centre.value() + shift.value()).abs()
  to_centre.add(shift).abs().compare(to_centre.abs()) < 0
}

// Whether the frequency is above 0 and within the tolerance of the peak, with the denominators
// multiplied out. So a part that stands still fits nothing.
spec fn is_near(hertz: Rate, peak: Fraction, tolerance: Tolerance) -> Bool {
  (t, t_below) = (tolerance.amount.numerator.value(), tolerance.amount.denominator.value())
  hertz.above > 0 and match tolerance.unit {
    :percent => distance(hertz, peak) * t_below * 100 <= t * peak.numerator.value() * hertz.below
    :hertz => distance(hertz, peak) * t_below <= t * peak.denominator.value() * hertz.below
  }
}

// How far the frequency is from the peak, times both of their denominators.
spec fn distance(hertz: Rate, peak: Fraction) -> Int {
  (hertz.above * peak.denominator.value() - peak.numerator.value() * hertz.below).abs()
}

spec fn harmonic_fits(hertz: Fraction, harmonic: Int, peak: Fraction, criteria: Criteria) -> Bool {
  1 <= harmonic <= criteria.harmonics
    and is_near(rates.of(hertz).times(harmonic), peak, criteria.tolerance)
}

// That's harmonic x centre + offset x spacing.
spec fn sideband_at(sidebands: Sidebands, harmonic: Int, offset: Int) -> Rate {
  rates.of(sidebands.centre).times(harmonic).plus(rates.of(sidebands.spacing).times(offset))
}

// Whether the peak is nearer to this sideband than to harmonic x centre. The two distances have the
// same denominators.
pub spec fn Sideband.beats_centre(self, peak: Fraction) -> Bool {
  distance(sideband_at(@series, @harmonic, @offset), peak)
    < distance(sideband_at(@series, @harmonic, 0), peak)
}

spec fn sideband_fits(
  sidebands: Sidebands,
  harmonic: Int,
  offset: Int,
  peak: Fraction,
  criteria: Criteria,
) -> Bool {
  sidebands.centre.numerator.value() > 0
    and sidebands.spacing.numerator.value() != 0
    and 1 <= harmonic <= criteria.harmonics
    and 1 <= offset.abs() <= criteria.sidebands
    and is_near(sideband_at(sidebands, harmonic, offset), peak, criteria.tolerance)
}

spec fn Match.fits(self, peak: Fraction, criteria: Criteria) -> Bool {
  match @fit {
    :harmonic(harmonic) => harmonic_fits(@signal.hertz, harmonic, peak, criteria)
    :sideband(Sideband { series, harmonic, offset }) =>
      @signal.sidebands == series and sideband_fits(series, harmonic, offset, peak, criteria)
  }
}

pub spec fn can_fit(signal: Signal, peak: Fraction, criteria: Criteria) -> Bool {
  any harmonic: Int {
    harmonic_fits(signal.hertz, harmonic, peak, criteria)
      or (signal.sidebands is some(series)
        and any offset: Int { sideband_fits(series, harmonic, offset, peak, criteria) })
  }
}

// A signal has at most two matches: its nearest harmonic, and then its nearest sideband.
pub fn matches(signals: [Signal], peak: Fraction, criteria: Criteria) -> List<Match> {
  // Every signal that fits is named, however many others do, and however much better they fit.
  claim every signal in signals {
    if can_fit(signal, peak, criteria) {
      any found in result { found.signal == signal }
    }
  }

  // Nothing else is.
  claim every found in result {
    signals.get(found.rank) == found.signal and found.fits(peak, criteria)
  }

  var found = List<Match>()
  for rank, signal in signals {
    if fitting_harmonic(signal.hertz, peak, criteria) is some(harmonic) {
      found.push(Match { signal, rank, fit: :harmonic(harmonic) })
    }

    if signal.sidebands is some(sidebands)
        and fitting_sideband(sidebands, peak, criteria) is some(nearest) {
      found.push(Match { signal, rank, fit: :sideband(nearest) })
    }
  }

  found
}

// Only the nearest harmonic has to be tried, since no other can fit if it doesn't.
fn fitting_harmonic(hertz: Fraction, peak: Fraction, criteria: Criteria) -> Harmonic? {
  claim if result is some(harmonic) {
    harmonic_fits(hertz, harmonic, peak, criteria)
  } else {
    every harmonic: Int { not harmonic_fits(hertz, harmonic, peak, criteria) }
  }

  if not hertz.is_positive() { return none }

  // Both frequencies, over a common denominator.
  step = hertz.numerator.mul(peak.denominator)
  target = peak.numerator.mul(hertz.denominator)
  harmonic = nearest_multiple(step, target, criteria.harmonics)
  gap = gap_between(step.mul_int(harmonic), target)

  // Stating this keeps the proof's search short.
  prove every other in 1..=criteria.harmonics {
    gap.value() <= distance(rates.of(hertz).times(other), peak)
  }

  if criteria.tolerance.allows(gap, target, peak.denominator, hertz.denominator) {
    harmonic
  } else {
    none
  }
}

// This runs for each signal at each peak, so it avoids the copy that `abs` would make.
fn gap_between(a: Integer, b: Integer) -> Integer {
  claim result.value() == (a.value() - b.value()).abs()

  if a.compare(b) >= 0 { a.sub(b) } else { b.sub(a) }
}

// A sideband, and how far it is from a peak.
data Candidate { harmonic: Harmonic, offset: Offset, gap: Integer }

// The nearest sideband, if that fits.
fn fitting_sideband(sidebands: Sidebands, peak: Fraction, criteria: Criteria) -> Sideband? {
  claim if result is some(nearest) {
    nearest.series == sidebands
      and sideband_fits(sidebands, nearest.harmonic, nearest.offset, peak, criteria)
  } else {
    every harmonic: Int {
      every offset: Int {
        not sideband_fits(sidebands, harmonic, offset, peak, criteria)
      }
    }
  }

  Sidebands { centre, spacing, .. } = sidebands
  if criteria.sidebands == 0 or not centre.is_positive() or spacing.is_zero() { return none }

  // All three frequencies, over a common denominator.
  below = centre.denominator.mul(spacing.denominator)
  step = centre.numerator.mul(spacing.denominator).mul(peak.denominator)
  space = spacing.numerator.mul(centre.denominator).mul(peak.denominator)
  target = peak.numerator.mul(below)
  prove every harmonic: Int {
    every offset: Int {
      sideband_fits(sidebands, harmonic, offset, peak, criteria)
        == (is_tried(step, space, harmonic, offset, criteria)
          and criteria.tolerance.covers(
            gap_at(step, space, target, harmonic, offset),
            target.value(),
            peak.denominator.value(),
            below.value(),
          ))
    }
  } by {
    scaled_sideband(sidebands, harmonic, offset, peak, criteria, step, space, target, below)
  }

  nearest = try nearest_sideband(step, space, target, criteria)
  if criteria.tolerance.allows(nearest.gap, target, peak.denominator, below) {
    Sideband { series: sidebands, harmonic: nearest.harmonic, offset: nearest.offset }
  } else {
    none
  }
}

// Whether a frequency may be this far from the peak. Both are over `peak_below` times `below`.
inline fn Tolerance.allows(
  self,
  gap: Integer,
  peak: Integer,
  peak_below: Integer,
  below: Integer,
) -> Bool {
  claim result == @covers(gap.value(), peak.value(), peak_below.value(), below.value())

  (scaled_gap, allowed) = match @unit {
    :percent => (gap.mul(@amount.denominator).mul_int(100), @amount.numerator.mul(peak))
    :hertz => (gap.mul(@amount.denominator), @amount.numerator.mul(peak_below).mul(below))
  }

  scaled_gap.compare(allowed) <= 0
}

// The harmonic x `step` + offset x `space` that's above 0 and comes closest to `target`. There can
// be far too many harmonics to try, but only a few offsets.
fn nearest_sideband(
  step: Integer,
  space: Integer,
  target: Integer,
  criteria: Criteria,
) -> Candidate? {
  proved require step.value() > 0

  claim if result is some(nearest) {
    is_tried(step, space, nearest.harmonic, nearest.offset, criteria)
      and nearest.gap.value() == gap_at(step, space, target, nearest.harmonic, nearest.offset)
  }

  claim every harmonic: Int {
    every offset: Int {
      if is_tried(step, space, harmonic, offset, criteria) {
        result is some(nearest)
          and nearest.gap.value() <= gap_at(step, space, target, harmonic, offset)
      }
    }
  }

  var nearest: Candidate? = none
  for offset in -criteria.sidebands..criteria.sidebands + 1 {
    invariant every other: Int {
      every earlier: Int {
        if earlier < offset and is_tried(step, space, other, earlier, criteria) {
          nearest is some(best) and best.gap.value() <= gap_at(step, space, target, other, earlier)
        }
      }
    }

    if offset == 0 { continue }
    shift = space.mul_int(offset)
    harmonic = nearest_above_zero(step, shift, target, criteria.harmonics) else continue
    gap = gap_between(step.mul_int(harmonic).add(shift), target)
    candidate = Candidate { harmonic, offset, gap }
    if nearest is some(best) and not candidate.beats(best) { continue }
    nearest = candidate
  }

  nearest
}

// A tie goes to the offset nearer 0, then the smaller harmonic, then the negative offset.
fn Candidate.beats(self, other: Candidate) -> Bool {
  order = @gap.compare(other.gap)
  if order != 0 { return order < 0 }
  (@offset.abs(), @harmonic, @offset) < (other.offset.abs(), other.harmonic, other.offset)
}

// The number of steps from `start`, from 1 to `most`, that ends above 0 and closest to `target`.
fn nearest_above_zero(step: Integer, start: Integer, target: Integer, most: Harmonic) -> Harmonic? {
  proved require step.value() > 0

  claim if result is some(count) { count <= most and count * step.value() + start.value() > 0 }
  claim every other in 1..=most {
    if other * step.value() + start.value() > 0 {
      result is some(count)
        and (count * step.value() + start.value() - target.value()).abs()
          <= (other * step.value() + start.value() - target.value()).abs()
    }
  }

  if start.add(step).sign() > 0 { return nearest_multiple(step, target.sub(start), most) }
  if start.add(step.mul_int(most)).sign() <= 0 { return none }

  // Search from the last step that isn't above 0.
  division = start.neg().div_rem_floor(step) else panic("a step isn't 0")
  skipped = division.quotient.to_int() else panic("it's less than `most`")
  last = start.add(step.mul_int(skipped))
  skipped + nearest_multiple(step, target.sub(last), most - skipped)
}

// The number of steps, from 1 to `most`, that comes closest to `target`.
fn nearest_multiple(step: Integer, target: Integer, most: Harmonic) -> Harmonic {
  proved require step.value() > 0

  claim result <= most
  claim every other in 1..=most {
    (result * step.value() - target.value()).abs() <= (other * step.value() - target.value()).abs()
  }

  if target.compare(step) <= 0 { return 1 }
  if target.compare(step.mul_int(most)) >= 0 { return most }
  nearest = target.div_rounded(step, :half_down) else panic("a step isn't 0")
  nearest.to_int() else panic("it's between 1 and `most`")
}
