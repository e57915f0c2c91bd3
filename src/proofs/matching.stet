// Why a search on whole numbers, over a common denominator, finds the sidebands that fit.
part of matching

// Whether the gap is within the tolerance. It and the peak are over `peak_below` times `below`.
spec fn Tolerance.covers(self, gap: Int, peak: Int, peak_below: Int, below: Int) -> Bool {
  opaque

  (t, t_below) = (@amount.numerator.value(), @amount.denominator.value())
  match @unit {
    :percent => gap * t_below * 100 <= t * peak
    :hertz => gap * t_below <= t * peak_below * below
  }
}

// Whether the sideband is within the limits, and above 0.
spec fn is_tried(
  step: Integer,
  space: Integer,
  harmonic: Int,
  offset: Int,
  criteria: Criteria,
) -> Bool {
  1 <= harmonic <= criteria.harmonics
    and 1 <= offset.abs() <= criteria.sidebands
    and harmonic * step.value() + offset * space.value() > 0
}

spec fn gap_at(step: Integer, space: Integer, target: Integer, harmonic: Int, offset: Int) -> Int {
  (harmonic * step.value() + offset * space.value() - target.value()).abs()
}

proof fn scaled_sideband(
  sidebands: Sidebands,
  harmonic: Int,
  offset: Int,
  peak: Fraction,
  criteria: Criteria,
  step: Integer,
  space: Integer,
  target: Integer,
  below: Integer,
) {
  spec (centre, spacing) = (rates.of(sidebands.centre), rates.of(sidebands.spacing))

  require centre.above > 0, spacing.above != 0
  require below.value() == centre.below * spacing.below
  require step.value() == centre.above * spacing.below * peak.denominator.value()
  require space.value() == spacing.above * centre.below * peak.denominator.value()
  require target.value() == peak.numerator.value() * below.value()

  claim sideband_fits(sidebands, harmonic, offset, peak, criteria)
    == (is_tried(step, space, harmonic, offset, criteria)
      and criteria.tolerance.covers(
        gap_at(step, space, target, harmonic, offset),
        target.value(),
        peak.denominator.value(),
        below.value(),
      ))

  hertz = sideband_at(sidebands, harmonic, offset)
  prove hertz.below == below.value()
  prove harmonic * step.value() + offset * space.value() == hertz.above * peak.denominator.value()
  prove distance(hertz, peak) == gap_at(step, space, target, harmonic, offset)
}
