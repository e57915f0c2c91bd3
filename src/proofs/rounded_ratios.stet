// Why the old method's speeds are the exact ones, if rounding changes no ratio.
part of rounded_ratios

pub proof fn gives_exact_speed(
  ratios: Ratios,
  speeds: Speeds,
  shaft: ShaftId,
  frame: ShaftId,
  input_hertz: Fraction,
) {
  require ratios.are_exact(speeds), ratios.has_both(shaft, frame)
  claim ratios.gives(
    rates.turns(speeds, shaft, frame).scaled(input_hertz),
    shaft,
    frame,
    input_hertz,
  )

  motion = speeds.motion()
  if ratios.by_shaft.get(shaft) is some(a) and ratios.by_shaft.get(frame) is some(b) {
    (x, y) =
      (motion.speed(shaft) - motion.speed(housing), motion.speed(frame) - motion.speed(housing))
    rates.gap_of_quotients(a, b, x, y, motion.speed(speeds.input))
    rates.same_when_scaled(
      rates.turns(speeds, shaft, frame),
      ratios.turns(shaft, frame),
      input_hertz,
    )
  }
}

proof fn speeds_add(
  carried: Fraction,
  spin: Fraction,
  sum: Fraction,
  speeds: Speeds,
  shaft: Int,
  carrier: Int,
) {
  require sum.is_sum(carried, spin)
  claim if is_exact(carried, speeds, carrier, housing) and is_exact(spin, speeds, shaft, carrier) {
    is_exact(sum, speeds, shaft, housing)
  }

  motion = speeds.motion()
  if is_exact(carried, speeds, carrier, housing) and is_exact(spin, speeds, shaft, carrier) {
    (x, y) =
      (motion.speed(carrier) - motion.speed(housing), motion.speed(shaft) - motion.speed(carrier))
    rates.quotient_of_sum(carried, spin, sum, x, y, motion.speed(speeds.input))
  }
}

proof fn keeps_direction(
  exact: Fraction,
  turns: Fraction,
  spin: Fraction,
  speeds: Speeds,
  shaft: Int,
  carrier: Int,
) {
  spec motion = speeds.motion()
  spec sign = if exact.numerator.value() > 0 { 1 } else { -1 }

  require exact.is_quotient(
    motion.speed(shaft) - motion.speed(carrier),
    motion.speed(speeds.input),
  ),
    spin.is_quotient(turns.numerator.value() * sign, turns.denominator.value())

  claim if rates.turns(speeds, shaft, carrier).equals(turns) {
    is_exact(spin, speeds, shaft, carrier)
  }

  (above, below) = (motion.speed(shaft) - motion.speed(carrier), motion.speed(speeds.input))
  if rates.turns(speeds, shaft, carrier).equals(turns) {
    prove sign * above.abs() * below == above * below.abs()
    prove turns.is_quotient(sign * above, below)
  }
}
