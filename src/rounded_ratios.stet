// The shafts' speeds by the old method, which multiplies ratios that have been rounded.
part proofs/rounded_ratios

import ./axes { carrier_of }
import ./fraction { Fraction }
import ./old_module { Order }
import ./rates { Rate }
import ./speeds { Reading, Speeds }
import ./train { Shaft, ShaftId, housing }

// How many times each shaft that the old method knows turns in the housing, in one turn of the
// input. It's negative if that's the other way.
pub type Ratios { by_shaft: Map<ShaftId, Fraction> }

pub spec fn Ratios.has_both(self, shaft: ShaftId, frame: ShaftId) -> Bool {
  @by_shaft.has(shaft) and @by_shaft.has(frame)
}

// How many times `shaft` turns against `frame`, in either direction, in one turn of the input.
pub spec fn Ratios.turns(self, shaft: ShaftId, frame: ShaftId) -> Rate {
  a = @by_shaft.get(shaft) else return Rate { above: 0, below: 0 }
  b = @by_shaft.get(frame) else return Rate { above: 0, below: 0 }
  rates.gap(a, b)
}

pub spec fn Ratios.stands_still(self, shaft: ShaftId) -> Bool {
  @has_both(shaft, housing) and @turns(shaft, housing).above == 0
}

// Whether the rate is the old method's speed of `shaft`, as seen from `frame`.
pub spec fn Ratios.gives(
  self,
  rate: Rate,
  shaft: ShaftId,
  frame: ShaftId,
  input_hertz: Fraction,
) -> Bool {
  opaque

  rate.is_same(@turns(shaft, frame).scaled(input_hertz))
}

// Whether the ratio is the exact speed of `shaft`, with its direction, as seen from `frame`.
spec fn is_exact(ratio: Fraction, speeds: Speeds, shaft: Int, frame: Int) -> Bool {
  motion = speeds.motion()
  motion.speed(speeds.input) != 0
    and ratio.is_quotient(motion.speed(shaft) - motion.speed(frame), motion.speed(speeds.input))
}

pub spec fn Ratios.are_exact(self, speeds: Speeds) -> Bool {
  every shaft, ratio in @by_shaft { is_exact(ratio, speeds, shaft, housing) }
}

// Whether each shaft's order is its exact speed on its carrier.
pub spec fn rounding_changes_none(
  spins: [(ShaftId, Order)],
  shafts: [Shaft],
  speeds: Speeds,
) -> Bool {
  every spin in spins {
    Fraction.of_float(spin.1) is some(order)
      and rates.turns(speeds, spin.0, carrier_of(shafts, spin.0)).equals(order)
  }
}

// A carrier has to come before the shafts on it.
pub fn Ratios.of(spins: [(ShaftId, Order)], shafts: [Shaft], speeds: Speeds) -> Ratios {
  spec is_unrounded =
    speeds.motion().speed(speeds.input) != 0 and rounding_changes_none(spins, shafts, speeds)
  claim result.by_shaft.has(housing) and every spin in spins { result.by_shaft.has(spin.0) }
  claim every shaft, _ in result.by_shaft {
    shaft == housing or any spin in spins { spin.0 == shaft }
  }

  claim if is_unrounded { result.are_exact(speeds) }

  var by_shaft = Map.of_pairs([(housing, Fraction.whole(0))])
  for (shaft, order) in spins {
    invariant if is_unrounded {
      every known, ratio in by_shaft { is_exact(ratio, speeds, known, housing) }
    }

    carrier = shafts[shaft].carrier
    carried = by_shaft.get(carrier) else panic("the layout was checked")
    spin = directed(order, speeds, shaft, carrier)
    ratio = carried.add(spin)
    proof speeds_add(carried, spin, ratio, speeds, shaft, carrier)
    by_shaft[shaft] = ratio
  }

  Ratios { by_shaft }
}

// The shaft's order on its carrier, made negative if it turns the other way from the input.
fn directed(order: Order, speeds: Speeds, shaft: ShaftId, carrier: ShaftId) -> Fraction {
  claim if Fraction.of_float(order) is some(turns)
      and rates.turns(speeds, shaft, carrier).equals(turns) {
    is_exact(result, speeds, shaft, carrier)
  }

  turns = Fraction.of_float(order) else panic("an order is finite")
  exact = speeds.ratio(shaft, carrier)
  spin = turns.times(if exact.is_positive() { 1 } else { -1 })
  proof keeps_direction(exact, turns, spin, speeds, shaft, carrier)
  spin
}

// Works back to how many times a second the input turns, by the exact ratio if the reading's shaft
// is outside the layout. It's none if rounding has left that shaft standing still.
pub fn Ratios.input_hertz(self, speeds: Speeds, reading: Reading) -> Fraction? {
  claim (result is none) == (reading.shaft != speeds.input and @stands_still(reading.shaft))
  claim if result is some(hertz) {
    if reading.shaft == speeds.input {
      identical(hertz, reading.hertz)
    } else if @has_both(reading.shaft, housing) {
      @gives(rates.of(reading.hertz), reading.shaft, housing, hertz)
    } else {
      speeds.explains(hertz, reading)
    }
  }

  claim if result is some(hertz)
      and @are_exact(speeds)
      and speeds.motion().speed(housing) == 0
      and speeds.motion().speed(speeds.input) != 0 {
    speeds.explains(hertz, reading)
  }

  if reading.shaft == speeds.input { return reading.hertz }
  ratio = @between(reading.shaft, housing) else return speeds.input_hertz(reading)
  if ratio.is_zero() { return none }

  input_hertz = reading.hertz.div(ratio)
  proof rates.rate_of_product(@turns(reading.shaft, housing), ratio, input_hertz, reading.hertz)
  prove if @are_exact(speeds) { speeds.explains(input_hertz, reading) } by {
    gives_exact_speed(self, speeds, reading.shaft, housing, input_hertz)
  }

  input_hertz
}

fn Ratios.between(self, shaft: ShaftId, frame: ShaftId) -> Fraction? {
  claim (result is not none) == @has_both(shaft, frame)
  claim if result is some(ratio) { @turns(shaft, frame).equals(ratio) }

  ratio = (try @by_shaft.get(shaft)).sub(try @by_shaft.get(frame)).abs()
  prove @turns(shaft, frame).equals(ratio)
  ratio
}

// How many times a second `shaft` turns, in either direction, as seen from `frame`. It's none if
// either is outside the layout.
pub fn Ratios.hertz(self, shaft: ShaftId, frame: ShaftId, input_hertz: Fraction) -> Fraction? {
  claim (result is not none) == @has_both(shaft, frame)
  claim if result is some(hertz) {
    @gives(rates.of(hertz), shaft, frame, input_hertz)
      and @gives(rates.of(hertz), frame, shaft, input_hertz)
      and every rate: Rate {
        if @gives(rate, shaft, frame, input_hertz) { rate.equals(hertz) }
      }
  }

  ratio = try @between(shaft, frame)
  hertz = ratio.mul(input_hertz)
  proof rates.rate_of_product(@turns(shaft, frame), ratio, input_hertz, hertz)
  hertz
}
