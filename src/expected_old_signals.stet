// Which signals the old method should have. The claims on `signals_of` are in these terms, and none
// of this runs.
part of old_method

spec fn main_shafts(train: Train, layout: OldLayout) -> [ShaftId] {
  [
    train.input,
    layout.planet.shaft,
    layout.sun.shaft,
    layout.middle_pinion.shaft,
    layout.high_pinion.shaft,
  ]
}

// Whether one of the bearing's races is on the shaft, and the other on its carrier.
spec fn holds(bearing: Bearing, shafts: [Shaft], shaft: Int) -> Bool {
  carrier = carrier_of(shafts, shaft)
  (bearing.shaft == shaft and bearing.support == carrier)
    or (bearing.shaft == carrier and bearing.support == shaft)
}

// Whether each of the bearing's races is on one of the layout's shafts, or on the housing.
spec fn is_within(bearing: Bearing, train: Train, layout: OldLayout) -> Bool {
  every race in [bearing.shaft, bearing.support] {
    race == housing or main_shafts(train, layout).has(race)
  }
}

// Whether this speed of the input turns the reading's shaft at exactly the reading's speed, by the
// rounded ratios if that's one of the `known` shafts, and otherwise by the exact ones.
spec fn is_worked_back(
  input_hertz: Fraction,
  reading: Reading,
  known: [ShaftId],
  ratios: Ratios,
  speeds: Speeds,
) -> Bool {
  if reading.shaft == speeds.input {
    identical(input_hertz, reading.hertz)
  } else if known.has(reading.shaft) {
    ratios.gives(rates.of(reading.hertz), reading.shaft, housing, input_hertz)
  } else {
    speeds.explains(input_hertz, reading)
  }
}

spec fn is_from_shaft(signal: Signal, shafts: [Shaft], shaft: ShaftId) -> Bool {
  signal.part.kind is :shaft and shafts.get(shaft)?.name == signal.part.name
}

// Whether each of the layout's shafts turns on its carrier at the speed that the ratios give it.
spec fn has_rounded_shafts(
  found: [Signal],
  train: Train,
  layout: OldLayout,
  ratios: Ratios,
  input_hertz: Fraction,
) -> Bool {
  every shaft in main_shafts(train, layout) {
    carrier = carrier_of(train.shafts, shaft)
    any turning in found {
      is_from_shaft(turning, train.shafts, shaft)
        and ratios.gives(rates.of(turning.hertz), shaft, carrier, input_hertz)
    }
  }
}

// Whether each bearing within the layout is at the rounded speed between its races.
spec fn has_rounded_bearings(
  found: [Signal],
  train: Train,
  layout: OldLayout,
  ratios: Ratios,
  input_hertz: Fraction,
) -> Bool {
  every bearing in train.bearings {
    if is_within(bearing, train, layout) {
      race = ratios.turns(bearing.shaft, bearing.support).scaled(input_hertz)
      has_bearing(found, bearing, train.shafts, race)
    }
  }
}

// Whether each bearing within the layout has the frequencies that `signals.exact` gives it.
spec fn has_exact_bearings(
  found: [Signal],
  train: Train,
  layout: OldLayout,
  speeds: Speeds,
  input_hertz: Fraction,
) -> Bool {
  every bearing in train.bearings {
    if is_within(bearing, train, layout) {
      race = rates.turns(speeds, bearing.shaft, bearing.support).scaled(input_hertz)
      has_bearing(found, bearing, train.shafts, race)
    }
  }
}

// Whether each bearing that holds one of the layout's shafts goes by that shaft's signal.
spec fn bearings_follow_shafts(found: [Signal], train: Train, layout: OldLayout) -> Bool {
  every bearing in train.bearings {
    every shaft in main_shafts(train, layout) {
      if holds(bearing, train.shafts, shaft) {
        any turning in found {
          is_from_shaft(turning, train.shafts, shaft)
            and has_bearing(found, bearing, train.shafts, rates.of(turning.hertz))
        }
      }
    }
  }
}
