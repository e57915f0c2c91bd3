// Why the old method's bearings are at the speeds that are claimed for them.
part of old_method

// Each way that the claims put a bearing's speed comes to the one that the ratios give its races.
proof fn races_have_speeds(
  found: [Signal],
  train: Train,
  layout: OldLayout,
  speeds: Speeds,
  ratios: Ratios,
  input_hertz: Fraction,
) {
  require has_rounded_shafts(found, train, layout, ratios, input_hertz)
  require every shaft in main_shafts(train, layout) {
    ratios.has_both(shaft, housing) and ratios.has_both(shaft, carrier_of(train.shafts, shaft))
  }

  claim every bearing in train.bearings {
    if is_within(bearing, train, layout) {
      race = ratios.turns(bearing.shaft, bearing.support).scaled(input_hertz)
      ratios.has_both(bearing.shaft, bearing.support)
        and ratios.gives(race, bearing.shaft, bearing.support, input_hertz)
    }
  }

  claim every bearing in train.bearings {
    if is_within(bearing, train, layout) and ratios.are_exact(speeds) {
      race = rates.turns(speeds, bearing.shaft, bearing.support).scaled(input_hertz)
      ratios.gives(race, bearing.shaft, bearing.support, input_hertz)
    }
  } by {
    gives_exact_speed(ratios, speeds, bearing.shaft, bearing.support, input_hertz)
  }

  claim every bearing in train.bearings {
    every shaft in main_shafts(train, layout) {
      if holds(bearing, train.shafts, shaft) {
        ratios.has_both(bearing.shaft, bearing.support) and any turning in found {
          is_from_shaft(turning, train.shafts, shaft)
            and ratios.gives(rates.of(turning.hertz), bearing.shaft, bearing.support, input_hertz)
        }
      }
    }
  }
}
