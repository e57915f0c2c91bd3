// The frequencies that the old module gives, for a train that has the layout it was written for.
import ./axes { are_in_order, carrier_of, has_orbiting_race }
import ./fraction { Fraction }
import ./lines { refuse }
import ./old_module { GearboxOrders, OldModule, Order }
import ./rates { Rate }
import ./rounded_ratios { Ratios, gives_exact_speed, rounding_changes_none }
import ./signals { Signal, bearing_faults, has_every_fault, meshing, rotation, scaled, tooth }
import ./speeds { Reading, Speeds }
import ./train { Bearing, OldLayout, Shaft, ShaftId, Train, housing }

spec fn main_shafts(train: Train, layout: OldLayout) -> [ShaftId] {
  [
    train.input,
    layout.planet.shaft,
    layout.sun.shaft,
    layout.middle_pinion.shaft,
    layout.high_pinion.shaft,
  ]
}

// Whether one of the bearing's races is on the shaft, and the other on its carrier.
spec fn holds(bearing: Bearing, shafts: [Shaft], shaft: Int) -> Bool {
  carrier = carrier_of(shafts, shaft)
  (bearing.shaft == shaft and bearing.support == carrier)
    or (bearing.shaft == carrier and bearing.support == shaft)
}

// Whether each of the bearing's races is on one of the layout's shafts, or on the housing.
spec fn is_within(bearing: Bearing, train: Train, layout: OldLayout) -> Bool {
  every race in [bearing.shaft, bearing.support] {
    race == housing or main_shafts(train, layout).has(race)
  }
}

// Parts outside the layout, such as a pump that's driven from one of its shafts, have no signals.
// `speeds` only gives what the old module can't: the shafts' directions, and the input's speed if
// the reading is from outside the layout.
pub fn rounded(train: Train, speeds: Speeds, layout: OldLayout, reading: Reading) -> List<Signal> {
  proved require are_in_order(train.shafts), speeds.motion().speed(housing) == 0

  // Its shafts all turn by one speed of the input. That turns the reading's shaft at exactly the
  // reading's speed, or is the exact method's if that shaft is outside the layout.
  claim if succeeds {
    last Ratios.of(_, _, _) returned ratios
      and ratios.input_hertz(speeds, reading) is some(input_hertz)
      and (every shaft in main_shafts(train, layout) {
        any turning in result {
          turning.part.kind is :shaft
            and turning.part.name == train.shafts[shaft].name
            and ratios.gives(
              rates.of(turning.hertz),
              shaft,
              carrier_of(train.shafts, shaft),
              input_hertz,
            )
        }
      })
      and if reading.shaft == speeds.input {
        identical(input_hertz, reading.hertz)
      } else if main_shafts(train, layout).has(reading.shaft) {
        ratios.gives(rates.of(reading.hertz), reading.shaft, housing, input_hertz)
      } else {
        speeds.explains(input_hertz, reading)
      }
  }

  // It only refuses a shaft that stands still by its ratios, and never the input.
  claim if fails {
    reading.shaft != speeds.input
      and last Ratios.of(_, _, _) returned ratios
      and ratios.stands_still(reading.shaft)
  }

  // Every bearing within the layout has the four formulas, at the speed between its races.
  claim if succeeds {
    last Ratios.of(_, _, _) returned ratios
      and ratios.input_hertz(speeds, reading) is some(input_hertz)
      and every bearing in train.bearings {
        if is_within(bearing, train, layout) {
          race = ratios.turns(bearing.shaft, bearing.support).scaled(input_hertz)
          any OldModule.bearing(geometry) returned orders {
            identical(geometry, bearing.geometry)
              and has_every_fault(
                result,
                bearing.name,
                orders,
                race,
                has_orbiting_race(train.shafts, bearing),
              )
          }
        }
      }
  }

  // Only the ratios can make the methods disagree about it. If rounding changes none, it has the
  // frequencies that `signals.exact` gives it.
  claim if succeeds {
    last OldModule.gearbox returned gearbox
      and last Ratios.input_hertz(_, _, _) returned some(input_hertz)
      and if rounding_changes_none(spins_of(train, layout, gearbox), train.shafts, speeds) {
        speeds.explains(input_hertz, reading) and every bearing in train.bearings {
          if is_within(bearing, train, layout) {
            any OldModule.bearing(geometry) returned orders {
              identical(geometry, bearing.geometry)
                and has_every_fault(
                  result,
                  bearing.name,
                  orders,
                  rates.turns(speeds, bearing.shaft, bearing.support).scaled(input_hertz),
                  has_orbiting_race(train.shafts, bearing),
                )
            }
          }
        }
      }
  }

  // If it holds a shaft in its carrier, it's at the speed that this method gives that shaft.
  claim if succeeds {
    every bearing in train.bearings {
      every shaft in main_shafts(train, layout) {
        if holds(bearing, train.shafts, shaft) {
          any OldModule.bearing(geometry) returned orders {
            identical(geometry, bearing.geometry) and any turning in result {
              turning.part.kind is :shaft
                and turning.part.name == train.shafts[shaft].name
                and has_every_fault(
                  result,
                  bearing.name,
                  orders,
                  rates.of(turning.hertz),
                  has_orbiting_race(train.shafts, bearing),
                )
            }
          }
        }
      }
    }
  }

  orders = OldModule.gearbox(layout.teeth(), train.shafts[layout.planet.shaft].copies)
  spins = spins_of(train, layout, orders)
  ratios = Ratios.of(spins, train.shafts, speeds)
  input_hertz = ratios.input_hertz(speeds, reading) else {
    why = "{train.shafts[reading.shaft].name} doesn't turn by the old method's rounded ratios"
    refuse("{why}: leave out the old-layout line to use the exact method alone")
  }

  var found = List<Signal>()
  for (id, _) in spins {
    shaft = train.shafts[id]
    hertz = ratios.hertz(id, shaft.carrier, input_hertz) else panic("the layout was checked")
    found.push(rotation(shaft, hertz))
  }

  prove every shaft in main_shafts(train, layout) {
    carrier = carrier_of(train.shafts, shaft)
    ratios.has_both(shaft, carrier) and any turning in found {
      turning.part.kind is :shaft
        and turning.part.name == train.shafts[shaft].name
        and ratios.gives(rates.of(turning.hertz), shaft, carrier, input_hertz)
        and ratios.gives(rates.of(turning.hertz), carrier, shaft, input_hertz)
    }
  }

  prove every bearing in train.bearings {
    if is_within(bearing, train, layout) {
      ratios.has_both(bearing.shaft, bearing.support)
        and ratios.gives(
          ratios.turns(bearing.shaft, bearing.support).scaled(input_hertz),
          bearing.shaft,
          bearing.support,
          input_hertz,
        )
    }
  }

  prove every bearing in train.bearings {
    if is_within(bearing, train, layout) and rounding_changes_none(spins, train.shafts, speeds) {
      race = rates.turns(speeds, bearing.shaft, bearing.support).scaled(input_hertz)
      ratios.gives(race, bearing.shaft, bearing.support, input_hertz)
    }
  } by {
    gives_exact_speed(ratios, speeds, bearing.shaft, bearing.support, input_hertz)
  }

  found.append(contact_signals(train, layout, orders, input_hertz))
  found.append(bearing_signals(train, ratios, input_hertz))
  found
}

// Each of the layout's shafts, with its order on its own carrier.
fn spins_of(train: Train, layout: OldLayout, orders: GearboxOrders) -> List<(ShaftId, Order)> {
  [
    (train.input, orders.rotor),
    (layout.planet.shaft, orders.planet_spin),
    (layout.sun.shaft, orders.low_shaft),
    (layout.middle_pinion.shaft, orders.middle_shaft),
    (layout.high_pinion.shaft, orders.high_shaft),
  ]
}

fn contact_signals(
  train: Train,
  layout: OldLayout,
  orders: GearboxOrders,
  input_hertz: Fraction,
) -> List<Signal> {
  // Each mesh's order, and then that of a damaged tooth on each of its gears.
  contacts = [
    (layout.ring, layout.planet, orders.planetary_mesh, orders.ring_tooth, orders.planet_spin),
    (layout.planet, layout.sun, orders.planetary_mesh, orders.planet_spin, orders.sun_tooth),
    (
      layout.low_gear,
      layout.middle_pinion,
      orders.middle_mesh,
      orders.low_shaft,
      orders.middle_shaft,
    ),
    (
      layout.middle_gear,
      layout.high_pinion,
      orders.high_mesh,
      orders.middle_shaft,
      orders.high_shaft,
    ),
  ]

  var found = List<Signal>()
  for (a, b, mesh_order, a_order, b_order) in contacts {
    mesh = train.meshes.first_where(mesh => mesh.joins(a, b)) else panic("the layout was checked")
    mesh_hertz = scaled(mesh_order, input_hertz)
    found.push(meshing(mesh, mesh_hertz))
    found.push(tooth(a, b, scaled(a_order, input_hertz), mesh_hertz))
    found.push(tooth(b, a, scaled(b_order, input_hertz), mesh_hertz))
  }

  found
}

fn bearing_signals(train: Train, ratios: Ratios, input_hertz: Fraction) -> List<Signal> {
  claim every bearing in train.bearings {
    if ratios.has_both(bearing.shaft, bearing.support) {
      any OldModule.bearing(geometry) returned orders {
        identical(geometry, bearing.geometry) and every race: Rate {
          if ratios.gives(race, bearing.shaft, bearing.support, input_hertz) {
            has_every_fault(
              result,
              bearing.name,
              orders,
              race,
              has_orbiting_race(train.shafts, bearing),
            )
          }
        }
      }
    }
  }

  var found = List<Signal>()
  for bearing in train.bearings {
    hertz = ratios.hertz(bearing.shaft, bearing.support, input_hertz) else continue
    faults = bearing_faults(bearing, train.shafts, hertz)
    prove any OldModule.bearing(geometry) returned orders {
      identical(geometry, bearing.geometry) and every race: Rate {
        if ratios.gives(race, bearing.shaft, bearing.support, input_hertz) {
          has_every_fault(
            faults,
            bearing.name,
            orders,
            race,
            has_orbiting_race(train.shafts, bearing),
          )
        }
      }
    }

    found.append(faults)
  }

  found
}
