// The frequencies that the old module gives, for a train that has the layout it was written for.
part expected_old_signals, proofs/old_method

import ./axes { are_in_order, carrier_of }
import ./fraction { Fraction }
import ./lines { refuse }
import ./old_module { GearboxOrders, OldModule, Order }
import ./rates { Rate }
import ./rounded_ratios { Ratios, gives_exact_speed, rounding_changes_none }
import ./signals { Signal, bearing_faults, has_bearing, meshing, rotation, scaled, tooth }
import ./speeds { Reading, Speeds }
import ./train { Bearing, OldLayout, Shaft, ShaftId, Train, housing }

// Parts outside the layout, such as a pump that's driven from one of its shafts, have no signals.
// `speeds` only gives what the old module can't: the shafts' directions, and the input's speed if
// the reading is from outside the layout.
pub fn signals_of(
  train: Train,
  speeds: Speeds,
  layout: OldLayout,
  reading: Reading,
) -> List<Signal> {
  proved require are_in_order(train.shafts), speeds.motion().speed(housing) == 0

  // Its shafts and bearings all go by one speed of the input, worked back from the reading.
  claim if succeeds {
    last Ratios.of(_, _, _) returned ratios
      and ratios.input_hertz(speeds, reading) is some(input_hertz)
      and is_worked_back(input_hertz, reading, main_shafts(train, layout), ratios, speeds)
      and has_rounded_shafts(result, train, layout, ratios, input_hertz)
      and has_rounded_bearings(result, train, layout, ratios, input_hertz)
  }

  // A bearing that holds a shaft in its carrier is at the speed that's reported for that shaft.
  claim if succeeds { bearings_follow_shafts(result, train, layout) }

  // Only the ratios can make the methods disagree about a bearing.
  claim if succeeds {
    last OldModule.gearbox returned gearbox
      and last Ratios.input_hertz(_, _, _) returned some(input_hertz)
      and if rounding_changes_none(spins_of(train, layout, gearbox), train.shafts, speeds) {
        speeds.explains(input_hertz, reading)
          and has_exact_bearings(result, train, layout, speeds, input_hertz)
      }
  }

  // It only refuses a shaft that stands still by its ratios, and never the input.
  claim if fails {
    reading.shaft != speeds.input
      and last Ratios.of(_, _, _) returned ratios
      and ratios.stands_still(reading.shaft)
  }

  orders = OldModule.gearbox(layout.teeth(), train.shafts[layout.planet.shaft].copies)
  spins = spins_of(train, layout, orders)
  ratios = Ratios.of(spins, train.shafts, speeds)
  input_hertz = ratios.input_hertz(speeds, reading) else refuse_stopped(train.shafts[reading.shaft])

  var found = shaft_signals(train.shafts, spins, ratios, input_hertz)
  found.append(mesh_signals(train, layout, orders, input_hertz))
  proof races_have_speeds(found, train, layout, speeds, ratios, input_hertz)
  add_bearing_signals(edit found, train, ratios, input_hertz)
  found
}

fn refuse_stopped(shaft: Shaft) -> never {
  why = "{shaft.name} doesn't turn by the old method's rounded ratios"
  refuse("{why}: leave out the old-layout line to use the exact method alone")
}

// Each of the layout's shafts, with its order on its own carrier.
fn spins_of(train: Train, layout: OldLayout, orders: GearboxOrders) -> List<(ShaftId, Order)> {
  [
    (train.input, orders.rotor),
    (layout.planet.shaft, orders.planet_spin),
    (layout.sun.shaft, orders.low_shaft),
    (layout.middle_pinion.shaft, orders.middle_shaft),
    (layout.high_pinion.shaft, orders.high_shaft),
  ]
}

fn shaft_signals(
  shafts: [Shaft],
  spins: [(ShaftId, Order)],
  ratios: Ratios,
  input_hertz: Fraction,
) -> List<Signal> {
  claim every spin in spins {
    (shaft, carrier) = (spin.0, carrier_of(shafts, spin.0))
    ratios.has_both(shaft, carrier) and any turning in result {
      is_from_shaft(turning, shafts, shaft)
        and ratios.gives(rates.of(turning.hertz), shaft, carrier, input_hertz)
    }
  }

  var found = List<Signal>()
  for (id, _) in spins {
    shaft = shafts[id]
    hertz = ratios.hertz(id, shaft.carrier, input_hertz) else panic("the layout was checked")
    found.push(rotation(shaft, hertz))
  }

  found
}

fn mesh_signals(
  train: Train,
  layout: OldLayout,
  orders: GearboxOrders,
  input_hertz: Fraction,
) -> List<Signal> {
  // Each mesh's order, and then that of a damaged tooth on each of its gears.
  pairs = [
    (layout.ring, layout.planet, orders.planetary_mesh, orders.ring_tooth, orders.planet_spin),
    (layout.planet, layout.sun, orders.planetary_mesh, orders.planet_spin, orders.sun_tooth),
    (
      layout.low_gear,
      layout.middle_pinion,
      orders.middle_mesh,
      orders.low_shaft,
      orders.middle_shaft,
    ),
    (
      layout.middle_gear,
      layout.high_pinion,
      orders.high_mesh,
      orders.middle_shaft,
      orders.high_shaft,
    ),
  ]

  var found = List<Signal>()
  for (a, b, mesh_order, a_order, b_order) in pairs {
    mesh = train.meshes.first_where(mesh => mesh.joins(a, b)) else panic("the layout was checked")
    mesh_hertz = scaled(mesh_order, input_hertz)
    found.push(meshing(mesh, mesh_hertz))
    found.push(tooth(a, b, scaled(a_order, input_hertz), mesh_hertz))
    found.push(tooth(b, a, scaled(b_order, input_hertz), mesh_hertz))
  }

  found
}

// A bearing that has a race outside the layout is left out.
fn add_bearing_signals(
  edit found: List<Signal>,
  train: Train,
  ratios: Ratios,
  input_hertz: Fraction,
) {
  claim every bearing in train.bearings {
    every race: Rate {
      if ratios.has_both(bearing.shaft, bearing.support)
          and ratios.gives(race, bearing.shaft, bearing.support, input_hertz) {
        has_bearing(found, bearing, train.shafts, race)
      }
    }
  }

  claim every signal in old found { found.has(signal) }

  for bearing in train.bearings {
    hertz = ratios.hertz(bearing.shaft, bearing.support, input_hertz) else continue
    found.append(bearing_faults(bearing, train.shafts, hertz))
  }
}
