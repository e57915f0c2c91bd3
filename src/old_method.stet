// The frequencies that the old module gives, for a train that has the layout it was written for.
import ./axes { are_in_order, carrier_of }
import ./fraction { Fraction }
import ./old_module { GearboxOrders, OldModule }
import ./rates
import ./signals { Signal, bearing_faults, has_every_fault, meshing, rotation, scaled, tooth }
import ./train { Bearing, OldLayout, Shaft, ShaftId, Train }

spec fn main_shafts(train: Train, layout: OldLayout) -> [ShaftId] {
  [
    train.input,
    layout.planet.shaft,
    layout.sun.shaft,
    layout.middle_pinion.shaft,
    layout.high_pinion.shaft,
  ]
}

// Whether one of the bearing's races is on the shaft, and the other on its carrier.
spec fn holds(bearing: Bearing, shafts: [Shaft], shaft: Int) -> Bool {
  carrier = carrier_of(shafts, shaft)
  (bearing.shaft == shaft and bearing.support == carrier)
    or (bearing.shaft == carrier and bearing.support == shaft)
}

// Parts outside the layout, such as a pump that's driven from one of its shafts, have no signals.
pub fn rounded(train: Train, layout: OldLayout, input_hertz: Fraction) -> List<Signal> {
  proved require are_in_order(train.shafts)

  // A bearing on one of the layout's shafts has the same four formulas as by the exact method, at
  // the speed that this method gives that shaft.
  claim every bearing in train.bearings {
    every shaft in main_shafts(train, layout) {
      if holds(bearing, train.shafts, shaft) {
        any OldModule.bearing(geometry) returned orders {
          identical(geometry, bearing.geometry) and any turning in result {
            turning.part.kind is :shaft
              and turning.part.name == train.shafts[shaft].name
              and has_every_fault(result, bearing.name, orders, rates.of(turning.hertz))
          }
        }
      }
    }
  }

  orders = OldModule.gearbox(layout.teeth(), train.shafts[layout.planet.shaft].copies)
  shaft_hertz = Map.of_pairs([
    (train.input, scaled(orders.rotor, input_hertz)),
    (layout.planet.shaft, scaled(orders.planet_spin, input_hertz)),
    (layout.sun.shaft, scaled(orders.low_shaft, input_hertz)),
    (layout.middle_pinion.shaft, scaled(orders.middle_shaft, input_hertz)),
    (layout.high_pinion.shaft, scaled(orders.high_shaft, input_hertz)),
  ])

  var found = List<Signal>()
  for shaft, hertz in shaft_hertz { found.push(rotation(train.shafts[shaft], hertz)) }
  prove every shaft in main_shafts(train, layout) {
    shaft_hertz.get(shaft) is some(hertz) and any turning in found {
      turning.part.kind is :shaft
        and turning.part.name == train.shafts[shaft].name
        and turning.hertz == hertz
    }
  }

  found.append(contact_signals(train, layout, orders, input_hertz))
  found.append(bearing_signals(train, shaft_hertz))
  found
}

fn contact_signals(
  train: Train,
  layout: OldLayout,
  orders: GearboxOrders,
  input_hertz: Fraction,
) -> List<Signal> {
  // Each mesh's order, and then that of a damaged tooth on each of its gears.
  contacts = [
    (layout.ring, layout.planet, orders.planetary_mesh, orders.ring_tooth, orders.planet_spin),
    (layout.planet, layout.sun, orders.planetary_mesh, orders.planet_spin, orders.sun_tooth),
    (
      layout.low_gear,
      layout.middle_pinion,
      orders.middle_mesh,
      orders.low_shaft,
      orders.middle_shaft,
    ),
    (
      layout.middle_gear,
      layout.high_pinion,
      orders.high_mesh,
      orders.middle_shaft,
      orders.high_shaft,
    ),
  ]

  var found = List<Signal>()
  for (a, b, mesh_order, a_order, b_order) in contacts {
    mesh = train.meshes.first_where(mesh => mesh.joins(a, b)) else panic("the layout was checked")
    found.push(meshing(mesh, scaled(mesh_order, input_hertz)))
    found.push(tooth(a, b, scaled(a_order, input_hertz)))
    found.push(tooth(b, a, scaled(b_order, input_hertz)))
  }

  found
}

// `shaft_hertz` has the speed of each of the layout's shafts, against its own carrier.
fn bearing_signals(train: Train, shaft_hertz: Map<ShaftId, Fraction>) -> List<Signal> {
  claim every bearing in train.bearings {
    if bearing.carried_shaft(train.shafts) is some(shaft)
        and shaft_hertz.get(shaft) is some(hertz) {
      any OldModule.bearing(geometry) returned orders {
        identical(geometry, bearing.geometry)
          and has_every_fault(result, bearing.name, orders, rates.of(hertz))
      }
    }
  }

  var found = List<Signal>()
  for bearing in train.bearings {
    shaft = bearing.carried_shaft(train.shafts) else continue
    hertz = shaft_hertz.get(shaft) else continue
    found.append(bearing_faults(bearing, hertz))
  }

  found
}
