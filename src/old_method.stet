// The frequencies that the old module gives, for a train that has the layout it was written for.
import ./fraction { Fraction }
import ./old_module { OldModule, Teeth }
import ./signals { Signal, bearing_faults, meshing, rotation, scaled, tooth }
import ./train { OldLayout, Train }

// Parts outside the layout, such as a pump that's driven from one of its shafts, have no signals.
pub fn rounded(train: Train, layout: OldLayout, input_hertz: Fraction) -> List<Signal> {
  orders = OldModule.gearbox(layout.teeth(), train.shafts[layout.planet.shaft].copies)
  shaft_orders = Map.of_pairs([
    (train.input, orders.rotor),
    (layout.planet.shaft, orders.planet_spin),
    (layout.sun.shaft, orders.low_shaft),
    (layout.middle_pinion.shaft, orders.middle_shaft),
    (layout.high_pinion.shaft, orders.high_shaft),
  ])

  // Each mesh's order, and then that of a damaged tooth on each of its gears.
  contacts = [
    (layout.ring, layout.planet, orders.planetary_mesh, orders.ring_tooth, orders.planet_spin),
    (layout.planet, layout.sun, orders.planetary_mesh, orders.planet_spin, orders.sun_tooth),
    (
      layout.low_gear,
      layout.middle_pinion,
      orders.middle_mesh,
      orders.low_shaft,
      orders.middle_shaft,
    ),
    (
      layout.middle_gear,
      layout.high_pinion,
      orders.high_mesh,
      orders.middle_shaft,
      orders.high_shaft,
    ),
  ]

  var found = List<Signal>()
  for shaft, order in shaft_orders {
    found.push(rotation(train.shafts[shaft], scaled(order, input_hertz)))
  }

  for (a, b, mesh_order, a_order, b_order) in contacts {
    mesh = train.meshes.first_where(mesh => mesh.joins(a, b)) else panic("the layout was checked")
    found.push(meshing(mesh, scaled(mesh_order, input_hertz)))
    found.push(tooth(a, b, scaled(a_order, input_hertz)))
    found.push(tooth(b, a, scaled(b_order, input_hertz)))
  }

  for bearing in train.bearings {
    // The module only has each shaft's speed against its own carrier.
    shaft = bearing.carried_shaft(train.shafts) else continue
    order = shaft_orders.get(shaft) else continue
    found.append(bearing_faults(bearing, scaled(order, input_hertz)))
  }

  found
}
