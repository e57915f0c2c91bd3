// The frequencies that the old module gives, for a train that has the layout it was written for.
import ./axes { are_in_order, carrier_of }
import ./fraction { Fraction }
import ./old_module { GearboxOrders, OldModule, Order }
import ./rates
import ./signals { Signal, bearing_faults, has_every_fault, meshing, rotation, scaled, tooth }
import ./speeds { Speeds }
import ./train { Bearing, OldLayout, Shaft, ShaftId, Train, housing }

spec fn main_shafts(train: Train, layout: OldLayout) -> [ShaftId] {
  [
    train.input,
    layout.planet.shaft,
    layout.sun.shaft,
    layout.middle_pinion.shaft,
    layout.high_pinion.shaft,
  ]
}

// Whether one of the bearing's races is on the shaft, and the other on its carrier.
spec fn holds(bearing: Bearing, shafts: [Shaft], shaft: Int) -> Bool {
  carrier = carrier_of(shafts, shaft)
  (bearing.shaft == shaft and bearing.support == carrier)
    or (bearing.shaft == carrier and bearing.support == shaft)
}

// Parts outside the layout, such as a pump that's driven from one of its shafts, have no signals.
// Only the shafts' directions are taken from `speeds`, since the old module gives none.
pub fn rounded(
  train: Train,
  speeds: Speeds,
  layout: OldLayout,
  input_hertz: Fraction,
) -> List<Signal> {
  proved require are_in_order(train.shafts)

  // A bearing on one of the layout's shafts has the same four formulas as by the exact method, at
  // the speed that this method gives that shaft.
  claim every bearing in train.bearings {
    every shaft in main_shafts(train, layout) {
      if holds(bearing, train.shafts, shaft) {
        any OldModule.bearing(geometry) returned orders {
          identical(geometry, bearing.geometry) and any turning in result {
            turning.part.kind is :shaft
              and turning.part.name == train.shafts[shaft].name
              and has_every_fault(result, bearing.name, orders, rates.of(turning.hertz))
          }
        }
      }
    }
  }

  orders = OldModule.gearbox(layout.teeth(), train.shafts[layout.planet.shaft].copies)
  spins = [
    (train.input, orders.rotor),
    (layout.planet.shaft, orders.planet_spin),
    (layout.sun.shaft, orders.low_shaft),
    (layout.middle_pinion.shaft, orders.middle_shaft),
    (layout.high_pinion.shaft, orders.high_shaft),
  ]
  ratios = Ratios.of(spins, train.shafts, speeds)

  var found = List<Signal>()
  for (id, _) in spins {
    shaft = train.shafts[id]
    hertz = ratios.hertz(id, shaft.carrier, input_hertz) else panic("the layout was checked")
    found.push(rotation(shaft, hertz))
  }

  found.append(contact_signals(train, layout, orders, input_hertz))
  found.append(bearing_signals(train, ratios, input_hertz))
  found
}

// How many times each shaft that the old method knows turns in the housing, in one turn of the
// input. It's negative if that's the other way.
type Ratios { by_shaft: Map<ShaftId, Fraction> }

// `spins` has each shaft's order on its own carrier, with a carrier before the shafts on it.
fn Ratios.of(spins: [(ShaftId, Order)], shafts: [Shaft], speeds: Speeds) -> Ratios {
  var by_shaft = Map.of_pairs([(housing, Fraction.whole(0))])
  for (shaft, order) in spins {
    carrier = shafts[shaft].carrier
    carried = by_shaft.get(carrier) else panic("the layout was checked")
    direction = Fraction.whole(if speeds.ratio(shaft, carrier).is_negative() { -1 } else { 1 })
    by_shaft[shaft] = carried.add(scaled(order, direction))
  }

  Ratios { by_shaft }
}

// How many times a second `shaft` turns, in either direction, as seen from `frame`. It's none if
// either is outside the layout.
fn Ratios.hertz(self, shaft: ShaftId, frame: ShaftId, input_hertz: Fraction) -> Fraction? {
  ratio = (try @by_shaft.get(shaft)).sub(try @by_shaft.get(frame))
  ratio.abs().mul(input_hertz)
}

fn contact_signals(
  train: Train,
  layout: OldLayout,
  orders: GearboxOrders,
  input_hertz: Fraction,
) -> List<Signal> {
  // Each mesh's order, and then that of a damaged tooth on each of its gears.
  contacts = [
    (layout.ring, layout.planet, orders.planetary_mesh, orders.ring_tooth, orders.planet_spin),
    (layout.planet, layout.sun, orders.planetary_mesh, orders.planet_spin, orders.sun_tooth),
    (
      layout.low_gear,
      layout.middle_pinion,
      orders.middle_mesh,
      orders.low_shaft,
      orders.middle_shaft,
    ),
    (
      layout.middle_gear,
      layout.high_pinion,
      orders.high_mesh,
      orders.middle_shaft,
      orders.high_shaft,
    ),
  ]

  var found = List<Signal>()
  for (a, b, mesh_order, a_order, b_order) in contacts {
    mesh = train.meshes.first_where(mesh => mesh.joins(a, b)) else panic("the layout was checked")
    found.push(meshing(mesh, scaled(mesh_order, input_hertz)))
    found.push(tooth(a, b, scaled(a_order, input_hertz)))
    found.push(tooth(b, a, scaled(b_order, input_hertz)))
  }

  found
}

fn bearing_signals(train: Train, ratios: Ratios, input_hertz: Fraction) -> List<Signal> {
  var found = List<Signal>()
  for bearing in train.bearings {
    hertz = ratios.hertz(bearing.shaft, bearing.support, input_hertz) else continue
    found.append(bearing_faults(bearing, hertz))
  }

  found
}
