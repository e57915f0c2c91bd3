// Which signals each part should have. The claims on `exact` are in these terms, and none of this
// runs.
part of signals

pub spec fn is_signal(signal: Signal, kind: Kind, name: [u8], cause: [u8], rate: Rate) -> Bool {
  signal.part.kind == kind
    and signal.part.name.bytes == name
    and signal.cause.bytes == cause
    and rate.equals(signal.hertz)
}

pub spec fn has_sidebands(signal: Signal, cause: [u8], centre: Rate, spacing: Rate) -> Bool {
  signal.sidebands is some(sidebands)
    and sidebands.cause.bytes == cause
    and centre.equals(sidebands.centre)
    and spacing.equals(sidebands.spacing)
}

pub spec fn Running.rate(self, shaft: Int, frame: Int) -> Rate {
  turns(@speeds, shaft, frame).scaled(@input_hertz)
}

pub spec fn Running.is_rotation(self, signal: Signal, id: Int) -> Bool {
  shaft = @shafts.get(id) else return false
  is_signal(signal, :shaft, shaft.name, "rotation", @rate(id, shaft.carrier))
    and signal.sidebands is none
}

// How often one of `gear`'s teeth passes the contact.
pub spec fn Running.tooth_rate(self, gear: Gear, mesh: Mesh) -> Rate {
  @rate(gear.shaft, mesh.frame).times(gear.teeth)
}

pub spec fn Running.is_meshing(self, signal: Signal, mesh: Mesh) -> Bool {
  opaque

  name = "{mesh.first.name} with {mesh.second.name}"
  is_signal(signal, :mesh, name, "meshing", @tooth_rate(mesh.first, mesh))
    and signal.sidebands is none
}

// A damaged tooth strikes at each of its gear's contacts, once in each turn against the frame.
// That spaces its sidebands around the mesh's frequency.
pub spec fn Running.is_tooth(self, signal: Signal, gear: Gear, mate: Gear, mesh: Mesh) -> Bool {
  opaque

  rate = @rate(gear.shaft, mesh.frame).times(contacts_of_each(@shafts, gear, mate, mesh.frame))
  is_signal(signal, :gear, gear.name, "tooth against {mate.name}", rate)
    and has_sidebands(signal, "meshing with {mate.name}", @tooth_rate(mesh.first, mesh), rate)
}

pub spec fn Running.has_all_of(self, signals: [Signal], mesh: Mesh) -> Bool {
  (any signal in signals { @is_meshing(signal, mesh) })
    and (any signal in signals { @is_tooth(signal, mesh.first, mesh.second, mesh) })
    and any signal in signals { @is_tooth(signal, mesh.second, mesh.first, mesh) }
}

pub spec fn Running.is_from(self, signal: Signal, mesh: Mesh) -> Bool {
  @is_meshing(signal, mesh)
    or @is_tooth(signal, mesh.first, mesh.second, mesh)
    or @is_tooth(signal, mesh.second, mesh.first, mesh)
}

// A mesh has one frequency, whichever of its gears is named first.
pub proof fn both_gears_agree(running: Running, mesh: Mesh) {
  require running.speeds.motion().slip(mesh) == 0
  claim running.tooth_rate(mesh.first, mesh) == running.tooth_rate(mesh.second, mesh)
}

// Something that C says happens `order` times while one race turns once against the other. If it
// has a spacing, its sidebands are around its own frequency.
pub spec fn is_fault(
  signal: Signal,
  name: [u8],
  cause: [u8],
  order: Order,
  race: Rate,
  spacing: Rate?,
) -> Bool {
  opaque

  Fraction.of_float(order) is some(factor)
    and is_signal(signal, :bearing, name, cause, race.scaled(factor))
    and if spacing is some(rate) {
      has_sidebands(signal, cause, race.scaled(factor), rate)
    } else {
      signal.sidebands is none
    }
}

// The spacing of each fault's sidebands, where it has any.
pub spec data Spacings { roller: Rate?, outer_race: Rate?, inner_race: Rate? }

pub spec fn spacings_of(orders: BearingOrders, race: Rate, orbits: Bool) -> Spacings {
  cage = race.scaled(Fraction.of_float(orders.cage) else Fraction.whole(0))
  if orbits {
    Spacings { roller: race.plus(cage.times(-1)), outer_race: race, inner_race: none }
  } else {
    Spacings { roller: cage, outer_race: none, inner_race: race }
  }
}

pub spec fn has_every_fault(
  signals: [Signal],
  name: [u8],
  orders: BearingOrders,
  race: Rate,
  orbits: Bool,
) -> Bool {
  spaced = spacings_of(orders, race, orbits)
  (any signal in signals {
    is_fault(signal, name, "cage (FTF)", orders.cage, race, none)
  })
    and (any signal in signals {
      is_fault(signal, name, "roller (BSF)", orders.roller, race, spaced.roller)
    })
    and (any signal in signals {
      is_fault(signal, name, "outer race (BPFO)", orders.outer_race, race, spaced.outer_race)
    })
    and any signal in signals {
      is_fault(signal, name, "inner race (BPFI)", orders.inner_race, race, spaced.inner_race)
    }
}

// Whether C was asked about this bearing, and the signals have each of its four answers, with one
// race turning against the other at the rate `race`.
pub spec fn has_bearing(signals: [Signal], bearing: Bearing, shafts: [Shaft], race: Rate) -> Bool {
  any OldModule.bearing(geometry) returned orders {
    identical(geometry, bearing.geometry)
      and has_every_fault(signals, bearing.name, orders, race, has_orbiting_race(shafts, bearing))
  }
}

pub spec fn is_any_fault(
  signal: Signal,
  name: [u8],
  orders: BearingOrders,
  race: Rate,
  orbits: Bool,
) -> Bool {
  spaced = spacings_of(orders, race, orbits)
  is_fault(signal, name, "cage (FTF)", orders.cage, race, none)
    or is_fault(signal, name, "roller (BSF)", orders.roller, race, spaced.roller)
    or is_fault(signal, name, "outer race (BPFO)", orders.outer_race, race, spaced.outer_race)
    or is_fault(signal, name, "inner race (BPFI)", orders.inner_race, race, spaced.inner_race)
}
