// Finds the rings and suns of each gear that orbits.
import ./axes { can_share_axis, carrier_of, is_well_formed }
import ./train { Gear, Mesh, Shaft, Train, housing }

// Whether `planet` orbits, and meshes with `central`, which shares its carrier's axis.
spec fn circles(train: Train, planet: Gear, central: Gear) -> Bool {
  carrier = carrier_of(train.shafts, planet.shaft)
  carrier != housing
    and can_share_axis(train.shafts, central.shaft, carrier)
    and any mesh in train.meshes { mesh.joins(planet, central) }
}

pub spec fn is_ring(train: Train, gear: Gear, planet: Gear) -> Bool {
  gear.is_internal and circles(train, planet, gear)
}

pub spec fn is_sun(train: Train, gear: Gear, planet: Gear) -> Bool {
  not gear.is_internal and circles(train, planet, gear)
}

// A mesh between a gear that orbits and one on its carrier's axis.
pub data Contact { planet: Gear, central: Gear }

// The rings and suns of a train's planets. Each list is in the order of their meshes.
pub type Contacts {
  pub readonly train: read Train,
  pub readonly with_rings: List<Contact>,
  pub readonly with_suns: List<Contact>,
  suns_by_planet: Map<Gear, List<Gear>>,
}
  claim every contact: Contact {
    @with_rings.has(contact) == is_ring(@train, contact.central, contact.planet)
  }
  claim every contact: Contact {
    @with_suns.has(contact) == is_sun(@train, contact.central, contact.planet)
  }
  claim are_grouped(@with_suns, @suns_by_planet)

spec fn are_grouped(contacts: [Contact], groups: Map<Gear, List<Gear>>) -> Bool {
  every contact: Contact {
    contacts.has(contact)
      == (groups.get(contact.planet) is some(group) and group.has(contact.central))
  }
}

pub fn Contacts.of(train: Train) -> Contacts {
  proved require is_well_formed(train)

  claim identical(result.train, train)

  all = contacts_in(train)
  with_rings = all.filter(contact => contact.central.is_internal)
  with_suns = all.filter(contact => not contact.central.is_internal)
  Contacts { train, with_rings, with_suns, suns_by_planet: by_planet(with_suns) }
}

pub fn Contacts.suns_of(self, planet: Gear) -> [Gear] {
  claim every gear: Gear { result.has(gear) == is_sun(@train, gear, planet) }

  if @suns_by_planet.get(planet) is some(suns) { suns } else { [] }
}

fn by_planet(contacts: [Contact]) -> Map<Gear, List<Gear>> {
  claim are_grouped(contacts, result)

  var groups = Map<Gear, List<Gear>>()
  for at, Contact { planet, central } in contacts {
    invariant are_grouped(contacts[..at], groups)

    groups.get_or_insert(planet, []).push(central)
  }

  groups
}

fn contacts_in(train: Train) -> List<Contact> {
  proved require is_well_formed(train)

  claim every contact: Contact {
    result.has(contact) == circles(train, contact.planet, contact.central)
  }

  train.meshes.filter_map(mesh => contact_of(train.shafts, mesh))
}

fn contact_of(shafts: [Shaft], mesh: Mesh) -> Contact? {
  if mesh.frame == housing { return none }
  is_carried = (
    shafts[mesh.first.shaft].carrier == mesh.frame,
    shafts[mesh.second.shaft].carrier == mesh.frame,
  )
  match is_carried {
    (true, false) => Contact { planet: mesh.first, central: mesh.second }
    (false, true) => Contact { planet: mesh.second, central: mesh.first }
    else => none
  }
}
