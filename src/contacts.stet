// Finds the rings and suns of each gear that orbits.
import ./axes { are_in_order, can_share_axis, carrier_of, has_right_frame }
import ./train { Gear, Mesh, Shaft, Train, housing }

// Whether `planet` orbits, and meshes with `central`, which shares its carrier's axis.
pub spec fn circles(train: Train, planet: Gear, central: Gear) -> Bool {
  carrier = carrier_of(train.shafts, planet.shaft)
  carrier != housing
    and can_share_axis(train.shafts, central.shaft, carrier)
    and any mesh in train.meshes { mesh.joins(planet, central) }
}

// A mesh between a gear that orbits and one on its carrier's axis.
pub data Contact { planet: Gear, central: Gear }

pub fn contacts_in(train: Train) -> List<Contact> {
  proved require are_in_order(train.shafts),
    every mesh in train.meshes { has_right_frame(train.shafts, mesh) }

  claim every contact: Contact {
    result.has(contact) == circles(train, contact.planet, contact.central)
  }

  train.meshes.filter_map(mesh => contact_of(train.shafts, mesh))
}

fn contact_of(shafts: [Shaft], mesh: Mesh) -> Contact? {
  if mesh.frame == housing { return none }
  is_carried = (
    shafts[mesh.first.shaft].carrier == mesh.frame,
    shafts[mesh.second.shaft].carrier == mesh.frame,
  )
  match is_carried {
    (true, false) => Contact { planet: mesh.first, central: mesh.second }
    (false, true) => Contact { planet: mesh.second, central: mesh.first }
    else => none
  }
}
