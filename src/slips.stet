// Finds what looks like a slip in a train's declaration. The train is still solved as declared.
import math { pi }
import ./axes { is_well_formed }
import ./contacts { Contacts, is_ring, is_sun }
import ./old_module { Geometry }
import ./tooth_counts { Stage, doubtful_stages }
import ./train { Bearing, Gear, Shaft, Train }

// Real gears have shifted profiles, so two suns of one planet may differ by this many teeth.
const sun_allowance = 4

pub type Slip =
  | tooth_counts(Stage)
  | large_sun(Gear)
  | unmeshed(Gear)
  | lone_planet(Shaft)
  | crowded(Bearing)

pub fn slips_in(train: Train) -> List<Slip> {
  proved require is_well_formed(train)

  // The tooth counts come first. Each other kind has just the parts that its rule picks out, once
  // each and in the order that they were declared.
  claim result
    == doubtful_stages(Contacts.of(train)).map(stage => Slip.tooth_counts(stage))
      + train.gears.filter(gear => is_large_sun(train, gear)).map(gear => Slip.large_sun(gear))
      + train.gears.filter(gear => is_unmeshed(train, gear)).map(gear => Slip.unmeshed(gear))
      + range_list(0, train.shafts.size)
        .filter(id => is_lone_planet(train, id))
        .map(id => Slip.lone_planet(train.shafts[id]))
      + train.bearings
        .filter(bearing => is_crowded(bearing.geometry))
        .map(bearing => Slip.crowded(bearing))

  contacts = Contacts.of(train)
  doubtful_stages(contacts).map(stage => Slip.tooth_counts(stage))
    + large_suns(contacts).map(gear => Slip.large_sun(gear))
    + unmeshed_gears(train).map(gear => Slip.unmeshed(gear))
    + lone_planets(contacts).map(id => Slip.lone_planet(train.shafts[id]))
    + train.bearings
      .filter(bearing => is_crowded(bearing.geometry))
      .map(bearing => Slip.crowded(bearing))
}

// Whether it has over 4 teeth more than another sun of the same planet, as a ring does that isn't
// declared internal.
spec fn is_large_sun(train: Train, gear: Gear) -> Bool {
  any planet: Gear {
    is_sun(train, gear, planet) and any other: Gear {
      is_sun(train, other, planet) and gear.teeth > other.teeth + 4
    }
  }
}

fn large_suns(contacts: Contacts) -> List<Gear> {
  claim result == contacts.train.gears.filter(gear => is_large_sun(contacts.train, gear))

  train = contacts.train
  large = contacts.with_suns.filter(own => {
    contacts.suns_of(own.planet).any(other => own.central.teeth - other.teeth > sun_allowance)
  })

  prove every contact in large { is_large_sun(train, contact.central) }
  prove every gear in train.gears {
    is_large_sun(train, gear) == large.any(contact => contact.central == gear)
  }

  train.gears.filter(gear => large.any(contact => contact.central == gear))
}

spec fn is_unmeshed(train: Train, gear: Gear) -> Bool {
  every mesh in train.meshes { mesh.first != gear and mesh.second != gear }
}

fn unmeshed_gears(train: Train) -> List<Gear> {
  claim result == train.gears.filter(gear => is_unmeshed(train, gear))

  var meshed = Set<Gear>()
  for at, mesh in train.meshes {
    invariant every gear: Gear {
      meshed.has(gear)
        == any done in train.meshes[..at] { done.first == gear or done.second == gear }
    }

    meshed.add(mesh.first)
    meshed.add(mesh.second)
  }

  prove every gear in train.gears { is_unmeshed(train, gear) == not meshed.has(gear) }
  train.gears.filter(gear => not meshed.has(gear))
}

// Whether the shaft has one copy, and one of its gears orbits between a ring and a sun.
spec fn is_lone_planet(train: Train, shaft: Int) -> Bool {
  train.shafts.get(shaft)?.copies == 1 and any planet: Gear {
    planet.shaft == shaft
      and (any ring: Gear { is_ring(train, ring, planet) })
      and any sun: Gear { is_sun(train, sun, planet) }
  }
}

fn lone_planets(contacts: Contacts) -> List<Int> {
  claim result
    == range_list(0, contacts.train.shafts.size).filter(id => is_lone_planet(contacts.train, id))

  train = contacts.train
  between = contacts.with_rings.filter(contact => not contacts.suns_of(contact.planet).is_empty())
  prove every contact in between {
    is_ring(train, contact.central, contact.planet)
      and any sun: Gear { is_sun(train, sun, contact.planet) }
  }

  prove every id in 0..train.shafts.size {
    is_lone_planet(train, id)
      == (train.shafts[id].copies == 1 and between.any(contact => contact.planet.shaft == id))
  }

  ids = List.filled_by(train.shafts.size, id => id)
  prove ids == range_list(0, train.shafts.size)
  ids.filter(
    id => train.shafts[id].copies == 1 and between.any(contact => contact.planet.shaft == id)
  )
}

// Whether rollers x diameter is more than pi x pitch. Both of those products can overflow, but the
// ratio of the diameters is always finite.
fn is_crowded(geometry: Geometry) -> Bool {
  // For any real bearing's sizes, rounding moves the limit by less than one part in 10^12.
  spec needed = F64(geometry.rollers) * geometry.roller_diameter
  claim if geometry.roller_diameter >= 1e-9 and geometry.pitch_diameter <= 1e9 {
    if result {
      needed > 3.141592653589 * geometry.pitch_diameter
    } else {
      needed < 3.141592653590 * geometry.pitch_diameter
    }
  }

  F64(geometry.rollers) > pi * (geometry.pitch_diameter / geometry.roller_diameter)
}
