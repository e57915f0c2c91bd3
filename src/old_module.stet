// The engineers' older C module, in legacy/. old_module.c answers the port by calling it.
//
// Its formulas are all proportional to speed, so it's asked for *orders*: how many times something
// happens in one turn of a shaft.

pub type Count = Int where it >= 1
pub type Length = F64 where it > 0.0 and it.is_finite()
pub type Degrees = F64 where 0.0 <= it <= 90.0
pub type Order = F64 where it >= 0.0 and it.is_finite()

// The two diameters can be in any one unit.
pub data Geometry {
  rollers: Count,
  roller_diameter: Length,
  pitch_diameter: Length,
  contact_angle: Degrees,
} where is_possible(roller_diameter, pitch_diameter)

pub fn is_possible(roller_diameter: Length, pitch_diameter: Length) -> Bool {
  roller_diameter < pitch_diameter and (pitch_diameter / roller_diameter).is_finite()
}

// For each turn of one race against the other.
pub data BearingOrders { cage: Order, roller: Order, outer_race: Order, inner_race: Order }

// The only layout that the module knows: a planetary stage, and then two parallel stages.
pub data Teeth {
  ring: Count,
  planet: Count,
  sun: Count,
  low_gear: Count,
  middle_pinion: Count,
  middle_gear: Count,
  high_pinion: Count,
}

// For each turn of the rotor.
pub data GearboxOrders {
  rotor: Order,
  planet_spin: Order,
  low_shaft: Order,
  middle_shaft: Order,
  high_shaft: Order,
  planetary_mesh: Order,
  middle_mesh: Order,
  high_mesh: Order,
  ring_tooth: Order,
  sun_tooth: Order,
}

pub port OldModule {
  bearing(geometry: Geometry) readonly -> BearingOrders
  gearbox(teeth: Teeth, planets: Count) readonly -> GearboxOrders
}
