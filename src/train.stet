// A gear train: its shafts, the gears on them, and which gears are in contact.
import ./axes {
  are_in_order, carrier_of, contacts_of_each, gear_count, has_orbiting_race, holds_axes,
}
import ./old_module { Count, Geometry, Teeth }

// A position in a Train's shafts.
pub type ShaftId = Size

// The housing is a shaft that never turns, so that a gear can be fixed to it.
pub const housing: ShaftId = 0

// A shaft's axis is fixed in its carrier. That's the housing, unless the shaft orbits. `copies`
// counts the identical shafts on that carrier, such as three planets.
pub data Shaft { name: Text, carrier: ShaftId, copies: Count }

pub data Gear { name: Text, shaft: ShaftId, teeth: Count, is_internal: Bool }

// Seen from the shaft `frame`, the axes of both gears stand still.
pub data Mesh { first: Gear, second: Gear, frame: ShaftId }

// One race turns with `shaft`, and the other with `support`.
pub data Bearing { name: Text, shaft: ShaftId, support: ShaftId, geometry: Geometry }

// Which gear plays each part in the one layout that the old module knows.
pub data OldLayout {
  ring: Gear,
  planet: Gear,
  sun: Gear,
  low_gear: Gear,
  middle_pinion: Gear,
  middle_gear: Gear,
  high_pinion: Gear,
}

pub data Train {
  shafts: List<Shaft>,
  input: ShaftId,
  gears: List<Gear>,
  meshes: List<Mesh>,
  bearings: List<Bearing> = [],
  old_layout: OldLayout? = none,
} where housing < input < shafts.size

pub spec fn have_own_names(shafts: [Shaft]) -> Bool {
  every a in 0..shafts.size {
    every b in 0..a { shafts[a].name != shafts[b].name }
  }
}

pub fn Mesh.name(self) -> Text { "{@first.name} with {@second.name}" }

pub fn Mesh.joins(self, a: Gear, b: Gear) -> Bool {
  (@first == a and @second == b) or (@first == b and @second == a)
}

// Whether either race is on a shaft that orbits.
pub fn Bearing.orbits(self, shafts: [Shaft]) -> Bool {
  claim result == has_orbiting_race(shafts, self)

  shafts[@shaft].carrier != housing or shafts[@support].carrier != housing
}

// Finds the shaft from which the axes of both `a` and `b` stand still. If there's none, gears on
// them can't stay in contact.
pub fn common_frame(shafts: [Shaft], a: ShaftId, b: ShaftId) -> ShaftId? {
  proved require are_in_order(shafts)

  // It finds such a shaft if there is one, and there's never a second to choose from.
  claim every frame: ShaftId { (result == frame) == holds_axes(shafts, frame, a, b) }

  // Fixed axes are seen from the housing, and a gear that orbits never is.
  claim (result == housing)
    == (carrier_of(shafts, a) == housing and carrier_of(shafts, b) == housing)

  // A planet that meshes with a gear on a fixed axis is seen from its own carrier, in either order.
  claim if result is some(frame) {
    (if carrier_of(shafts, b) == housing { frame == carrier_of(shafts, a) })
      and if carrier_of(shafts, a) == housing { frame == carrier_of(shafts, b) }
  }

  if axis_is_fixed_in(shafts, b, shafts[a].carrier) { return shafts[a].carrier }
  if axis_is_fixed_in(shafts, a, shafts[b].carrier) { return shafts[b].carrier }
  none
}

// Whether a gear on `shaft` keeps its axis in one place, as seen from `frame`. One that meshes with
// a carrier's planets, as a sun or a ring does, shares the carrier's axis.
fn axis_is_fixed_in(shafts: [Shaft], shaft: ShaftId, frame: ShaftId) -> Bool {
  support = shafts[frame].carrier
  shafts[shaft].carrier == frame or shafts[shaft].carrier == support or shaft == support
}

// How many copies of `mate` each `gear` touches, or none if they can't be shared out evenly. With
// three planets, a sun touches three, and each planet touches one sun.
pub fn mate_count(shafts: [Shaft], gear: Gear, mate: Gear, frame: ShaftId) -> Int? {
  spec counts = (gear_count(shafts, gear, frame), gear_count(shafts, mate, frame))
  claim (result is not none) == (counts.0 % counts.1 == 0 or counts.1 % counts.0 == 0)
  claim if result is some(count) { count == contacts_of_each(shafts, gear, mate, frame) }

  // A planet has one sun or ring, and that touches every planet, whatever copies its own shaft has.
  claim if carrier_of(shafts, mate.shaft) != frame { result == 1 }
  claim if carrier_of(shafts, gear.shaft) != frame and carrier_of(shafts, mate.shaft) == frame {
    result == shafts[mate.shaft].copies
  }

  own = copies_in(shafts[gear.shaft], frame)
  others = copies_in(shafts[mate.shaft], frame)
  if others % own == 0 { others / own } else if own % others == 0 { 1 } else { none }
}

fn copies_in(shaft: Shaft, frame: ShaftId) -> Count {
  if shaft.carrier == frame { shaft.copies } else { 1 }
}

pub fn OldLayout.teeth(self) -> Teeth {
  Teeth {
    ring: @ring.teeth,
    planet: @planet.teeth,
    sun: @sun.teeth,
    low_gear: @low_gear.teeth,
    middle_pinion: @middle_pinion.teeth,
    middle_gear: @middle_gear.teeth,
    high_pinion: @high_pinion.teeth,
  }
}

// Says how these gears differ from the old module's layout, or returns none if they have it.
pub fn OldLayout.mismatch(self, shafts: [Shaft], input: ShaftId, meshes: [Mesh]) -> Text? {
  if not @ring.is_internal or @ring.shaft != housing {
    return "{@ring.name} isn't an internal gear on the housing"
  }

  if shafts[@planet.shaft].carrier != input { return "the input doesn't carry {@planet.name}" }
  for (a, b) in [(@sun, @low_gear), (@middle_pinion, @middle_gear)] {
    if a.shaft != b.shaft { return "{a.name} and {b.name} aren't on the same shaft" }
  }

  pairs = [
    (@ring, @planet),
    (@planet, @sun),
    (@low_gear, @middle_pinion),
    (@middle_gear, @high_pinion),
  ]
  for (a, b) in pairs {
    if not meshes.any(mesh => mesh.joins(a, b)) { return "{a.name} and {b.name} don't mesh" }
  }

  if @sun.is_internal { return "{@sun.name} is internal" }
  main_shafts = [input, @sun.shaft, @middle_pinion.shaft, @high_pinion.shaft]
  if Set.of(main_shafts).size < main_shafts.size {
    return "it needs four different shafts in a row"
  }

  for shaft in main_shafts {
    if shafts[shaft].carrier != housing { return "{shafts[shaft].name} orbits" }
    if shafts[shaft].copies > 1 { return "{shafts[shaft].name} has copies" }
  }

  none
}
