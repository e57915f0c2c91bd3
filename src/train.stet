// A gear train: its shafts, the gears on them, and which gears are in contact.
import ./old_module { Count, Geometry, Teeth }

// A position in a Train's shafts.
pub type ShaftId = Size

// The housing is a shaft that never turns, so that a gear can be fixed to it.
pub const housing: ShaftId = 0

// A shaft's axis is fixed in its carrier. That's the housing, unless the shaft orbits. `copies`
// counts the identical shafts on that carrier, such as three planets.
pub data Shaft { name: Text, carrier: ShaftId, copies: Count }

pub data Gear { name: Text, shaft: ShaftId, teeth: Count, is_internal: Bool }

// Seen from the shaft `frame`, the axes of both gears stand still.
pub data Mesh { first: Gear, second: Gear, frame: ShaftId }

// One race turns with `shaft`, and the other with `support`.
pub data Bearing { name: Text, shaft: ShaftId, support: ShaftId, geometry: Geometry }

// Which gear plays each part in the one layout that the old module knows.
pub data OldLayout {
  ring: Gear,
  planet: Gear,
  sun: Gear,
  low_gear: Gear,
  middle_pinion: Gear,
  middle_gear: Gear,
  high_pinion: Gear,
}

pub data Train {
  shafts: List<Shaft>,
  input: ShaftId,
  meshes: List<Mesh>,
  bearings: List<Bearing> = [],
  old_layout: OldLayout? = none,
} where housing < input < shafts.size

pub fn Mesh.name(self) -> Text { "{@first.name} with {@second.name}" }

pub fn Mesh.joins(self, a: Gear, b: Gear) -> Bool {
  (@first == a and @second == b) or (@first == b and @second == a)
}

// The shaft that this bearing holds in its carrier, whichever race was named first. It's none if
// neither shaft carries the other.
pub fn Bearing.carried_shaft(self, shafts: [Shaft]) -> ShaftId? {
  if shafts[@shaft].carrier == @support { return @shaft }
  if shafts[@support].carrier == @shaft { return @support }
  none
}

// Finds the shaft from which the axes of both `a` and `b` stand still. If there's none, gears on
// them can't stay in contact.
pub fn common_frame(shafts: [Shaft], a: ShaftId, b: ShaftId) -> ShaftId? {
  if stands_still_in(shafts, b, shafts[a].carrier) { return shafts[a].carrier }
  if stands_still_in(shafts, a, shafts[b].carrier) { return shafts[b].carrier }
  none
}

// A shaft that meshes with a carrier's planets, as a sun or a ring does, shares the carrier's axis.
fn stands_still_in(shafts: [Shaft], shaft: ShaftId, frame: ShaftId) -> Bool {
  support = shafts[frame].carrier
  shafts[shaft].carrier == frame or shafts[shaft].carrier == support or shaft == support
}

// How many copies of `mate` each `gear` touches, or none if they can't be shared out evenly. With
// three planets, a sun touches three, and each planet touches one sun.
pub fn mate_count(shafts: [Shaft], gear: Gear, mate: Gear, frame: ShaftId) -> Int? {
  own = copies_in(shafts[gear.shaft], frame)
  others = copies_in(shafts[mate.shaft], frame)
  if others % own == 0 { others / own } else if own % others == 0 { 1 } else { none }
}

fn copies_in(shaft: Shaft, frame: ShaftId) -> Count {
  if shaft.carrier == frame { shaft.copies } else { 1 }
}

pub fn OldLayout.teeth(self) -> Teeth {
  Teeth {
    ring: @ring.teeth,
    planet: @planet.teeth,
    sun: @sun.teeth,
    low_gear: @low_gear.teeth,
    middle_pinion: @middle_pinion.teeth,
    middle_gear: @middle_gear.teeth,
    high_pinion: @high_pinion.teeth,
  }
}

// Says how these gears differ from the old module's layout, or returns none if they have it.
pub fn OldLayout.mismatch(self, shafts: [Shaft], input: ShaftId, meshes: [Mesh]) -> Text? {
  if not @ring.is_internal or @ring.shaft != housing {
    return "{@ring.name} isn't an internal gear on the housing"
  }

  if shafts[@planet.shaft].carrier != input { return "the input doesn't carry {@planet.name}" }
  for (a, b) in [(@sun, @low_gear), (@middle_pinion, @middle_gear)] {
    if a.shaft != b.shaft { return "{a.name} and {b.name} aren't on the same shaft" }
  }

  pairs = [
    (@ring, @planet),
    (@planet, @sun),
    (@low_gear, @middle_pinion),
    (@middle_gear, @high_pinion),
  ]
  for (a, b) in pairs {
    if not meshes.any(mesh => mesh.joins(a, b)) { return "{a.name} and {b.name} don't mesh" }
  }

  if @sun.is_internal { return "{@sun.name} is internal" }
  main_shafts = [input, @sun.shaft, @middle_pinion.shaft, @high_pinion.shaft]
  if Set.of(main_shafts).size < main_shafts.size {
    return "it needs four different shafts in a row"
  }

  for shaft in main_shafts {
    if shafts[shaft].carrier != housing { return "{shafts[shaft].name} orbits" }
    if shafts[shaft].copies > 1 { return "{shafts[shaft].name} has copies" }
  }

  none
}
