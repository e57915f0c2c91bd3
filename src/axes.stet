// Which shaft a mesh has to be seen from, and how many gears take part in it. The claims of the
// parser and of the frequencies are in these terms, and none of this runs.
import ./train { Bearing, Gear, Mesh, Shaft, Train, housing }

// The housing comes first, and every other shaft comes after its carrier.
pub spec fn are_in_order(shafts: [Shaft]) -> Bool {
  shafts.size > 0
    and shafts[housing].carrier == housing
    and every id in 1..shafts.size { shafts[id].carrier < id }
}

pub spec fn carrier_of(shafts: [Shaft], shaft: Int) -> Int {
  shafts.get(shaft)?.carrier else housing
}

pub spec fn has_orbiting_race(shafts: [Shaft], bearing: Bearing) -> Bool {
  any race in [bearing.shaft, bearing.support] { carrier_of(shafts, race) != housing }
}

// Whether a gear on `shaft` can be centered on the axis of `frame`, as a sun or a ring is. It
// either turns in what carries the frame, or is fixed to that.
pub spec fn can_share_axis(shafts: [Shaft], shaft: Int, frame: Int) -> Bool {
  carrier_of(shafts, frame) == carrier_of(shafts, shaft) or carrier_of(shafts, frame) == shaft
}

// Whether the axes of gears on `a` and `b` both stand still, as seen from `frame`. It has to carry
// both of them, or carry one around the other.
pub spec fn holds_axes(shafts: [Shaft], frame: Int, a: Int, b: Int) -> Bool {
  match (carrier_of(shafts, a) == frame, carrier_of(shafts, b) == frame) {
    (true, true) => true
    (true, false) => can_share_axis(shafts, b, frame)
    (false, true) => can_share_axis(shafts, a, frame)
    (false, false) => false
  }
}

pub spec fn has_right_frame(shafts: [Shaft], mesh: Mesh) -> Bool {
  mesh.first.shaft < shafts.size
    and mesh.second.shaft < shafts.size
    and holds_axes(shafts, mesh.frame, mesh.first.shaft, mesh.second.shaft)
}

// The parser only makes trains like this.
pub spec fn is_well_formed(train: Train) -> Bool {
  are_in_order(train.shafts) and every mesh in train.meshes { has_right_frame(train.shafts, mesh) }
}

// How many of this gear take part in a mesh. Only one can be on the frame's own axis, however many
// copies its shaft has elsewhere.
pub spec fn gear_count(shafts: [Shaft], gear: Gear, frame: Int) -> Int {
  shaft = shafts.get(gear.shaft) else return 1
  if shaft.carrier == frame { shaft.copies } else { 1 }
}

// Each of the more numerous gears touches one of the others, and these share the contacts evenly.
pub spec fn contacts_of_each(shafts: [Shaft], gear: Gear, mate: Gear, frame: Int) -> Int {
  own = gear_count(shafts, gear, frame)
  max(own, gear_count(shafts, mate, frame)) / max(own, 1)
}
