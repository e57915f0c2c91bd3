// Finds the planetary tooth counts that look mistyped.
import ./train { Gear, Mesh, Shaft, Train, housing }

// Real gears have shifted profiles, so a ring may have this many teeth more or fewer.
const allowance = 4

// A ring and a sun that mesh with the same orbiting gear, and share its carrier's axis.
pub data Stage { ring: Gear, planet: Gear, sun: Gear }

// How many teeth the ring has if no profile is shifted.
pub fn Stage.standard_ring_teeth(self) -> i128 { i128(@sun.teeth) + 2 * i128(@planet.teeth) }

// They're in the order of the ring's mesh, and then of the sun's.
pub fn doubtful_stages(train: Train) -> List<Stage> {
  contacts = train.meshes.filter_map(mesh => contact_of(train.shafts, mesh))
  var found = List<Stage>()
  for outer in contacts {
    if not outer.central.is_internal { continue }
    for inner in contacts {
      if inner.central.is_internal or inner.planet != outer.planet { continue }
      stage = Stage { ring: outer.central, planet: outer.planet, sun: inner.central }
      gap = stage.ring.teeth - stage.standard_ring_teeth()
      if gap < -allowance or gap > allowance { found.push(stage) }
    }
  }

  found
}

// A mesh between a gear that orbits and one on its carrier's axis.
data Contact { planet: Gear, central: Gear }

fn contact_of(shafts: [Shaft], mesh: Mesh) -> Contact? {
  if mesh.frame == housing { return none }
  is_carried = (
    shafts[mesh.first.shaft].carrier == mesh.frame,
    shafts[mesh.second.shaft].carrier == mesh.frame,
  )
  match is_carried {
    (true, false) => Contact { planet: mesh.first, central: mesh.second }
    (false, true) => Contact { planet: mesh.second, central: mesh.first }
    else => none
  }
}
