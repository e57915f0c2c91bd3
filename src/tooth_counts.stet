// Finds the planetary tooth counts that look mistyped.
import ./contacts { Contact, Contacts, is_ring, is_sun }
import ./train { Gear, Train }

// Real gears have shifted profiles, so a ring may have this many teeth more or fewer.
const allowance = 4

// A ring and a sun that mesh with the same orbiting gear, and share its carrier's axis.
pub data Stage { ring: Gear, planet: Gear, sun: Gear }

// How many teeth the ring has if no profile is shifted.
pub fn Stage.standard_ring_teeth(self) -> i128 {
  claim result == @sun.teeth + 2 * @planet.teeth

  i128(@sun.teeth) + 2 * i128(@planet.teeth)
}

spec fn is_doubtful(train: Train, stage: Stage) -> Bool {
  is_ring(train, stage.ring, stage.planet)
    and is_sun(train, stage.sun, stage.planet)
    and (stage.ring.teeth - stage.sun.teeth - 2 * stage.planet.teeth).abs() > 4
}

// They're in the order of the ring's mesh, and then of the sun's.
pub fn doubtful_stages(contacts: Contacts) -> List<Stage> {
  // It finds every stage that's more than 4 teeth out, and nothing else.
  claim every stage: Stage {
    if is_doubtful(contacts.train, stage) { result.has(stage) }
  }

  claim every stage in result { is_doubtful(contacts.train, stage) }

  var found = List<Stage>()
  for at, Contact { planet, central: ring } in contacts.with_rings {
    invariant every stage: Stage {
      if is_doubtful(contacts.train, stage)
          and contacts.with_rings[..at].has(Contact { planet: stage.planet, central: stage.ring }) {
        found.has(stage)
      }
    }

    found.append(doubtful_with(ring, planet, contacts.suns_of(planet)))
  }

  found
}

// The doubtful stages that have this ring and planet.
fn doubtful_with(ring: Gear, planet: Gear, suns: [Gear]) -> List<Stage> {
  claim every stage: Stage {
    result.has(stage)
      == (stage.ring == ring
        and stage.planet == planet
        and suns.has(stage.sun)
        and stage.is_far_out())
  }

  suns.map(sun => Stage { ring, planet, sun }).filter(stage => stage.is_far_out())
}

fn Stage.is_far_out(self) -> Bool {
  gap = @ring.teeth - @standard_ring_teeth()
  gap < -allowance or gap > allowance
}
