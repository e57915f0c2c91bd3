// Finds the planetary tooth counts that look mistyped.
import ./axes { are_in_order, has_right_frame }
import ./contacts { Contact, circles, contacts_in }
import ./train { Gear, Train }

// Real gears have shifted profiles, so a ring may have this many teeth more or fewer.
const allowance = 4

// A ring and a sun that mesh with the same orbiting gear, and share its carrier's axis.
pub data Stage { ring: Gear, planet: Gear, sun: Gear }

// How many teeth the ring has if no profile is shifted.
pub fn Stage.standard_ring_teeth(self) -> i128 {
  claim result == @sun.teeth + 2 * @planet.teeth

  i128(@sun.teeth) + 2 * i128(@planet.teeth)
}

spec fn is_doubtful(train: Train, stage: Stage) -> Bool {
  stage.ring.is_internal
    and not stage.sun.is_internal
    and circles(train, stage.planet, stage.ring)
    and circles(train, stage.planet, stage.sun)
    and (stage.ring.teeth - stage.sun.teeth - 2 * stage.planet.teeth).abs() > 4
}

// They're in the order of the ring's mesh, and then of the sun's.
pub fn doubtful_stages(train: Train) -> List<Stage> {
  proved require are_in_order(train.shafts),
    every mesh in train.meshes { has_right_frame(train.shafts, mesh) }

  // It finds every stage that's more than 4 teeth out, and nothing else.
  claim every stage: Stage {
    if is_doubtful(train, stage) { result.has(stage) }
  }

  claim every stage in result { is_doubtful(train, stage) }

  contacts = contacts_in(train)
  var found = List<Stage>()
  for at, outer in contacts {
    invariant every stage: Stage {
      if is_doubtful(train, stage)
          and contacts[..at].has(Contact { planet: stage.planet, central: stage.ring }) {
        found.has(stage)
      }
    }

    if outer.central.is_internal {
      found.append(doubtful_with(outer.central, outer.planet, contacts))
    }
  }

  found
}

// The doubtful stages that have this ring and planet.
fn doubtful_with(ring: Gear, planet: Gear, contacts: [Contact]) -> List<Stage> {
  claim every stage: Stage {
    result.has(stage)
      == (stage.ring == ring
        and stage.planet == planet
        and not stage.sun.is_internal
        and contacts.has(Contact { planet, central: stage.sun })
        and stage.is_far_out())
  }

  contacts
    .filter(contact => contact.planet == planet and not contact.central.is_internal)
    .map(contact => Stage { ring, planet, sun: contact.central })
    .filter(stage => stage.is_far_out())
}

fn Stage.is_far_out(self) -> Bool {
  gap = @ring.teeth - @standard_ring_teeth()
  gap < -allowance or gap > allowance
}
