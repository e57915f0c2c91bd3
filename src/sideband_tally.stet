// Keeps track of the sidebands that one method's entries show, to find those on both sides of a
// centre. One sideband alone can fit by chance.
import ./matching { Harmonic, Match }

// A harmonic of the centre of a fault's sidebands. `fault` is its position in the method's signals.
pub data Centre { fault: Size, harmonic: Harmonic }

// The offsets that were shown around a centre, once each and rising.
pub data Family { centre: Centre, offsets: List<Int> }

pub type Tally { offsets: Map<Centre, Set<Int>> }

pub fn Tally.new() -> Tally { Tally { offsets: Map() } }

pub fn Tally.add(edit self, matches: [Match]) {
  for found in matches {
    if found.offset == 0 { continue }
    centre = Centre { fault: found.position, harmonic: found.harmonic }
    @offsets.get_or_insert(centre, Set()).add(found.offset)
  }
}

// They're in the order of their faults, and then of their harmonics.
pub fn Tally.on_both_sides(self) -> List<Family> {
  var families = List<Family>()
  for centre, shown in @offsets {
    if shown.any(offset => offset < 0) and shown.any(offset => offset > 0) {
      families.push(Family { centre, offsets: shown.keys().sorted() })
    }
  }

  families.sort_by(family => (family.centre.fault, family.centre.harmonic))
  families
}
