// Keeps track of the sidebands that count by one method, to find those on both sides of a centre.
// One sideband alone can fit by chance.
import ./fraction { Fraction }
import ./matching { Harmonic, Match }
import ./signals { Part }

// A harmonic of the centre of a fault's sidebands. `part` and `cause` name it, and `rank` is its
// match's.
pub data Centre { part: Part, cause: Text, harmonic: Harmonic, rank: Size }

// The offsets that count around a centre.
pub data Family { centre: Centre, offsets: List<Int> }

pub type Tally { offsets: Map<Centre, Set<Int>> }

pub spec fn Tally.has(self, centre: Centre, offset: Int) -> Bool {
  @offsets.get(centre) is some(counted) and counted.has(offset)
}

spec fn Tally.is_on_both_sides(self, centre: Centre) -> Bool {
  (any offset: Int { offset < 0 and @has(centre, offset) })
    and any offset: Int { offset > 0 and @has(centre, offset) }
}

// Whether the family has just its centre's offsets, once each and rising.
spec fn Tally.lists(self, family: Family) -> Bool {
  (every offset: Int { family.offsets.has(offset) == @has(family.centre, offset) })
    and every at in 1..family.offsets.size { family.offsets[at - 1] < family.offsets[at] }
}

spec fn Centre.is_before(self, other: Centre) -> Bool {
  if @rank != other.rank { return @rank < other.rank }
  if @harmonic != other.harmonic { return @harmonic < other.harmonic }
  (Int(@part.kind), @part.name, @cause) < (Int(other.part.kind), other.part.name, other.cause)
}

// Whether a peak that has these matches shows the sideband, and is nearer to it than to its centre.
pub spec fn counts(peak: Fraction, matches: [Match], centre: Centre, offset: Int) -> Bool {
  any found in matches {
    found.fit is :sideband(sideband)
      and found.rank == centre.rank
      and found.signal.part == centre.part
      and sideband.series.cause == centre.cause
      and sideband.harmonic == centre.harmonic
      and sideband.offset == offset
      and sideband.beats_centre(peak)
  }
}

pub fn Tally.new() -> Tally {
  claim every centre: Centre {
    every offset: Int { not result.has(centre, offset) }
  }

  Tally { offsets: Map() }
}

pub fn Tally.add(edit self, peak: Fraction, matches: [Match]) {
  claim every centre: Centre {
    every offset: Int {
      @has(centre, offset)
        == ((old self).has(centre, offset) or counts(peak, matches, centre, offset))
    }
  }

  for found in matches {
    if found.fit is :sideband(sideband) and sideband.is_nearer_than_centre(peak) {
      centre = Centre {
        part: found.signal.part,
        cause: sideband.series.cause,
        harmonic: sideband.harmonic,
        rank: found.rank,
      }

      @offsets.get_or_insert(centre, Set()).add(sideband.offset)
    }
  }
}

pub fn Tally.on_both_sides(self) -> List<Family> {
  // A centre is listed exactly when it has a sideband on each side, and then with all of them.
  claim every centre: Centre {
    (any family in result { family.centre == centre }) == @is_on_both_sides(centre)
  }

  claim every family in result { @lists(family) }

  // None is repeated, and their order doesn't depend on when they were added.
  claim every at in 1..result.size { result[at - 1].centre.is_before(result[at].centre) }

  centres = @offsets.keys().sorted_by(centre => centre.sort_key())
  prove every j in 0..centres.size {
    every i in 0..j { centres[i].is_before(centres[j]) }
  }

  var families = List<Family>()
  for at, centre in centres {
    invariant every family in families { centres[..at].has(family.centre) }
    invariant every family in families { @is_on_both_sides(family.centre) and @lists(family) }
    invariant every done in centres[..at] {
      if @is_on_both_sides(done) {
        any family in families { family.centre == done }
      }
    }

    if @family(centre) is some(family) { families.push(family) }
  }

  families
}

// One method's faults never share a rank. The names are there so that no two centres can tie.
fn Centre.sort_key(self) -> (Int, Int, Int, Str, Str) {
  (@rank, @harmonic, Int(@part.kind), @part.name, @cause)
}

fn Tally.family(self, centre: Centre) -> Family? {
  claim (result is not none) == @is_on_both_sides(centre)
  claim if result is some(family) { family.centre == centre and @lists(family) }

  offsets = (try @offsets.get(centre)).keys().sorted()
  prove every offset: Int { offsets.has(offset) == @has(centre, offset) }
  if offsets.any(offset => offset < 0) and offsets.any(offset => offset > 0) {
    Family { centre, offsets }
  } else {
    none
  }
}
