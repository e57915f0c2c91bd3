// Works out every shaft's speed from the tooth counts.
//
// Each mesh is a linear equation in the speeds of three shafts. The solver keeps a list of the
// independent ways that the train can move. It starts with each shaft turning alone, and each mesh
// takes one away, unless the earlier meshes already imply it. All the arithmetic is on integers.
import big { Integer }
import ./fraction { Fraction, divide_exactly }
import ./train { Gear, Mesh, ShaftId, Train, housing }

// How far each shaft turns in the same time.
pub type Speeds { turns: List<Integer>, input: ShaftId }

pub type Unsolvable =
  | locked(Mesh)                 // The input can't turn once this mesh is added.
  | undetermined(List<ShaftId>)  // These shafts can turn while the input is held still.

// One way that the train can move. It turns `own_shaft`, and none of the others in its list does.
type Freedom { own_shaft: ShaftId, turns: List<Integer> }

// How many times `shaft` turns, as seen from `frame`, in one turn of the input.
pub fn Speeds.ratio(self, shaft: ShaftId, frame: ShaftId = housing) -> Fraction {
  Fraction.of(@turns[shaft].sub(@turns[frame]), @turns[@input])
}

pub fn solve(train: Train) -> Speeds {
  shaft_count = train.shafts.size
  var freedoms = List.filled_by(shaft_count - 1, at => Freedom.alone(at + 1, shaft_count))
  for mesh in train.meshes {
    constrain(edit freedoms, mesh)
    if not can_turn(freedoms, train.input) { fail Unsolvable.locked(mesh) }
  }

  driven =
    freedoms.first_where(freedom => freedom.moves(train.input)) else panic("the train isn't locked")
  speeds = Speeds { turns: driven.turns, input: train.input }

  // Any freedom that's left with the input held is one that the input doesn't decide.
  constrain(edit freedoms, brake(train.input))
  if not freedoms.is_empty() {
    fail Unsolvable.undetermined(turning_shafts(freedoms, shaft_count))
  }

  speeds
}

// A mesh with the housing, which holds a shaft still.
fn brake(shaft: ShaftId) -> Mesh {
  Mesh {
    first: Gear { name: "", shaft, teeth: 1, is_internal: false },
    second: Gear { name: "", shaft: housing, teeth: 1, is_internal: false },
    frame: housing,
  }
}

fn can_turn(freedoms: [Freedom], shaft: ShaftId) -> Bool {
  freedoms.any(freedom => freedom.moves(shaft))
}

fn turning_shafts(freedoms: [Freedom], shaft_count: Size) -> List<ShaftId> {
  var shafts = List<ShaftId>()
  for shaft in 0..shaft_count {
    if can_turn(freedoms, shaft) { shafts.push(shaft) }
  }

  shafts
}

// Gives up one freedom in which the mesh slips, and uses it to cancel the slip in the others.
fn constrain(edit freedoms: List<Freedom>, mesh: Mesh) {
  at = freedoms.find_where(freedom => not freedom.slip(mesh).is_zero()) else return
  pivot = freedoms.remove(at)
  for edit freedom in freedoms { freedom.cancel_slip(pivot, mesh) }
}

fn Freedom.alone(own_shaft: ShaftId, shaft_count: Size) -> Freedom {
  turns = List.filled_by(shaft_count, at => Integer.from_int(if at == own_shaft { 1 } else { 0 }))
  Freedom { own_shaft, turns }
}

fn Freedom.moves(self, shaft: ShaftId) -> Bool { not @turns[shaft].is_zero() }

// How many teeth one gear would skip past the other.
fn Freedom.slip(self, mesh: Mesh) -> Integer {
  first = @turns[mesh.first.shaft].sub(@turns[mesh.frame]).mul_int(mesh.first.teeth)
  second = @turns[mesh.second.shaft].sub(@turns[mesh.frame]).mul_int(mesh.second.teeth)
  if mesh.first.is_internal or mesh.second.is_internal {
    first.sub(second)
  } else {
    first.add(second)
  }
}

fn Freedom.cancel_slip(edit self, pivot: Freedom, mesh: Mesh) {
  own_slip = @slip(mesh)
  if own_slip.is_zero() { return }

  pivot_slip = pivot.slip(mesh)
  mixed =
    List.filled_by(@turns.size, at => @turns[at].mul(pivot_slip).sub(pivot.turns[at].mul(own_slip)))

  // Without this, the numbers could double in length at each mesh.
  factor = common_factor(mixed)
  @turns = mixed.map(turns => divide_exactly(turns, factor))
}

fn common_factor(numbers: [Integer]) -> Integer {
  var factor = big.Nat.zero()
  for number in numbers { factor = factor.gcd(number.magnitude) }
  factor.to_integer()
}
