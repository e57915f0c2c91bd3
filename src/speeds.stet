// Works out every shaft's speed from the tooth counts.
//
// Each mesh is a linear equation in the speeds of three shafts. The solver keeps a list of the
// independent ways that the train can move. It starts with each shaft turning alone, and each mesh
// takes one away, unless the earlier meshes already imply it. All the arithmetic is on integers.
part proofs/speeds

import big { Integer }
import ./fraction { Fraction, divide_exactly }
import ./motion {
  Motion, is_locked, is_undetermined, mix, mix_satisfies, slip_is_linear, slip_of_mix, speed_of_mix,
}
import ./rates
import ./train { Gear, Mesh, ShaftId, Train, housing }

// How far each shaft turns in the same time.
pub type Speeds { turns: List<Integer>, pub readonly input: ShaftId }

// How many times a second a shaft was seen to turn in the housing, in either direction.
pub data Reading { shaft: ShaftId, hertz: Fraction }

pub type Unsolvable =
  | locked(Mesh)                 // The input can't turn once this mesh is added.
  | undetermined(List<ShaftId>)  // These shafts can turn while the input is held still.

// One way that the train can move. It turns `own_shaft`, and none of the others in its list does.
type Freedom { own_shaft: ShaftId, turns: List<Integer> }

spec fn motion_of(turns: [Integer]) -> Motion { Motion { speeds: turns.map(each => each.value()) } }

pub spec fn Speeds.motion(self) -> Motion { motion_of(@turns) }

// How many times `shaft` turns, as seen from `frame`, in one turn of the input.
pub fn Speeds.ratio(self, shaft: ShaftId, frame: ShaftId = housing) -> Fraction {
  claim result.is_quotient(@motion().speed(shaft) - @motion().speed(frame), @motion().speed(@input))

  Fraction.of(@turns[shaft].sub(@turns[frame]), @turns[@input])
}

// How many times a second `shaft` turns, in either direction, as seen from `frame`.
pub fn Speeds.hertz(self, shaft: ShaftId, frame: ShaftId, input_hertz: Fraction) -> Fraction {
  claim rates.turns(self, shaft, frame).scaled(input_hertz).equals(result)

  ratio = @ratio(shaft, frame).abs()
  prove rates.turns(self, shaft, frame).equals(ratio)
  ratio.mul(input_hertz)
}

// Whether this speed of the input turns the reading's shaft at exactly the reading's speed.
pub spec fn Speeds.explains(self, input_hertz: Fraction, reading: Reading) -> Bool {
  rates.turns(self, reading.shaft, housing).scaled(input_hertz).equals(reading.hertz)
}

// Works back to how many times a second the input turns, from a shaft that isn't standing still.
pub fn Speeds.input_hertz(self, reading: Reading) -> Fraction {
  claim @explains(result, reading)

  // No other speed of the input would do, so it's the one that could have been given instead.
  claim every other: Fraction {
    if @explains(other, reading) { rates.of(other).equals(result) }
  } by {
    rates.only_one_factor(rates.turns(self, reading.shaft, housing), other, result, reading.hertz)
  }

  claim if reading.shaft == @input and @motion().speed(housing) == 0 {
    rates.of(reading.hertz).equals(result)
  }

  ratio = @ratio(reading.shaft).abs()
  prove rates.turns(self, reading.shaft, housing).equals(ratio)
  hertz = reading.hertz.div(ratio)
  proof rates.rate_of_product(
    rates.turns(self, reading.shaft, housing),
    ratio,
    hertz,
    reading.hertz,
  )
  hertz
}

pub fn solve(train: Train) -> Speeds {
  // The input turns, and no mesh slips.
  claim if succeeds {
    result.input == train.input
      and result.motion().speed(train.input) != 0
      and result.motion().is_possible(train)
  }

  // A train is refused if it's locked or has an undetermined shaft, and not otherwise.
  claim (fails :locked(_)) == is_locked(train)
  claim if succeeds {
    every shaft in 0..train.shafts.size { not is_undetermined(train, shaft) }
  }

  claim if fails :undetermined(shafts) {
    shafts.size > 0
      and (every shaft in shafts { is_undetermined(train, shaft) })
      and every shaft in 0..train.shafts.size {
        if is_undetermined(train, shaft) { shafts.has(shaft) }
      }
  }

  shaft_count = train.shafts.size
  var freedoms = each_shaft_alone(shaft_count)
  for at, mesh in train.meshes {
    // The freedoms describe every motion that the meshes so far allow, and no other.
    invariant is_basis(freedoms, shaft_count, train.meshes[..at])

    constrain(edit freedoms, mesh)
    if not can_turn(freedoms, train.input) {
      proof locks(train, freedoms, at + 1)
      fail Unsolvable.locked(mesh)
    }
  }

  driven =
    freedoms.first_where(freedom => freedom.moves(train.input)) else panic("the train isn't locked")
  speeds = Speeds { turns: driven.turns, input: train.input }

  // Any freedom that's left with the input held is one that the input doesn't decide.
  held = brake(train.input)
  spec unheld = freedoms
  constrain(edit freedoms, held)
  proof stays_a_basis(unheld, freedoms, shaft_count, train.meshes, held)
  prove every shaft in 0..shaft_count {
    is_undetermined(train, shaft) == any freedom in freedoms { freedom.speed(shaft) != 0 }
  } by {
    finds_undetermined(train, freedoms, held, shaft)
  }

  prove if freedoms.size > 0 {
    freedoms[0].speed(freedoms[0].own_shaft) != 0 and freedoms[0].own_shaft < shaft_count
  }

  if not freedoms.is_empty() {
    fail Unsolvable.undetermined(turning_shafts(freedoms, shaft_count))
  }

  speeds
}

// Before any gears mesh, each shaft but the housing can turn alone.
fn each_shaft_alone(shaft_count: Size) -> List<Freedom> {
  require shaft_count >= 1

  claim is_basis(result, shaft_count, [])

  freedoms = List.filled_by(shaft_count - 1, at => Freedom.alone(at + 1, shaft_count))
  prove every motion: Motion {
    if motion.satisfies(shaft_count, []) and holds_own_shafts(motion, freedoms) { is_still(motion) }
  } by {
    prove every shaft in 1..shaft_count {
      freedoms[shaft - 1].own_shaft == shaft and motion.speed(shaft) == 0
    }
  }

  freedoms
}

// A mesh with the housing, which holds a shaft still.
fn brake(shaft: ShaftId) -> Mesh {
  claim every motion: Motion {
    motion.slip(result) == motion.speed(shaft) - motion.speed(housing)
  }

  Mesh {
    first: Gear { name: "", shaft, teeth: 1, is_internal: false },
    second: Gear { name: "", shaft: housing, teeth: 1, is_internal: false },
    frame: housing,
  }
}

fn can_turn(freedoms: [Freedom], shaft: ShaftId) -> Bool {
  claim result == any freedom in freedoms { freedom.speed(shaft) != 0 }

  freedoms.any(freedom => freedom.moves(shaft))
}

fn turning_shafts(freedoms: [Freedom], shaft_count: Size) -> List<ShaftId> {
  claim every shaft in result { shaft < shaft_count }
  claim every shaft in 0..shaft_count {
    result.has(shaft) == any freedom in freedoms { freedom.speed(shaft) != 0 }
  }

  var shafts = List<ShaftId>()
  for shaft in 0..shaft_count {
    if can_turn(freedoms, shaft) { shafts.push(shaft) }
  }

  shafts
}

// Gives up one freedom in which the mesh slips, and uses it to cancel the slip in the others.
fn constrain(edit freedoms: List<Freedom>, mesh: Mesh) {
  claim is_constrained(old freedoms, freedoms, mesh)

  at = freedoms.find_where(freedom => not freedom.slip(mesh).is_zero()) else return
  pivot = freedoms.remove(at)
  for edit freedom in freedoms { freedom.cancel_slip(pivot, mesh) }
}

fn Freedom.alone(own_shaft: ShaftId, shaft_count: Size) -> Freedom {
  claim result.own_shaft == own_shaft and result.turns.size == shaft_count
  claim every shaft in 0..shaft_count { (result.speed(shaft) != 0) == (shaft == own_shaft) }

  turns = List.filled_by(shaft_count, at => Integer.from_int(if at == own_shaft { 1 } else { 0 }))
  Freedom { own_shaft, turns }
}

fn Freedom.moves(self, shaft: ShaftId) -> Bool {
  claim result == (@speed(shaft) != 0)

  not @turns[shaft].is_zero()
}

// How many teeth one gear would skip past the other.
fn Freedom.slip(self, mesh: Mesh) -> Integer {
  claim result.value() == @motion().slip(mesh)

  first = @turns[mesh.first.shaft].sub(@turns[mesh.frame]).mul_int(mesh.first.teeth)
  second = @turns[mesh.second.shaft].sub(@turns[mesh.frame]).mul_int(mesh.second.teeth)
  if mesh.first.is_internal or mesh.second.is_internal {
    first.sub(second)
  } else {
    first.add(second)
  }
}

fn Freedom.cancel_slip(edit self, pivot: Freedom, mesh: Mesh) {
  require pivot.turns.size == @turns.size
  proved require pivot.motion().slip(mesh) != 0

  claim is_canceled(old self, self, pivot, mesh)

  own_slip = @slip(mesh)
  if own_slip.is_zero() { return }

  pivot_slip = pivot.slip(mesh)
  mixed =
    List.filled_by(@turns.size, at => @turns[at].mul(pivot_slip).sub(pivot.turns[at].mul(own_slip)))

  // Without this, the numbers could double in length at each mesh.
  factor = common_factor(mixed)
  @turns = mixed.map(turns => divide_exactly(turns, factor))
  prove @turns.size > 0
    and @turns[0].value() * factor.value() == mixed[0].value()
    and factor.value() != 0
  proof mix_cancels(old self, self, pivot, mesh, factor.value())
}

fn common_factor(numbers: [Integer]) -> Integer {
  var factor = big.Nat.zero()
  for number in numbers { factor = factor.gcd(number.magnitude) }
  factor.to_integer()
}
