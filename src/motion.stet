// What it means for a train to move. The solver's claims are in these terms, and none of this runs.
import ./train { Mesh, Train, housing }

// A speed for each shaft. Whole numbers are enough, since fractions can be scaled up to them.
pub spec data Motion { speeds: List<Int> }

pub spec fn Motion.speed(self, shaft: Int) -> Int { @speeds.get(shaft) else 0 }

// Seen from the frame, teeth pass the contact at the same rate on both gears. Two external gears
// turn in opposite directions, and a gear inside an internal one turns the same way.
pub spec fn Motion.slip(self, mesh: Mesh) -> Int {
  first = mesh.first.teeth * (@speed(mesh.first.shaft) - @speed(mesh.frame))
  second = mesh.second.teeth * (@speed(mesh.second.shaft) - @speed(mesh.frame))
  if mesh.first.is_internal or mesh.second.is_internal { first - second } else { first + second }
}

pub spec fn Motion.satisfies(self, shaft_count: Int, meshes: [Mesh]) -> Bool {
  @speeds.size == shaft_count and @speed(housing) == 0 and every mesh in meshes { @slip(mesh) == 0 }
}

pub spec fn Motion.is_possible(self, train: Train) -> Bool {
  @satisfies(train.shafts.size, train.meshes)
}

pub spec fn is_locked(train: Train) -> Bool {
  every motion: Motion {
    if motion.is_possible(train) { motion.speed(train.input) == 0 }
  }
}

// Whether the shaft can turn while the input is held still.
pub spec fn is_undetermined(train: Train, shaft: Int) -> Bool {
  any motion: Motion {
    motion.is_possible(train) and motion.speed(train.input) == 0 and motion.speed(shaft) != 0
  }
}

// The motion `a * x - b * y`.
pub spec fn mix(a: Int, x: Motion, b: Int, y: Motion) -> Motion {
  opaque

  claim result.speeds.size == x.speeds.size

  Motion { speeds: range_list(0, x.speeds.size).map(at => a * x.speed(at) - b * y.speed(at)) }
}

pub proof fn speed_of_mix(a: Int, x: Motion, b: Int, y: Motion, shaft: Int) {
  require x.speeds.size == y.speeds.size
  claim mix(a, x, b, y).speed(shaft) == a * x.speed(shaft) - b * y.speed(shaft)
}

// If a multiple of `z` is `a * x - b * y` on a mesh's three shafts, the same goes for its slip.
pub proof fn slip_is_linear(
  factor: Int,
  z: Motion,
  a: Int,
  x: Motion,
  b: Int,
  y: Motion,
  mesh: Mesh,
) {
  require every shaft in [mesh.first.shaft, mesh.second.shaft, mesh.frame] {
    z.speed(shaft) * factor == a * x.speed(shaft) - b * y.speed(shaft)
  }

  claim z.slip(mesh) * factor == a * x.slip(mesh) - b * y.slip(mesh)
}

pub proof fn slip_of_mix(a: Int, x: Motion, b: Int, y: Motion, mesh: Mesh) {
  require x.speeds.size == y.speeds.size
  claim mix(a, x, b, y).slip(mesh) == a * x.slip(mesh) - b * y.slip(mesh)

  speed_of_mix(a, x, b, y, mesh.first.shaft)
}

pub proof fn mix_satisfies(a: Int, x: Motion, b: Int, y: Motion, count: Int, meshes: [Mesh]) {
  require x.satisfies(count, meshes), y.satisfies(count, meshes)
  claim mix(a, x, b, y).satisfies(count, meshes)

  speed_of_mix(a, x, b, y, housing)
}
