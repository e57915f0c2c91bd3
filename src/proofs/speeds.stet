// Why the solver's list of freedoms always describes every way that the train can move.
part of speeds

spec fn Freedom.motion(self) -> Motion { motion_of(@turns) }
spec fn Freedom.speed(self, shaft: Int) -> Int { @motion().speed(shaft) }

// Each freedom is a possible motion, and it alone turns its own shaft.
spec fn are_independent(freedoms: [Freedom], count: Int, meshes: [Mesh]) -> Bool {
  (every freedom in freedoms { freedom.motion().satisfies(count, meshes) })
    and every i in 0..freedoms.size {
      every j in 0..freedoms.size { (freedoms[i].speed(freedoms[j].own_shaft) != 0) == (i == j) }
    }
}

spec fn holds_own_shafts(motion: Motion, freedoms: [Freedom]) -> Bool {
  every freedom in freedoms { motion.speed(freedom.own_shaft) == 0 }
}

spec fn is_still(motion: Motion) -> Bool {
  every speed in motion.speeds { speed == 0 }
}

// None is missing: holding each freedom's own shaft holds the whole train.
spec fn are_complete(freedoms: [Freedom], count: Int, meshes: [Mesh]) -> Bool {
  every motion: Motion {
    if motion.satisfies(count, meshes) and holds_own_shafts(motion, freedoms) { is_still(motion) }
  }
}

spec fn is_basis(freedoms: [Freedom], count: Int, meshes: [Mesh]) -> Bool {
  are_independent(freedoms, count, meshes) and are_complete(freedoms, count, meshes)
}

// What `cancel_slip` does to one freedom.
spec fn is_canceled(before: Freedom, after: Freedom, pivot: Freedom, mesh: Mesh) -> Bool {
  after.own_shaft == before.own_shaft
    and after.turns.size == before.turns.size
    and after.motion().slip(mesh) == 0
    and (every other: Mesh {
      if before.motion().slip(other) == 0 and pivot.motion().slip(other) == 0 {
        after.motion().slip(other) == 0
      }
    })
    and every shaft: ShaftId {
      if pivot.speed(shaft) == 0 { (after.speed(shaft) == 0) == (before.speed(shaft) == 0) }
    }
}

// What `constrain` does to the list.
spec fn is_constrained(before: [Freedom], after: [Freedom], mesh: Mesh) -> Bool {
  at = before.find_where(freedom => freedom.motion().slip(mesh) != 0) else return after == before
  after.size == before.size - 1 and every i in 0..after.size {
    is_canceled(before.without(at)[i], after[i], before[at], mesh)
  }
}

// Whether `factor * after` is the mix of `before` and `pivot` in which the mesh doesn't slip.
spec fn is_reduced_mix(
  before: Motion,
  after: Motion,
  pivot: Motion,
  mesh: Mesh,
  factor: Int,
) -> Bool {
  after.speeds.size == before.speeds.size
    and pivot.speeds.size == before.speeds.size
    and every at in 0..after.speeds.size {
      after.speeds[at] * factor
        == pivot.slip(mesh) * before.speeds[at] - before.slip(mesh) * pivot.speeds[at]
    }
}

proof fn reduced_speed(
  before: Motion,
  after: Motion,
  pivot: Motion,
  mesh: Mesh,
  factor: Int,
  shaft: Int,
) {
  require is_reduced_mix(before, after, pivot, mesh, factor)
  claim after.speed(shaft) * factor
    == pivot.slip(mesh) * before.speed(shaft) - before.slip(mesh) * pivot.speed(shaft)
}

proof fn reduced_slip(
  before: Motion,
  after: Motion,
  pivot: Motion,
  mesh: Mesh,
  factor: Int,
  other: Mesh,
) {
  require is_reduced_mix(before, after, pivot, mesh, factor)
  claim after.slip(other) * factor
    == pivot.slip(mesh) * before.slip(other) - before.slip(mesh) * pivot.slip(other)

  (a, b) = (pivot.slip(mesh), before.slip(mesh))
  slip_is_linear(factor, after, a, before, b, pivot, other)
}

proof fn mix_cancels(before: Freedom, after: Freedom, pivot: Freedom, mesh: Mesh, factor: Int) {
  require is_reduced_mix(before.motion(), after.motion(), pivot.motion(), mesh, factor)
  require factor != 0, pivot.motion().slip(mesh) != 0, after.own_shaft == before.own_shaft
  claim is_canceled(before, after, pivot, mesh)

  reduced_slip(before.motion(), after.motion(), pivot.motion(), mesh, factor, mesh)
  prove every other: Mesh {
    if before.motion().slip(other) == 0 and pivot.motion().slip(other) == 0 {
      after.motion().slip(other) == 0
    }
  } by {
    reduced_slip(before.motion(), after.motion(), pivot.motion(), mesh, factor, other)
  }

  prove every shaft: ShaftId {
    if pivot.speed(shaft) == 0 { (after.speed(shaft) == 0) == (before.speed(shaft) == 0) }
  } by {
    reduced_speed(before.motion(), after.motion(), pivot.motion(), mesh, factor, shaft)
  }
}

proof fn stays_independent(
  before: [Freedom],
  after: [Freedom],
  count: Int,
  meshes: [Mesh],
  mesh: Mesh,
) {
  require are_independent(before, count, meshes), is_constrained(before, after, mesh)
  claim are_independent(after, count, meshes + [mesh])
}

// A motion that holds every own shaft but the pivot's is a multiple of the pivot. The pivot slips
// in the new mesh and the motion doesn't, so that multiple is 0.
proof fn holds_pivot(
  freedoms: [Freedom],
  count: Int,
  meshes: [Mesh],
  mesh: Mesh,
  at: Int,
  motion: Motion,
) {
  require is_basis(freedoms, count, meshes), 0 <= at < freedoms.size
  require freedoms[at].motion().slip(mesh) != 0
  require motion.satisfies(count, meshes), motion.slip(mesh) == 0
  require every i in 0..freedoms.size {
    if i != at { motion.speed(freedoms[i].own_shaft) == 0 }
  }

  claim motion.speed(freedoms[at].own_shaft) == 0

  pivot = freedoms[at]
  (a, b) = (pivot.speed(pivot.own_shaft), motion.speed(pivot.own_shaft))
  rest = mix(a, motion, b, pivot.motion())
  mix_satisfies(a, motion, b, pivot.motion(), count, meshes)

  prove holds_own_shafts(rest, freedoms)
  prove rest.slip(mesh) == 0
  slip_of_mix(a, motion, b, pivot.motion(), mesh)
}

proof fn stays_a_basis(
  before: [Freedom],
  after: [Freedom],
  count: Int,
  meshes: [Mesh],
  mesh: Mesh,
) {
  require is_basis(before, count, meshes), is_constrained(before, after, mesh)
  claim is_basis(after, count, meshes + [mesh])

  stays_independent(before, after, count, meshes, mesh)
  prove every motion: Motion {
    if motion.satisfies(count, meshes + [mesh]) and holds_own_shafts(motion, after) {
      is_still(motion)
    }
  } by {
    if before.find_where(freedom => freedom.motion().slip(mesh) != 0) is some(at) {
      prove every i in 0..before.size {
        if i != at {
          before[i].own_shaft == after[if i < at { i } else { i - 1 }].own_shaft
        }
      }

      holds_pivot(before, count, meshes, mesh, at, motion)
    }
  }
}

// If no freedom turns a shaft, no motion does. This takes the first `left` freedoms out of the
// motion one at a time, until nothing remains.
proof fn never_turns(
  freedoms: [Freedom],
  count: Int,
  meshes: [Mesh],
  shaft: Int,
  motion: Motion,
  left: Int,
) {
  require is_basis(freedoms, count, meshes), motion.satisfies(count, meshes)
  require every freedom in freedoms { freedom.speed(shaft) == 0 }
  require 0 <= left <= freedoms.size
  require every i in left..freedoms.size { motion.speed(freedoms[i].own_shaft) == 0 }
  decreases left
  claim motion.speed(shaft) == 0

  if left > 0 {
    last = freedoms[left - 1]
    (a, b) = (last.speed(last.own_shaft), motion.speed(last.own_shaft))
    rest = mix(a, motion, b, last.motion())
    mix_satisfies(a, motion, b, last.motion(), count, meshes)

    never_turns(freedoms, count, meshes, shaft, rest, left - 1)
    speed_of_mix(a, motion, b, last.motion(), shaft)
  }
}

proof fn locks(train: Train, freedoms: [Freedom], added: Int) {
  require 0 <= added <= train.meshes.size
  require is_basis(freedoms, train.shafts.size, train.meshes[..added])
  require every freedom in freedoms { freedom.speed(train.input) == 0 }
  claim is_locked(train)
  prove every motion: Motion {
    if motion.is_possible(train) { motion.speed(train.input) == 0 }
  } by {
    never_turns(
      freedoms,
      train.shafts.size,
      train.meshes[..added],
      train.input,
      motion,
      freedoms.size,
    )
  }
}

// With the input held, the freedoms that are left turn just the undetermined shafts.
proof fn finds_undetermined(train: Train, freedoms: [Freedom], held: Mesh, shaft: Int) {
  require every motion: Motion {
    motion.slip(held) == motion.speed(train.input) - motion.speed(housing)
  }

  require is_basis(freedoms, train.shafts.size, train.meshes + [held])
  claim is_undetermined(train, shaft) == any freedom in freedoms { freedom.speed(shaft) != 0 }

  meshes = train.meshes + [held]
  if freedoms.all(freedom => freedom.speed(shaft) == 0) {
    prove every motion: Motion {
      if motion.is_possible(train) and motion.speed(train.input) == 0 { motion.speed(shaft) == 0 }
    } by {
      never_turns(freedoms, train.shafts.size, meshes, shaft, motion, freedoms.size)
    }
  }
}
