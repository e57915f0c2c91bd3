import ./train { Shaft }
import ./train_file

// The ratio of each shaft after the housing, or why there's none.
fn outcome(text: Str) -> Text {
  parsed = train_file.parse(text)
  speeds = solve(parsed) catch e {
    return match e {
      :locked(mesh) => "locked by {mesh.name()}"
      :undetermined(shafts) => "loose {shafts.map(shaft => parsed.shafts[shaft].name).join(" ")}"
    }
  }

  List.filled_by(parsed.shafts.size - 1, at => "{speeds.ratio(at + 1)}").join(" ")
}

const pair = """
  shaft a
  shaft b
  input a
  gear a on a teeth 82
  gear b on b teeth 23
  mesh a b
  """

// Each test says what the ring is on, and which shaft is the input.
fn planetary(ring_shaft: Str, more: Str) -> Text {
  """
    shaft carrier
    shaft planet on carrier
    shaft sun
    {if ring_shaft == "housing" { "" } else { "shaft {ring_shaft}" }}
    gear ring on {ring_shaft} teeth 99 internal
    gear planet on planet teeth 39
    gear sun on sun teeth 21
    mesh ring planet
    mesh sun planet
    {more}
    """
}

test "external gears turn in opposite directions" { expect outcome(pair) == "1 -82/23" }

test "a planetary stage follows Willis's formula" {
  expect outcome(planetary("housing", "input carrier")) == "1 -20/13 40/7"
  expect outcome(planetary("housing", "input sun")) == "7/40 -7/26 1"
}

test "a Wolfrom stage has its very high ratio" {
  // The output is (1 - 99 * 38 / (39 * 98)) of the carrier, which is 7/40 of the sun.
  more = """
    input sun
    shaft output
    gear step on planet teeth 38
    gear ring2 on output teeth 98 internal
    mesh step ring2
    """
  expect outcome(planetary("housing", more)) == "7/40 -7/26 1 1/364"
}

test "a differential that's closed through a layshaft is solved as a whole" {
  // The ring turns at -1/6 of the carrier, so the sun is 1 + 99/21 * 7/6.
  more = """
    input carrier
    shaft lay
    gear c on carrier teeth 20
    gear l1 on lay teeth 40
    gear l2 on lay teeth 30
    gear r on annulus teeth 90 internal
    mesh c l1
    mesh l2 r
    """
  expect outcome(planetary("annulus", more)) == "1 -51/26 13/2 -1/6 -1/2"
}

test "a second path is accepted only if its ratio is exactly the same" {
  expect outcome("{pair}\ngear c on a teeth 164\ngear d on b teeth 46\nmesh c d") == "1 -82/23"
  expect outcome(
    "{pair}\ngear c on a teeth 82000000000000001\ngear d on b teeth 23000000000000000\nmesh c d"
  ) == "locked by c with d"
}

test "three external gears in a ring are locked, even beside a loose shaft" {
  expect outcome("{pair}\nshaft c\ngear c on c teeth 30\nmesh b c\nmesh c a\n{each("", "shaft d")}")
    == "locked by c with a"
}

test "every undetermined shaft is named" {
  expect outcome("{pair}\nshaft c") == "loose c"
  expect outcome(planetary("annulus", "input carrier")) == "loose planet sun annulus"
}

test "a shaft that the gears hold still has a ratio of 0" {
  expect outcome("{pair}\nshaft c\ngear c on c teeth 9\ngear h on housing teeth 9\nmesh c h")
    == "1 -82/23 0"
}

test "a ratio can be too large for any machine integer" {
  var text = "shaft s0\ninput s0\n"
  for i in 1..=40 {
    text.add(
      "shaft s{i}\ngear g{i} on s{i - 1} teeth 100\ngear p{i} on s{i} teeth 1\nmesh g{i} p{i}\n"
    )
  }

  expect outcome(text).ends_with(" 1{"0".repeat(80)}")
}

test "the input's speed is worked back from a shaft's in the housing, whichever way that turns" {
  speeds = solve(train_file.parse(planetary("housing", "input carrier")))
  (shaft, expected) = each((1, "25"), (2, "65/4"), (3, "35/8"))
  expect "{speeds.input_hertz(Reading { shaft, hertz: Fraction.whole(25) })}" == expected
}

// A model for trains of three moving shafts, which uses determinants in place of elimination. Shaft
// 1 is the input.
type Place = Int where 0 <= it <= 3
type FewTeeth = Int where 1 <= it <= 3
data Contact { a: Place, b: Place, frame: Place, a_teeth: FewTeeth, b_teeth: FewTeeth, inner: Bool }
type Contacts = List<Contact> where it.size <= 4

fn Contact.equation(self) -> [Int; 4] {
  var row = [0; 4]
  b_teeth = if @inner { -@b_teeth } else { @b_teeth }
  row[@a] += @a_teeth
  row[@b] += b_teeth
  row[@frame] -= @a_teeth + b_teeth
  row
}

// The dimension of what the rows span, leaving out the housing's column.
fn rank(rows: [[Int; 4]]) -> Int {
  var found = 0
  for u in rows {
    if u[1] != 0 or u[2] != 0 or u[3] != 0 { found = max(found, 1) }
    for v in rows {
      (x, y, z) = (u[2] * v[3] - u[3] * v[2], u[3] * v[1] - u[1] * v[3], u[1] * v[2] - u[2] * v[1])
      if x != 0 or y != 0 or z != 0 { found = max(found, 2) }
      if rows.any(w => w[1] * x + w[2] * y + w[3] * z != 0) { found = 3 }
    }
  }

  found
}

test "the solver agrees with determinants" (contacts: Contacts) {
  meshes = contacts.map(contact => Mesh {
    first: Gear { name: "a", shaft: contact.a, teeth: contact.a_teeth, is_internal: contact.inner },
    second: Gear { name: "b", shaft: contact.b, teeth: contact.b_teeth, is_internal: false },
    frame: contact.frame,
  })

  shafts = List.filled(4, Shaft { name: "s", carrier: housing, copies: 1 })
  gears = meshes.flat_map(mesh => [mesh.first, mesh.second])
  generated = Train { shafts, input: 1, gears, meshes }

  rows = contacts.map(contact => contact.equation())
  var with_input_held = copy rows
  with_input_held.push([0, 1, 0, 0])
  if rank(with_input_held) == rank(rows) {
    expect solve(generated) fails :locked(_)
  } else if rank(with_input_held) < 3 {
    expect solve(generated) fails :undetermined(_)
  } else {
    speeds = solve(generated)
    for row in rows {
      var rest = Fraction.whole(0)
      for shaft in 0..4 {
        rest = rest.sub(speeds.ratio(shaft).mul(Fraction.whole(row[shaft])))
      }

      expect rest.is_zero()
    }
  }
}
