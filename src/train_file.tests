import ./lines { Refusal }

const planetary = """
  shaft carrier
  shaft planets on carrier copies 3  # they orbit
  shaft middle

  input carrier
  gear ring on housing teeth 99 internal
  gear planet on planets teeth 39
  gear sun on middle teeth 21
  mesh ring planet
  mesh planet sun
  """

// Why the planetary train is refused with these lines after it, from line 11.
fn refusal_with(more: Str) -> Text {
  _ = parse("{planetary}\n{more}") catch e { return e.message }
  "accepted"
}

test "a planet's meshes are seen from its carrier" {
  parsed = parse(planetary)
  expect parsed.shafts.map(shaft => shaft.name) == ["housing", "carrier", "planets", "middle"]
  expect parsed.shafts[2] == Shaft { name: "planets", carrier: 1, copies: 3 }
  expect parsed.input == 1
  expect parsed.meshes.map(mesh => mesh.frame) == [1, 1]
  expect parsed.meshes[0].first == Gear { name: "ring", shaft: 0, teeth: 99, is_internal: true }
}

test "other meshes are seen from the nearest shaft that carries an axis" {
  parsed = parse("""
    {planetary}
    shaft output
    shaft idlers on carrier copies 3
    shaft moons on planets
    gear pinion on output teeth 10
    gear idler on idlers teeth 10
    gear moon on moons teeth 10
    gear hub on carrier teeth 10
    mesh sun pinion
    mesh planet idler
    mesh idler moon
    mesh hub moon
    """)
  expect parsed.meshes[2..].map(mesh => parsed.shafts[mesh.frame].name)
    == ["housing", "carrier", "planets", "planets"]
}

test "a byte-order mark and CR LF are ignored" {
  expect parse("\u{feff}{planetary.replace("\n", "\r\n")}") == parse(planetary)
}

test "a train needs an input" {
  expect parse(each("", "shaft a")) fails Refusal {
    message: "no line says which shaft is the input",
  }
}

test refusal_with {
  "belt a b"                   => "line 11: expected shaft, input, gear, mesh, bearing or old-layout"
  "shaft"                      => "line 11: expected: shaft NAME [on CARRIER] [copies N]"
  "gear a on middle 5"         => "line 11: expected: gear NAME on SHAFT teeth N [internal]"
  "mesh sun"                   => "line 11: expected: mesh GEAR GEAR"
  "input"                      => "line 11: expected: input SHAFT"
  "input middle"               => "line 11: a train has only one input"
  "input housing"              => "line 11: the housing can't be the input, since it doesn't turn"
  "shaft housing"              => "line 11: there's already a shaft named housing"
  "shaft a on a"               => "line 11: no shaft named a is declared above"
  "shaft a\u{1b}"              => "line 11: a name can't have a control character"
  "shaft a copies 0"           => "line 11: copies must be at least 1"
  "gear sun on middle teeth 5" => "line 11: there's already a gear named sun"
  "gear a on middle teeth -5"  => "line 11: teeth must be at least 1"
  "gear a on middle teeth 5.5" => "line 11: teeth must be a whole number that fits in 64 bits"
  "mesh sun moon"              => "line 11: no gear named moon is declared above"
  "mesh sun sun"               => "line 11: sun and sun are on the same shaft"
  "mesh sun planet"            => "line 11: sun and planet already mesh"
}

test "gears that can't mesh are refused" {
  expect refusal_with("gear a on middle teeth 200 internal\nmesh ring a")
    == "line 12: ring and a are both internal"
  expect refusal_with("gear a on middle teeth 99\n{each("mesh ring a", "mesh a ring")}")
    == "line 12: ring is internal, so it needs more teeth than a"
  expect refusal_with("shaft b on middle\ngear a on b teeth 9\nmesh a planet")
    == "line 13: a and planet can't stay in contact, since they orbit on different carriers"
  expect refusal_with("shaft b on carrier copies 2\ngear a on b teeth 9\nmesh a planet")
    == "line 13: the copies of a and planet can't be paired evenly"
}

const sizes = "rollers 9 diameter 7.9 pitch 39 angle 15"

test "a bearing sits in its shaft's carrier, unless it names another shaft" {
  parsed = parse("""
    {planetary}
    bearing a on middle {sizes}
    bearing b on planets {sizes}
    bearing c on middle in carrier {sizes}
    """)
  expect parsed.bearings.map(bearing => (bearing.shaft, bearing.support))
    == [(3, 0), (2, 1), (3, 1)]
  expect parsed.bearings[0].geometry
    == Geometry { rollers: 9, roller_diameter: 7.9, pitch_diameter: 39.0, contact_angle: 15.0 }
}

// Why a bearing is refused when one of its sizes is changed.
fn bearing_refusal(from: Str, to: Str) -> Text {
  refusal_with("bearing a on middle {sizes.replace(from, to)}").trim_prefix("line 11: ")
}

test "a bearing that can't exist is refused" {
  expect refusal_with("bearing a") == "line 11: {bearing_usage}"
  expect bearing_refusal(" angle 15", "") == bearing_usage
  expect bearing_refusal("rollers 9", "rollers 0") == "rollers must be at least 1"
  expect bearing_refusal("7.9", "7,9") == "diameter must be a number"
  expect bearing_refusal("39", each("0", "-39")) == "pitch must be finite and above 0"
  expect bearing_refusal("7.9", each("39", "40", "1e-320")).starts_with("pitch must be larger")
  expect bearing_refusal("15", each("-1", "91", "nan")) == "angle must be from 0 to 90 degrees"
  expect refusal_with("bearing a on housing {sizes}")
    == "line 11: a bearing's races can't both be on housing"
  expect refusal_with("bearing a on middle {sizes}\nbearing a on carrier {sizes}")
    == "line 12: there's already a bearing named a"
}

const turbine: Str = embed "../examples/turbine.train"

// Why the example turbine is refused after a change.
fn layout_refusal(from: Str, to: Str) -> Text {
  _ = parse(turbine.replace(from, to)) catch e { return e.message.cut_last(':').1?.trim() else "" }
  "accepted"
}

// The old module counts the planets, and takes there to be one of every other shaft.
test "only the planets of an old layout can have copies" {
  shaft = each("rotor", "low", "middle", "high")
  expect layout_refusal("shaft {shaft}\n", "shaft {shaft} copies 2\n") == "{shaft} has copies"
  expect layout_refusal("shaft {shaft}\n", "shaft {shaft} copies 1\n") == "accepted"
}

test layout_refusal {
  "ring on housing", "ring on high"           => "ring isn't an internal gear on the housing"
  "99 internal", "99"                         => "ring isn't an internal gear on the housing"
  "input rotor", "input high"                 => "the input doesn't carry planet"
  "sun on low", "sun on high"                 => "sun and low-gear aren't on the same shaft"
  "mesh planet sun", ""                       => "planet and sun don't mesh"
  "mesh planet sun", "mesh sun planet"        => "accepted"
  "low teeth 21", "low teeth 98 internal"     => "sun is internal"
  "high-pinion on high", "high-pinion on low" => "it needs four different shafts in a row"
  "shaft high", "shaft high on low"           => "high orbits"
  "pinion middle-gear high-pinion", "pinion middle-gear high-pinion\nold-layout" => "a train has only one old-layout"
  "old-layout ring", "old-layout"             => "old-layout RING PLANET SUN GEAR PINION GEAR PINION"
}
