import ./train_file

// The kind of each slip, and its part.
fn suspected(text: Str) -> List<Text> {
  slips_in(train_file.parse(text)).map(slip => match slip {
    :tooth_counts(stage) => "counts {stage.sun.name}"
    :large_sun(gear) => "large {gear.name}"
    :unmeshed(gear) => "unmeshed {gear.name}"
    :lone_planet(shaft) => "lone {shaft.name}"
    :crowded(bearing) => "crowded {bearing.name}"
  })
}

fn two_suns(first: Int, second: Int) -> Text {
  """
    shaft arm
    shaft planets on arm copies 3
    shaft out
    input arm
    gear planet on planets teeth 39
    gear first on housing teeth {first}
    gear second on out teeth {second}
    mesh planet second
    mesh first planet
    """
}

test "a sun may have 4 teeth more than another, and no more" {
  expect suspected(two_suns(20, each(16..=24))) == []
  expect suspected(two_suns(20, 15)) == ["large first"]
  expect suspected(two_suns(20, each(25, Int.max_value()))) == ["large second"]
}

test "a sun that's too large beside several planets is listed once" {
  expect suspected("""
    {two_suns(20, 30)}
    gear step on planets teeth 39
    mesh step first
    mesh step second
    """)
    == ["large second"]
}

test "the suns of stepped planets aren't compared, and nor are gears that aren't suns" {
  (usual, changed) = each(
    ("mesh planet second", "gear step on planets teeth 29\nmesh step second"),
    (" on arm copies", " copies"),
    ("shaft out", "shaft out on arm"),
  )
  expect suspected(two_suns(20, 30).replace(usual, changed)) == []
}

test "a gear is in no mesh even if one just like it is" {
  expect suspected("{two_suns(20, 21)}\ngear twin on out teeth 21") == ["unmeshed twin"]
}

const stepped = """
  shaft arm
  shaft planet on arm
  shaft out
  input arm
  gear ring on housing teeth 99 internal
  gear sun on out teeth 21
  gear small on planet teeth 39
  gear large on planet teeth 40
  mesh ring small
  mesh large sun
  """

test "a lone planet is listed just if one of its gears has both a ring and a sun, and then once" {
  expect suspected(stepped) == []

  more = each("mesh small sun", "mesh ring large", "mesh small sun\nmesh ring large")
  expect suspected("{stepped}\n{more}") == ["lone planet"]
  expect suspected("{stepped}\n{more}".replace(" on arm", each("", " on arm copies 2"))) == []
}

test "the same number of rollers fit in any unit, and at any angle" {
  (unit, angle) = (each("", "e-3", "e-320", "e306"), each(0, 40, 90))
  rollers = each(1, 17, 18, Int.max_value())
  sizes = "rollers {rollers} diameter 28{unit} pitch 155{unit} angle {angle}"
  expect suspected("shaft a\ninput a\nbearing b on a {sizes}").has("crowded b") == (rollers > 17)
}
