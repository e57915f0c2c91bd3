import ./train_file

// The ring, planet and sun of each doubtful stage.
fn doubted(text: Str) -> List<Text> {
  doubtful_stages(Contacts.of(train_file.parse(text)))
    .map(stage => "{stage.ring.name} {stage.planet.name} {stage.sun.name}")
}

fn planetary(ring: Int, planet: Int, sun: Int) -> Text {
  """
    shaft arm
    shaft planets on arm copies 3
    shaft out
    input arm
    gear ring on housing teeth {ring} internal
    gear planet on planets teeth {planet}
    gear sun on out teeth {sun}
    mesh ring planet
    mesh planet sun
    """
}

test "a ring may be 4 teeth out, either way, and no more" {
  ring = each(90..=108)
  expect doubted(planetary(ring, 39, 21)).size == if 95 <= ring <= 103 { 0 } else { 1 }
}

test "the largest counts don't overflow" {
  most = Int.max_value()
  expect doubted(planetary(most, most - 1, most)) == ["ring planet sun"]
  expect doubted(planetary(most, most / 2, 5)) == []
  expect doubted(planetary(most, most / 2, 6)) == ["ring planet sun"]
}

test "stages are in the order of the ring's mesh, and then the sun's, whatever their planets" {
  expect doubted("""
    {planetary(99, 39, 12)}
    shaft others on arm
    gear other on others teeth 30
    gear ring2 on out teeth 120 internal
    gear sun2 on housing teeth 50
    mesh sun2 other
    mesh other ring
    mesh ring2 planet
    mesh other sun
    mesh sun2 planet
    """)
    == [
      "ring planet sun",
      "ring planet sun2",
      "ring other sun2",
      "ring other sun",
      "ring2 planet sun",
      "ring2 planet sun2",
    ]
}

test "a gear that's off the carrier's axis is neither a ring nor a sun" {
  // One is beside the planet, one orbits the planet, and one orbits another planet.
  shafts = "shaft beside on arm\nshaft moon on planets\nshaft far on beside"
  gear = "gear g on {each("beside", "moon", "far")} teeth 70{each("", " internal")}"
  mesh = each("mesh g planet", "mesh planet g")
  expect doubted("{planetary(99, 39, 21)}\n{shafts}\n{gear}\n{mesh}") == []
}

test "a gear on a fixed axis isn't a planet" {
  expect doubted(planetary(99, 39, 12).replace(" on arm copies", " copies")) == []
}

test "a stage is checked when its own carrier orbits" {
  nested = planetary(99, 39, 12)
    .replace("shaft arm", "shaft base\nshaft arm on base")
    .replace("shaft out", "shaft out on base")
    .replace("on housing", "on base")
  expect doubted(nested) == ["ring planet sun"]
}
