// Reads the file that declares a train. README.md describes the format.
import ./axes { are_in_order, has_right_frame }
import ./lines { refuse }
import ./old_module { Count, Degrees, Geometry, Length }
import ./train {
  Bearing, Gear, Mesh, OldLayout, Shaft, ShaftId, Train, common_frame, have_own_names, housing,
  mate_count,
}

const bearing_usage =
  "expected: bearing NAME on SHAFT [in SHAFT] rollers N diameter D pitch D angle A"

// What has been declared so far.
type Draft {
  shafts: List<Shaft> = [Shaft { name: "housing", carrier: housing, copies: 1 }],
  input: ShaftId? = none,
  gears: List<Gear> = [],
  meshes: List<Mesh> = [],
  bearings: List<Bearing> = [],
  old_layout: OldLayout? = none,
}
  claim are_in_order(@shafts) and have_own_names(@shafts)
  claim every mesh in @meshes { has_right_frame(@shafts, mesh) }

pub fn parse(text: Str) -> Train {
  claim if succeeds {
    are_in_order(result.shafts)
      and have_own_names(result.shafts)
      and every mesh in result.meshes { has_right_frame(result.shafts, mesh) }
  }

  var draft = Draft {}
  lines.each_line(text, words => draft.declare(words))
  input = draft.input else refuse("no line says which shaft is the input")
  if draft.old_layout is some(layout)
      and layout.mismatch(draft.shafts, input, draft.meshes) is some(why) {
    refuse("the gears on the old-layout line don't have the old module's layout: {why}")
  }

  Train {
    shafts: draft.shafts,
    input,
    gears: draft.gears,
    meshes: draft.meshes,
    bearings: draft.bearings,
    old_layout: draft.old_layout,
  }
}

fn Draft.declare(edit self, words: [Str]) {
  match words {
    ["shaft", name] => @add_shaft(name, "housing", "1")
    ["shaft", name, "copies", copies] => @add_shaft(name, "housing", copies)
    ["shaft", name, "on", carrier] => @add_shaft(name, carrier, "1")
    ["shaft", name, "on", carrier, "copies", copies] => @add_shaft(name, carrier, copies)
    ["shaft", ..] => refuse("expected: shaft NAME [on CARRIER] [copies N]")

    ["input", shaft] => @set_input(shaft)
    ["input", ..] => refuse("expected: input SHAFT")

    ["gear", name, "on", shaft, "teeth", teeth] => @add_gear(name, shaft, teeth, is_internal: false)
    ["gear", name, "on", shaft, "teeth", teeth, "internal"] =>
      @add_gear(name, shaft, teeth, is_internal: true)
    ["gear", ..] => refuse("expected: gear NAME on SHAFT teeth N [internal]")

    ["mesh", first, second] => @add_mesh(first, second)
    ["mesh", ..] => refuse("expected: mesh GEAR GEAR")

    ["bearing", name, "on", shaft, "in", support, ..] =>
      @add_bearing(name, shaft, support, words[6..])
    ["bearing", name, "on", shaft, ..] => @add_bearing(name, shaft, none, words[4..])
    ["bearing", ..] => refuse(bearing_usage)

    ["old-layout", ..] => @set_old_layout(words[1..])

    else => refuse("expected shaft, input, gear, mesh, bearing or old-layout")
  }
}

fn Draft.add_shaft(edit self, name: Str, carrier: Str, copies: Str) {
  check_new_name("shaft", name, @shafts.any(shaft => shaft.name == name))
  @shafts.push(Shaft { name, carrier: @shaft(carrier), copies: read_count("copies", copies) })
}

fn Draft.set_input(edit self, shaft: Str) {
  if shaft == "housing" {
    refuse("the housing can't be the input, since it doesn't turn")
  }

  if @input is not none { refuse("a train has only one input") }
  @input = @shaft(shaft)
}

fn Draft.add_gear(edit self, name: Str, shaft: Str, teeth: Str, is_internal: Bool) {
  check_new_name("gear", name, @gears.any(gear => gear.name == name))
  @gears.push(Gear { name, shaft: @shaft(shaft), teeth: read_count("teeth", teeth), is_internal })
}

fn Draft.add_mesh(edit self, first_name: Str, second_name: Str) {
  // A mesh line is never ignored, and it's between the two gears that it names.
  claim if succeeds {
    @meshes.last() is some(mesh)
      and @meshes == old @meshes + [mesh]
      and mesh.first.name == first_name
      and mesh.second.name == second_name
      and @gears.has(mesh.first)
      and @gears.has(mesh.second)
  }

  first = @gear(first_name)
  second = @gear(second_name)
  both = "{first.name} and {second.name}"
  if first.shaft == second.shaft { refuse("{both} are on the same shaft") }
  if first.is_internal and second.is_internal { refuse("{both} are both internal") }
  if @meshes.any(mesh => mesh.joins(first, second)) { refuse("{both} already mesh") }
  check_room(first, second)
  check_room(second, first)

  frame = common_frame(@shafts, first.shaft, second.shaft)
    else refuse("{both} can't stay in contact, since they orbit on different carriers")
  if mate_count(@shafts, first, second, frame) is none {
    refuse("the copies of {both} can't be paired evenly")
  }

  @meshes.push(Mesh { first, second, frame })
}

fn check_room(gear: Gear, mate: Gear) {
  if gear.is_internal and gear.teeth <= mate.teeth {
    refuse("{gear.name} is internal, so it needs more teeth than {mate.name}")
  }
}

fn Draft.add_bearing(edit self, name: Str, shaft_name: Str, support_name: Str?, sizes: [Str]) {
  check_new_name("bearing", name, @bearings.any(bearing => bearing.name == name))
  shaft = @shaft(shaft_name)
  support = if support_name is some(named) { @shaft(named) } else { @shafts[shaft].carrier }
  if support == shaft { refuse("a bearing's races can't both be on {shaft_name}") }
  @bearings.push(Bearing { name, shaft, support, geometry: read_geometry(sizes) })
}

fn read_geometry(words: [Str]) -> Geometry {
  ["rollers", rollers, "diameter", diameter, "pitch", pitch, "angle", angle] =
    words else refuse(bearing_usage)
  roller_diameter = read_length("diameter", diameter)
  pitch_diameter = read_length("pitch", pitch)
  if not old_module.is_possible(roller_diameter, pitch_diameter) {
    refuse("pitch must be larger than diameter, by a ratio that fits in a float")
  }

  contact_angle = as_degrees(angle) else refuse("angle must be from 0 to 90 degrees")
  Geometry {
    rollers: read_count("rollers", rollers),
    roller_diameter,
    pitch_diameter,
    contact_angle,
  }
}

fn read_length(what: Str, word: Str) -> Length {
  number = word.to_float() else refuse("{what} must be a number")
  Length.of(number) else refuse("{what} must be finite and above 0")
}

fn as_degrees(word: Str) -> Degrees? { Degrees.of(try word.to_float()) }

fn Draft.set_old_layout(edit self, names: [Str]) {
  if @old_layout is not none { refuse("a train has only one old-layout") }
  [ring, planet, sun, low_gear, middle_pinion, middle_gear, high_pinion] = names.map(
    name => @gear(name)
  ) else refuse("expected: old-layout RING PLANET SUN GEAR PINION GEAR PINION")
  @old_layout = OldLayout { ring, planet, sun, low_gear, middle_pinion, middle_gear, high_pinion }
}

fn Draft.shaft(self, name: Str) -> ShaftId {
  @shafts.find_where(shaft => shaft.name == name)
    else refuse("no shaft named {name} is declared above")
}

fn Draft.gear(self, name: Str) -> Gear {
  @gears.first_where(gear => gear.name == name)
    else refuse("no gear named {name} is declared above")
}

fn check_new_name(kind: Str, name: Str, is_taken: Bool) {
  if name.chars.any(c => c.is_unsafe_to_print()) { refuse("a name can't have a control character") }
  if is_taken { refuse("there's already a {kind} named {name}") }
}

fn read_count(what: Str, word: Str) -> Count {
  number = word.to_int() else refuse("{what} must be a whole number that fits in 64 bits")
  Count.of(number) else refuse("{what} must be at least 1")
}
