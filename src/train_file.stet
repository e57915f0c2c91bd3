// Reads the file that declares a train. README.md describes the format.
import ./lines { refuse }
import ./old_module { Count }
import ./train { Gear, Mesh, Shaft, ShaftId, Train, common_frame, housing, mate_count }

// What has been declared so far.
type Draft {
  shafts: List<Shaft> = [Shaft { name: "housing", carrier: housing, copies: 1 }],
  input: ShaftId? = none,
  gears: List<Gear> = [],
  meshes: List<Mesh> = [],
}

pub fn parse(text: Str) -> Train {
  var draft = Draft {}
  lines.each_line(text, words => draft.declare(words))
  input = draft.input else refuse("no line says which shaft is the input")
  Train { shafts: draft.shafts, input, meshes: draft.meshes }
}

fn Draft.declare(edit self, words: [Str]) {
  match words {
    ["shaft", name] => @add_shaft(name, "housing", "1")
    ["shaft", name, "copies", copies] => @add_shaft(name, "housing", copies)
    ["shaft", name, "on", carrier] => @add_shaft(name, carrier, "1")
    ["shaft", name, "on", carrier, "copies", copies] => @add_shaft(name, carrier, copies)
    ["shaft", ..] => refuse("expected: shaft NAME [on CARRIER] [copies N]")

    ["input", shaft] => @set_input(shaft)
    ["input", ..] => refuse("expected: input SHAFT")

    ["gear", name, "on", shaft, "teeth", teeth] => @add_gear(name, shaft, teeth, is_internal: false)
    ["gear", name, "on", shaft, "teeth", teeth, "internal"] =>
      @add_gear(name, shaft, teeth, is_internal: true)
    ["gear", ..] => refuse("expected: gear NAME on SHAFT teeth N [internal]")

    ["mesh", first, second] => @add_mesh(first, second)
    ["mesh", ..] => refuse("expected: mesh GEAR GEAR")

    else => refuse("expected a line that begins with shaft, input, gear or mesh")
  }
}

fn Draft.add_shaft(edit self, name: Str, carrier: Str, copies: Str) {
  check_new_name("shaft", name, @shafts.any(shaft => shaft.name == name))
  @shafts.push(Shaft { name, carrier: @shaft(carrier), copies: read_count("copies", copies) })
}

fn Draft.set_input(edit self, shaft: Str) {
  if shaft == "housing" {
    refuse("the housing can't be the input, since it doesn't turn")
  }

  if @input is not none { refuse("a train has only one input") }
  @input = @shaft(shaft)
}

fn Draft.add_gear(edit self, name: Str, shaft: Str, teeth: Str, is_internal: Bool) {
  check_new_name("gear", name, @gears.any(gear => gear.name == name))
  @gears.push(Gear { name, shaft: @shaft(shaft), teeth: read_count("teeth", teeth), is_internal })
}

fn Draft.add_mesh(edit self, first_name: Str, second_name: Str) {
  first = @gear(first_name)
  second = @gear(second_name)
  both = "{first.name} and {second.name}"
  if first.shaft == second.shaft { refuse("{both} are on the same shaft") }
  if first.is_internal and second.is_internal { refuse("{both} are both internal") }
  if @meshes.any(mesh => mesh.joins(first, second)) { refuse("{both} already mesh") }
  check_room(first, second)
  check_room(second, first)

  frame = common_frame(@shafts, first.shaft, second.shaft)
    else refuse("{both} can't stay in contact, since they orbit on different carriers")
  if mate_count(@shafts, first, second, frame) is none {
    refuse("the copies of {both} can't be paired evenly")
  }

  @meshes.push(Mesh { first, second, frame })
}

fn check_room(gear: Gear, mate: Gear) {
  if gear.is_internal and gear.teeth <= mate.teeth {
    refuse("{gear.name} is internal, so it needs more teeth than {mate.name}")
  }
}

fn Draft.shaft(self, name: Str) -> ShaftId {
  @shafts.find_where(shaft => shaft.name == name)
    else refuse("no shaft named {name} is declared above")
}

fn Draft.gear(self, name: Str) -> Gear {
  @gears.first_where(gear => gear.name == name)
    else refuse("no gear named {name} is declared above")
}

fn check_new_name(kind: Str, name: Str, is_taken: Bool) {
  if name.chars.any(c => c.is_unsafe_to_print()) { refuse("a name can't have a control character") }
  if is_taken { refuse("there's already a {kind} named {name}") }
}

fn read_count(what: Str, word: Str) -> Count {
  number = word.to_int() else refuse("{what} must be a whole number that fits in 64 bits")
  Count.of(number) else refuse("{what} must be at least 1")
}
