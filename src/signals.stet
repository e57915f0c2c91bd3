// The frequencies at which each part vibrates when it's worn.
import ./fraction { Fraction }
import ./old_module { OldModule, Order }
import ./speeds { Speeds }
import ./train { Bearing, Gear, Mesh, Shaft, Train, housing, mate_count }

pub type Kind = shaft | gear | mesh | bearing

// Something that a peak can be blamed on.
pub data Part { kind: Kind, name: Text }

pub Part is Shown {
  fn text(self) -> Text { "{@kind.name} {@name}" }
}

// One part can have several signals, such as a bearing's inner race and its outer race.
pub data Signal { part: Part, cause: Text, hertz: Fraction }

// Every part's signals, when the input shaft turns `input_hertz` times a second.
pub fn exact(train: Train, speeds: Speeds, input_hertz: Fraction) -> List<Signal> {
  var found = List<Signal>()
  for id, shaft in train.shafts {
    if id == housing { continue }
    found.push(rotation(shaft, speeds.hertz(id, shaft.carrier, input_hertz)))
  }

  for mesh in train.meshes {
    first_hertz = speeds.hertz(mesh.first.shaft, mesh.frame, input_hertz)
    found.push(meshing(mesh, first_hertz.mul(Fraction.whole(mesh.first.teeth))))
    for (gear, mate) in [(mesh.first, mesh.second), (mesh.second, mesh.first)] {
      mates = mate_count(train.shafts, gear, mate, mesh.frame) else panic("the file was checked")
      turning = speeds.hertz(gear.shaft, mesh.frame, input_hertz)
      found.push(tooth(gear, mate, turning.mul(Fraction.whole(mates))))
    }
  }

  for bearing in train.bearings {
    found.append(bearing_faults(bearing, speeds.hertz(bearing.shaft, bearing.support, input_hertz)))
  }

  found
}

pub fn rotation(shaft: Shaft, take hertz: Fraction) -> Signal {
  Signal { part: Part { kind: :shaft, name: shaft.name }, cause: "rotation", hertz }
}

pub fn meshing(mesh: Mesh, take hertz: Fraction) -> Signal {
  Signal { part: Part { kind: :mesh, name: mesh.name() }, cause: "meshing", hertz }
}

// One damaged tooth of `gear`, which strikes each copy of `mate` as it comes round.
pub fn tooth(gear: Gear, mate: Gear, take hertz: Fraction) -> Signal {
  Signal { part: Part { kind: :gear, name: gear.name }, cause: "tooth against {mate.name}", hertz }
}

// `race_hertz` is how fast one race turns against the other.
pub fn bearing_faults(bearing: Bearing, race_hertz: Fraction) -> List<Signal> {
  orders = OldModule.bearing(bearing.geometry)
  faults = [
    ("cage (FTF)", orders.cage),
    ("roller (BSF)", orders.roller),
    ("outer race (BPFO)", orders.outer_race),
    ("inner race (BPFI)", orders.inner_race),
  ]
  part = Part { kind: :bearing, name: bearing.name }
  faults.map(((cause, order)) => Signal { part, cause, hertz: scaled(order, race_hertz) })
}

// The frequency of something that C says happens `order` times in each turn.
pub fn scaled(order: Order, turning_hertz: Fraction) -> Fraction {
  (Fraction.of_float(order) else panic("an order is finite")).mul(turning_hertz)
}
