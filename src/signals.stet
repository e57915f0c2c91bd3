// The frequencies at which each part vibrates when it's worn.
part expected_signals

import ./axes { contacts_of_each, has_orbiting_race }
import ./fraction { Fraction }
import ./old_module { BearingOrders, OldModule, Order }
import ./rates { Rate, rate_of_difference, rate_of_multiple, rate_of_product, turns }
import ./speeds { Speeds }
import ./train { Bearing, Gear, Mesh, Shaft, ShaftId, Train, housing, mate_count }

pub type Kind = shaft | gear | mesh | bearing

// Something that a peak can be blamed on.
pub data Part { kind: Kind, name: Text }

pub Part is Shown {
  fn text(self) -> Text { "{@kind.name} {@name}" }
}

// One part can have several signals, such as a bearing's inner race and its outer race.
pub data Signal { part: Part, cause: Text, hertz: Fraction, sidebands: Sidebands? = none }

// Some faults also put peaks on each side of a centre and its harmonics, at multiples of `spacing`.
// `cause` names the centre.
pub data Sidebands { cause: Text, centre: Fraction, spacing: Fraction }

// Each method's signals for one train at one speed. The old method has none for a train that
// doesn't have its layout.
pub data Methods { exact_signals: List<Signal>, old_signals: List<Signal>? }

// A solved train, with its input turning `input_hertz` times a second.
pub data Running { shafts: [Shaft], speeds: read Speeds, input_hertz: read Fraction }

// Every part's signals, when the input shaft turns `input_hertz` times a second.
pub fn exact(train: Train, speeds: Speeds, input_hertz: Fraction) -> List<Signal> {
  // No part is left out, and each has the frequencies that its speed gives it.
  spec expected = Running { shafts: train.shafts, speeds, input_hertz }
  claim every id in 1..train.shafts.size {
    any signal in result { expected.is_rotation(signal, id) }
  }

  claim every mesh in train.meshes { expected.has_all_of(result, mesh) }
  claim every bearing in train.bearings {
    has_bearing(result, bearing, train.shafts, expected.rate(bearing.shaft, bearing.support))
  }

  // There are no others.
  claim every signal in result {
    (any id in 1..train.shafts.size { expected.is_rotation(signal, id) })
      or (any mesh in train.meshes { expected.is_from(signal, mesh) })
      or any bearing in train.bearings {
        any OldModule.bearing(geometry) returned orders {
          identical(geometry, bearing.geometry)
            and is_any_fault(
              signal,
              bearing.name,
              orders,
              expected.rate(bearing.shaft, bearing.support),
              has_orbiting_race(train.shafts, bearing),
            )
        }
      }
  }

  running = Running { shafts: train.shafts, speeds, input_hertz }
  var found = List<Signal>()
  for id, shaft in train.shafts {
    if id == housing { continue }
    found.push(rotation(shaft, speeds.hertz(id, shaft.carrier, input_hertz)))
  }

  for mesh in train.meshes {
    found.push(running.meshing(mesh))
    found.push(running.tooth(mesh.first, mesh.second, mesh))
    found.push(running.tooth(mesh.second, mesh.first, mesh))
  }

  for bearing in train.bearings {
    race_hertz = speeds.hertz(bearing.shaft, bearing.support, input_hertz)
    own = bearing_faults(bearing, train.shafts, race_hertz)

    // Stating this keeps the proof's search short.
    prove has_bearing(own, bearing, train.shafts, expected.rate(bearing.shaft, bearing.support))

    found.append(own)
  }

  found
}

fn Running.meshing(self, mesh: Mesh) -> Signal {
  claim @is_meshing(result, mesh)

  meshing(mesh, @hertz(mesh.first.teeth, mesh.first.shaft, mesh.frame))
}

fn Running.tooth(self, gear: Gear, mate: Gear, mesh: Mesh) -> Signal {
  claim @is_tooth(result, gear, mate, mesh)

  mates = mate_count(@shafts, gear, mate, mesh.frame) else panic("the file was checked")
  tooth(gear, mate, @hertz(mates, gear.shaft, mesh.frame), @meshing(mesh).hertz)
}

// The frequency of something that happens `count` times in each turn of `shaft` against `frame`.
fn Running.hertz(self, count: Int, shaft: ShaftId, frame: ShaftId) -> Fraction {
  claim @rate(shaft, frame).times(count).equals(result)

  turning = @speeds.hertz(shaft, frame, @input_hertz)
  hertz = turning.times(count)
  proof rate_of_multiple(@rate(shaft, frame), turning, count, hertz)
  hertz
}

pub fn rotation(shaft: Shaft, take hertz: Fraction) -> Signal {
  Signal { part: Part { kind: :shaft, name: shaft.name }, cause: "rotation", hertz }
}

pub fn meshing(mesh: Mesh, take hertz: Fraction) -> Signal {
  Signal { part: Part { kind: :mesh, name: mesh.name() }, cause: "meshing", hertz }
}

// One damaged tooth of `gear`, which strikes each copy of `mate` as it comes round.
pub fn tooth(gear: Gear, mate: Gear, take hertz: Fraction, take mesh_hertz: Fraction) -> Signal {
  Signal {
    part: Part { kind: :gear, name: gear.name },
    cause: "tooth against {mate.name}",
    hertz,
    sidebands: Sidebands { cause: "meshing with {mate.name}", centre: mesh_hertz, spacing: hertz },
  }
}

// `race_hertz` is how fast one race turns against the other.
pub fn bearing_faults(bearing: Bearing, shafts: [Shaft], race_hertz: Fraction) -> List<Signal> {
  faults(bearing.name, OldModule.bearing(bearing.geometry), race_hertz, bearing.orbits(shafts))
}

fn faults(name: Str, orders: BearingOrders, race_hertz: Fraction, orbits: Bool) -> List<Signal> {
  claim every race: Rate {
    if race.equals(race_hertz) {
      has_every_fault(result, name, orders, race, orbits)
        and every signal in result { is_any_fault(signal, name, orders, race, orbits) }
    }
  }

  // The inner race is taken to be the one that turns, unless the bearing orbits. A fault on that
  // race passes the load once in each turn, and a roller as often as the cage passes the other
  // race.
  cage = fault(name, "cage (FTF)", orders.cage, race_hertz)
  roller = fault(name, "roller (BSF)", orders.roller, race_hertz)
  outer = fault(name, "outer race (BPFO)", orders.outer_race, race_hertz)
  inner = fault(name, "inner race (BPFI)", orders.inner_race, race_hertz)
  if orbits {
    spacing = race_hertz.sub(cage.hertz)
    prove every race: Rate {
      if race.equals(race_hertz) {
        spacings_of(orders, race, orbits).roller is some(rate) and rate.equals(spacing)
      }
    } by {
      if Fraction.of_float(orders.cage) is some(factor) {
        rate_of_difference(race, race.scaled(factor), race_hertz, cage.hertz, spacing)
      }
    }

    [cage, roller.spaced_by(spacing), outer.spaced_by(race_hertz), inner]
  } else {
    [cage, roller.spaced_by(cage.hertz), outer, inner.spaced_by(race_hertz)]
  }
}

// This signal, with sidebands around its own frequency.
fn Signal.spaced_by(self, take spacing: Fraction) -> Signal {
  Signal { ..self, sidebands: Sidebands { cause: @cause, centre: @hertz, spacing } }
}

fn fault(name: Str, cause: Str, order: Order, race_hertz: Fraction) -> Signal {
  claim every race: Rate {
    if race.equals(race_hertz) { is_fault(result, name, cause, order, race, none) }
  } by {
    if Fraction.of_float(order) is some(factor) {
      rate_of_product(race, race_hertz, factor, result.hertz)
    }
  }

  Signal { part: Part { kind: :bearing, name }, cause, hertz: scaled(order, race_hertz) }
}

// The frequency of something that C says happens `order` times in each turn.
pub fn scaled(order: Order, turning_hertz: Fraction) -> Fraction {
  claim Fraction.of_float(order) is some(factor) and result.is_product(turning_hertz, factor)

  turning_hertz.mul(Fraction.of_float(order) else panic("an order is finite"))
}
