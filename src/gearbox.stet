// A declared train that has been solved.
import ./axes { are_in_order, has_right_frame }
import ./lines { refuse }
import ./measurements { Rpm }
import ./motion { is_locked, is_undetermined }
import ./old_method
import ./rates
import ./signals { Methods, Signal, is_signal }
import ./speeds { Reading, Speeds, Unsolvable }
import ./train { Train, have_own_names, housing }
import ./train_file

pub type Gearbox { pub readonly train: Train, pub readonly speeds: Speeds }
  // Every report is made from a Gearbox, so none can have speeds that break these rules.
  claim are_in_order(@train.shafts) and have_own_names(@train.shafts)
  claim every mesh in @train.meshes { has_right_frame(@train.shafts, mesh) }
  claim @speeds.input == @train.input and @speeds.motion().is_possible(@train)
  claim @speeds.motion().speed(@train.input) != 0  // Standing still is possible for any train.
  claim turns_in_one_way(@train)

spec fn turns_in_one_way(train: Train) -> Bool {
  not is_locked(train) and every shaft in 0..train.shafts.size { not is_undetermined(train, shaft) }
}

pub fn Gearbox.read(text: Str) -> Gearbox {
  // Once a file has been parsed, there's no other reason to refuse it.
  claim if train_file.parse(text) returns declared {
    succeeds == turns_in_one_way(declared) and if succeeds { identical(result.train, declared) }
  }

  train = train_file.parse(text)
  speeds = speeds.solve(train) catch problem { refuse(explain(train, problem)) }
  Gearbox { train, speeds }
}

// Takes the speed to be that of the shaft named `at`, or else the input's.
pub fn Gearbox.reading(self, rpm: Rpm, at: Text?) -> Reading {
  claim if succeeds { identical(result.hertz, rpm.hertz) }

  // Naming the input changes nothing.
  claim if at is none or at == @train.shafts[@train.input].name {
    succeeds and result.shaft == @train.input
  }

  // A name is accepted just if it's that of a shaft that turns.
  claim if at is some(wanted) {
    succeeds == (any id in 0..@train.shafts.size {
      @train.shafts[id].name == wanted and @speeds.motion().speed(id) != 0
    }) and if succeeds { @train.shafts.get(result.shaft)?.name == wanted }
  }

  name = at else return Reading { shaft: @train.input, hertz: rpm.hertz }
  shaft = @train.shafts.find_where(its => its.name == name)
    else refuse("the train has no shaft named {name}")
  if @speeds.ratio(shaft).is_zero() { refuse("{name} doesn't turn, as seen from the housing") }
  Reading { shaft, hertz: rpm.hertz }
}

pub fn Gearbox.methods(self, reading: Reading) -> Methods {
  // Each method has its own signals, for this gearbox at this speed.
  claim if succeeds {
    (any Gearbox.exact_signals(source, taken) returned found {
      identical((source, taken), (self, reading)) and found == result.exact_signals
    })
      and any Gearbox.old_signals(source, taken) returned found {
        identical((source, taken), (self, reading)) and found == result.old_signals
      }
  }

  old_signals = @old_signals(reading)
  Methods { exact_signals: @exact_signals(reading), old_signals }
}

fn Gearbox.exact_signals(self, reading: Reading) -> List<Signal> {
  claim last signals.exact(declared, solved, hertz) returned found
    and identical((declared, solved, found), (@train, @speeds, result))
    and identical(hertz, @speeds.input_hertz(reading))
    and @speeds.explains(hertz, reading)

  // A shaft on a fixed axis is reported at exactly the speed that was given for it.
  claim if reading.shaft != housing
      and @train.shafts.get(reading.shaft) is some(shaft)
      and shaft.carrier == housing {
    any signal in result {
      is_signal(signal, :shaft, shaft.name, "rotation", rates.of(reading.hertz))
    }
  }

  signals.exact(@train, @speeds, @speeds.input_hertz(reading))
}

// Returns none if the train doesn't have the old module's layout.
fn Gearbox.old_signals(self, reading: Reading) -> List<Signal>? {
  claim if succeeds { (result is none) == (@train.old_layout is none) }
  claim if fails {
    old_method.signals_of failed _ and reading.shaft != @train.input
  }

  claim if succeeds and result is some(given) {
    last old_method.signals_of(declared, solved, layout, taken) returned found
      and identical((declared, solved, taken, found), (@train, @speeds, reading, given))
      and @train.old_layout == layout
  }

  old_method.signals_of(@train, @speeds, try @train.old_layout, reading)
}

fn explain(train: Train, problem: Unsolvable) -> Text {
  input = train.shafts[train.input].name
  match problem {
    :locked(mesh) => "the train is locked: {input} can't turn after meshing {mesh.name()}"
    :undetermined(shafts) => {
      names = shafts.map(shaft => train.shafts[shaft].name).join(", ")
      "the train is undetermined: the speed of {input} doesn't decide that of {names}"
    }
  }
}
