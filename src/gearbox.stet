// A declared train that has been solved.
import ./lines { refuse }
import ./measurements { Rpm }
import ./old_method
import ./signals { Signal }
import ./speeds { Speeds, Unsolvable }
import ./train { Train }
import ./train_file

pub type Gearbox { pub readonly train: Train, pub readonly speeds: Speeds }

pub fn Gearbox.read(text: Str) -> Gearbox {
  train = train_file.parse(text)
  speeds = speeds.solve(train) catch problem { refuse(explain(train, problem)) }
  Gearbox { train, speeds }
}

pub fn Gearbox.exact_signals(self, rpm: Rpm) -> List<Signal> {
  signals.exact(@train, @speeds, rpm.hertz)
}

// Returns none if the train doesn't have the old module's layout.
pub fn Gearbox.old_signals(self, rpm: Rpm) -> List<Signal>? {
  old_method.rounded(@train, try @train.old_layout, rpm.hertz)
}

fn explain(train: Train, problem: Unsolvable) -> Text {
  input = train.shafts[train.input].name
  match problem {
    :locked(mesh) => "the train is locked: {input} can't turn after meshing {mesh.name()}"
    :undetermined(shafts) => {
      names = shafts.map(shaft => train.shafts[shaft].name).join(", ")
      "the train is undetermined: the speed of {input} doesn't decide that of {names}"
    }
  }
}
