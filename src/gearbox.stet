// A declared train that has been solved.
import ./lines { refuse }
import ./speeds { Speeds, Unsolvable }
import ./train { Train }
import ./train_file

pub type Gearbox { pub readonly train: Train, pub readonly speeds: Speeds }

pub fn Gearbox.read(text: Str) -> Gearbox {
  train = train_file.parse(text)
  speeds = speeds.solve(train) catch problem { refuse(explain(train, problem)) }
  Gearbox { train, speeds }
}

fn explain(train: Train, problem: Unsolvable) -> Text {
  input = train.shafts[train.input].name
  match problem {
    :locked(mesh) => "the train is locked: {input} can't turn after meshing {mesh.name()}"
    :undetermined(shafts) => {
      names = shafts.map(shaft => train.shafts[shaft].name).join(", ")
      "the train is undetermined: the speed of {input} doesn't decide that of {names}"
    }
  }
}
