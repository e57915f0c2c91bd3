// The numbers that an engineer supplies. Each keeps its spelling, so that a report can repeat it.
import ./fraction { Fraction }

// The speed of the input shaft.
pub type Rpm { written: Text, pub readonly hertz: Fraction }

pub Rpm is Shown {
  fn text(self) -> Text { @written }
}

pub Rpm is FromText {
  misfit = "must be a number above 0"

  fn read(text: Str) -> Rpm? {
    Rpm { written: text, hertz: (try read_positive(text)).div(Fraction.whole(60)) }
  }
}

fn read_positive(text: Str) -> Fraction? {
  number = try Fraction.read(text)
  if number.is_positive() { number } else { none }
}
