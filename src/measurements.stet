// The numbers that an engineer supplies. Each keeps its spelling, so that a report can repeat it.
import ./fraction { Fraction }
import ./lines { refuse }
import ./matching { Tolerance, Unit }

// The speed of a shaft.
pub type Rpm { written: Text, pub readonly hertz: Fraction }

pub Rpm is Shown {
  fn text(self) -> Text { @written }
}

pub Rpm is FromText {
  misfit = "must be a number above 0"

  fn read(text: Str) -> Rpm? {
    // It's read whenever it's a number above 0, and it has 60 turns a minute for each hertz.
    claim (result is not none) == (Fraction.read(text) is some(number) and number.is_positive())
    claim if result is some(rpm) and Fraction.read(text) is some(number) {
      rpm.hertz.is_quotient(number.numerator.value(), 60 * number.denominator.value())
    }

    Rpm { written: text, hertz: (try read_positive(text)).div(Fraction.whole(60)) }
  }
}

pub type WrittenTolerance { written: Text, pub readonly value: Tolerance }

pub WrittenTolerance is Shown {
  fn text(self) -> Text { @written }
}

pub WrittenTolerance is FromText {
  misfit = "must be 0 or more, with a unit, as in 0.5% or 0.1Hz"

  fn read(text: Str) -> WrittenTolerance? {
    unit: Unit = if text.ends_with("%") { :percent } else { :hertz }
    amount = try Fraction.read(try text.strip_suffix(if unit is :percent { "%" } else { "Hz" }))
    if amount.is_negative() { return none }
    WrittenTolerance { written: text, value: Tolerance { amount, unit } }
  }
}

pub data Peak { written: Text, hertz: Fraction }

// A line with anything more than a number is refused, so that "1 234" or "12,5" can't be misread.
pub fn read_peaks(text: Str) -> List<Peak> {
  var peaks = List<Peak>()
  lines.each_line(text, words => {
    [written] = words else refuse("expected one frequency on each line")
    hertz = read_positive(written) else refuse("a peak must be a number of hertz above 0")
    peaks.push(Peak { written, hertz })
  })

  peaks
}

fn read_positive(text: Str) -> Fraction? {
  number = try Fraction.read(text)
  if number.is_positive() { number } else { none }
}
