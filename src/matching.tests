import ./signals { Part }

fn number(text: Str) -> Fraction { Fraction.read(text) else panic("the test gives a number") }

fn signal(name: Str, take hertz: Fraction) -> Signal {
  Signal { part: Part { kind: :shaft, name }, cause: "rotation", hertz }
}

// The frequencies that fit a peak, each with its harmonic.
fn fitting(frequencies: Str, peak: Str, amount: Str, unit: Unit, harmonics: Harmonic) -> Text {
  candidates = frequencies.words().map(word => signal(word, number(word)))
  criteria = Criteria { tolerance: Tolerance { amount: number(amount), unit }, harmonics }
  matches(candidates, number(peak), criteria)
    .map(found => "{found.harmonic}x{found.signal.part.name}")
    .join(" ")
}

test "all that fit are named, and not just the nearest" {
  expect fitting("100.9 50 100 99.5 100", "100", "1", :percent, 1) == "1x100.9 1x100 1x99.5 1x100"
  expect fitting("", "100", "1", :percent, 1) == ""
}

test "a frequency at the limit fits, and one a hair beyond it doesn't" {
  edges = "0.29699999999999999999 0.297 0.303 0.30300000000000000001"
  expect fitting(edges, "0.3", "1", :percent, 1) == "1x0.297 1x0.303"
  expect fitting(edges, "0.3", "0.003", :hertz, 1) == "1x0.297 1x0.303"
  expect fitting("0.3 0.30000000000000000001", "0.3", "0", each(Unit.all), 1) == "1x0.3"
}

test "the nearest harmonic is named, up to the limit" {
  expect fitting("50 25 20 200", "100", "1", :percent, 4) == "2x50 4x25"
  expect fitting("1", "100.4", "5", :hertz, 1000) == "100x1"
  expect fitting("1", "100.4", "5", :hertz, 96) == "96x1"
  expect fitting("1e-10", "100", "0", :hertz, Int.max_value()) == "1000000000000x1e-10"
}

test "a part that stands still fits nothing" { expect fitting("0", "0.1", "5", :hertz, 3) == "" }

type Tenths = Int where 1 <= it <= 60
type Few = Int where 1 <= it <= 8

test "matching agrees with trying each harmonic" (
  frequencies: List<Tenths>,
  peak: Tenths,
  amount: Tenths,
  unit: Unit,
  harmonics: Few,
) {
  tenth = number("0.1")
  candidates = frequencies.map(tenths => signal("{tenths}", Fraction.whole(tenths).mul(tenth)))
  size = if unit is :hertz { Fraction.whole(amount).mul(tenth) } else { Fraction.whole(amount) }
  criteria = Criteria { tolerance: Tolerance { amount: size, unit }, harmonics }

  var expected = List<Text>()
  for tenths in frequencies {
    gaps = List.filled_by(harmonics, at => ((at + 1) * tenths - peak).abs())
    if gaps.any(gap => if unit is :hertz { gap <= amount } else { 100 * gap <= amount * peak }) {
      expected.push("{tenths}")
    }
  }

  found = matches(candidates, Fraction.whole(peak).mul(tenth), criteria)
  expect found.map(each => each.signal.part.name) == expected
}
