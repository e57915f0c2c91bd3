import ./signals { Part }

fn number(text: Str) -> Fraction { Fraction.read(text) else panic("the test gives a number") }

fn signal(name: Str, take hertz: Fraction) -> Signal {
  Signal { part: Part { kind: :shaft, name }, cause: "rotation", hertz }
}

// The frequencies that fit a peak, each with its harmonic.
fn fitting(frequencies: Str, peak: Str, amount: Str, unit: Unit, harmonics: Harmonic) -> Text {
  candidates = frequencies.words().map(word => signal(word, number(word)))
  criteria = Criteria { tolerance: Tolerance { amount: number(amount), unit }, harmonics }
  matches(candidates, number(peak), criteria)
    .map(found => {
      :harmonic(harmonic) = found.fit else panic("these signals have no sidebands")
      "{harmonic}x{found.signal.part.name}"
    })
    .join(" ")
}

test "all that fit are named, and not just the nearest" {
  expect fitting("100.9 50 100 99.5 100", "100", "1", :percent, 1) == "1x100.9 1x100 1x99.5 1x100"
  expect fitting("", "100", "1", :percent, 1) == ""
}

test "a frequency at the limit fits, and one a hair beyond it doesn't" {
  edges = "0.29699999999999999999 0.297 0.303 0.30300000000000000001"
  expect fitting(edges, "0.3", "1", :percent, 1) == "1x0.297 1x0.303"
  expect fitting(edges, "0.3", "0.003", :hertz, 1) == "1x0.297 1x0.303"
  expect fitting("0.3 0.30000000000000000001", "0.3", "0", each(Unit.all), 1) == "1x0.3"
}

test "the nearest harmonic is named, up to the limit" {
  expect fitting("50 25 20 200", "100", "1", :percent, 4) == "2x50 4x25"
  expect fitting("1", "100.4", "5", :hertz, 1000) == "100x1"
  expect fitting("1", "100.4", "5", :hertz, 96) == "96x1"
  expect fitting("1e-10", "100", "0", :hertz, Int.max_value()) == "1000000000000x1e-10"
}

test "a part that stands still fits nothing" { expect fitting("0", "0.1", "5", :hertz, 3) == "" }

type Tenths = Int where 1 <= it <= 60
type Few = Int where 1 <= it <= 8

test "matching agrees with trying each harmonic" (
  frequencies: List<Tenths>,
  peak: Tenths,
  amount: Tenths,
  unit: Unit,
  harmonics: Few,
) {
  tenth = number("0.1")
  candidates = frequencies.map(tenths => signal("{tenths}", Fraction.whole(tenths).mul(tenth)))
  size = if unit is :hertz { Fraction.whole(amount).mul(tenth) } else { Fraction.whole(amount) }
  criteria = Criteria { tolerance: Tolerance { amount: size, unit }, harmonics }

  var expected = List<Text>()
  for tenths in frequencies {
    gaps = List.filled_by(harmonics, at => ((at + 1) * tenths - peak).abs())
    if gaps.any(gap => if unit is :hertz { gap <= amount } else { 100 * gap <= amount * peak }) {
      expected.push("{tenths}")
    }
  }

  found = matches(candidates, Fraction.whole(peak).mul(tenth), criteria)
  expect found.map(each => each.signal.part.name) == expected
}

fn within(hertz: Str, harmonics: Harmonic, sidebands: Reach) -> Criteria {
  Criteria { tolerance: Tolerance { amount: number(hertz), unit: :hertz }, harmonics, sidebands }
}

// The harmonic and the offset of each sideband that's named.
fn places(candidate: Signal, peak: Str, criteria: Criteria) -> List<(Int, Int)> {
  matches([candidate], number(peak), criteria).map(found => {
    :sideband(sideband) = found.fit else panic("the signal's own frequency is 0")
    (Int(sideband.harmonic), Int(sideband.offset))
  })
}

fn series(centre: Str, spacing: Str) -> Sidebands {
  Sidebands { cause: "a", centre: number(centre), spacing: number(spacing) }
}

fn spaced(centre: Str, spacing: Str) -> Signal {
  Signal { ..signal("a", Fraction.whole(0)), sidebands: series(centre, spacing) }
}

test "sidebands are tried on each side, up to the limits, and the centre isn't one" {
  (gear, criteria) = (spaced("100", "3"), within("0", 2, 2))
  expect places(gear, "94", criteria) == [(1, -2)]
  expect places(gear, "206", criteria) == [(2, 2)]
  expect places(gear, each("91", "100", "109", "297"), criteria) == []
  expect places(gear, "103", within("5", 2, 0)) == []
}

test "a sideband at the limit fits, and one a hair beyond it doesn't" {
  (gear, criteria) = (spaced("0.7", "0.1"), within("0.01", 1, 1))
  expect places(gear, each("0.79", "0.81"), criteria) == [(1, 1)]
  expect places(gear, each("0.78999999999999999999", "0.81000000000000000001"), criteria) == []
}

test "a tie goes to the offset nearer 0, then the smaller harmonic, then the negative offset" {
  criteria = within("1", 2, 20)
  expect places(spaced("10", "1"), "16", criteria) == [(2, -4)]
  expect places(spaced("10", "1"), "15", criteria) == [(1, 5)]
  expect places(spaced("10", "1"), "10", within("1", 1, 20)) == [(1, -1)]
  expect places(spaced("2", "10"), "13", criteria) == [(1, 1)]
}

test "a sideband at 0 Hz or below fits nothing, and doesn't hide one that's further off" {
  expect places(spaced("10", "1"), "0.2", within("1", 2, 20)) == [(1, -9)]
  expect places(spaced("10", "30"), "0.2", within("10", 4, 1)) == [(4, -1)]
  expect places(spaced("10", "30"), "0.2", within("30", 3, 1)) == []
}

test "a fault whose centre or spacing is 0 has no sidebands" {
  expect places(each(spaced("0", "10"), spaced("10", "0")), "10", within("5", 2, 2)) == []
}

test "a fault's own frequency comes before its sideband, if both fit" {
  gear = Signal { ..spaced("10", "1"), hertz: number("1") }
  expect matches([gear], number("9"), within("0", 9, 1)).map(found => found.fit)
    is [:harmonic(9), :sideband(Sideband { harmonic: 1, offset: -1, .. })]
}

test "sidebands are found at any harmonic, without trying each" {
  most = Int.max_value()
  expect places(spaced("10", "1"), "{10 * i128(most) + 2}", within("0", most, 2)) == [(most, 2)]
  expect places(spaced("1e-10", "100"), "1e-10", within("0", most, 20)) == [(1_000_000_000_001, -1)]
}

test "the sideband that's named is the first of all those that fit" (
  centre: Tenths,
  spacing: Tenths,
  peak: Tenths,
  amount: Tenths,
  unit: Unit,
  harmonics: Few,
  sidebands: Reach,
) {
  // Everything is in tenths of a hertz, and each rank is (gap, |offset|, harmonic, offset).
  var ranks = List<(Int, Int, Int, Int)>()
  for harmonic in 1..=harmonics {
    for offset in -sidebands..=sidebands {
      hertz = harmonic * centre + offset * spacing
      gap = (hertz - peak).abs()
      is_close = if unit is :hertz { gap <= amount } else { 100 * gap <= amount * peak }
      if offset != 0 and hertz > 0 and is_close {
        ranks.push((gap, offset.abs(), harmonic, offset))
      }
    }
  }

  size = number(if unit is :hertz { "{amount}e-1" } else { "{amount}" })
  criteria = Criteria { tolerance: Tolerance { amount: size, unit }, harmonics, sidebands }
  expect places(spaced("{centre}e-1", "{spacing}e-1"), "{peak}e-1", criteria)
    == ranks.sorted().first_items(1).map(rank => (rank.2, rank.3))
}

test "a peak that's halfway to a sideband isn't nearer to it, and one a hair further is" {
  (offset, halfway, further) =
    each((-2, "1.3", "1.29999999999999999999"), (1, "1.45", "1.45000000000000000001"))
  found = Sideband { series: series("0.7", "0.1"), harmonic: 2, offset }
  expect not found.is_nearer_than_centre(number(halfway))
  expect found.is_nearer_than_centre(number(further))
}

test "a sideband is compared with its own centre, even if the peak is on another harmonic" {
  found = Sideband { series: series("10", "3"), harmonic: 2, offset: -3 }
  expect found.is_nearer_than_centre(number("10"))
}
