import ./fraction { Fraction }
import ./matching { Fit, Sideband }
import ./signals { Part, Sidebands, Signal }

const series = Sidebands {
  cause: "centre",
  centre: Fraction.whole(100),
  spacing: Fraction.whole(1),
}

const signal = Signal {
  part: Part { kind: :gear, name: "a" },
  cause: "fault",
  hertz: Fraction.whole(1),
  sidebands: series,
}

type Few = Int where 1 <= it <= 3
type Steps = Int where -2 <= it <= 2

// A row of an entry. With an offset of 0, it's for the fault's own frequency.
data Row { fault: Few, harmonic: Few, offset: Steps }

fn families_in(rows: [Row]) -> List<Family> {
  var tally = Tally.new()
  for Row { fault, harmonic, offset } in rows {
    peak = Fraction.whole(100 * harmonic + offset)
    fit: Fit = if offset == 0 {
      :harmonic(harmonic)
    } else {
      :sideband(Sideband { series, harmonic, offset })
    }

    tally.add(peak, [Match { signal, rank: fault, fit }])
  }

  tally.on_both_sides()
}

test "a fault's own frequency is on neither side" {
  rows = [0, each(-1, 1)].map(offset => Row { fault: 1, harmonic: 1, offset })
  expect families_in(rows) == []
}

test "the families are those with a row on each side, in whatever order" (rows: List<Row>) {
  var expected = List<Family>()
  for fault in 1..=3 {
    for harmonic in 1..=3 {
      below = [-2, -1].filter(offset => rows.has(Row { fault, harmonic, offset }))
      above = [1, 2].filter(offset => rows.has(Row { fault, harmonic, offset }))
      if below.is_empty() or above.is_empty() { continue }
      centre = Centre { part: signal.part, cause: "centre", harmonic, rank: fault }
      expected.push(Family { centre, offsets: below + above })
    }
  }

  expect families_in(rows) == expected
  expect families_in(rows.reversed() + rows) == expected
}
