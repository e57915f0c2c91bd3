import ./fraction { Fraction }
import ./report

const turbine: Str = embed "../examples/turbine.train"

const statements =
  turbine.lines().filter(line => not line.is_blank() and not line.starts_with("#")).join("\n")

type Damage = swap_word(at: u16, with_word: u16) | drop_line(u16) | set_number(at: u16, to: Int)
type Damages = List<Damage> where it.size <= 3

// The damage keeps to words that the file has, so that much of it gets past the parser.
fn damaged(damages: Damages) -> Text {
  var rows = statements.lines().map(line => line.words().map(word => Text(word)))
  for damage in damages {
    places = List
      .filled_by(rows.size, row => row)
      .flat_map(row => List.filled_by(rows[row].size, column => (row, column)))
    match damage {
      :swap_word(at, with_word) => {
        (row, column) = places[Int(at) % places.size]
        alike = places.filter(place => place.1 == column and rows[place.0][0] == rows[row][0])
        rows[row][column] = rows[alike[Int(with_word) % alike.size].0][column]
      }
      :drop_line(at) => _ = rows.remove(Int(at) % rows.size)
      :set_number(at, to) => {
        numbers = places.filter(place => rows[place.0][place.1].to_int() is not none)
        (row, column) = numbers[Int(at) % numbers.size]
        rows[row][column] = "{to}"
      }
    }
  }

  rows.map(words => words.join(" ")).join("\n")
}

test "a damaged train is refused or reported on, and never panics" (damages: Damages) {
  gearbox = Gearbox.read(damaged(damages)) catch _ { return }
  rpm = Rpm.read("18") else panic("that's a speed")
  expect report.ratios(gearbox).starts_with("shaft")
  expect report.frequencies(gearbox.methods(gearbox.reading(rpm, none))).starts_with("part")
  expect report.warnings(gearbox).lines().all(line => line == "" or line.starts_with("Check"))
}

test "any shaft of a damaged train is refused or has the given speed" (damages: Damages, at: u16) {
  gearbox = Gearbox.read(damaged(damages)) catch _ { return }
  rpm = Rpm.read("1500") else panic("that's a speed")
  shaft = gearbox.train.shafts[Int(at) % gearbox.train.shafts.size]
  found = {
    reading = gearbox.reading(rpm, shaft.name)
    gearbox.exact_signals(reading) + (gearbox.old_signals(reading) else [])
  } catch e {
    expect e.message.starts_with("{shaft.name} doesn't turn")
    return
  }

  // An orbiting shaft's signal is its speed on its carrier.
  if shaft.carrier != train.housing { return }
  own = found.filter(signal => "{signal.part}" == "shaft {shaft.name}")
  expect own.size > 0 and own.all(signal => signal.hertz == Fraction.whole(25))
}
