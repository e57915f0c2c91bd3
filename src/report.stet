// The text that each command prints.
import unicode
import ./fraction { Fraction }
import ./gearbox { Gearbox }
import ./measurements { Rpm }
import ./train { housing }

const places = 4
const no_old_method = "The train has no old-layout line, so only the exact method applies.\n"

pub fn ratios(gearbox: Gearbox) -> Text {
  shafts = gearbox.train.shafts
  var rows: List<List<Text>> = [["shaft", "seen from", "ratio", "about"]]
  for id, shaft in shafts {
    if id == housing { continue }
    frames: List<Size> = if shaft.carrier == housing { [housing] } else { [housing, shaft.carrier] }
    for frame in frames {
      ratio = gearbox.speeds.ratio(id, frame)
      rows.push([shaft.name, shafts[frame].name, "{ratio}", ratio.to_fixed(places)])
    }
  }

  unicode.format_table(rows, [:left, :left, :right, :right])
}

pub fn frequencies(gearbox: Gearbox, rpm: Rpm) -> Text {
  old_signals = gearbox.old_signals(rpm)
  var rows: List<List<Text>> = [["part", "cause", "exact Hz"]]
  if old_signals is not none { rows[0].append(["old Hz", "old error"]) }

  for signal in gearbox.exact_signals(rpm) {
    var row: List<Text> = ["{signal.part}", signal.cause, signal.hertz.to_fixed(places)]
    if old_signals is some(known)
        and known.first_where(other => other.part == signal.part and other.cause == signal.cause)
          is some(rounded) {
      row.append([rounded.hertz.to_fixed(places), percent_error(rounded.hertz, signal.hertz)])
    }

    rows.push(row)
  }

  listing = unicode.format_table(rows, [:left, :left, :right, :right, :right])
  if old_signals is none { "{listing}\n{no_old_method}" } else { listing }
}

fn percent_error(estimate: Fraction, exact: Fraction) -> Text {
  "{estimate.sub(exact).div(exact).mul(Fraction.whole(100)).to_fixed(2)}%"
}
