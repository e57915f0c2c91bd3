// The text that `ratios` and `frequencies` print, and the warnings that follow every report.
import unicode
import ./fraction { Fraction }
import ./gearbox { Gearbox }
import ./signals { Methods }
import ./slips { Slip, slips_in }
import ./train { housing }

pub const places = 4
pub const no_old_method = "The train has no old-layout line, so only the exact method applies.\n"

pub fn warnings(gearbox: Gearbox) -> Text {
  // There's an empty line and then a line for each slip, or else nothing at all.
  claim last slips_in(declared) returned slips
    and identical(declared, gearbox.train)
    and if slips.size == 0 {
      result == ""
    } else {
      result.bytes == ['\n'] + slips.flat_map(slip => warning(slip).bytes)
    }

  slips = slips_in(gearbox.train)
  if slips.is_empty() { return "" }
  var output = "\n"
  for slip in slips { output.add(warning(slip)) }
  output
}

fn warning(slip: Slip) -> Text {
  match slip {
    :tooth_counts(stage) => {
      sum = "{stage.sun.name} + 2 x {stage.planet.name} is {stage.standard_ring_teeth()}"
      "Check the tooth counts: {stage.ring.name} has {stage.ring.teeth}, but {sum}.\n"
    }
    :large_sun(gear) =>
      "Check gear {gear.name}: it's too large for a second sun, so it may be internal.\n"
    :unmeshed(gear) => "Check gear {gear.name}: it's in no mesh.\n"
    :lone_planet(shaft) => "Check shaft {shaft.name}: without copies, only one planet is counted.\n"
    :crowded(bearing) => "Check bearing {bearing.name}: its rollers don't fit around it.\n"
  }
}

pub fn ratios(gearbox: Gearbox) -> Text {
  shafts = gearbox.train.shafts
  var rows: List<List<Text>> = [["shaft", "seen from", "ratio", "about"]]
  for id, shaft in shafts {
    if id == housing { continue }
    frames: List<Size> = if shaft.carrier == housing { [housing] } else { [housing, shaft.carrier] }
    for frame in frames {
      ratio = gearbox.speeds.ratio(id, frame)
      rows.push([shaft.name, shafts[frame].name, "{ratio}", ratio.to_fixed(places)])
    }
  }

  unicode.format_table(rows, [:left, :left, :right, :right])
}

pub fn frequencies(methods: Methods) -> Text {
  Methods { exact_signals, old_signals } = methods
  var rows: List<List<Text>> = [["part", "cause", "exact Hz"]]
  if old_signals is not none { rows[0].append(["old Hz", "old error"]) }

  for signal in exact_signals {
    var row: List<Text> = ["{signal.part}", signal.cause, signal.hertz.to_fixed(places)]
    if old_signals?.first_where(other => other.part == signal.part and other.cause == signal.cause)
        is some(old_signal) {
      row.push(old_signal.hertz.to_fixed(places))
      if not signal.hertz.is_zero() { row.push(percent_error(old_signal.hertz, signal.hertz)) }
    }

    rows.push(row)
  }

  listing = unicode.format_table(rows, [:left, :left, :right, :right, :right])
  if old_signals is none { "{listing}\n{no_old_method}" } else { listing }
}

fn percent_error(estimate: Fraction, exact: Fraction) -> Text {
  "{estimate.sub(exact).div(exact).mul(Fraction.whole(100)).to_fixed(2)}%"
}
