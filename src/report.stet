// The text that each command prints.
import unicode
import ./gearbox { Gearbox }
import ./train { housing }

const places = 4

pub fn ratios(gearbox: Gearbox) -> Text {
  shafts = gearbox.train.shafts
  var rows: List<List<Text>> = [["shaft", "seen from", "ratio", "about"]]
  for id, shaft in shafts {
    if id == housing { continue }
    frames: List<Size> = if shaft.carrier == housing { [housing] } else { [housing, shaft.carrier] }
    for frame in frames {
      ratio = gearbox.speeds.ratio(id, frame)
      rows.push([shaft.name, shafts[frame].name, "{ratio}", ratio.to_fixed(places)])
    }
  }

  unicode.format_table(rows, [:left, :left, :right, :right])
}
