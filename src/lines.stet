// What the input files have in common: words on lines, and comments that begin with #.

// Why an input can't be used.
pub data Refusal { message: Text }

pub fn refuse(take message: Text) -> never { fail Refusal { message } }

// Each of these ends a line, as LF does. Otherwise a comment could hide what looks like the next
// line. CR LF comes before CR, so that it's one ending and not two.
const other_endings: List<Text> = ["\r\n", "\r", "\u{b}", "\u{c}", "\u{85}", "\u{2028}", "\u{2029}"]

// Passes on the words of each line that has any, and adds the line's number to a refusal.
pub fn each_line(text: Str, handle: fn([Str]) fails Refusal) {
  var plain = Text(text.trim_prefix("\u{feff}"))
  for ending in other_endings { plain = plain.replace(ending, "\n") }

  for index, line in plain.lines() {
    words = line.cut('#').0.words().list()
    if words.is_empty() { continue }
    handle(words) catch e { refuse("line {index + 1}: {e.message}") }
  }
}
