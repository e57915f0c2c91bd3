// What the input files have in common: words on lines, and comments that begin with #.

// Why an input can't be used.
pub data Refusal { message: Text }

pub fn refuse(take message: Text) -> never { fail Refusal { message } }

// Passes on the words of each line that has any, and adds the line's number to a refusal.
pub fn each_line(text: Str, handle: fn([Str]) fails Refusal) {
  for index, line in text.trim_prefix("\u{feff}").lines() {
    words = line.cut('#').0.words().list()
    if words.is_empty() { continue }
    handle(words) catch e { refuse("line {index + 1}: {e.message}") }
  }
}
