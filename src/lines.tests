// Every way that Unicode has to end a line.
table Ending | text: Str {
  lf         | "\n"
  cr_lf      | "\r\n"
  cr         | "\r"
  vertical   | "\u{b}"
  form_feed  | "\u{c}"
  next_line  | "\u{85}"
  line       | "\u{2028}"
  paragraph  | "\u{2029}"
}

data Line { has_words: Bool, has_comment: Bool, ending: Ending }

// Each line's words give its number. A blank one has a space, so that CR and LF don't pair up.
fn written(file: [Line]) -> Text {
  var text = ""
  for index, line in file {
    text.add(if line.has_words { "número\t{index + 1}" } else { " " })
    if line.has_comment { text.add("# 12° # …") }
    text.add(line.ending.text)
  }

  text
}

test "every line's words are passed on, with its number, however lines end" (file: List<Line>) {
  var expected = List<Text>(), seen = List<Text>()
  for index, line in file {
    if line.has_words { expected.push("número {index + 1}") }
  }

  each_line(written(file), words => seen.push(words.join(" ")))
  expect seen == expected

  expect each_line("{written(file)}last", words => if words == ["last"] {
    refuse("no")
  }) fails Refusal { message: "line {file.size + 1}: no" }
}
