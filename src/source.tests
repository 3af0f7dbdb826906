// Everything that Unicode says has to start a new line.
table Ending          | text: Str {
  line_feed           | "\n"
  windows             | "\r\n"
  carriage_return     | "\r"
  vertical_tab        | "\u{b}"
  form_feed           | "\u{c}"
  next_line           | "\u{85}"
  line_separator      | "\u{2028}"
  paragraph_separator | "\u{2029}"
}

test "each line that isn't a comment is read by itself, however the lines end" (
  written: List<(Bool, Ending)>,
) {
  var text = "", expected = List<Line>()
  for index, (is_comment, ending) in written {
    line = if is_comment { "// note" } else { "entry {index}" }
    text.add("{line}{ending.text}")
    if not is_comment { expected.push(Line { number: index + 1, text: line }) }
  }

  expect lines(text) == expected
}
