// What the deal file and the braille table have in common: lines, comments and mistakes.
import unicode

// Something that the assistant has to mend. One that's about the whole file has no line number.
pub data Mistake { line_number: Int? = none, message: Text }

pub data Line { number: Int, text: Text }

pub fn Line.mistake(self, message: Str) -> Mistake { Mistake { line_number: @number, message } }

// Returns the lines that aren't blank or comments, with one plain space between words. Accents are
// composed, so that a letter matches the table however an editor saved it.
pub fn lines(text: Str) -> List<Line> {
  var found = List<Line>()
  for index, raw in with_line_feeds(text).lines() {
    composed = unicode.nfc(raw)
    tidy = unicode.words(composed).join(" ")
    if tidy.is_empty() or tidy.starts_with("//") { continue }
    found.push(Line { number: index + 1, text: tidy })
  }

  found
}

// An editor starts a new line at each of these too. They come with text that's pasted from a word
// processor or a PDF.
const other_line_ends = "\r\u{b}\u{c}\u{85}\u{2028}\u{2029}"

fn with_line_feeds(text: Str) -> Text {
  var plain = text.replace("\r\n", "\n")
  for end in other_line_ends.chars { plain = plain.replace("{end}", "\n") }
  plain
}

expect lines("\u{feff}// note\r\n\r\n  a \t b\u{a0}e\u{301} \r\n")
  == [Line { number: 3, text: "a b é" }]
