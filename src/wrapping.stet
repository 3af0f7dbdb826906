// Breaks print into lines whose braille fits a width.
import ./braille
import ./source { Mistake }

// Each line is translated by itself, so a number that's cut in two gets its number sign again.
pub fn wrap(text: Str, table: braille.Table, max_cells: Int) -> List<Text> {
  var lines = List<Text>()
  for word in text.words() {
    for piece in pieces(word, table, max_cells) {
      if edit lines.last() is some(line) and table.translate("{line} {piece}").size <= max_cells {
        line.add(" {piece}")
      } else {
        lines.push(piece)
      }
    }
  }

  lines
}

// Cuts a word only if it's longer than a whole line.
fn pieces(word: Str, table: braille.Table, max_cells: Int) -> List<Text> {
  if table.translate(word).size <= max_cells { return [word] }

  var found = List<Text>(), piece = ""
  for character in word.chars {
    if table.translate("{character}").size > max_cells {
      fail Mistake { message: "the braille for {character} is too wide for the paper" }
    }

    if table.translate("{piece}{character}").size > max_cells {
      found.push(replace(edit piece, ""))
    }

    piece.push_char(character)
  }

  found + [piece]
}
