// Breaks print into lines whose braille fits a width.
part cutting

import unicode
import ./braille
import ./source { Mistake }

// A text without its white space, which is all that wrapping may change.
pub spec fn unspaced(text: [u8]) -> List<u8> { text.filter(byte => not byte.is_space()) }

pub spec fn all_unspaced(lines: [Text]) -> List<u8> { lines.flat_map(line => unspaced(line)) }

// How the lines read, when the end of each is taken for a space.
spec fn read_on(lines: [Text]) -> List<u8> { lines.flat_map(line => line.bytes + [' ']) }

spec fn spaced(words: [List<u8>]) -> List<u8> { words.flat_map(word => word + [' ']) }

pub spec fn fits(print: Str, table: braille.Table, max_cells: Int) -> Bool {
  table.translate(print) returns _ and table.translate(print).size <= max_cells
}

spec fn all_fit(lines: [Text], table: braille.Table, max_cells: Int) -> Bool {
  every line in lines { fits(line, table, max_cells) }
}

// Each line is translated by itself, so a number that's cut in two gets its number sign again.
pub fn wrap(text: Str, table: braille.Table, max_cells: Int) -> List<Text> {
  claim if succeeds { all_unspaced(result) == unspaced(text) }
  claim if succeeds {
    every line in result { fits(line, table, max_cells) }
  }

  // No word is cut in two, or run into the next, if each of them fits on a line.
  spec words_fit = every word in text.words() { fits(word, table, max_cells) }
  claim if succeeds and words_fit { read_on(result) == spaced(text.word_list()) }

  proof words_have_all(text)
  var lines = List<Text>()
  for word in text.words() {
    invariant all_unspaced(lines) + _rest.remaining().flat_map(each => unspaced(each))
      == unspaced(text)
    invariant all_fit(lines, table, max_cells)
    invariant if words_fit {
      read_on(lines) + spaced(_rest.remaining()) == spaced(text.word_list())
    }

    match pieces(word, table, max_cells) {
      [whole] => attach(edit lines, " ", whole, table, max_cells)
      cut => lines.append(cut)  // Each piece starts a line.
    }
  }

  lines
}

// Adds the gap and the text to the last line, or starts another with the text if that's too long.
fn attach(edit lines: List<Text>, gap: Str, text: Str, table: braille.Table, max_cells: Int) {
  proved require fits(text, table, max_cells), all_fit(lines, table, max_cells)
  proved require gap == "" or gap == " "
  claim all_fit(lines, table, max_cells)
  claim all_unspaced(lines) == all_unspaced(old lines) + unspaced(text)
  claim if gap == " " { read_on(lines) == read_on(old lines) + text.bytes + [' '] }

  if lines.pop() is some(line) {
    longer = "{line}{gap}{text}"
    if table.translate(longer).size <= max_cells {
      lines.push(longer)
      return
    }

    lines.push(line)
  }

  lines.push(text)
}

proof fn words_have_all(text: [u8]) {
  decreases text.size
  claim text.word_list().flat_map(word => unspaced(word)) == unspaced(text)

  start = text.word_start(0)
  filter_none(text[..start], byte => not byte.is_space())
  if start < text.size {
    end = text.word_end(start + 1)
    words_have_all(text[end..])
  }
}
