// Breaks print into lines whose braille fits a width.
import unicode
import ./braille
import ./source { Mistake }

// A text without its white space, which is all that wrapping may change.
pub spec fn unspaced(text: [u8]) -> List<u8> { text.filter(byte => not byte.is_space()) }

pub spec fn all_unspaced(lines: [Text]) -> List<u8> { lines.flat_map(line => unspaced(line)) }

// How the lines read, when the end of each is taken for a space.
spec fn read_on(lines: [Text]) -> List<u8> { lines.flat_map(line => line.bytes + [' ']) }

spec fn spaced(words: [List<u8>]) -> List<u8> { words.flat_map(word => word + [' ']) }

pub spec fn fits(print: Str, table: braille.Table, max_cells: Int) -> Bool {
  table.translate(print) returns _ and table.translate(print).size <= max_cells
}

// Each line is translated by itself, so a number that's cut in two gets its number sign again.
pub fn wrap(text: Str, table: braille.Table, max_cells: Int) -> List<Text> {
  claim if succeeds { all_unspaced(result) == unspaced(text) }
  claim if succeeds {
    every line in result { fits(line, table, max_cells) }
  }

  // No word is cut in two, or run into the next, if each of them fits on a line.
  spec words_fit = every word in text.words() { fits(word, table, max_cells) }
  claim if succeeds and words_fit { read_on(result) == spaced(text.word_list()) }

  proof words_have_all(text)
  var lines = List<Text>()
  for word in text.words() {
    invariant all_unspaced(lines) + _rest.remaining().flat_map(each => unspaced(each))
      == unspaced(text)
    invariant every line in lines { fits(line, table, max_cells) }
    invariant if words_fit {
      read_on(lines) + spaced(_rest.remaining()) == spaced(text.word_list())
    }

    spec before = lines
    word_pieces = pieces(word, table, max_cells)
    for at, piece in word_pieces {
      invariant all_unspaced(lines) == all_unspaced(before) + all_unspaced(word_pieces[..at])
      invariant read_on(lines) == read_on(before) + read_on(word_pieces[..at])
      invariant every line in lines { fits(line, table, max_cells) }

      add_piece(edit lines, piece, table, max_cells)
    }
  }

  lines
}

fn add_piece(edit lines: List<Text>, piece: Str, table: braille.Table, max_cells: Int) {
  proved require fits(piece, table, max_cells), every line in lines { fits(line, table, max_cells) }
  claim every line in lines { fits(line, table, max_cells) }
  claim all_unspaced(lines) == all_unspaced(old lines) + unspaced(piece)
  claim read_on(lines) == read_on(old lines) + piece.bytes + [' ']

  if lines.pop() is some(line) {
    longer = "{line} {piece}"
    if table.translate(longer).size <= max_cells {
      lines.push(longer)
      return
    }

    lines.push(line)
  }

  lines.push(piece)
}

// Cuts a word only if it's longer than a whole line.
fn pieces(word: Str, table: braille.Table, max_cells: Int) -> List<Text> {
  claim if succeeds { all_unspaced(result) == unspaced(word) }
  claim if succeeds {
    every piece in result { fits(piece, table, max_cells) }
  }

  claim if fits(word, table, max_cells) { succeeds and result == [word] }

  if table.translate(word).size <= max_cells { return [word] }

  word_parts = parts(word, table, max_cells)
  var found = List<Text>()
  for at, part in word_parts {
    invariant all_unspaced(found) == all_unspaced(word_parts[..at])

    attach(edit found, part, table, max_cells)
  }

  found
}

// Returns a word's amounts, and each of its other units alone. Half of an amount would read as
// another amount, so one is only divided if it's longer than a whole line.
fn parts(word: Str, table: braille.Table, max_cells: Int) -> List<Text> {
  claim if succeeds { all_unspaced(result) == unspaced(word) }
  claim if succeeds {
    every part in result { fits(part, table, max_cells) }
  }

  word_units = units(word, table)
  var found = List<Text>(), in_amount = false
  for at, unit in word_units {
    invariant all_unspaced(found) == all_unspaced(word_units[..at])

    if table.translate(unit).size > max_cells {
      fail Mistake { message: "the braille for {unit} is too wide for the paper" }
    }

    was_in_amount = replace(edit in_amount, unit.char_list().all(is_in_amounts))
    if was_in_amount and in_amount {
      attach(edit found, unit, table, max_cells)
    } else {
      found.push(unit)
    }
  }

  found
}

// Returns what's never cut: each character, or a point and the neighbor that says what it means.
fn units(word: Str, table: braille.Table) -> List<Text> {
  claim all_unspaced(result) == unspaced(word)

  characters = word.char_list()
  var found = List<Text>(), at = 0
  for character in word.chars {
    invariant all_unspaced(found) + unspaced(_rest) == unspaced(word)

    if not table.can_cut(characters, at) and found.pop() is some(unit) {
      found.push("{unit}{character}")
    } else {
      found.push("{character}")
    }

    at += 1
  }

  found
}

// Adds to the last of the texts, with no space, or starts another if that one would be too long.
fn attach(edit texts: List<Text>, more: Str, table: braille.Table, max_cells: Int) {
  proved require fits(more, table, max_cells), every text in texts { fits(text, table, max_cells) }
  claim every text in texts { fits(text, table, max_cells) }
  claim all_unspaced(texts) == all_unspaced(old texts) + unspaced(more)

  if texts.pop() is some(text) {
    longer = "{text}{more}"
    if table.translate(longer).size <= max_cells {
      texts.push(longer)
      return
    }

    texts.push(text)
  }

  texts.push(more)
}

fn is_in_amounts(character: Char) -> Bool {
  character is '0'..='9' | ',' | '.' | '%' or unicode.category(character) is :currency_symbol
}

proof fn words_have_all(text: [u8]) {
  decreases text.size
  claim text.word_list().flat_map(word => unspaced(word)) == unspaced(text)

  start = text.word_start(0)
  filter_none(text[..start], byte => not byte.is_space())
  if start < text.size {
    end = text.word_end(start + 1)
    words_have_all(text[end..])
  }
}
