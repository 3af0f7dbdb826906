// Breaks print into lines whose braille fits a width.
part cutting

import unicode
import ./braille
import ./source { Mistake }

// A text without its white space, which is all that wrapping may change.
pub spec fn unspaced(text: [u8]) -> List<u8> { text.filter(byte => not byte.is_space()) }

pub spec fn all_unspaced(lines: [Text]) -> List<u8> { lines.flat_map(line => unspaced(line)) }

// How the lines read, when the end of each is taken for a space.
spec fn read_on(lines: [Text]) -> List<u8> { lines.flat_map(line => line.bytes + [' ']) }

spec fn spaced(words: [List<u8>]) -> List<u8> { words.flat_map(word => word + [' ']) }

pub spec fn fits(print: Str, table: braille.Table, max_cells: Int) -> Bool {
  table.translate(print) returns _ and table.translate(print).size <= max_cells
}

// Each line is translated by itself, so a number that's cut in two gets its number sign again.
pub fn wrap(text: Str, table: braille.Table, max_cells: Int) -> List<Text> {
  claim if succeeds { all_unspaced(result) == unspaced(text) }
  claim if succeeds {
    every line in result { fits(line, table, max_cells) }
  }

  // No word is cut in two, or run into the next, if each of them fits on a line.
  spec words_fit = every word in text.words() { fits(word, table, max_cells) }
  claim if succeeds and words_fit { read_on(result) == spaced(text.word_list()) }

  proof words_have_all(text)
  var lines = List<Text>()
  for word in text.words() {
    invariant all_unspaced(lines) + _rest.remaining().flat_map(each => unspaced(each))
      == unspaced(text)
    invariant every line in lines { fits(line, table, max_cells) }
    invariant if words_fit {
      read_on(lines) + spaced(_rest.remaining()) == spaced(text.word_list())
    }

    spec before = lines
    word_pieces = pieces(word, table, max_cells)
    for at, piece in word_pieces {
      invariant all_unspaced(lines) == all_unspaced(before) + all_unspaced(word_pieces[..at])
      invariant read_on(lines) == read_on(before) + read_on(word_pieces[..at])
      invariant every line in lines { fits(line, table, max_cells) }

      // Each piece of a word that's cut starts a line.
      if word_pieces.size == 1 {
        add_piece(edit lines, piece, table, max_cells)
      } else {
        lines.push(piece)
      }
    }
  }

  lines
}

fn add_piece(edit lines: List<Text>, piece: Str, table: braille.Table, max_cells: Int) {
  proved require fits(piece, table, max_cells), every line in lines { fits(line, table, max_cells) }
  claim every line in lines { fits(line, table, max_cells) }
  claim all_unspaced(lines) == all_unspaced(old lines) + unspaced(piece)
  claim read_on(lines) == read_on(old lines) + piece.bytes + [' ']

  if lines.pop() is some(line) {
    longer = "{line} {piece}"
    if table.translate(longer).size <= max_cells {
      lines.push(longer)
      return
    }

    lines.push(line)
  }

  lines.push(piece)
}

// Cuts a word only if it's longer than a whole line.
fn pieces(word: Str, table: braille.Table, max_cells: Int) -> List<Text> {
  claim if succeeds { all_unspaced(result) == unspaced(word) }
  claim if succeeds {
    every piece in result { fits(piece, table, max_cells) }
  }

  claim if fits(word, table, max_cells) { succeeds and result == [word] }

  if table.translate(word).size <= max_cells { return [word] }

  // Firmer bonds are joined first, so an amount is whole before anything else shares its line.
  var chunks = units(word, table, max_cells)
  for bond in Bond.all.filter(each => each.depends_on_room) {
    chunks = joined(chunks, bond, table, max_cells)
  }

  found: List<Text> = chunks.map(chunk => chunk.text)
  proof flat_map_same(found, piece => unspaced(piece), chunks, chunk => unspaced(chunk.text))
  found
}

// Some of a word that will be on one line, and what holds it to the chunk before it.
data Chunk { bond: Bond, text: Text }

spec fn in_chunks(chunks: [Chunk]) -> List<u8> { chunks.flat_map(chunk => unspaced(chunk.text)) }

spec fn all_fit(chunks: [Chunk], table: braille.Table, max_cells: Int) -> Bool {
  every chunk in chunks { fits(chunk.text, table, max_cells) }
}

// Returns what's never cut: each character, or a point and the neighbor that says what it means.
fn units(word: Str, table: braille.Table, max_cells: Int) -> List<Chunk> {
  claim if succeeds {
    in_chunks(result) == unspaced(word) and all_fit(result, table, max_cells)
  }

  bonds = bonds_in(word.char_list(), table, max_cells)
  var found = List<Chunk>(), at = 0
  for character in word.chars {
    invariant in_chunks(found) + unspaced(_rest) == unspaced(word)

    add_character(edit found, "{character}", bonds[at])
    at += 1
  }

  prove in_chunks(found) == unspaced(word)
  for unit in found {
    if table.translate(unit.text).size > max_cells {
      fail Mistake { message: "the braille for {unit.text} is too wide for the paper" }
    }
  }

  found
}

fn add_character(edit chunks: List<Chunk>, character: Str, bond: Bond) {
  claim in_chunks(chunks) == in_chunks(old chunks) + unspaced(character)

  if bond is :fixed and chunks.pop() is some(unit) {
    chunks.push(Chunk { bond: unit.bond, text: "{unit.text}{character}" })
  } else {
    chunks.push(Chunk { bond, text: character })
  }
}

// Joins each chunk that has this bond to the one before it, unless that would be too long.
fn joined(chunks: [Chunk], bond: Bond, table: braille.Table, max_cells: Int) -> List<Chunk> {
  proved require all_fit(chunks, table, max_cells)
  claim in_chunks(result) == in_chunks(chunks) and all_fit(result, table, max_cells)

  var found = List<Chunk>()
  for chunk in chunks {
    if chunk.bond == bond { attach(edit found, chunk, table, max_cells) } else { found.push(chunk) }
  }

  found
}

// Adds to the last of the chunks, with no space, or starts another if that one would be too long.
fn attach(edit chunks: List<Chunk>, more: Chunk, table: braille.Table, max_cells: Int) {
  proved require fits(more.text, table, max_cells), all_fit(chunks, table, max_cells)
  claim all_fit(chunks, table, max_cells)
  claim in_chunks(chunks) == in_chunks(old chunks) + unspaced(more.text)

  if chunks.pop() is some(chunk) {
    longer = "{chunk.text}{more.text}"
    if table.translate(longer).size <= max_cells {
      chunks.push(Chunk { bond: chunk.bond, text: longer })
      return
    }

    chunks.push(chunk)
  }

  chunks.push(more)
}

proof fn words_have_all(text: [u8]) {
  decreases text.size
  claim text.word_list().flat_map(word => unspaced(word)) == unspaced(text)

  start = text.word_start(0)
  filter_none(text[..start], byte => not byte.is_space())
  if start < text.size {
    end = text.word_end(start + 1)
    words_have_all(text[end..])
  }
}
