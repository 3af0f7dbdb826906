// Turns print into braille cells with a table. Its parts read a table, and refuse one that could
// mislead.
part table_reading, table_checks

import unicode
import ./source { Mistake }

// The raised dots of a six-dot cell. Dot n is bit n - 1, as in Unicode's braille patterns.
pub type Cell = u8 where it < 64

pub const blank: Cell = 0

// Every table has these, since the pages' own words, keys and numbers are made of them.
pub const letters = "abcdefghijklmnopqrstuvwxyz"
const digits = "0123456789"

// A number runs on through these.
const separators: [Char] = [',', '.']

// Cells that say how to read the ones after them. `letter` ends a number.
type Sign = capital | number | letter

pub type Table { characters: Map<Char, List<Cell>>, signs: Map<Sign, List<Cell>> }

// Returns a character's cell, if the table gives it exactly one.
fn Table.only_cell(self, character: Char) -> Cell? {
  [cell] = try @characters.get(character) else return none
  cell
}

// A capital that the table doesn't list is its small letter, after the capital sign if there is
// one.
fn Table.cells_of(self, character: Char) -> List<Cell>? {
  if character == ' ' { return [blank] }
  if @characters.get(character) is some(cells) { return cells }
  small = try @characters.get(unicode.lower_char(character))
  @sign(:capital) + small
}

fn Table.sign(self, sign: Sign) -> List<Cell> { @signs.get(sign) else [] }

pub fn Table.has_number_sign(self) -> Bool { @signs.has(:number) }

// Returns each character of the text that has no braille, once.
pub fn Table.missing_from(self, text: Str) -> List<Char> {
  Set.of(text.char_list()).keys().filter(character => @cells_of(character) is none)
}

// Names characters by their codes too, since a missing one is often invisible.
pub fn describe(characters: [Char]) -> Text {
  characters.map(character => "{character} (U+{Int(character).hex(4).upper_ascii()})").join(", ")
}

pub spec fn Table.spells(self, text: Str, cells: [Cell]) -> Bool {
  @translate(text) returns _ and @translate(text) == cells
}

// Whether the reader is in a number, and if so, whether it's that of a sign such as ½.
type Number = ended | in_digits | in_a_sign

// Callers have to refuse text with missing characters first, so that none is ever skipped.
pub fn Table.translate(self, text: Str) -> List<Cell> {
  characters = text.char_list()
  var output = List<Cell>(), number = Number.ended
  for at, character in characters {
    cells = @cells_of(character) else panic("the text was checked against the table")
    if character is '0'..='9' or point_at(characters, at) == :leading {
      if number is not :in_digits { output.extend(@sign(:number)) }
      number = :in_digits
    } else if character is not ',' | '.' {
      if number is not :ended and @needs_letter_sign(cells) { output.extend(@sign(:letter)) }

      // Most characters have one cell, and looking each of them up again would be slow.
      number = if cells.size > 1 and @ends_in_a_number(character) { :in_a_sign } else { :ended }
    }

    output.extend(cells)
  }

  output
}

// Returns true if a character with these cells gets the letter sign after a number.
fn Table.needs_letter_sign(self, cells: [Cell]) -> Bool { @is_a_digit(cells[0]) }

// What a point with a digit after it is. The last two are full stops.
pub type PointKind =
  | leading       // As in $.01.
  | inner         // As in 2.1.
  | after_letter  // As in No.5.
  | after_point   // As in ...5.

pub fn point_at(characters: [Char], at: Int) -> PointKind? {
  if characters.get(at) != '.' or characters.get(at + 1) is not some('0'..='9') { return none }
  before = characters.get(at - 1) else return :leading
  if before is '0'..='9' { return :inner }
  if before == '.' { return :after_point }
  if ends_a_letter(before) { :after_letter } else { :leading }
}

// An accent that can't be composed with its letter is a character of its own.
pub fn ends_a_letter(character: Char) -> Bool {
  unicode.is_letter(character) or unicode.category(character) is :nonspacing_mark | :spacing_mark
}

pub fn is_numeral(character: Char) -> Bool {
  unicode.category(character) is :decimal_number | :letter_number | :other_number
}

fn Table.separator_cells(self) -> List<List<Cell>> {
  separators.filter_map(separator => @cells_of(separator))
}

// Returns true for a sign such as ½ or ², whose own cells leave the reader in a number.
pub fn Table.ends_in_a_number(self, character: Char) -> Bool {
  number = @number_in(character) else return false
  separating = @separator_cells().flat_map(cells => cells)
  last = number.last_where(cell => @is_a_digit(cell) or not separating.has(cell)) else return false
  @is_a_digit(last)
    and find_last(number, @sign(:letter)) is none
    and number.all(cell => @is_a_digit(cell) or not @is_one_of(letters, cell))
}

// Returns the character's own cells after their last number sign, if they have one.
fn Table.number_in(self, character: Char) -> List<Cell>? {
  cells = try @characters.get(character)
  sign = try @signs.get(:number)
  copy cells[(try find_last(cells, sign)) + sign.size..]
}

fn find_last(cells: [Cell], wanted: [Cell]) -> Size? {
  for at in reverse 0..cells.size {
    if cells[at..].starts_with(wanted) { return at }
  }

  none
}

fn Table.is_a_digit(self, cell: Cell) -> Bool { @is_one_of(digits, cell) }

fn Table.is_one_of(self, characters: Str, cell: Cell) -> Bool {
  characters.char_list().any(character => @only_cell(character) == cell)
}
