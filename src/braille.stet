// Reads a character-to-braille table, and turns print into braille cells with it.
import unicode
import ./source { Mistake }

// The raised dots of a six-dot cell. Dot n is bit n - 1, as in Unicode's braille patterns.
pub type Cell = u8 where it < 64

pub const blank: Cell = 0

// Every table has these, since the pages' own words, keys and numbers are made of them.
pub const letters = "abcdefghijklmnopqrstuvwxyz"
const digits = "0123456789"

// Cells that say how to read the ones after them. `letter` ends a number.
type Sign = capital | number | letter

pub type Table { characters: Map<Char, List<Cell>>, signs: Map<Sign, List<Cell>> }

// Reads a line such as `b 12`, `$ 4-234`, `b ⠃` or `number 3456` for each entry.
pub fn Table.parse(text: Str) -> Table {
  var table = Table { characters: Map(), signs: Map() }
  for line in source.lines(text) { table.add_entry(line) }
  table.check_alphabet()
  table.check_amounts()
  table
}

fn Table.add_entry(edit self, line: source.Line) {
  (name, some(dots)) =
    line.text.cut(' ') else fail line.mistake("expected a character and its dots, such as: b 12")
  cells = parse_cells(dots)
    else fail line.mistake("expected dots from 1 to 6, such as 4-234, or six-dot braille")

  if Sign.from_name(name) is some(sign) {
    if @signs.has(sign) { fail line.mistake("the {name} sign is given twice") }
    @signs[sign] = cells
    return
  }

  [character] = name.char_list()
    else fail line.mistake("{name} isn't one character, or capital, number or letter")
  if @characters.has(character) { fail line.mistake("{name} is given twice") }
  @characters[character] = cells
}

fn parse_cells(text: Str) -> List<Cell>? {
  patterns = text.char_list()
  if patterns.all(pattern => 0x2800 < Int(pattern) < 0x2840) {
    return patterns.map(pattern => Cell(Int(pattern) - 0x2800))
  }

  var cells = List<Cell>()
  for dots in text.split('-') { cells.push(try parse_cell(dots)) }
  cells
}

fn parse_cell(dots: Str) -> Cell? {
  var cell = 0
  for dot in dots.bytes {
    if dot is not '1'..='6' { return none }
    bit = 1 << (dot - '1')
    if (cell & bit) != 0 { return none }
    cell |= bit
  }

  if cell == 0 { none } else { Cell.of(cell) }
}

// Refuses a table with which two keys or two numbers could feel the same.
fn Table.check_alphabet(self) {
  missing = @missing_from(letters + digits)
  if not missing.is_empty() {
    fail Mistake { message: "a to z and 0 to 9 are needed, but it lacks {describe(missing)}" }
  }

  for letter in letters.chars {
    if @only_cell(letter) is none { fail Mistake { message: "{letter} has to be one cell" } }
  }

  for digit in digits.chars {
    if @only_cell(digit) is none {
      fail Mistake {
        message: "the digit {digit} has to be one cell, so give any number sign in the number entry",
      }
    }
  }

  if @has_number_sign() and not @signs.has(:letter) {
    fail Mistake { message: "a number sign needs a letter sign too, to tell 4a from 41" }
  }

  var meanings = Map<List<Cell>, Char>()
  for character in (letters + digits).char_list() {
    cells = @translate("{character}")
    if meanings.get(cells) is some(other) {
      fail Mistake { message: "{other} and {character} would feel the same" }
    }

    meanings[cells] = character
  }
}

// Refuses a table with which an amount could be misread, such as 6.5 for 645, or 2,500 for 2.500.
fn Table.check_amounts(self) {
  listed = @characters.keys()
  capitals = listed.map(character => unicode.upper_char(character))
  all = listed + capitals.filter(capital => @cells_of(capital) is not none)
  for character in all {
    if not unicode.is_letter(character) { @check_against_digits(character) }
  }

  // Letters come second, or one would get the blame for a point that feels like a digit.
  links = @links_in_numbers()
  for character in all {
    if not unicode.is_letter(character) { continue }
    @check_after_numbers(character, links)
    @check_against_digits(character)
  }

  for character in listed {
    for mark in [',', '.'] {
      if character == mark or not @characters.has(mark) { continue }
      if @translate("1{character}1") == @translate("1{mark}1") { fail clash(character, mark) }
    }
  }
}

fn Table.check_against_digits(self, character: Char) {
  for digit in digits.chars {
    if character != digit and @could_pass_for(character, digit) { fail clash(character, digit) }
  }
}

fn Table.check_after_numbers(self, letter: Char, links: [List<Cell>]) {
  first_digit = @translate("1")
  for number in ["1", "1.", "1,"].filter(text => @missing_from(text).is_empty()) {
    cells = @translate("{number}{letter}")
    if not @could_go_on(cells[first_digit.size..], links) { continue }

    cause = if cells.size > @translate(number).size + @translate("{letter}").size {
      "with this letter sign, "
    } else if not @characters.has(letter) {
      "with this capital sign, "
    } else {
      ""
    }

    fail Mistake {
      message: "{cause}the {letter} of {number}{letter} could feel like more of the number",
    }
  }
}

// Returns what can lead from one digit of a number to the next: a comma, a point, the number sign,
// and whatever stands before a digit in a sign such as ½ or ².
fn Table.links_in_numbers(self) -> List<List<Cell>> {
  var links = Set.of(@marks())
  if @signs.get(:number) is some(sign) { _ = links.add(sign) }
  for character, cells in @characters {
    if not is_numeral(character) or @number_in(character) is none { continue }
    var link = List<Cell>()
    for cell in cells {
      if not @is_a_digit(cell) {
        link.push(cell)
      } else if not link.is_empty() {
        _ = links.add(replace(edit link, []))
      }
    }
  }

  links.keys()
}

// Returns true if the cells are links and then a digit, or could be once more cells follow them.
fn Table.could_go_on(self, cells: [Cell], links: [List<Cell>]) -> Bool {
  var link_ends = Set.of([0])
  for at, cell in cells {
    if not link_ends.has(at) { continue }
    if @is_a_digit(cell) or links.any(link => link.starts_with(cells[at..])) { return true }
    for link in links {
      if cells[at..].starts_with(link) { _ = link_ends.add(at + link.size) }
    }
  }

  false
}

// Returns the cells of the comma and the point, which a number runs on through.
fn Table.marks(self) -> List<List<Cell>> { [',', '.'].filter_map(mark => @cells_of(mark)) }

pub fn is_numeral(character: Char) -> Bool {
  unicode.category(character) is :decimal_number | :letter_number | :other_number
}

fn clash(one: Char, other: Char) -> Mistake {
  Mistake { message: "{one} and {other} would feel the same in a number" }
}

// Returns true if the character could be read as the digit, at the start of a number or further on.
fn Table.could_pass_for(self, character: Char, digit: Char) -> Bool {
  if start_alike(@translate("1{character}"), @translate("1{digit}")) { return true }

  // A sign such as ½ is written as a number on purpose, with a number sign of its own.
  number = @translate("{digit}")
  spells_a_number =
    @has_number_sign() and @characters.get(character) is some(own) and own.size > number.size
  not spells_a_number and start_alike(@translate("{character}"), number)
}

// A finger can't tell where a character ends, so the cells after the shorter could make the longer.
fn start_alike(a: [Cell], b: [Cell]) -> Bool { a.starts_with(b) or b.starts_with(a) }

// Returns a character's cell, if the table gives it exactly one.
fn Table.only_cell(self, character: Char) -> Cell? {
  [cell] = try @characters.get(character) else return none
  cell
}

// A capital that the table doesn't list is its small letter, after the capital sign if there is
// one.
fn Table.cells_of(self, character: Char) -> List<Cell>? {
  if character == ' ' { return [blank] }
  if @characters.get(character) is some(cells) { return cells }
  small = try @characters.get(unicode.lower_char(character))
  @sign(:capital) + small
}

fn Table.sign(self, sign: Sign) -> List<Cell> { @signs.get(sign) else [] }

pub fn Table.has_number_sign(self) -> Bool { @signs.has(:number) }

// Returns each character of the text that has no braille, once.
pub fn Table.missing_from(self, text: Str) -> List<Char> {
  Set.of(text.char_list()).keys().filter(character => @cells_of(character) is none)
}

// Names characters by their codes too, since a missing one is often invisible.
pub fn describe(characters: [Char]) -> Text {
  characters.map(character => "{character} (U+{Int(character).hex(4).upper_ascii()})").join(", ")
}

pub spec fn Table.spells(self, text: Str, cells: [Cell]) -> Bool {
  @translate(text) returns _ and @translate(text) == cells
}

// Whether the reader is in a number, and if so, whether it's that of a sign such as ½.
type Number = ended | in_digits | in_a_sign

// Callers have to refuse text with missing characters first, so that none is ever skipped.
pub fn Table.translate(self, text: Str) -> List<Cell> {
  characters = text.char_list()
  var output = List<Cell>(), number = Number.ended
  for at, character in characters {
    cells = @cells_of(character) else panic("the text was checked against the table")
    if character is '0'..='9' or point_at(characters, at) == :leading {
      if number is not :in_digits { output.extend(@sign(:number)) }
      number = :in_digits
    } else if character is not ',' | '.' {
      if number is not :ended and @is_a_digit(cells[0]) { output.extend(@sign(:letter)) }

      // Most characters have one cell, and looking each of them up again would be slow.
      number = if cells.size > 1 and @ends_in_a_number(character) { :in_a_sign } else { :ended }
    }

    output.extend(cells)
  }

  output
}

// What a point with a digit after it is. The last two are full stops.
pub type PointKind =
  | leading       // As in $.01.
  | inner         // As in 2.1.
  | after_letter  // As in No.5.
  | after_point   // As in ...5.

pub fn point_at(characters: [Char], at: Int) -> PointKind? {
  if characters.get(at) != '.' or characters.get(at + 1) is not some('0'..='9') { return none }
  before = characters.get(at - 1) else return :leading
  if before is '0'..='9' { return :inner }
  if before == '.' { return :after_point }
  if ends_a_letter(before) { :after_letter } else { :leading }
}

// An accent that can't be composed with its letter is a character of its own.
pub fn ends_a_letter(character: Char) -> Bool {
  unicode.is_letter(character) or unicode.category(character) is :nonspacing_mark | :spacing_mark
}

// Returns true for a sign such as ½ or ², whose own cells leave the reader in a number.
pub fn Table.ends_in_a_number(self, character: Char) -> Bool {
  number = @number_in(character) else return false
  marks = @marks().flat_map(cells => cells)
  last = number.last_where(cell => @is_a_digit(cell) or not marks.has(cell)) else return false
  @is_a_digit(last)
    and find_last(number, @sign(:letter)) is none
    and number.all(cell => @is_a_digit(cell) or not @is_one_of(letters, cell))
}

// Returns the character's own cells after their last number sign, if they have one.
fn Table.number_in(self, character: Char) -> List<Cell>? {
  cells = try @characters.get(character)
  sign = try @signs.get(:number)
  copy cells[(try find_last(cells, sign)) + sign.size..]
}

fn find_last(cells: [Cell], wanted: [Cell]) -> Size? {
  for at in reverse 0..cells.size {
    if cells[at..].starts_with(wanted) { return at }
  }

  none
}

fn Table.is_a_digit(self, cell: Cell) -> Bool { @is_one_of(digits, cell) }

fn Table.is_one_of(self, characters: Str, cell: Cell) -> Bool {
  characters.char_list().any(character => @only_cell(character) == cell)
}
