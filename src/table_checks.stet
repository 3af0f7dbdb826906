// Refuses a table with which a key or a number could be misread.
part of braille

// Only the first fault is reported. The alphabet comes first, since the other checks translate it.
fn Table.check(self) {
  @check_alphabet_is_complete()
  @check_alphabet_has_single_cells()
  if @has_number_sign() and not @signs.has(:letter) {
    fail Mistake { message: "a number sign needs a letter sign too, to tell 4a from 41" }
  }

  @check_alphabet_is_distinct()

  // Letters come second, or one would get the blame for a point that feels like a digit.
  known = @known_characters()
  for character in known {
    if not unicode.is_letter(character) { @check_against_digits(character) }
  }

  links = @links_in_numbers()
  for character in known {
    if not unicode.is_letter(character) { continue }
    @check_after_numbers(character, links)
    @check_against_digits(character)
  }

  for character, _ in @characters { @check_against_separators(character) }
}

fn Table.check_alphabet_is_complete(self) {
  missing = @missing_from(letters + digits)
  if not missing.is_empty() {
    fail Mistake { message: "a to z and 0 to 9 are needed, but it lacks {describe(missing)}" }
  }
}

fn Table.check_alphabet_has_single_cells(self) {
  for letter in letters.chars {
    if @only_cell(letter) is none { fail Mistake { message: "{letter} has to be one cell" } }
  }

  for digit in digits.chars {
    if @only_cell(digit) is none {
      fail Mistake {
        message: "the digit {digit} has to be one cell, so give any number sign in the number entry",
      }
    }
  }
}

// Two keys or two numbers mustn't feel the same.
fn Table.check_alphabet_is_distinct(self) {
  var meanings = Map<List<Cell>, Char>()
  for character in (letters + digits).char_list() {
    cells = @translate("{character}")
    if meanings.get(cells) is some(other) {
      fail Mistake { message: "{other} and {character} would feel the same" }
    }

    meanings[cells] = character
  }
}

// Returns the characters that are listed, and then their capitals.
fn Table.known_characters(self) -> List<Char> {
  listed = @characters.keys()
  capitals = listed.map(character => unicode.upper_char(character))
  listed + capitals.filter(capital => @cells_of(capital) is not none)
}

// 6.5 mustn't feel like 645.
fn Table.check_against_digits(self, character: Char) {
  for digit in digits.chars {
    if character != digit and @could_pass_for(character, digit) { fail clash(character, digit) }
  }
}

// Returns true if the character could be read as the digit, at the start of a number or further on.
fn Table.could_pass_for(self, character: Char, digit: Char) -> Bool {
  if start_alike(@translate("1{character}"), @translate("1{digit}")) { return true }

  // A sign such as ½ is written as a number on purpose, with a number sign of its own.
  number = @translate("{digit}")
  spells_a_number =
    @has_number_sign() and @characters.get(character) is some(own) and own.size > number.size
  not spells_a_number and start_alike(@translate("{character}"), number)
}

// A finger can't tell where a character ends, so the cells after the shorter could make the longer.
fn start_alike(a: [Cell], b: [Cell]) -> Bool { a.starts_with(b) or b.starts_with(a) }

// 2,500 mustn't feel like 2.500.
fn Table.check_against_separators(self, character: Char) {
  for separator in separators {
    if character == separator or not @characters.has(separator) { continue }
    if @translate("1{character}1") == @translate("1{separator}1") {
      fail clash(character, separator)
    }
  }
}

fn clash(one: Char, other: Char) -> Mistake {
  Mistake { message: "{one} and {other} would feel the same in a number" }
}

// 4a mustn't feel like 4.1, or like the start of any other number.
fn Table.check_after_numbers(self, letter: Char, links: [List<Cell>]) {
  first_digit = @translate("1")
  for number in ["1", "1.", "1,"].filter(text => @missing_from(text).is_empty()) {
    cells = @translate("{number}{letter}")
    if not @could_go_on(cells[first_digit.size..], links) { continue }

    cause = if @sign_after_a_number(letter) is some(sign) {
      "with this {sign.name} sign, "
    } else {
      ""
    }

    fail Mistake {
      message: "{cause}the {letter} of {number}{letter} could feel like more of the number",
    }
  }
}

// Returns the first sign that's written between a number and this letter. The finger meets it
// before the letter's own cells, so it's the entry to mend.
fn Table.sign_after_a_number(self, letter: Char) -> Sign? {
  cells = @cells_of(letter) else panic("the table has the letter")
  if @signs.has(:letter) and @needs_letter_sign(cells) { return :letter }
  if @characters.has(letter) { none } else { :capital }
}

// Returns what can lead from one digit of a number to the next: a comma, a point, the number sign,
// and whatever stands before a digit in a sign such as ½ or ².
fn Table.links_in_numbers(self) -> List<List<Cell>> {
  var links = Set.of(@separator_cells())
  if @signs.get(:number) is some(sign) { _ = links.add(sign) }
  for character, cells in @characters {
    if not is_numeral(character) or @number_in(character) is none { continue }
    var link = List<Cell>()
    for cell in cells {
      if not @is_a_digit(cell) {
        link.push(cell)
      } else if not link.is_empty() {
        _ = links.add(replace(edit link, []))
      }
    }
  }

  links.keys()
}

// Returns true if the cells are links and then a digit, or could be once more cells follow them.
fn Table.could_go_on(self, cells: [Cell], links: [List<Cell>]) -> Bool {
  var link_ends = Set.of([0])
  for at, cell in cells {
    if not link_ends.has(at) { continue }
    if @is_a_digit(cell) or links.any(link => link.starts_with(cells[at..])) { return true }
    for link in links {
      if cells[at..].starts_with(link) { _ = link_ends.add(at + link.size) }
    }
  }

  false
}
