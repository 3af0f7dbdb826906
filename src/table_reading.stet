// Reads a character-to-braille table from its text.
part of braille

// Reads a line such as `b 12`, `$ 4-234`, `b ⠃` or `number 3456` for each entry.
pub fn Table.parse(text: Str) -> Table {
  var table = Table { characters: Map(), signs: Map() }
  for line in source.lines(text) { table.add_entry(line) }
  table.check()
  table
}

fn Table.add_entry(edit self, line: source.Line) {
  (name, some(dots)) =
    line.text.cut(' ') else fail line.mistake("expected a character and its dots, such as: b 12")
  cells = parse_cells(dots)
    else fail line.mistake("expected dots from 1 to 6, such as 4-234, or six-dot braille")

  if Sign.from_name(name) is some(sign) {
    if @signs.has(sign) { fail line.mistake("the {name} sign is given twice") }
    @signs[sign] = cells
    return
  }

  [character] = name.char_list()
    else fail line.mistake("{name} isn't one character, or capital, number or letter")
  if @characters.has(character) { fail line.mistake("{name} is given twice") }
  @characters[character] = cells
}

fn parse_cells(text: Str) -> List<Cell>? {
  patterns = text.char_list()
  if patterns.all(pattern => 0x2800 < Int(pattern) < 0x2840) {
    return patterns.map(pattern => Cell(Int(pattern) - 0x2800))
  }

  var cells = List<Cell>()
  for dots in text.split('-') { cells.push(try parse_cell(dots)) }
  cells
}

fn parse_cell(dots: Str) -> Cell? {
  var cell = 0
  for dot in dots.bytes {
    if dot is not '1'..='6' { return none }
    bit = 1 << (dot - '1')
    if (cell & bit) != 0 { return none }
    cell |= bit
  }

  if cell == 0 { none } else { Cell.of(cell) }
}
