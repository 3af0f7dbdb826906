import ./samples { english, english_text, shown, unsigned, verdict_on, with_fractions }

fn in_english(text: Str) -> Text { shown(english().translate(text)) }

// The tests of reading and checking a table use this.
fn verdict(text: Str) -> Text { verdict_on(() => Table.parse(text)) }

test "letters, capitals and signs of several cells" {
  expect in_english("Pay me") == "⠠⠏⠁⠽ ⠍⠑"
  expect in_english("§ (b)") == "⠘⠎ ⠐⠣⠃⠐⠜"
}

test "a number has one number sign, through its commas and its point" {
  expect in_english("$4,000.50") == "⠈⠎⠼⠙⠂⠚⠚⠚⠲⠑⠚"
  expect in_english("1-2 3") == "⠼⠁⠤⠼⠃ ⠼⠉"
}

test "a point that starts a number comes after the number sign" {
  expect in_english("$.01") == "⠈⠎⠼⠲⠚⠁"
  expect in_english(".5%") == "⠼⠲⠑⠨⠴"
  expect in_english("(.25)") == "⠐⠣⠼⠲⠃⠑⠐⠜"
  expect in_english(".5a") == "⠼⠲⠑⠰⠁"
}

test "no other point starts a number" {
  expect in_english("No.5") == "⠠⠝⠕⠲⠼⠑"
  expect in_english("...5") == "⠲⠲⠲⠼⠑"
  expect in_english("2.1") == "⠼⠃⠲⠁"
  expect in_english("2,.1") == "⠼⠃⠂⠲⠁"
  expect in_english(". 5.") == "⠲ ⠼⠑⠲"
}

test "a letter of any alphabet, with any accent, keeps a point from starting a number" {
  table = Table.parse("{english_text}\nη 156\n\u{301} 45-34")
  expect shown(table.translate("{each("é", "É", "η", "q\u{301}")}.5")).ends_with("⠲⠼⠑")
}

test "with no number sign, a leading point is just its own cell" {
  expect shown(unsigned().translate(".5a")) == "⠨⠢⠁"
}

test "a letter after a number isn't read as a digit" {
  expect in_english("41") == "⠼⠙⠁"
  expect in_english("4a") == "⠼⠙⠰⠁"
  expect in_english("4.a") == "⠼⠙⠲⠰⠁"
  expect in_english("4th") == "⠼⠙⠞⠓"
}

test "a letter after ½ or ² isn't read as a digit" {
  table = with_fractions()
  expect shown(table.translate("12½c")) == "⠼⠁⠃⠼⠁⠌⠃⠰⠉"
  expect shown(table.translate("2½ha")) == "⠼⠃⠼⠁⠌⠃⠰⠓⠁"
  expect shown(table.translate("m²a")) == "⠍⠔⠼⠃⠰⠁"
}

test "a digit after ½ or ² has a number sign of its own" {
  table = with_fractions()
  expect shown(table.translate("1½3")) == "⠼⠁⠼⠁⠌⠃⠼⠉"
  expect shown(table.translate("m²,3")) == "⠍⠔⠼⠃⠂⠼⠉"
  expect shown(table.translate("½.5")) == "⠼⠁⠌⠃⠼⠲⠑"
}

table Piece | text: Str {
  one       | "1"
  small     | "a"
  capital   | "A"
  late      | "z"
  point     | "."
  comma     | ","
  dollar    | "$"
  percent   | "%"
  section   | "§"
  bracket   | "("
  space     | " "
}

test "different texts feel different" (first: List<Piece>, second: List<Piece>) {
  a = first.map(piece => piece.text).join("")
  b = second.map(piece => piece.text).join("")
  expect (in_english(a) == in_english(b)) == (a == b)
}

// So a key or a number feels the same in the middle of the key's text as it does on a sheet.
test "a word's braille doesn't depend on the words beside it" (
  first: List<Piece>,
  second: List<Piece>,
) {
  a = first.map(piece => piece.text).join("")
  b = second.map(piece => piece.text).join("")
  expect in_english("{a} {b}") == "{in_english(a)} {in_english(b)}"
}

// Ways that a table might write a sign.
table Spelling   | dots: Str            | is_still_a_number: Bool {
  fraction       | "3456-1-34-12"       | true
  with_slash     | "3456-1-456-34-12"   | true
  raised         | "35-3456-12"         | true
  after_a_letter | "134-35-3456-12"     | true
  decimal        | "3456-256-15"        | true
  with_point     | "3456-1-256"         | true
  bracketed      | "5-126-3456-1-5-345" | false
  german_percent | "3456-245-356"       | false
  lettered       | "3456-1-56-1"        | false
  ordinal        | "3456-12-1345-145"   | false
  at_sign        | "4-1"                | false
}

test "what follows a sign is written as after a digit if it ends in a number, or else as after )" (
  before: List<Piece>,
  spelling: Spelling,
  after: List<Piece>,
) {
  table = Table.parse("{english_text}\n¤ {spelling.dots}")
  start = before.map(piece => piece.text).join("")
  rest = after.filter(piece => piece is not :one).map(piece => piece.text).join("")
  like = if spelling.is_still_a_number { "1" } else { ")" }
  expect table.translate("{start}¤{rest}")
    == table.translate("{start}¤") + table.translate("{like}{rest}")[2..]
}

test "missing characters are listed once each" {
  expect describe(english().missing_from("Añ ñ\u{200b}")) == "ñ (U+00F1), \u{200b} (U+200B)"
}
