import ./samples { english_text, shown }

test "a table may use braille patterns, list its own capitals and have no capital sign" {
  table = Table.parse(english_text.replace("capital 6", "ß ⠎⠎\nB 46-12"))
  expect shown(table.translate("ABß")) == "⠁⠨⠃⠎⠎"
}

test "a bad entry is refused with its line" {
  expect verdict("\na") == "2: expected a character and its dots, such as: b 12"
  expect verdict("a {each("7", "0", "11", "1-", "1 2", "⣿", "\u{2800}", "⠁1")}")
    == "1: expected dots from 1 to 6, such as 4-234, or six-dot braille"
  expect verdict("ab 1") == "1: ab isn't one character, or capital, number or letter"
  expect verdict("a 1\na 2") == "2: a is given twice"
  expect verdict("number 1\nnumber 2") == "2: the number sign is given twice"
}
