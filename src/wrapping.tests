import ./samples { english }

test "lines are measured in cells, and not in characters" {
  expect wrap("pay ann now", english(), 8) == ["pay ann", "now"]
  expect wrap("Pay Ann now", english(), 8) == ["Pay", "Ann now"]
}

test "only a word that's longer than a line is cut" {
  expect wrap("no 1234567 ok", english(), 6) == ["no", "12345", "67 ok"]
}

test "a word that's cut starts a line, even if its first piece is short" {
  expect wrap("a b—$1,000 c", english(), 10) == ["a", "b—", "$1,000 c"]
}

table Piece | text: Str {
  word      | "pay"
  capital   | "A"
  number    | "4,0"
  sign      | "§"
  space     | " "
}

type Width = Int where 3 <= it <= 45

test "every line fits, and no character is lost" (parts: List<Piece>, width: Width) {
  text = parts.map(part => part.text).join("")
  table = english()
  lines = wrap(text, table, width)
  expect lines.all(line => 1 <= table.translate(line).size <= width)
  expect lines.join("").replace(" ", "") == text.replace(" ", "")
}
