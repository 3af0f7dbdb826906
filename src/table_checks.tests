import ./samples { english_letters, english_text, fractions_text, lowered_digits }

test "a table that could confuse keys or numbers is refused" {
  expect verdict(english_text.replace("\nq 12345", ""))
    == "0: a to z and 0 to 9 are needed, but it lacks q (U+0071)"
  expect verdict(english_text.replace("q 12345", "q 1-2")) == "0: q has to be one cell"
  expect verdict(english_text.replace("q 12345", "q 1")) == "0: a and q would feel the same"
  expect verdict(english_text.replace("number 3456", "")) == "0: j and 0 would feel the same"
  expect verdict(english_text.replace("letter 56", ""))
    == "0: a number sign needs a letter sign too, to tell 4a from 41"
}

test "each digit has to be one cell, though the number sign needn't be" {
  digit = each(0..10)
  expect verdict(english_text.replace("\n{digit} ", "\n{digit} {each("3456", "6-6")}-"))
    == "0: the digit {digit} has to be one cell, so give any number sign in the number entry"
  expect verdict(english_text.replace("number 3456", "number 3456-3456")) == "accepted"
}

test "a table with which 6.5 would feel like 645 is refused" {
  expect verdict(english_text.replace("4 145", "4 256"))
    == "0: . and 4 would feel the same in a number"
  expect verdict(english_text.replace("1 1\n", "1 2\n"))
    == "0: , and 1 would feel the same in a number"

  // The letter sign sets any other character apart from the digits before it.
  expect verdict(english_text.replace("2 12", "2 23")) == "accepted"
}

test "with no number sign, no other character may have a digit's cell" {
  own_digits = "1 16\n2 126\n3 146\n4 1456\n5 156\n6 1246\n7 12456\n8 1256\n9 246\n0 346"
  table = "{english_letters()}\n{own_digits}"
  expect verdict("{table}\n$ 4") == "accepted"
  expect verdict("{table}\n$ 1246\n{each("", "letter 56")}")
    == "0: $ and 6 would feel the same in a number"
}

test "a table with which 5% would feel like 530 is refused" {
  expect verdict("{english_letters()}\n{lowered_digits}\n% 25-356")
    == "0: % and 3 would feel the same in a number"
}

test "a table with which Class A would feel like Class 1 is refused" {
  expect verdict(english_text.replace("capital 6", "capital 3456"))
    == "0: with this capital sign, the A of 1A could feel like more of the number"
}

test "if a letter could feel like more of a number, the sign at fault is named" {
  harm = "could feel like more of the number"
  dots = each("256", "2", "1", "3456", "34", "256-2", "35-3456")
  expect verdict(fractions_text.replace("letter 56", "letter {dots}"))
    == "0: with this letter sign, the a of 1a {harm}"
  expect verdict(english_text.replace(", 2\n", ", 256-56\n"))
    == "0: with this letter sign, the a of 1.a {harm}"
  expect verdict(english_text.replace(", 2\n", ", 6\n"))
    == "0: with this capital sign, the A of 1A {harm}"
  expect verdict(english_text.replace(". 256", ". 1346")) == "0: the x of 1x {harm}"
  expect verdict("{english_text}\nÑ 256-1") == "0: the Ñ of 1Ñ {harm}"
}

test "a sign may share cells with a number, so long as no digit could follow them" {
  expect verdict(fractions_text.replace("letter 56", "letter {each("256-56", "35", "36")}"))
    == "accepted"
  expect verdict(english_text.replace("letter 56", "letter 34")) == "accepted"  // It has no ½.
  expect verdict("{english_text}\n² 56-35-3456-12\n㎡ 134-35-3456-12") == "accepted"

  nemeth = "{english_letters()}\n{lowered_digits}\nnumber 3456\nletter 56\ncapital 6\n, 6\n. 46"
  expect verdict(nemeth) == "accepted"
}

test "a table with which 2,500 would feel like 2.500 is refused" {
  expect verdict(english_text.replace(", 2\n", ", 256\n"))
    == "0: , and . would feel the same in a number"
}

test "signs that real codes write with a digit's cell or a point's are accepted" {
  expect verdict("{english_text}\n½ 3456-1-34-12\n² 35-3456-12\n… 256-256-256") == "accepted"
  expect verdict(english_text.replace("% 46-356", "% 3456-245-356")) == "accepted"  // German
  expect verdict(english_text.replace("$ 4-234", "$ 256")) == "accepted"  // American, before UEB
  expect verdict("{english_letters()}\n{lowered_digits}\n% 4-356") == "accepted"  // Nemeth
}

// The cells that numbers are written with, and some that they aren't. With so few to choose from,
// signs often clash with each other or with a digit.
table Clash     | dots: Str {
  one           | "1"
  comma         | "2"  // Or 1, where the digits are lowered.
  lowered_two   | "23"
  point         | "256"
  number_sign   | "3456"
  fraction_line | "34"
  raised        | "35"
  letter_sign   | "56"
  dot_four      | "4"
  dot_six       | "6"
  like_x        | "1346"
}

data Dots { first: Clash, second: Clash? }

fn Dots.written(self) -> Text {
  if @second is some(cell) { "{@first.dots}-{cell.dots}" } else { "{@first.dots}" }
}

fn entry(name: Str, given: Dots?) -> Text {
  if given is some(dots) { "{name} {dots.written()}" } else { "" }
}

fn digits_text(is_lowered: Bool) -> Text {
  if is_lowered { return lowered_digits }
  english_text.lines().filter(line => line.get(0) is some('0'..='9')).join("\n")
}

fn texts_up_to(length: Int, characters: Str) -> List<Text> {
  if length == 0 { return [""] }
  texts_up_to(length - 1, characters)
      .flat_map(text => { characters.char_list().map(character => "{character}{text}") })
    + [""]
}

const digit_set = ascii_set("0123456789")

test "with any table that's accepted, texts that feel the same start with the same digits" (
  is_lowered: Bool,
  capital: Dots?,
  number: Dots?,
  letter: Dots?,
  point: Dots,
  percent: Dots,
) {
  entries = [
    english_letters(),
    digits_text(is_lowered),
    entry("capital", capital),
    entry("number", number),
    entry("letter", letter),
    entry(".", point),
    entry("%", percent),
  ]
  table = Table.parse(entries.join("\n")) catch _ { return }

  var meanings = Map<List<Cell>, Text>()
  for text in texts_up_to(3, "12aA.%") {
    amount = text[..text.skip(0, digit_set)]
    expect meanings.get_or_insert(table.translate(text), amount) == amount
  }
}

// A reader knows a digit by its last cell, and reads on for as long as such cells follow.
test "with any table that's accepted, a letter after a number doesn't read as another digit" (
  is_lowered: Bool,
  number: Dots?,
  letter: Dots?,
  in_digits: Dots?,
) {
  digit_entries = digits_text(is_lowered).lines().map(line => {
    if in_digits is none { "{line}" } else { "{entry(line[..1], in_digits)}-{line[2..]}" }
  })

  entries = [english_letters(), entry("number", number), entry("letter", letter)]
  table = Table.parse("{entries.join("\n")}\n{digit_entries.join("\n")}") catch _ { return }

  digit_cells = digits.char_list().filter_map(digit => table.translate("{digit}").last())
  four = table.translate("4")
  for after in letters.chars {
    expect not digit_cells.has(table.translate("4{after}")[four.size])
  }
}

table Name | text: Str {
  capital  | "capital"
  number   | "number"
  letter   | "letter"
  point    | "."
  comma    | ","
  accented | "é"
}

// Each change gives one entry of an English table other dots.
test "with any table that's accepted, no letter after a number feels like more of it" (
  changes: List<(Name, Dots)>,
) {
  var lines = english_text.lines().map(line => "{line}"), number_sign = "3456"
  for (name, dots) in changes.first_items(3) {
    lines.retain(line => not line.starts_with("{name.text} "))
    lines.push(entry(name.text, dots))
    if name is :number { number_sign = dots.written() }
  }

  fractions = "½ {number_sign}-1-34-12\n² 35-{number_sign}-12"
  table = Table.parse("{lines.join("\n")}\n{fractions}") catch _ { return }

  // Every short number, in the ways that it can go on.
  endings = texts_up_to(2, ".,").flat_map(marks => "12½²".char_list().map(last => "{marks}{last}"))
  longer = (endings.map(ending => "1{ending}") + endings.map(ending => "½{ending}") + ["½"]).map(
    text => table.translate(text)
  )

  for number in ["1", "1.", "1,", "½", "½."] {
    for word in texts_up_to(2, "abAxé1").filter(word => word.get(0) is not none | some('1')) {
      felt = table.translate("{number}{word}")
      known = table.translate(number).size
      expect not longer.any(cells => cells.size > known and felt.starts_with(cells))
    }
  }
}
