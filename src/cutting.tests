import ./samples { english, english_text, shown, unsigned, unsigned_text, with_fractions }

test "a character that's wider than a line is refused" {
  expect wrap("é", english(), 2) fails Mistake { .. }
}

test "an amount isn't cut because a dash or a slash joins it to its neighbor" {
  expect wrap("working-capital-deposit—$3,600,000—at once", english(), 29)
    == ["working-capital-deposit—", "$3,600,000—at once"]
  expect wrap("$10,000,000.00/$12,500,000.00", english(), 29)
    == ["$10,000,000.00/", "$12,500,000.00"]
}

table Amount | text: Str {
  price      | "$3,600,000"
  cents      | "€0.05"
  rate       | "6.5%"
  fraction   | ".25"
  year       | "2027"
}

table Joint | text: Str {
  space     | " "
  slash     | "/"
  dash      | "—"
  compound  | "-a-Share-"
  bracket   | ")("
}

// The widest of the amounts takes 12 cells.
type AmountWidth = Int where 12 <= it <= 45

test "an amount that fits on a line is on one line, whatever is joined to it" (
  terms: List<(Joint, Amount)>,
  width: AmountWidth,
) {
  text = terms.map(((joint, amount)) => "{joint.text}{amount.text}").join("")
  var unread = wrap(text, english(), width).join("\n")
  for (_, amount) in terms {
    (_, rest) = unread.cut_text(amount.text)
    expect rest is not none
    unread = rest else ""
  }
}

test "a long word is cut after the point of No.5, and before the point of .5" {
  expect wrap("Lot-No.5", english(), 9) == ["Lot-No.", "5"]
  expect wrap("Lot-No.5", english(), 8) == ["Lot-N", "o.5"]
  expect wrap("......5", english(), 5) == ["....", "..5"]
  expect wrap(".25,.75", english(), 6) == [".25,", ".75"]
}

test "with no number sign, a cut before a full stop changes no dots, and is still made" {
  expect wrap("Lot-No.5", unsigned(), 9) == ["Lot-No", ".5"]
}

test "an amount that's longer than a line is cut beside a letter, a slash or a hyphen" {
  expect wrap("$1,200x3,400", english(), 10) == ["$1,200x", "3,400"]
  expect wrap("1,200/3,400", english(), 10) == ["1,200/", "3,400"]
  expect wrap("1,200-3,400", english(), 10) == ["1,200-", "3,400"]
  expect wrap("HK$1,200,000", english(), 12) == ["HK", "$1,200,000"]
}

test "a full stop or a comma stays with an amount, if they fit on a line together" {
  expect wrap("fee—$500.", english(), 11) == ["fee—", "$500."]
  expect wrap("fee—$500.", english(), 6) == ["fee—", "$500", "."]
}

test "a full stop that doesn't fit after an amount's letter doesn't start a decimal either" {
  expect wrap("1234m.5", english(), 7) == ["1234m.", "5"]
  expect wrap("1234m.5", english(), 6) == ["1234m", ".", "5"]
  expect wrap("1234m.5", english(), 5) == ["1234", "m.5"]
}

test "a sign is part of an amount if it's a number in print, or ends in one in braille" {
  expect wrap("rate-2½", braille.Table.parse("{unsigned_text}\n½ 1456-34"), 7) == ["rate-", "2½"]
  expect wrap("lot-20㎡", braille.Table.parse("{english_text}\n㎡ 134-35-3456-12"), 8)
    == ["lot-", "20㎡"]
}

// What comes before a point that has a digit after it.
table Lead     | text: Str | is_decimal: Bool {
  space        | " "       | true
  dollar       | "$"       | true
  bracket      | "("       | true
  percent      | "%"       | true
  comma        | ","       | true
  abbreviation | "No"      | false
  capital      | "A"       | false
  accented     | "é"       | false
  point        | "."       | false
  leader       | "..."     | false
}

// An é and its point take 4 cells.
type PointWidth = Int where 4 <= it <= 45

// Each decimal is .5 and each number after a full stop is 7, so the dots show which was meant.
test "wherever the lines break, a decimal point and a full stop don't pass for each other" (
  leads: List<Lead>,
  width: PointWidth,
) {
  text = leads.map(lead => "{lead.text}.{if lead.is_decimal { 5 } else { 7 }}").join("")
  table = english()
  felt = wrap(text, table, width).map(line => shown(table.translate(line))).join("\n")

  // A number runs on through a comma, so a decimal after one needs no sign of its own.
  expect felt.count("⠼⠲⠑") + felt.count("⠂⠲⠑") == leads.count(lead => lead.is_decimal)
  expect not felt.contains("⠼⠲⠛")
}

// `shape` has a byte for each character: d for a digit, f for a sign such as ½, a for a letter,
// $ for a currency or percent sign, and otherwise the mark itself, or ? for any other.
table Token | text: Str | shape: Str {
  digit     | "5"       | "d"
  hundreds  | "250"     | "ddd"
  thousands | "1,200"   | "d,ddd"
  tenths    | ".5"      | ".d"
  quarters  | "3/4"     | "d/d"
  half      | "½"       | "f"
  squared   | "²"       | "f"
  early     | "c"       | "a"
  late      | "m"       | "a"
  capitals  | "HK"      | "aa"
  accented  | "é"       | "a"
  dollar    | "$"       | "$"
  euro      | "€"       | "$"
  percent   | "%"       | "$"
  comma     | ","       | ","
  point     | "."       | "."
  slash     | "/"       | "/"
  hyphen    | "-"       | "-"
  dash      | "—"       | "?"
}

// A slow model of the rule. It rewrites a word's shape so that an amount is a run of d, $ and a
// with a d in it, and its parts are the runs of d and $. A full stop before a digit becomes !.
fn by_the_rule(shape: Str) -> Text {
  var marked = shape.replace("a.d", "a!d").replace("..d", ".!d").replace(".d", "$d")
  marked = marked.replace("f", "d")
  for (mark, meaning) in [(",", "$"), (".", "$"), ("/", "a"), ("-", "a")] {
    while marked.contains("d{mark}d") { marked = marked.replace("d{mark}d", "d{meaning}d") }
  }

  marked
}

// Returns the run of these kinds of character that a cut is inside, or an empty one.
fn run_around(marked: Str, cut: Int, kinds: Str) -> (Int, Int) {
  var start = cut, end = cut
  while start > 0 and kinds.bytes.has(marked[start - 1]) { start -= 1 }
  while end < marked.size and kinds.bytes.has(marked[end]) { end += 1 }
  if start < cut < end { (start, end) } else { (cut, cut) }
}

type TightWidth = Int where 5 <= it <= 30

test "no cut is inside an amount that fits on a line, or inside a longer one's part that does" (
  tokens: List<Token>,
  width: TightWidth,
) {
  table = with_fractions()
  word = tokens.map(token => token.text).join("")
  marked = by_the_rule(tokens.map(token => token.shape).join(""))
  size_of = word.char_list().map(character => character.utf8_size())
  lines = wrap(word, table, width)
  expect lines.join("") == word

  var cut = 0
  for line in lines {
    expect marked[cut] != '!' or line == "."
    (start, end) = run_around(marked, cut, "d$a")
    if marked[start..end].has('d') {
      for (from, to) in [(start, end), run_around(marked, cut, "d$")] {
        divided = word[size_of[..from].sum()..size_of[..to].sum()]
        expect divided.is_empty() or table.translate(divided).size > width
      }
    }

    cut += line.char_count()
  }
}
