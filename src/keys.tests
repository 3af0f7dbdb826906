import ./samples { english, english_text, shown }

fn printed(names: [Text]) -> List<Text> { invent(names, english()).map(key => key.print) }

test "a key recalls its party's name" {
  expect printed(["Harbor Mill", "Buyer", "Élan", "3M Company"]) == ["hm", "bu", "el", "mc"]
  expect shown(invent(["Harbor Mill"], english())[0].cells) == "⠓⠍"
}

test "a name whose key is taken gets the next best" {
  expect printed(["Acme Inc", "Acme Iron", "Acme Iron Works", "A", "A."])
    == ["ai", "ac", "aw", "aa", "ab"]
}

test "a name with no letters gets a spare key" { expect printed(["1", "2"]) == ["aa", "ab"] }

test "a name with none of a to z gets a spare key, even if the table has its letters" {
  table = braille.Table.parse("{english_text}\nα 1\nβ 12")
  expect invent(["ab", "αβ"], table).map(key => key.print) == ["ab", "aa"]
}

test "a key that was given is taken by its cells, and not by its print" {
  given = Key { print: "αβ", cells: english().translate("ab") }
  expect invent(["ab"], english(), given: [given]).map(key => key.print) == ["aa"]
}

test "keys take a third letter once the pairs run out" {
  pairs = 26 * 26 - 2
  keys = printed(List.filled(pairs + 2, "Fund"))
  expect keys[..pairs].all(key => key.size == 2 and key != "to" and key != "on")
  expect keys[pairs..] == ["aaa", "aab"]
}

test "the spare keys end at zzz" {
  var used = 26 * 26 + 26 * 26 * 26 - 1
  expect next_spare(edit used) == "zzz"
  expect next_spare(edit used) fails Mistake { .. }
}

test "adding a party changes no earlier key" (names: List<Text>, added: Text) {
  expect printed(names + [added])[..names.size] == printed(names)
}

// What a name is made of, and an entry for it that the English table doesn't have.
table Addition  | text: Str | entry: Str {
  own_cell      | "ø"       | "ø 246"
  capital       | "Ø"       | "Ø 6-246"
  shared_cell   | "α"       | "α 1"
  like_a_word   | "τ"       | "τ 2345"
  two_cells     | "ß"       | "ß 234-234"
  accented      | "å"       | "å 16"
  accent        | "\u{301}" | "\u{301} 45"
  plain_capital | "A"       | "A 46-1"
  fraction      | "½"       | "½ 3456-1-34-12"
  plain         | "ro"      | ""
  space         | " "       | ""
}

test "adding entries to the table changes no key" (
  spellings: List<List<Addition>>,
  additions: Set<Addition>,
) {
  names = spellings.map(spelling => spelling.map(piece => piece.text).join(""))
  entries = additions.map(addition => addition.entry).join("\n")
  larger = braille.Table.parse("{english_text}\n{entries}")
  expect invent(names, larger) == invent(names, english())
}
