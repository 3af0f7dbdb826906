import ./samples { english, english_text }

fn after_all(drafts: [List<Text>], table: braille.Table = english()) -> Roster {
  var roster = Roster.new(table)
  for names in drafts { roster = roster.after(names) }
  roster
}

fn Roster.listed(self) -> List<Text> {
  List.filled_by(@parties.size, at => "{@party_keys[at].print} {@parties[at].name}")
}

test "a newcomer doesn't take the key of a party that's listed after it" {
  expect after_all([["Buyer"], ["Bank Union", "Buyer"]]).listed() == ["bu Buyer", "ba Bank Union"]
}

test "a party that left keeps its key from newcomers, and has it again when it returns" {
  roster = after_all([["Dana Reyes", "Ann"], ["Ann"], ["Dave Ross"], ["Dana Reyes", "Dave Ross"]])
  expect roster.listed() == ["dr Dana Reyes", "an Ann", "da Dave Ross"]
  expect roster.parties.map(party => (party.is_in_previous, party.is_in_newest))
    == [(false, true), (false, false), (true, true)]
}

test "a party shows its latest spelling, and keeps the key of its first" {
  roster = after_all([["Aßen"], ["Bob", "ASSEN"]])
  expect roster.listed() == ["ae ASSEN", "bo Bob"]
  expect roster.position_of("assen") == 0
}

test "a newcomer's key doesn't feel like an earlier one that's printed differently" {
  table = braille.Table.parse("{english_text}\nα 1\nβ 12")
  expect after_all([["ab"], ["αβ"]], table).listed() == ["ab ab", "αa αβ"]
}

test "a spare key isn't given twice" {
  expect after_all([["1", "2"], ["3"]]).listed() == ["aa 1", "ab 2", "ac 3"]
}

test "the keys are those of one deal that lists everyone as they appeared" (
  drafts: List<List<Text>>,
) {
  var everyone = List<Text>()
  for name in drafts.flat_map(names => names) {
    if everyone.all(other => unicode.name_key(other) != unicode.name_key(name)) {
      everyone.push(name)
    }
  }

  expect after_all(drafts).party_keys == keys.invent(everyone, english())
}
