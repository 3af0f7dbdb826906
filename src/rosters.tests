import ./samples { english, english_text }

// Each draft is its lines, with a semicolon after each but the last.
fn after_drafts(drafts: [Str], table: braille.Table = english()) -> Roster {
  var roster = Roster.new(table)
  for lines in drafts {
    draft = deals.parse(lines.replace(";", "\n"))
    roster = roster.after(draft.parties, draft.renamings)
  }

  roster
}

fn Roster.listed(self) -> List<Text> {
  List.filled_by(@parties.size, at => "{@party_keys[at].print} {@parties[at].name}")
}

test "a newcomer doesn't take the key of a party that's listed after it" {
  expect after_drafts(["party: Buyer", "party: Bank Union; party: Buyer"]).listed()
    == ["bu Buyer", "ba Bank Union"]
}

test "a party that left keeps its key from newcomers, and has it again when it returns" {
  roster = after_drafts([
    "party: Dana Reyes; party: Ann",
    "party: Ann",
    "party: Dave Ross",
    "party: Dana Reyes; party: Dave Ross",
  ])
  expect roster.listed() == ["dr Dana Reyes", "an Ann", "da Dave Ross"]
  expect roster.parties.map(party => (party.is_in_previous, party.is_in_newest()))
    == [(false, true), (false, false), (true, true)]
}

test "a party shows its latest spelling, and keeps the key of its first" {
  roster = after_drafts(["party: Aßen", "party: Bob; party: ASSEN"])
  expect roster.listed() == ["ae ASSEN", "bo Bob"]
  expect roster.position_of("assen") == 0
}

test "a newcomer with none of a to z gets a spare key, even if the table has its letters" {
  table = braille.Table.parse("{english_text}\nα 1\nβ 12")
  expect after_drafts(["party: ab", "party: αβ"], table).listed() == ["ab ab", "aa αβ"]
}

test "a spare key isn't given twice" {
  expect after_drafts(["party: 1; party: 2", "party: 3"]).listed() == ["aa 1", "ab 2", "ac 3"]
}

test "the keys are those of one deal that lists everyone as they appeared" (
  drafts: List<List<Text>>,
) {
  var roster = Roster.new(english())
  for names in drafts { roster = roster.after(names) }

  var everyone = List<Text>()
  for name in drafts.flat_map(names => names) {
    if everyone.all(other => unicode.name_key(other) != unicode.name_key(name)) {
      everyone.push(name)
    }
  }

  expect roster.party_keys == keys.invent(everyone, english())
}

fn Roster.newest(self) -> List<Text> {
  var found = List<Text>()
  for at, line in @listed() {
    if @parties[at].is_in_newest() { found.push(line) }
  }

  found
}

const ann_and_bob = "party: Ann; party: Bob"

test "a renamed party keeps its key and its place, in later drafts too" {
  renamed = "party: Bob; renamed: ANN -> Cy"
  expect after_drafts([ann_and_bob, renamed]).listed() == ["an Cy", "bo Bob"]
  expect after_drafts([ann_and_bob, renamed, "party: Bob", "party: CY"]).newest() == ["an CY"]
}

test "two parties can swap names, or pass one on" {
  expect after_drafts([ann_and_bob, "renamed: Ann -> Bob; renamed: Bob -> Ann"]).listed()
    == ["an Bob", "bo Ann"]
  expect after_drafts([ann_and_bob, "renamed: Ann -> Bob; renamed: Bob -> Cy"]).listed()
    == ["an Bob", "bo Cy"]
}

test "whoever takes up an old name is a newcomer" {
  drafts = each(
    ["party: Ann", "party: Ann; renamed: Ann -> Cy"][..],
    ["party: Ann", "renamed: Ann -> Cy; party: Ann"][..],
    ["party: Ann", "renamed: Ann -> Cy", "party: Ann"][..],
  )
  expect after_drafts(drafts).listed() == ["an Cy", "aa Ann"]
}

test "a name that two parties have had means the one that was listed last" {
  (lines, taker, other) =
    each(("renamed: Ann -> Bob", "an Bob", "bo Bob"), ("renamed: Bob -> Ann", "bo Ann", "an Ann"))
  name = taker[3..]
  expect after_drafts([ann_and_bob, lines]).newest() == [taker]
  expect after_drafts([ann_and_bob, lines, "party: Cy", "party: {name}"]).newest() == [taker]
  expect after_drafts([ann_and_bob, lines, "party: {name}; renamed: {name} -> Cy"])
    .newest()
    .has(other)
}

test "only a party of the draft just before can be renamed, and only once" {
  before = each("party: Bob", "renamed: Ann -> Bob")
  new_name = each("Cy", "ann")
  expect after_drafts([
    "party: Ann",
    before,
    "party: Bob; renamed: ANN -> {new_name}",
  ]) fails Mistake {
    line_number: 2,
    message: "ANN isn't listed as a party in the draft just before",
  }

  expect after_drafts([
    "party: Ann",
    "renamed: Ann -> {new_name}; renamed: ANN -> Di",
  ]) fails Mistake { line_number: 2, message: "ANN is renamed twice" }
}
