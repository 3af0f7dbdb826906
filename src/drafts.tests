import ./deals { Revision }
import ./samples { Clause, Debt, deal_of, draft_of, english, history_of, plain_matches }

// A draft in which Ann owes Bob each of these.
fn owing(texts: [Str]) -> Text {
  "party: Ann\nparty: Bob\n" + texts.map(text => "owes: Ann -> Bob: {text}\n").join("")
}

fn told(texts: [Str]) -> List<Text> {
  history_of(texts).deal().obligations.map(owed => {
    was = if owed.was is some(text) { " was {text}" } else { "" }
    "{owed.number} {owed.revision.name} {owed.text}{was}"
  })
}

test "a deal with no earlier draft is drawn as it was written" (owed: List<Debt>) {
  deal = deal_of(owed)
  history = History.new(draft_of(deal), english())
  expect history.deal() == deal
  expect history.party_keys() == keys.invent(deal.parties, english())
}

test "an inserted line renumbers nothing" {
  expect told([owing(["a", "b c", "d"]), owing(["x", "b e", "y", "a"])])
    == ["1 unchanged a", "2 changed b e was b c", "3 removed d", "4 added x", "5 added y"]
}

test "only the draft just before is compared" {
  expect told([owing(["a b", "c"]), owing(["a x"]), owing(["a x"])]) == ["1 unchanged a x"]
  expect told([owing(["a b"]), owing(["a x"]), owing(["a y"])]) == ["1 changed a y was a x"]
  expect told([owing(["a b"]), owing(["a x"]), owing([])]) == ["1 removed a x"]
}

test "a number is never used again, even by an obligation that returns" {
  expect told([owing(["a", "b"]), owing([]), owing([]), owing(["b"])]) == ["3 added b"]
}

test "the oldest draft's removed lines use up their numbers, and are gone" {
  oldest = owing([]) + "changed: Ann -> Bob: a\nremoved: Ann -> Bob: b\n"
  expect told([oldest, owing(["b", "a"])]) == ["1 unchanged a", "3 added b"]
}

test "a tie goes to the lowest number, wherever its line stood" {
  expect told([owing(["a b"]), owing(["a c", "a b"]), owing(["a x"])])
    == ["1 changed a x was a b", "2 removed a c"]
}

test "a party that was just dropped is drawn, and one that was dropped earlier is gone" {
  history = history_of([
    "party: Ann\nparty: Bob\nparty: Cy",
    "title: Second\nparty: Cy\nparty: BOB\nowes: Cy -> Bob: Pay.",
    "party: Anna\nparty: CY",
  ])
  expect history.party_keys().map(key => key.print) == ["bo", "cy", "aa"]
  expect history.deal() == Deal {
    parties: ["BOB", "CY", "Anna"],
    obligations: [Obligation { number: 1, from: 1, to: 0, revision: :removed, text: "Pay." }],
    changes: Changes { since: "Second", parties_added: [2], parties_removed: [0] },
  }
}

test "the wording has what's shown of the previous draft, and nothing older" {
  texts = ["title: A\n" + owing(["a"]), "title: B\n" + owing(["b c", "d"]), owing(["b e"])]
  expect history_of(texts.map(text => text[..])).deal().wording() == " Ann Bob B b e b c d"
}

test "a renamed party's obligations are compared as if its name had never changed" {
  renamed = """
    renamed: Ann -> Cy
    party: Bob
    owes: Cy -> Bob: Pay for Cy.
    owes: Cy -> Bob: a
    """
  expect told([owing(["a", "Pay for Ann.", "b"]), renamed])
    == ["1 unchanged a", "2 changed Pay for Cy. was Pay for Ann.", "3 removed b"]
}

test "in the oldest draft, a renamed party is just a party" {
  history = history_of(["renamed: Ann -> Cy\nrenamed: Ann -> Di"])
  expect history.deal() == Deal { parties: ["Cy", "Di"] }
  expect history.party_keys().map(key => key.print) == ["cy", "di"]
}

// These all want the same key.
type Name = bud | buck | burt | bunny

// What a generated draft is written from. A party that's only mentioned in a term is listed too.
// The terms are between `hub` and another.
data Outline {
  hub: Name,
  others: List<Name>,
  is_in_capitals: Bool,
  terms: List<Term>,
  old_names: Map<Name, Name>,  // By the new name.
}

data Term { other: Name, clause: Clause, mark: Revision }

fn Outline.names(self) -> List<Name> {
  Set.of(@others + @terms.map(term => term.other) + [@hub]).keys()
}

// Drops the renamings that would be refused.
fn mended(drafts: [Outline]) -> List<Outline> {
  List.filled_by(drafts.size, at => {
    var old_names = Map<Name, Name>()
    for name in drafts[at].names() {
      old_name = drafts[at].old_names.get(name) else continue
      if at == 0
          or (drafts[at - 1].names().has(old_name) and not old_names.values().has(old_name)) {
        old_names[name] = old_name
      }
    }

    Outline { ..drafts[at], old_names }
  })
}

fn Outline.spelling(self, name: Name) -> Text {
  if @is_in_capitals { name.name.upper_ascii() } else { name.name }
}

// Returns who owes whom, the wording and the mark of each line.
fn Outline.lines(self, call: fn(Name) -> Text) -> List<(Text, Text, Revision)> {
  @terms.filter(term => term.other != @hub).map(term => {
    (from, to) = if term.clause.is_reversed { (term.other, @hub) } else { (@hub, term.other) }
    ("{call(from)} -> {call(to)}", term.clause.text(), term.mark)
  })
}

fn Outline.text(self, is_oldest: Bool) -> Text {
  var text = ""
  for name in @names() {
    start = if @old_names.get(name) is some(was) { "renamed: {was.name} ->" } else { "party:" }
    text.add("{start} {@spelling(name)}\n")
  }

  for (parties, wording, mark) in @lines(name => name.name) {
    text.add("{if is_oldest { mark.name } else { "owes" }}: {parties}: {wording}\n")
  }

  text
}

fn texts_of(drafts: [Outline]) -> List<Text> {
  List.filled_by(drafts.size, at => drafts[at].text(is_oldest: at == 0))
}

// Who each of a draft's names is. Parties are counted in the order that they first appeared.
type Cast = Map<Name, Size>

// A slow model of who is who. Returns each draft's cast, and each party's first name.
fn plain_casts(drafts: [Outline]) -> (List<Cast>, List<Text>) {
  var casts = List<Cast>(), first_names = List<Text>()
  for draft in drafts {
    var renamed = Cast()
    if casts.last() is some(previous) {
      for name, old_name in draft.old_names { renamed[name] = previous[old_name] }
    }

    var cast = Cast()
    for name in draft.names() {
      cast[name] =
        renamed.get(name) else last_known_as(name, casts + [renamed]) else first_names.size
      if cast[name] == first_names.size { first_names.push(name.name) }
    }

    casts.push(cast)
  }

  (casts, first_names)
}

// The latest party to have had the name, of those that haven't had another since.
fn last_known_as(name: Name, casts: [Cast]) -> Size? {
  for at, cast in reverse casts {
    party = cast.get(name) else continue
    if casts[at + 1..].all(later => not later.values().has(party)) { return party }
  }

  none
}

fn Outline.name_of(self, party: Size, cast: Cast) -> Text? {
  name = try @names().first_where(each => cast[each] == party)
  @spelling(name)
}

// A slow model of the numbers and revisions, which knows parties only by their keys.
fn plain_obligations(drafts: [Outline], casts: [Cast], all_keys: [Key]) -> List<Text> {
  var live = List<(Int, Text, Text)>(), highest = 0, said = List<Text>()
  for (parties, wording, mark) in drafts[0].lines(name => all_keys[casts[0][name]].print) {
    highest += 1
    if mark != :removed { live.push((highest, parties, wording)) }
  }

  for n in 1..drafts.size {
    marked = drafts[n].lines(name => all_keys[casts[n][name]].print)
    lines = marked.map(((parties, wording, _)) => (parties, wording))
    matches = plain_matches(live.map(((_, parties, wording)) => (parties, wording)), lines)
    said = []
    for at, (number, parties, was) in replace(edit live, []) {
      line = matches[at] else {
        said.push("{number} {parties} removed {was}")
        continue
      }

      wording = lines[line].1
      live.push((number, parties, wording))
      news = if wording == was { "unchanged {was}" } else { "changed {wording} was {was}" }
      said.push("{number} {parties} {news}")
    }

    for line, (parties, wording) in lines {
      if matches.has(line) { continue }
      highest += 1
      live.push((highest, parties, wording))
      said.push("{highest} {parties} added {wording}")
    }
  }

  said
}

// Each obligation as it's drawn, with its parties' keys.
fn History.drawn(self) -> List<Text> {
  party_keys = @party_keys()
  @deal().obligations.map(owed => {
    parties = "{party_keys[owed.from].print} -> {party_keys[owed.to].print}"
    was = if owed.was is some(text) { " was {text}" } else { "" }
    "{owed.number} {parties} {owed.revision.name} {owed.text}{was}"
  })
}

fn expect_as_modeled(drafts: [Outline]) {
  texts = texts_of(drafts)
  history = history_of(texts.map(text => text[..]))
  (casts, first_names) = plain_casts(drafts)
  all_keys = keys.invent(first_names, english())
  expect history.drawn() == plain_obligations(drafts, casts, all_keys)

  newest = drafts.size - 1
  var names = List<Text>(), party_keys = List<Key>(), changes = Changes { since: none }
  for party, key in all_keys {
    was = drafts[newest - 1].name_of(party, casts[newest - 1])
    now = drafts[newest].name_of(party, casts[newest])
    name = now else was else continue
    if was is none { changes.parties_added.push(names.size) }
    if now is none { changes.parties_removed.push(names.size) }
    if was is some(old_name) and old_name.lower_ascii() != name.lower_ascii() {
      changes.old_names[names.size] = old_name
    }

    names.push(name)
    party_keys.push(key)
  }

  deal = history.deal()
  expect deal.parties == names and history.party_keys() == party_keys and deal.changes == changes
}

test "any drafts compare as a slow model says" (
  older: List<Outline>,
  previous: Outline,
  newest: Outline,
) {
  drafts = older + [previous, newest]
  expect_as_modeled(drafts.map(draft => Outline { ..draft, old_names: Map() }))
  expect_as_modeled(mended(drafts))
}

test "a change of name alone changes no obligation" (
  oldest: Outline,
  between: List<Outline>,
  previous: Outline,
  shift: u8,
) {
  texts = texts_of(mended([oldest] + between + [previous]))
  history = history_of(texts.map(text => text[..]))

  // The new names are each other's, or those of parties that have left, or ones that no party had.
  pool = Name.all.map(name => name.name) + ["Falcon", "Hawk"]
  new_names = Map.of(Name.all, name => (name, pool[(Int(name) + shift) % pool.size]))
  var renamed = ""
  for name in previous.names().reversed() {
    renamed.add("renamed: {name.name} -> {new_names[name]}\n")
  }

  for (parties, wording, _) in previous.lines(name => new_names[name]).reversed() {
    renamed.add("owes: {parties}: {wording}\n")
  }

  repeated = Outline { ..previous, old_names: Map() }.text(is_oldest: false)
  after = history.after(deals.parse(renamed))
  expect after.obligations.all(owed => owed.revision == :unchanged)
  expect after.drawn() == history.after(deals.parse(repeated)).drawn()
}
