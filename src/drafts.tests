import ./deals { Revision }
import ./samples { Clause, Debt, deal_of, english, history_of, plain_matches }

// A draft in which Ann owes Bob each of these.
fn owing(texts: [Str]) -> Text {
  "party: Ann\nparty: Bob\n" + texts.map(text => "owes: Ann -> Bob: {text}\n").join("")
}

fn told(texts: [Str]) -> List<Text> {
  history_of(texts).deal().obligations.map(owed => {
    was = if owed.was is some(text) { " was {text}" } else { "" }
    "{owed.number} {owed.revision.name} {owed.text}{was}"
  })
}

test "a deal with no earlier draft is drawn as it was written" (owed: List<Debt>) {
  deal = deal_of(owed)
  history = History.new(deal, english())
  expect history.deal() == deal
  expect history.party_keys() == keys.invent(deal.parties, english())
}

test "an inserted line renumbers nothing" {
  expect told([owing(["a", "b c", "d"]), owing(["x", "b e", "y", "a"])])
    == ["1 unchanged a", "2 changed b e was b c", "3 removed d", "4 added x", "5 added y"]
}

test "only the draft just before is compared" {
  expect told([owing(["a b", "c"]), owing(["a x"]), owing(["a x"])]) == ["1 unchanged a x"]
  expect told([owing(["a b"]), owing(["a x"]), owing(["a y"])]) == ["1 changed a y was a x"]
  expect told([owing(["a b"]), owing(["a x"]), owing([])]) == ["1 removed a x"]
}

test "a number is never used again, even by an obligation that returns" {
  expect told([owing(["a", "b"]), owing([]), owing([]), owing(["b"])]) == ["3 added b"]
}

test "the oldest draft's removed lines use up their numbers, and are gone" {
  oldest = owing([]) + "changed: Ann -> Bob: a\nremoved: Ann -> Bob: b\n"
  expect told([oldest, owing(["b", "a"])]) == ["1 unchanged a", "3 added b"]
}

test "a tie goes to the lowest number, wherever its line stood" {
  expect told([owing(["a b"]), owing(["a c", "a b"]), owing(["a x"])])
    == ["1 changed a x was a b", "2 removed a c"]
}

test "a party that was just dropped is drawn, and one that was dropped earlier is gone" {
  history = history_of([
    "party: Ann\nparty: Bob\nparty: Cy",
    "title: Second\nparty: Cy\nparty: BOB\nowes: Cy -> Bob: Pay.",
    "party: Anna\nparty: CY",
  ])
  expect history.party_keys().map(key => key.print) == ["bo", "cy", "aa"]
  expect history.deal() == Deal {
    parties: ["BOB", "CY", "Anna"],
    obligations: [Obligation { number: 1, from: 1, to: 0, revision: :removed, text: "Pay." }],
    changes: Changes { since: "Second", parties_added: [2], parties_removed: [0] },
  }
}

test "the wording has what's shown of the previous draft, and nothing older" {
  texts = ["title: A\n" + owing(["a"]), "title: B\n" + owing(["b c", "d"]), owing(["b e"])]
  expect history_of(texts.map(text => text[..])).deal().wording() == " Ann Bob B b e b c d"
}

test "a renamed party's obligations are compared as if its name had never changed" {
  renamed = """
    renamed: Ann -> Cy
    party: Bob
    owes: Cy -> Bob: Pay for Cy.
    owes: Cy -> Bob: a
    """
  expect told([owing(["a", "Pay for Ann.", "b"]), renamed])
    == ["1 unchanged a", "2 changed Pay for Cy. was Pay for Ann.", "3 removed b"]
}

test "in the oldest draft, a renamed party is just a party" {
  history = history_of(["renamed: Ann -> Cy\nrenamed: Ann -> Di"])
  expect history.deal() == Deal { parties: ["Cy", "Di"] }
  expect history.party_keys().map(key => key.print) == ["cy", "di"]
}

// These all want the same key.
type Name = bud | buck | burt | bunny

// A party that's only mentioned in a term is listed too. The terms are between `hub` and another.
data Draft { hub: Name, others: List<Name>, is_in_capitals: Bool, terms: List<Term> }
data Term { other: Name, clause: Clause, mark: Revision }

fn Draft.names(self) -> List<Text> {
  names = @others + @terms.map(term => term.other) + [@hub]
  Set.of(names).keys().map(name => "{name.name}")
}

fn Draft.spelling(self, name: Str) -> Text {
  if @is_in_capitals { name.upper_ascii() } else { name }
}

// Returns who owes whom, the wording and the mark of each line.
fn Draft.lines(self) -> List<(Text, Text, Revision)> {
  @terms.filter(term => term.other != @hub).map(term => {
    (from, to) = if term.clause.is_reversed { (term.other, @hub) } else { (@hub, term.other) }
    ("{from.name} -> {to.name}", term.clause.text(), term.mark)
  })
}

fn Draft.text(self, is_oldest: Bool) -> Text {
  var text = @names().map(name => "party: {@spelling(name)}\n").join("")
  for (parties, wording, mark) in @lines() {
    text.add("{if is_oldest { mark.name } else { "owes" }}: {parties}: {wording}\n")
  }

  text
}

// A slow model of the numbers and revisions, which knows parties only by name.
fn plain_obligations(drafts: [Draft]) -> List<Text> {
  var live = List<(Int, Text, Text)>(), highest = 0, said = List<Text>()
  for (parties, wording, mark) in drafts[0].lines() {
    highest += 1
    if mark != :removed { live.push((highest, parties, wording)) }
  }

  for draft in drafts[1..] {
    lines = draft.lines().map(((parties, wording, _)) => (parties, wording))
    matches = plain_matches(live.map(((_, parties, wording)) => (parties, wording)), lines)
    said = []
    for at, (number, parties, was) in replace(edit live, []) {
      line = matches[at] else {
        said.push("{number} {parties} removed {was}")
        continue
      }

      wording = lines[line].1
      live.push((number, parties, wording))
      news = if wording == was { "unchanged {was}" } else { "changed {wording} was {was}" }
      said.push("{number} {parties} {news}")
    }

    for line, (parties, wording) in lines {
      if matches.has(line) { continue }
      highest += 1
      live.push((highest, parties, wording))
      said.push("{highest} {parties} added {wording}")
    }
  }

  said
}

test "any drafts compare as a slow model says" (
  older: List<Draft>,
  previous: Draft,
  newest: Draft,
) {
  drafts = older + [previous, newest]
  texts = List.filled_by(drafts.size, at => drafts[at].text(is_oldest: at == 0))
  history = history_of(texts.map(text => text[..]))
  deal = history.deal()

  expect plain_obligations(drafts) == deal.obligations.map(owed => {
    parties = "{deal.parties[owed.from]} -> {deal.parties[owed.to]}".lower_ascii()
    was = if owed.was is some(text) { " was {text}" } else { "" }
    "{owed.number} {parties} {owed.revision.name} {owed.text}{was}"
  })

  everyone = Set.of(drafts.flat_map(draft => draft.names())).keys()
  all_keys = keys.invent(everyone, english())
  var names = List<Text>(), party_keys = List<Key>(), changes = Changes { since: none }
  for at, name in everyone {
    (was_in, is_in) = (previous.names().has(name), newest.names().has(name))
    if not (was_in or is_in) { continue }
    if not was_in { changes.parties_added.push(names.size) }
    if not is_in { changes.parties_removed.push(names.size) }
    names.push(if is_in { newest.spelling(name) } else { previous.spelling(name) })
    party_keys.push(all_keys[at])
  }

  expect deal.parties == names and history.party_keys() == party_keys and deal.changes == changes
}
