import ./samples { Debt, deal_of, english, history_of }

// A draft in which Ann owes Bob each of these.
fn owing(texts: [Str]) -> Text {
  "party: Ann\nparty: Bob\n" + texts.map(text => "owes: Ann -> Bob: {text}\n").join("")
}

fn told(texts: [Str]) -> List<Text> {
  history_of(texts).deal().obligations.map(owed => {
    was = if owed.was is some(text) { " was {text}" } else { "" }
    "{owed.number} {owed.revision.name} {owed.text}{was}"
  })
}

test "a deal with no earlier draft is drawn as it was written" (owed: List<Debt>) {
  deal = deal_of(owed)
  history = History.new(deal, english())
  expect history.deal() == deal
  expect history.party_keys() == keys.invent(deal.parties, english())
}

test "an inserted line renumbers nothing" {
  expect told([owing(["a", "b c", "d"]), owing(["x", "b e", "y", "a"])])
    == ["1 unchanged a", "2 changed b e was b c", "3 removed d", "4 added x", "5 added y"]
}

test "only the draft just before is compared" {
  expect told([owing(["a b", "c"]), owing(["a x"]), owing(["a x"])]) == ["1 unchanged a x"]
  expect told([owing(["a b"]), owing(["a x"]), owing(["a y"])]) == ["1 changed a y was a x"]
  expect told([owing(["a b"]), owing(["a x"]), owing([])]) == ["1 removed a x"]
}

test "a number is never used again, even by an obligation that returns" {
  expect told([owing(["a", "b"]), owing([]), owing([]), owing(["b"])]) == ["3 added b"]
}

test "the oldest draft's removed lines use up their numbers, and are gone" {
  oldest = owing([]) + "changed: Ann -> Bob: a\nremoved: Ann -> Bob: b\n"
  expect told([oldest, owing(["b", "a"])]) == ["1 unchanged a", "3 added b"]
}

test "a tie goes to the lowest number, wherever its line stood" {
  expect told([owing(["a b"]), owing(["a c", "a b"]), owing(["a x"])])
    == ["1 changed a x was a b", "2 removed a c"]
}

test "a party that was just dropped is drawn, and one that was dropped earlier is gone" {
  history = history_of([
    "party: Ann\nparty: Bob\nparty: Cy",
    "title: Second\nparty: Cy\nparty: BOB\nowes: Cy -> Bob: Pay.",
    "party: Anna\nparty: CY",
  ])
  expect history.party_keys().map(key => key.print) == ["bo", "cy", "aa"]
  expect history.deal() == Deal {
    parties: ["BOB", "CY", "Anna"],
    obligations: [Obligation { number: 1, from: 1, to: 0, revision: :removed, text: "Pay." }],
    changes: Changes { since: "Second", parties_added: [2], parties_removed: [0] },
  }
}

test "the wording has what's shown of the previous draft, and nothing older" {
  texts = ["title: A\n" + owing(["a"]), "title: B\n" + owing(["b c", "d"]), owing(["b e"])]
  expect history_of(texts.map(text => text[..])).deal().wording() == " Ann Bob B b e b c d"
}
