import ./samples { verdict_on }

fn verdict(text: Str, is_oldest: Bool = true) -> Text { verdict_on(() => parse(text, is_oldest)) }

test "a draft is read, whatever the case and spacing of its names" {
  draft = parse("""
    Title: Sale: draft 2
    party: Big  Buyer
    party: Seller
    // The price went up.
    Changed : big buyer->SELLER: pay at 9:30 -> noon
    """)
  expect draft == Draft {
    title: "Sale: draft 2",
    parties: ["Big Buyer", "Seller"],
    obligations: [
      Obligation { number: 1, from: 0, to: 1, revision: :changed, text: "pay at 9:30 -> noon" },
    ],
  }

  expect draft.wording() == "Sale: draft 2 Big Buyer Seller pay at 9:30 -> noon"
}

test "every obligation is kept in order, even a repeated one" (steps: List<(Revision, Bool)>) {
  var text = "party: a\nparty: b\n", expected = List<Obligation>()
  for (revision, is_forward) in steps {
    text.add("{revision.name}: {if is_forward { "a -> b" } else { "b -> a" }}: pay\n")
    (from, to) = if is_forward { (0, 1) } else { (1, 0) }
    expected.push(Obligation { number: expected.size + 1, from, to, revision, text: "pay" })
  }

  expect parse(text).obligations == expected
}

test "owes means unchanged" {
  parties = "party: a\nparty: b\n"
  expect parse("{parties}Owes: a -> b: pay") == parse("{parties}unchanged: a -> b: pay")
  expect verdict("{parties}owes: a -> b") == "3: expected owes: PARTY -> PARTY: what is owed"
}

test "a later draft has no revision marks" {
  parties = "party: a\nparty: b\n"
  mark = each(Revision.all).name
  expect verdict("{parties}owes: a -> b: pay", is_oldest: false) == "accepted"
  expect verdict("{parties}{mark}: a -> b: pay", is_oldest: false)
    == "3: only the oldest draft may have revision marks, so use owes: in place of {mark}:"
  expect verdict("pays: a -> b: pay", is_oldest: false)
    == "1: expected title:, party:, renamed: or owes:"
}

test "a bad title or party is refused" {
  expect verdict("") == "0: it lists no parties"
  expect verdict(each("hello", "pays: a -> b: pay")) == "1: {line_starts(true)}"
  expect verdict("title:") == "1: the title is blank"
  expect verdict("title: a\ntitle: b") == "2: there's already a title"
  expect verdict("party: ") == "1: the party has no name"
  expect verdict(each("party: a:b", "party: a->b")) == "1: a party's name can't have : or -> in it"
  expect verdict("party: Ann\n\nparty: ANN") == "3: ANN is listed twice"
}

test "a bad obligation is refused" {
  parties = "party: a\nparty: b\n"
  expect verdict("{parties}added: {each("a -> b", "a -> b: ", "a b: pay", "-> b: pay")}")
    == "3: expected added: PARTY -> PARTY: what is owed"
  expect verdict("{parties}added: a -> c: pay") == "3: c isn't listed as a party above this line"
  expect verdict("{parties}added: a -> A: pay") == "3: a can't owe itself"
}

test "a comment doesn't swallow the obligation on the line after it" {
  draft = parse("party: a\nparty: b\n// New in draft 2.\u{2028}added: a -> b: pay\n")
  expect draft.obligations
    == [Obligation { number: 1, from: 0, to: 1, revision: :added, text: "pay" }]
}

test "a renamed party is listed by its new name" {
  draft =
    parse("party: a\n\nRenamed : ¥  Co->Big  Buyer\nowes: a -> BIG BUYER: pay", each(true, false))
  expect draft == Draft {
    ..parse("party: a\nparty: Big Buyer\nowes: a -> Big Buyer: pay"),
    renamings: [Renaming { line_number: 3, old_name: "¥ Co", new_name: "Big Buyer" }],
  }

  expect draft.wording() == " a Big Buyer pay"
}

test "both names of a renamed party follow the rules for names" {
  is_oldest = each(true, false)
  expect verdict(each("renamed:", "renamed: a"), is_oldest)
    == "1: expected renamed: OLD NAME -> NEW NAME"
  expect verdict(each("renamed: -> b", "renamed: a ->"), is_oldest) == "1: the party has no name"
  expect verdict("renamed: {each("a:x -> b", "a -> b: x", "a -> b -> c")}", is_oldest)
    == "1: a party's name can't have : or -> in it"
}

test "a new name is listed once, and obligations can't use the old one" {
  expect verdict("{each("party: b", "renamed: a -> b")}\n{each("party: B", "renamed: c -> B")}")
    == "2: B is listed twice"
  expect verdict("renamed: a -> b\nparty: c\nowes: a -> c: pay")
    == "3: a isn't listed as a party above this line"
}
