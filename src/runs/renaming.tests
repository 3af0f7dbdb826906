// Drafts in which a party is renamed.
import server/scenarios
import /src/main { draw, refused, saved, saved_pages, with_tool }

const newco = """
  title: Mill, draft 1
  party: Newco
  party: Seller
  owes: Seller -> Newco: Convey the mill.
  owes: Newco -> Seller: Pay $3,800,000 at closing.
  """

const falcon = """
  title: Mill, draft 2
  renamed: Newco -> Falcon Holdings LLC
  party: Seller
  owes: Seller -> Falcon Holdings LLC: Convey the mill.
  owes: Falcon Holdings LLC -> Seller: Pay $3,800,000 at closing.
  """

test "a change of name alone changes no obligation" with scenarios {
  with_tool(() => {
    expect draw([newco, falcon], paper: :tabloid) == saved(2, """
      Mill, draft 2

      changes
      since Mill, draft 1
      parties renamed ne

      parties
      ne Falcon Holdings LLC
        on sheet 1
      ne was
        Newco
      se Seller
        on sheet 1

      lines
      an arrow points to the party that is owed
      solid means unchanged

      obligations
      1 se to ne unchanged sheet 1
        Convey the mill.
      2 ne to se unchanged sheet 1
        Pay $3,800,000 at closing.
      """)
  })
}

test "wording that mentions a new name has changed" with scenarios {
  first = """
    party: Newco
    party: Seller
    party: Lender
    owes: Seller -> Newco: Convey the mill to Newco.
    owes: Lender -> Newco: Lend $3,000,000.
    """
  second = """
    renamed: LENDER -> First Bank
    party: Seller
    renamed: newco -> Falcon
    owes: First Bank -> Falcon: Lend $3,000,000.
    owes: Seller -> falcon: Convey the mill to Falcon.
    """
  with_tool(() => {
    expect draw([first, second], paper: :tabloid) == saved(2, """
      changes
      changed 1
      parties renamed ne le

      parties
      ne Falcon
        on sheet 1
      ne was
        Newco
      se Seller
        on sheet 1
      le First Bank
        on sheet 1
      le was
        Lender

      lines
      an arrow points to the party that is owed
      solid means unchanged
      dashed means changed

      obligations
      1 se to ne changed sheet 1
        Convey the mill to Falcon.
      1 was
        Convey the mill to Newco.
      2 le to ne unchanged sheet 1
        Lend $3,000,000.
      """)
  })
}

test "a later draft lists a renamed party by its new name, and keeps its key" with scenarios {
  third = """
    title: Mill, draft 3
    party: Seller
    party: Falcon Holdings LLC
    owes: Seller -> Falcon Holdings LLC: Convey the mill.
    owes: Falcon Holdings LLC -> Seller: Pay $3,600,000 at closing.
    """
  with_tool(() => {
    expect draw([newco, falcon, third], paper: :tabloid) == saved(2, """
      Mill, draft 3

      changes
      since Mill, draft 2
      changed 2

      parties
      ne Falcon Holdings LLC
        on sheet 1
      se Seller
        on sheet 1

      lines
      an arrow points to the party that is owed
      solid means unchanged
      dashed means changed

      obligations
      1 se to ne unchanged sheet 1
        Convey the mill.
      2 ne to se changed sheet 1
        Pay $3,600,000 at closing.
      2 was
        Pay $3,800,000 at closing.
      """)
  })
}

test "a party can be renamed again" with scenarios {
  third = """
    party: Seller
    party: Nell Evans
    renamed: Falcon Holdings LLC -> Falcon Inc.
    owes: Seller -> Falcon Inc.: Convey the mill.
    """
  with_tool(() => {
    expect draw([newco, falcon, third], paper: :tabloid) == saved(2, """
      changes
      since Mill, draft 2
      removed 2
      parties added nl
      parties renamed ne

      parties
      ne Falcon Inc.
        on sheet 1
      ne was
        Falcon Holdings LLC
      se Seller
        on sheet 1
      nl Nell Evans
        on sheet 1

      lines
      an arrow points to the party that is owed
      solid means unchanged
      dotted means removed

      obligations
      1 se to ne unchanged sheet 1
        Convey the mill.
      2 ne to se removed sheet 1
        Pay $3,800,000 at closing.
      """)
  })
}

test "two parties can swap names" with scenarios {
  first = "party: Ann\nparty: Bob\nowes: Ann -> Bob: Pay $5.\n"
  second = "renamed: Ann -> Bob\nrenamed: Bob -> Ann\nowes: Bob -> Ann: Pay $5.\n"
  with_tool(() => {
    expect draw([first, second], paper: :tabloid) == saved(2, """
      changes
      parties renamed an bo

      parties
      an Bob
        on sheet 1
      an was
        Ann
      bo Ann
        on sheet 1
      bo was
        Bob

      lines
      an arrow points to the party that is owed
      solid means unchanged

      obligations
      1 an to bo unchanged sheet 1
        Pay $5.
      """)
  })
}

test "an old name that's still listed is another party" with scenarios {
  pay = "owes: Newco -> Seller: Pay $5.\n"
  first = "party: Newco\nparty: Seller\n{pay}"
  second = "party: Newco\nrenamed: Newco -> Falcon\nparty: Seller\n{pay}"
  with_tool(() => {
    expect draw([first, second], paper: :tabloid) == saved(2, """
      changes
      added 2
      removed 1
      parties added nw
      parties renamed ne

      parties
      ne Falcon
        on sheet 1
      ne was
        Newco
      se Seller
        on sheet 1
      nw Newco
        on sheet 1

      lines
      an arrow points to the party that is owed
      zigzag means added
      dotted means removed

      obligations
      1 ne to se removed sheet 1
        Pay $5.
      2 nw to se added sheet 1
        Pay $5.
      """)
  })
}

test "with no earlier draft, a renamed party is keyed by its new name" with scenarios {
  with_tool(() => {
    expect draw([falcon], paper: :tabloid) == saved(2, """
      Mill, draft 2

      parties
      fh Falcon Holdings LLC
        on sheet 1
      se Seller
        on sheet 1

      lines
      an arrow points to the party that is owed
      solid means unchanged

      obligations
      1 se to fh unchanged sheet 1
        Convey the mill.
      2 fh to se unchanged sheet 1
        Pay $3,800,000 at closing.
      """)
  })
}

test "a renaming that only changes the case isn't a change" with scenarios {
  second = """
    title: Mill, draft 2
    renamed: Newco -> NewCo
    party: Seller
    owes: Seller -> Newco: Convey the mill.
    owes: Newco -> Seller: Pay $3,800,000 at closing.
    """
  with_tool(() => {
    expect draw([newco, second], paper: :tabloid) == saved(2, """
      Mill, draft 2

      changes
      since Mill, draft 1
      none

      parties
      ne NewCo
        on sheet 1
      se Seller
        on sheet 1

      lines
      an arrow points to the party that is owed
      solid means unchanged

      obligations
      1 se to ne unchanged sheet 1
        Convey the mill.
      2 ne to se unchanged sheet 1
        Pay $3,800,000 at closing.
      """)
  })
}

test "a renaming in the oldest draft, or of the case, gives the pages of party:" with scenarios {
  listed: Str = falcon.replace("renamed: Newco ->", "party:")
  recased: Str = falcon.replace("Newco", "FALCON holdings LLC")
  (with_renaming, without) = each(
    ([falcon][..], [listed][..]),
    ([falcon, listed][..], [listed, listed][..]),
    ([listed, recased][..], [listed, listed][..]),
  )
  with_tool(() => {
    expect draw(without, paper: :tabloid).exit_code == 0
    expected = saved_pages()
    expect draw(with_renaming, paper: :tabloid).exit_code == 0
    expect saved_pages() == expected and expected.size == 2
  })
}

test "a mistake in a renaming names that file and line, and nothing is saved" with scenarios {
  unlisted = falcon.replace("Newco", "Oldco")
  mistake = "draft2.txt, line 2: Oldco isn't listed as a party in the draft just before"
  with_tool(() => {
    expect draw([newco, unlisted]) == refused(1, mistake)
    expect draw([newco, unlisted, newco]) == refused(1, mistake)
    expect draw([newco, falcon.replace("Newco -> Falcon Holdings LLC", "Newco")])
      == refused(1, "draft2.txt, line 2: expected renamed: OLD NAME -> NEW NAME")
    expect draw([newco, "{falcon}\nrenamed: Newco -> Hawk"])
      == refused(1, "draft2.txt, line 6: Newco is renamed twice")
    expect saved_pages().is_empty()
  })
}
