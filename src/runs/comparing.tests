// The printed key of a draft that's compared with earlier ones.
import server/scenarios
import /src/main { draw, saved, with_tool }

test "with no earlier draft, owes is drawn as unchanged, beside marked lines" with scenarios {
  first = """
    party: Buyer
    party: Seller
    owes: Seller -> Buyer: Convey the mill.
    added: Buyer -> Seller: Pay $100.
    """
  with_tool(() => {
    expect draw([first], paper: :tabloid) == saved(2, """
      parties
      bu Buyer
        on sheet 1
      se Seller
        on sheet 1

      lines
      an arrow points to the party that is owed
      solid means unchanged
      zigzag means added

      obligations
      1 se to bu unchanged sheet 1
        Convey the mill.
      2 bu to se added sheet 1
        Pay $100.
      """)
  })
}

test "a new party and new lines at the top take no key or number from the others" with scenarios {
  first = """
    title: Mill draft 1
    party: Buyer
    party: Seller
    owes: Seller -> Buyer: Convey the mill.
    owes: Buyer -> Seller: Pay $380 at closing.
    owes: Seller -> Buyer: Not compete.
    """
  second = """
    title: Mill draft 2
    party: Bank Union
    party: Buyer
    party: Seller
    owes: Bank Union -> Buyer: Lend $300.
    owes: Buyer -> Bank Union: Repay the loan.
    owes: Seller -> Buyer: Convey the mill.
    owes: Buyer -> Seller: Pay $360 at closing.
    """
  with_tool(() => {
    expect draw([first, second], paper: :tabloid) == saved(3, """
      Mill draft 2

      changes
      since Mill draft 1
      changed 2
      added 4 5
      removed 3
      parties added ba

      parties
      bu Buyer
        on sheet 1
      se Seller
        on sheet 1
      ba Bank Union
        on sheet 1

      lines
      an arrow points to the party that is owed
      solid means unchanged
      dashed means changed
      zigzag means added
      dotted means removed

      obligations
      1 se to bu unchanged sheet 1
        Convey the mill.
      2 bu to se changed sheet 1
        Pay $360 at closing.
      2 was
        Pay $380 at closing.
      3 se to bu removed sheet 1
        Not compete.
      4 ba to bu added sheet 1
        Lend $300.
      5 bu to ba added sheet 1
        Repay the loan.
      """)
  })
}

test "order, case and spacing aren't changes" with scenarios {
  first = """
    party: Buyer
    party: Seller
    owes: Seller -> Buyer: Convey the mill.
    owes: Buyer -> Seller: Pay $100.
    """
  second = """
    party: Seller
    party: BUYER
    owes: Buyer -> Seller: Pay   $100.
    owes: Seller -> Buyer: Convey the mill.
    """
  with_tool(() => {
    expect draw([first, second], paper: :tabloid) == saved(2, """
      changes
      none

      parties
      bu BUYER
        on sheet 1
      se Seller
        on sheet 1

      lines
      an arrow points to the party that is owed
      solid means unchanged

      obligations
      1 se to bu unchanged sheet 1
        Convey the mill.
      2 bu to se unchanged sheet 1
        Pay $100.
      """)
  })
}

test "the closest wording is taken for the change, and a tie goes to the lowest number"
    with scenarios {
  first = """
    party: Buyer
    party: Seller
    owes: Buyer -> Seller: Pay the price of $380 at closing.
    owes: Seller -> Buyer: Give notice.
    owes: Seller -> Buyer: Give notice.
    """
  second = """
    party: Buyer
    party: Seller
    owes: Buyer -> Seller: Pay the tax at closing.
    owes: Buyer -> Seller: Pay the price of $360 at closing.
    owes: Seller -> Buyer: Give access.
    """
  with_tool(() => {
    expect draw([first, second], paper: :tabloid) == saved(2, """
      changes
      changed 1 2
      added 4
      removed 3

      parties
      bu Buyer
        on sheet 1
      se Seller
        on sheet 1

      lines
      an arrow points to the party that is owed
      dashed means changed
      zigzag means added
      dotted means removed

      obligations
      1 bu to se changed sheet 1
        Pay the price of $360 at closing.
      1 was
        Pay the price of $380 at closing.
      2 se to bu changed sheet 1
        Give access.
      2 was
        Give notice.
      3 se to bu removed sheet 1
        Give notice.
      4 bu to se added sheet 1
        Pay the tax at closing.
      """)
  })
}

test "a party that returns has its old key, and its obligation gets a new number" with scenarios {
  first = """
    title: First
    party: Buyer
    party: Seller
    party: Dana Reyes
    party: Escrow Agent
    owes: Buyer -> Seller: Pay $100.
    owes: Dana Reyes -> Buyer: Not compete.
    owes: Escrow Agent -> Seller: Release the deposit.
    """
  second = """
    title: Second
    party: Buyer
    party: Seller
    owes: Buyer -> Seller: Pay $90.
    """
  third = """
    title: Third
    party: Ed Adams
    party: Dana Reyes
    party: Buyer
    party: Seller
    owes: Dana Reyes -> Buyer: Not compete.
    owes: Buyer -> Seller: Pay $90.
    """
  with_tool(() => {
    expect draw([first, second, third], paper: :tabloid) == saved(2, """
      Third

      changes
      since Second
      added 4
      parties added dr ed

      parties
      bu Buyer
        on sheet 1
      se Seller
        on sheet 1
      dr Dana Reyes
        on sheet 1
      ed Ed Adams
        on sheet 1

      lines
      an arrow points to the party that is owed
      solid means unchanged
      zigzag means added

      obligations
      1 bu to se unchanged sheet 1
        Pay $90.
      4 dr to bu added sheet 1
        Not compete.
      """)
  })
}

test "the oldest draft's marks only say what's gone, which needs no braille" with scenarios {
  first = """
    party: Buyer
    party: Seller
    party: City
    changed: Buyer -> Seller: Clean the lot.
    added: City -> Buyer: Issue a permit.
    removed: Seller -> Buyer: Pay ¥500.
    """
  second = """
    party: Buyer
    party: Seller
    owes: Seller -> Buyer: Clean the lot.
    """
  with_tool(() => {
    expect draw([first, second], paper: :tabloid) == saved(2, """
      changes
      added 4
      removed 1 2
      parties removed ci

      parties
      bu Buyer
        on sheet 1
      se Seller
        on sheet 1
      ci City
        on sheet 1

      lines
      an arrow points to the party that is owed
      zigzag means added
      dotted means removed

      obligations
      1 bu to se removed sheet 1
        Clean the lot.
      2 ci to bu removed sheet 1
        Issue a permit.
      4 se to bu added sheet 1
        Clean the lot.
      """)
  })
}
