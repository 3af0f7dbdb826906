// The keys that parties get.
import server/scenarios
import /src/main { draw, on_one_sheet, saved, with_tool }
import /src/samples { english_text }

test "a party whose key would feel like to or on takes its next choice" with scenarios {
  with_tool(() => {
    owner = """
      party: The Owner
      party: General Contractor
      party: The Hospital
      unchanged: The Owner -> General Contractor: Pay monthly.
      """
    owner_parties = on_one_sheet(["th The Owner", "gc General Contractor", "te The Hospital"])
    expect draw([owner]) == saved(2, """
      {owner_parties}
      solid means unchanged

      obligations
      1 th to gc unchanged sheet 1
        Pay monthly.
      """)

    olive = """
      party: Olive Nash
      party: Tom Olsen
      party: Ann Noble
      party: Olive Fox
      added: Olive Nash -> Tom Olsen: Pay rent.
      """
    olive_parties = on_one_sheet(["ol Olive Nash", "tm Tom Olsen", "an Ann Noble", "of Olive Fox"])
    expect draw([olive]) == saved(2, """
      {olive_parties}
      zigzag means added

      obligations
      1 ol to tm added sheet 1
        Pay rent.
      """)
  })
}

test "a key skips a letter that's not a to z, even one with the cell of o" with scenarios {
  deal = "party: Tønder\nparty: Buyer\nunchanged: Tønder -> Buyer: Ship the goods."
  parties = on_one_sheet(["tn Tønder", "bu Buyer"])
  with_tool(() => {
    expect draw([deal], "{english_text}\nø 135") == saved(2, """
      {parties}
      solid means unchanged

      obligations
      1 tn to bu unchanged sheet 1
        Ship the goods.
      """)
  })
}

test "a key drops accents and skips other letters, even those in the table" with scenarios {
  deal = """
    party: Ås Økonomi
    party: Ø
    party: Émile
    owes: Ås Økonomi -> Ø: Pay $500.
    owes: Émile -> Ø: Sign.
    """
  with_tool(() => {
    parties = on_one_sheet(["ak Ås Økonomi", "aa Ø", "em Émile"])
    expect draw([deal], "{english_text}\nø 246\nå 16") == saved(2, """
      {parties}
      solid means unchanged

      obligations
      1 ak to aa unchanged sheet 1
        Pay $500.
      2 em to aa unchanged sheet 1
        Sign.
      """)
  })
}

test "a letter that's added to the table for a later draft moves no key" with scenarios {
  first = "party: Ørsted\nparty: Rasmussen Shipping\nowes: Ørsted -> Rasmussen Shipping: Pay $500."
  second = "{first}\nowes: Rasmussen Shipping -> Ørsted: Deliver to Helsingør."
  parties = on_one_sheet(["rs Ørsted", "ra Rasmussen Shipping"])
  with_tool(() => {
    before = draw([first], "{english_text}\nØ 6-246")
    expect before.exit_code == 0 and before.stdout.starts_with(parties)
    expect draw([first, second], "{english_text}\nØ 6-246\nø 246", :tabloid) == saved(2, """
      changes
      added 2

      {parties}
      solid means unchanged
      zigzag means added

      obligations
      1 rs to ra unchanged sheet 1
        Pay $500.
      2 ra to rs added sheet 1
        Deliver to Helsingør.
      """)
  })
}
