// Tables that are refused, or that lack a character of the deal.
import server/scenarios
import /src/main { draw, refused, saved_pages, two_parties, with_tool }
import /src/samples { english_text }

fn paying(what: Str) -> Text { "{two_parties}owes: Buyer -> Seller: Pay {what}.\n" }

test "a table that puts the number sign into a digit is refused" with scenarios {
  var in_every_digit = english_text.replace("number 3456", "")
  for digit in 0..10 {
    in_every_digit = in_every_digit.replace("\n{digit} ", "\n{digit} 3456-")
  }

  advice = "has to be one cell, so give any number sign in the number entry"
  in_one_digit = english_text.replace("7 1245", "7 3456-1245")
  deal = "party: Buyer\nparty: Seller\nunchanged: Buyer -> Seller: Pay under § 4a."
  with_tool(() => {
    expect draw([deal], in_every_digit) == refused(1, "table.txt: the digit 0 {advice}")
    expect draw([deal], in_one_digit) == refused(1, "table.txt: the digit 7 {advice}")
    expect saved_pages().is_empty()
  })
}

const sections = """
  party: Buyer
  party: Seller
  owes: Buyer -> Seller: See § 4a or § 4A
  owes: Buyer -> Seller: See § 4.1
  """

test "a table with which § 4a or § 4A would feel like § 4.1 is refused" with scenarios {
  capital_46 = english_text.replace("capital 6", "capital 46")
  harm = "could feel like more of the number"
  with_tool(() => {
    expect draw([sections], english_text.replace("letter 56", "letter 256"))
      == refused(1, "table.txt: with this letter sign, the a of 1a {harm}")
    expect draw([sections], capital_46.replace(". 256", ". 46"))
      == refused(1, "table.txt: with this capital sign, the A of 1A {harm}")
    expect saved_pages().is_empty()

    accepted = draw([sections], capital_46)
    expect accepted.exit_code == 0
    expect accepted.stdout.ends_with("  See § 4.1\n\nSaved 2 pages in pages.\n")
  })
}

test "a table with which 6.5 would feel like 645, or 1íb like ½, is refused" with scenarios {
  with_tool(() => {
    expect draw([paying("6.5%")], english_text.replace("4 145", "4 256"), :tabloid)
      == refused(1, "table.txt: . and 4 would feel the same in a number")
    expect draw([paying("$5")], "{english_text}\n½ 3456-1-34-12\ní 34", :tabloid)
      == refused(1, "table.txt: the í of 1í could feel like more of the number")
    expect saved_pages().is_empty()
  })
}

test "each character that the table lacks is named" with scenarios {
  with_tool(() => {
    expect draw(["title: ½\nparty: Peña\nparty: b\nadded: Peña -> b: Pay ¥5"])
      == refused(1, "draft1.txt: the braille table lacks ½ (U+00BD), ñ (U+00F1), ¥ (U+00A5)")
  })
}

test "the deal's missing characters are reported before those of the draft before" with scenarios {
  with_tool(() => {
    expect draw([paying("¥500"), paying("Peña")], paper: :tabloid)
      == refused(1, "draft2.txt: the braille table lacks ñ (U+00F1)")
    expect draw([paying("¥500"), paying("$5")], paper: :tabloid)
      == refused(1, "draft1.txt: the braille table lacks ¥ (U+00A5)")
    expect saved_pages().is_empty()
  })
}

test "the table needs just the characters that are shown, and their file is named" with scenarios {
  plain = "{two_parties}owes: Buyer -> Seller: Pay $5.\n"
  foreign = each(
    "title: ¥\n{plain}",
    "{plain}party: ¥",
    "{plain}owes: Seller -> Buyer: ¥",
    "{two_parties}owes: Buyer -> Seller: Pay ¥5.",
  )
  lacks = "the braille table lacks ¥ (U+00A5)"
  with_tool(() => {
    expect draw([plain, plain, foreign]) == refused(1, "draft3.txt: {lacks}")
    expect draw([plain, foreign, foreign]) == refused(1, "draft3.txt: {lacks}")
    expect draw([plain, foreign, plain]) == refused(1, "draft2.txt: {lacks}")
    expect draw([foreign, plain, plain]).exit_code == 0
  })
}

test "an old name needs braille only while it's shown, and as it's shown" with scenarios {
  (foreign, renamed) = ("party: Aßen", "renamed: Assen -> Cy")
  with_tool(() => {
    expect draw([foreign, renamed]) == refused(1, "draft1.txt: the braille table lacks ß (U+00DF)")
    expect draw(["party: Ann", "renamed: Ann -> ¥"])
      == refused(1, "draft2.txt: the braille table lacks ¥ (U+00A5)")
    expect draw([foreign, renamed, "party: Cy"]).exit_code == 0
    expect draw([foreign, "renamed: Aßen -> Assen"]).exit_code == 0
    expect draw(["party: Assen", "renamed: Aßen -> Cy"]).exit_code == 0
    expect draw(["renamed: Aßen -> Cy"]).exit_code == 0
  })
}
