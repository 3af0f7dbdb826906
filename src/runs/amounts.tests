// Amounts, fractions and long words in the key.
import server/scenarios
import /src/main { draw, on_one_sheet, saved, saved_pages, two_parties, with_tool }
import /src/pages { Paper }
import /src/samples { fractions_text, unsigned_text }

test "a leading point is printed as it was written" with scenarios {
  terms = "Issue stock, par value $.01, at .5% (.25) under No.5 and 2.1."
  parties = "party: Buyer\nparty: Seller"
  start = on_one_sheet(["bu Buyer", "se Seller"])
  with_tool(() => {
    deal = "title: Sale at $.50\n{parties}\nunchanged: Seller -> Buyer: {terms}"
    expect draw([deal]) == saved(2, """
      Sale at $.50

      {start}
      solid means unchanged

      obligations
      1 se to bu unchanged sheet 1
        {terms}
      """)

    half = "{parties}\nchanged: Buyer -> Seller: Pay .5 of the price."
    expect draw([half], unsigned_text) == saved(2, """
      {start}
      dashed means changed

      obligations
      1 bu to se changed sheet 1
        Pay .5 of the price.
      """)
  })
}

// The print of each line of braille on the key's pages.
fn key_lines() -> List<Text> {
  key = saved_pages().filter(page => page.contains("<title>key ")).join("")
  key.lines()
    .filter_map(line => line.strip_prefix(`<g class="braille"><title>`))
    .map(rest => { "{rest.trim_suffix("</title>")}" })
}

// Each has a word that's longer than a line of its paper, and amounts near where that line ends.
table Wording | paper: Paper | text: Str                                      | amounts: Str {
  commas      | :braille     | "Pay $250,000,$250,000,$250,000,$250,000,$250,000." | "$250,000"
  fraction    | :braille     | "Pay principal-plus-accrued-interest-at-3/4%." | "3/4%"
  prefixes    | :braille     | "Pay HK$1,200,000/HK$1,300,000/HK$1,400,000."  | "HK$1,300,000 HK$1,400,000"
  suffixes    | :braille     | "Pay $250m/$300m/$350m/$400m/$450m/$500m."     | "$400m $450m $500m"
  rates       | :a4          | "Rates of 10.25%,11.25%,12.25%,13.25%."        | "12.25% 13.25%"
  half        | :a4          | "Pay principal-and-interest-at-12½%."          | "12½%"
  leader      | :a4          | "........................$3,600,000"           | "$3,600,000"
  mixed       | :a4          | "Pay 5-1/4%/6-1/4%/7-1/4%/8-3/4%."             | "5-1/4% 6-1/4% 7-1/4% 8-3/4%"
}

// A deal in which Buyer owes Seller each of these, and its printed key.
fn owing(texts: [Str]) -> (Text, Text) {
  var deal = "{two_parties}", key = on_one_sheet(["bu Buyer", "se Seller"])
  key.add("\nsolid means unchanged\n\nobligations")
  for at, text in texts {
    deal.add("owes: Buyer -> Seller: {text}\n")
    key.add("\n{at + 1} bu to se unchanged sheet 1\n  {text}")
  }

  (deal, key)
}

test "the amounts in a long word stay whole" with scenarios {
  wording = each(Wording.all)
  paper = each(Paper.braille, Paper.a4)
  (deal, key) = owing([wording.text])
  with_tool(() => {
    expect draw([deal], fractions_text, paper) == saved(2, key)
    for amount in wording.amounts.words() {
      expect key_lines().sum(line => line.count(amount)) == wording.text.count(amount)
    }
  })
}

test "long words are printed as they were written" with scenarios {
  paper = each(Paper.braille, Paper.a4)
  (deal, key) = owing(Wording.all.filter(row => row.paper == paper).map(row => row.text))
  with_tool(() => { expect draw([deal], fractions_text, paper) == saved(3, key) })
}

test "fractions are printed as they were written" with scenarios {
  (deal, key) = owing(["Pay 12½c a share.", "Convey 2½ha, at 12½% a m²a."])
  with_tool(() => {
    expect draw([deal], fractions_text, :tabloid) == saved(2, key)
  })
}

test "the point of 4a.5 gets its own line when the amount before it just fills one" with scenarios {
  amount = "123456789123456789123456789m"
  with_tool(() => {
    expect draw(["title: {amount}.5\nparty: Ann\n"], paper: :a4)
      == saved(2, "{amount}.5\n\nparties\nan Ann\n  on sheet 1")
    expect key_lines().first_items(4) == ["key 1 of 1", amount, ".", "5"]
  })
}
