// These tests run the real main on a simulated machine.
import server/scenarios { CommandResult, check_all_or_nothing, read_file, run_command, write_file }
import ./samples { english_text, fractions_text, unsigned_text }

const small = "party: Ann\nparty: Bob\nchanged: Ann -> Bob: Pay $5.\n"

// A box has room for six lines, so these need a second sheet.
const crowded = small + "added: Ann -> Bob: Pay.\n".repeat(6)

fn with_tool(scene: fn()) {
  files: List<(Str, [u8])> = [("small", small), ("crowded", crowded), ("table", english_text)]
  scenarios.run(main, autostart: false, files: files, scene)
}

fn refused(exit_code: u8, message: Str) -> CommandResult {
  CommandResult { exit_code, stderr: "deal-diagrams: {message}\n" }
}

test "it saves the pages and prints the key" with scenarios {
  with_tool(() => {
    outcome = run_command("small --braille table --out pages --paper a4")
    expect outcome.exit_code == 0 and outcome.stdout.starts_with("parties\nan Ann\n  on sheet 1\n")
    expect outcome.stdout.ends_with(
      "1 an to bo changed sheet 1\n  Pay $5.\n\nSaved 2 pages in pages.\n"
    )
    expect read_file("pages/key-1.svg") is some(key) and key.contains("<title>key 1 of 1</title>")
    expect read_file("pages/sheet-1.svg") is some(sheet) and sheet.contains("width=\"210mm\"")
  })
}

// The printed key as far as its textures, for parties that are all on the first sheet.
fn on_one_sheet(parties: [Str]) -> Text {
  entries = parties.map(party => "{party}\n  on sheet 1\n").join("")
  "parties\n{entries}\nlines\nan arrow points to the party that is owed\n"
}

const saved_two = "\nSaved 2 pages in pages.\n"

fn printed_for(deal: Str, table: Str) -> Text {
  write_file("deal", deal)
  write_file("table", table)
  outcome = run_command("deal --braille table --out pages")
  expect outcome.exit_code == 0
  outcome.stdout
}

test "a leading point is printed as it was written" with scenarios {
  terms = "Issue stock, par value $.01, at .5% (.25) under No.5 and 2.1."
  parties = "party: Buyer\nparty: Seller"
  start = on_one_sheet(["bu Buyer", "se Seller"])
  with_tool(() => {
    deal = "title: Sale at $.50\n{parties}\nunchanged: Seller -> Buyer: {terms}"
    expect printed_for(deal, english_text)
      == "Sale at $.50\n\n{start}solid means unchanged\n\n"
        + "obligations\n1 se to bu unchanged sheet 1\n  {terms}\n{saved_two}"
    expect printed_for("{parties}\nchanged: Buyer -> Seller: Pay .5 of the price.", unsigned_text)
      == "{start}dashed means changed\n\n"
        + "obligations\n1 bu to se changed sheet 1\n  Pay .5 of the price.\n{saved_two}"
  })
}

test "no page of an earlier draft is left behind" with scenarios {
  with_tool(() => {
    expect run_command("crowded -b table -o pages").exit_code == 0
    expect read_file("pages/sheet-2.svg") is not none
    expect run_command("small -b table -o pages").exit_code == 0
    expect read_file("pages/sheet-2.svg") is none
  })
}

test "pages that were saved with no style for printing are still replaced" with scenarios {
  with_tool(() => {
    expect run_command("small -b table -o pages").exit_code == 0
    write_file(
      "pages/sheet-2.svg",
      """
        <svg xmlns="http://www.w3.org/2000/svg" width="210mm" height="297mm" viewBox="0 0 210 297" stroke-linecap="round">
        <title>sheet 2 of 2</title>
        <g><title>sheet 2 of 2</title>
        <g class="braille"><title>sheet 2 of 2</title>
        <circle cx="13.25" cy="15.75" r="0.75"/>
        </g>
        </g>
        </svg>

        """,
    )
    expect run_command("small -b table -o pages").exit_code == 0
    expect read_file("pages/sheet-2.svg") is none
  })
}

test "a folder with other files in it is left alone" with scenarios {
  with_tool(() => {
    expect run_command("small -b table -o pages").exit_code == 0
    write_file("pages/notes.txt", "mine")
    expect run_command("crowded -b table -o pages")
      == refused(3, "pages holds notes.txt, which isn't a page, so it wasn't replaced")
    expect read_file("pages/notes.txt") == "mine" and read_file("pages/sheet-2.svg") is none
  })
}

test "whatever fails, the folder has the old pages or the new ones" with scenarios {
  with_tool(() => {
    expect run_command("crowded -b table -o pages").exit_code == 0
    check_all_or_nothing("small -b table -o pages")
  })
}

test "a mistake is reported with its file, and nothing is saved" with scenarios {
  with_tool(() => {
    write_file("bad", "party: Ann\nadded: Ann -> Cy: Pay.")
    write_file("foreign", "party: Peña")
    expect run_command("bad -b table -o pages")
      == refused(1, "bad, line 2: Cy isn't listed as a party above this line")
    expect run_command("small -b bad -o pages")
      == refused(1, "bad, line 1: expected dots from 1 to 6, such as 4-234, or six-dot braille")
    expect run_command("foreign -b table -o pages")
      == refused(1, "foreign: the braille table lacks ñ (U+00F1)")
    expect run_command("x -b table -o pages") == refused(2, "x: no such file or folder")
    expect run_command("small -b table -o pages --paper a9").exit_code == 2
    expect read_file("pages/key-1.svg") is none
  })
}

test "somebody's own drawing isn't taken for a page because of its name" with scenarios {
  with_tool(() => {
    expect run_command("small -b table -o pages").exit_code == 0
    write_file("pages/sheet-3.svg", "<svg>my drawing</svg>")
    expect run_command("small -b table -o pages")
      == refused(3, "pages holds sheet-3.svg, which isn't a page, so it wasn't replaced")
    expect read_file("pages/sheet-3.svg") == "<svg>my drawing</svg>"
  })
}

table OtherFile | text: Str {
  empty         | ""
  deal          | "party: Ann\nparty: Bob\n"
  drawing       | "<svg xmlns=\"http://www.w3.org/2000/svg\" width=\"210mm\">\n<g/>\n<g/>\n</svg>\n"
  same_title    | "<svg>\n<title>sheet 1 of 1</title>\n<g>\n<g>\n</g>\n</g>\n</svg>\n"
  other_braille | "<?xml version=\"1.0\"?>\n<svg>\n<g>\n<g class=\"braille\"><title>a</title>\n"
}

test "no run loses a file that it didn't write, whatever that's called" with scenarios {
  name = each("key-1.svg", "sheet-1.svg", "sheet-2024.svg", ".hidden")
  text = each(OtherFile.all).text
  with_tool(() => {
    expect run_command("small -b table -o pages").exit_code == 0
    write_file("pages/{name}", text)
    expect run_command("crowded -b table -o pages").exit_code == 3
    expect read_file("pages/{name}") == text
  })
}

test "a table that puts the number sign into a digit is refused" with scenarios {
  var in_every_digit = english_text.replace("number 3456", "")
  for digit in 0..10 {
    in_every_digit = in_every_digit.replace("\n{digit} ", "\n{digit} 3456-")
  }

  advice = "has to be one cell, so give any number sign in the number entry"
  with_tool(() => {
    write_file("deal", "party: Buyer\nparty: Seller\nunchanged: Buyer -> Seller: Pay under § 4a.")
    write_file("all", in_every_digit)
    write_file("one", english_text.replace("7 1245", "7 3456-1245"))
    expect run_command("deal -b all -o pages") == refused(1, "all: the digit 0 {advice}")
    expect run_command("deal -b one -o pages") == refused(1, "one: the digit 7 {advice}")
    expect read_file("pages/key-1.svg") is none
  })
}

test "a party whose key would feel like to or on takes its next choice" with scenarios {
  with_tool(() => {
    owner = """
      party: The Owner
      party: General Contractor
      party: The Hospital
      unchanged: The Owner -> General Contractor: Pay monthly.
      """
    expect printed_for(owner, english_text)
      == on_one_sheet(["th The Owner", "gc General Contractor", "te The Hospital"])
        + "solid means unchanged\n\nobligations\n1 th to gc unchanged sheet 1\n"
        + "  Pay monthly.\n{saved_two}"

    olive = """
      party: Olive Nash
      party: Tom Olsen
      party: Ann Noble
      party: Olive Fox
      added: Olive Nash -> Tom Olsen: Pay rent.
      """
    expect printed_for(olive, english_text)
      == on_one_sheet(["ol Olive Nash", "tm Tom Olsen", "an Ann Noble", "of Olive Fox"])
        + "zigzag means added\n\nobligations\n1 ol to tm added sheet 1\n  Pay rent.\n{saved_two}"

    danish = "party: Tønder\nparty: Buyer\nunchanged: Tønder -> Buyer: Ship the goods."
    expect printed_for(danish, "{english_text}\nø 135")
      == on_one_sheet(["tn Tønder", "bu Buyer"])
        + "solid means unchanged\n\nobligations\n1 tn to bu unchanged sheet 1\n"
        + "  Ship the goods.\n{saved_two}"
  })
}

// Saves the drafts, oldest first, as draft1.txt and so on, and draws the last of them.
fn run_drafts(texts: [Str]) -> CommandResult {
  var earlier = ""
  for at, text in texts {
    write_file("draft{at + 1}.txt", text)
    if at > 0 { earlier.add(" --after draft{at}.txt") }
  }

  run_command("draft{texts.size}.txt{earlier} --braille table --out pages --paper tabloid")
}

const two_parties = "party: Buyer\nparty: Seller\n"

test "a mistake in any draft names that file and line, and nothing is saved" with scenarios {
  good = "{two_parties}owes: Buyer -> Seller: Pay $100.\n"
  bad = "{two_parties}owes: Buyer -> Bank: Pay $90.\n"
  unlisted = "line 3: Bank isn't listed as a party above this line"
  marked = "{two_parties}unchanged: Buyer -> Seller: Pay $90.\n"
  use_owes = "line 3: only the oldest draft may have revision marks, so use owes: in place of"
  with_tool(() => {
    expect run_drafts([bad, good, good]) == refused(1, "draft1.txt, {unlisted}")
    expect run_drafts([good, bad, good]) == refused(1, "draft2.txt, {unlisted}")
    expect run_drafts([good, good, bad]) == refused(1, "draft3.txt, {unlisted}")
    expect run_drafts([marked, marked]) == refused(1, "draft2.txt, {use_owes} unchanged:")
    expect run_drafts([good, marked, good]) == refused(1, "draft2.txt, {use_owes} unchanged:")
    expect run_drafts(["", good]) == refused(1, "draft1.txt: it lists no parties")
    expect run_command("small --after x -b table -o pages")
      == refused(2, "x: no such file or folder")
    expect read_file("pages/key-1.svg") is none
  })
}

test "the table needs just the characters that are shown, and their file is named" with scenarios {
  plain = "{two_parties}owes: Buyer -> Seller: Pay $5.\n"
  foreign = each(
    "title: ¥\n{plain}",
    "{plain}party: ¥",
    "{plain}owes: Seller -> Buyer: ¥",
    "{two_parties}owes: Buyer -> Seller: Pay ¥5.",
  )
  lacks = "the braille table lacks ¥ (U+00A5)"
  with_tool(() => {
    expect run_drafts([plain, plain, foreign]) == refused(1, "draft3.txt: {lacks}")
    expect run_drafts([plain, foreign, foreign]) == refused(1, "draft3.txt: {lacks}")
    expect run_drafts([plain, foreign, plain]) == refused(1, "draft2.txt: {lacks}")
    expect run_drafts([foreign, plain, plain]).exit_code == 0
  })
}

test "an old name needs braille only while it's shown, and as it's shown" with scenarios {
  (foreign, renamed) = ("party: Aßen", "renamed: Assen -> Cy")
  with_tool(() => {
    expect run_drafts([foreign, renamed])
      == refused(1, "draft1.txt: the braille table lacks ß (U+00DF)")
    expect run_drafts(["party: Ann", "renamed: Ann -> ¥"])
      == refused(1, "draft2.txt: the braille table lacks ¥ (U+00A5)")
    expect run_drafts([foreign, renamed, "party: Cy"]).exit_code == 0
    expect run_drafts([foreign, "renamed: Aßen -> Assen"]).exit_code == 0
    expect run_drafts(["party: Assen", "renamed: Aßen -> Cy"]).exit_code == 0
    expect run_drafts(["renamed: Aßen -> Cy"]).exit_code == 0
  })
}

fn expect_key(texts: [Str], printed: Str) {
  with_tool(() => {
    expect run_drafts(texts) == CommandResult { exit_code: 0, stdout: "{printed}\n" }
  })
}

test "with no earlier draft, owes is drawn as unchanged, beside marked lines" with scenarios {
  first = """
    party: Buyer
    party: Seller
    owes: Seller -> Buyer: Convey the mill.
    added: Buyer -> Seller: Pay $100.
    """
  expect_key([first], """
    parties
    bu Buyer
      on sheet 1
    se Seller
      on sheet 1

    lines
    an arrow points to the party that is owed
    solid means unchanged
    zigzag means added

    obligations
    1 se to bu unchanged sheet 1
      Convey the mill.
    2 bu to se added sheet 1
      Pay $100.

    Saved 2 pages in pages.
    """)
}

test "a new party and new lines at the top take no key or number from the others" with scenarios {
  first = """
    title: Mill draft 1
    party: Buyer
    party: Seller
    owes: Seller -> Buyer: Convey the mill.
    owes: Buyer -> Seller: Pay $380 at closing.
    owes: Seller -> Buyer: Not compete.
    """
  second = """
    title: Mill draft 2
    party: Bank Union
    party: Buyer
    party: Seller
    owes: Bank Union -> Buyer: Lend $300.
    owes: Buyer -> Bank Union: Repay the loan.
    owes: Seller -> Buyer: Convey the mill.
    owes: Buyer -> Seller: Pay $360 at closing.
    """
  expect_key([first, second], """
    Mill draft 2

    changes
    since Mill draft 1
    changed 2
    added 4 5
    removed 3
    parties added ba

    parties
    bu Buyer
      on sheet 1
    se Seller
      on sheet 1
    ba Bank Union
      on sheet 1

    lines
    an arrow points to the party that is owed
    solid means unchanged
    dashed means changed
    zigzag means added
    dotted means removed

    obligations
    1 se to bu unchanged sheet 1
      Convey the mill.
    2 bu to se changed sheet 1
      Pay $360 at closing.
    2 was
      Pay $380 at closing.
    3 se to bu removed sheet 1
      Not compete.
    4 ba to bu added sheet 1
      Lend $300.
    5 bu to ba added sheet 1
      Repay the loan.

    Saved 3 pages in pages.
    """)
}

test "order, case and spacing aren't changes" with scenarios {
  first = """
    party: Buyer
    party: Seller
    owes: Seller -> Buyer: Convey the mill.
    owes: Buyer -> Seller: Pay $100.
    """
  second = """
    party: Seller
    party: BUYER
    owes: Buyer -> Seller: Pay   $100.
    owes: Seller -> Buyer: Convey the mill.
    """
  expect_key([first, second], """
    changes
    none

    parties
    bu BUYER
      on sheet 1
    se Seller
      on sheet 1

    lines
    an arrow points to the party that is owed
    solid means unchanged

    obligations
    1 se to bu unchanged sheet 1
      Convey the mill.
    2 bu to se unchanged sheet 1
      Pay $100.

    Saved 2 pages in pages.
    """)
}

test "the closest wording is taken for the change, and a tie goes to the lowest number"
    with scenarios {
  first = """
    party: Buyer
    party: Seller
    owes: Buyer -> Seller: Pay the price of $380 at closing.
    owes: Seller -> Buyer: Give notice.
    owes: Seller -> Buyer: Give notice.
    """
  second = """
    party: Buyer
    party: Seller
    owes: Buyer -> Seller: Pay the tax at closing.
    owes: Buyer -> Seller: Pay the price of $360 at closing.
    owes: Seller -> Buyer: Give access.
    """
  expect_key([first, second], """
    changes
    changed 1 2
    added 4
    removed 3

    parties
    bu Buyer
      on sheet 1
    se Seller
      on sheet 1

    lines
    an arrow points to the party that is owed
    dashed means changed
    zigzag means added
    dotted means removed

    obligations
    1 bu to se changed sheet 1
      Pay the price of $360 at closing.
    1 was
      Pay the price of $380 at closing.
    2 se to bu changed sheet 1
      Give access.
    2 was
      Give notice.
    3 se to bu removed sheet 1
      Give notice.
    4 bu to se added sheet 1
      Pay the tax at closing.

    Saved 2 pages in pages.
    """)
}

test "a party that returns has its old key, and its obligation gets a new number" with scenarios {
  first = """
    title: First
    party: Buyer
    party: Seller
    party: Dana Reyes
    party: Escrow Agent
    owes: Buyer -> Seller: Pay $100.
    owes: Dana Reyes -> Buyer: Not compete.
    owes: Escrow Agent -> Seller: Release the deposit.
    """
  second = """
    title: Second
    party: Buyer
    party: Seller
    owes: Buyer -> Seller: Pay $90.
    """
  third = """
    title: Third
    party: Ed Adams
    party: Dana Reyes
    party: Buyer
    party: Seller
    owes: Dana Reyes -> Buyer: Not compete.
    owes: Buyer -> Seller: Pay $90.
    """
  expect_key([first, second, third], """
    Third

    changes
    since Second
    added 4
    parties added dr ed

    parties
    bu Buyer
      on sheet 1
    se Seller
      on sheet 1
    dr Dana Reyes
      on sheet 1
    ed Ed Adams
      on sheet 1

    lines
    an arrow points to the party that is owed
    solid means unchanged
    zigzag means added

    obligations
    1 bu to se unchanged sheet 1
      Pay $90.
    4 dr to bu added sheet 1
      Not compete.

    Saved 2 pages in pages.
    """)
}

test "the oldest draft's marks only say what's gone, which needs no braille" with scenarios {
  first = """
    party: Buyer
    party: Seller
    party: City
    changed: Buyer -> Seller: Clean the lot.
    added: City -> Buyer: Issue a permit.
    removed: Seller -> Buyer: Pay ¥500.
    """
  second = """
    party: Buyer
    party: Seller
    owes: Seller -> Buyer: Clean the lot.
    """
  expect_key([first, second], """
    changes
    added 4
    removed 1 2
    parties removed ci

    parties
    bu Buyer
      on sheet 1
    se Seller
      on sheet 1
    ci City
      on sheet 1

    lines
    an arrow points to the party that is owed
    zigzag means added
    dotted means removed

    obligations
    1 bu to se removed sheet 1
      Clean the lot.
    2 ci to bu removed sheet 1
      Issue a permit.
    4 se to bu added sheet 1
      Clean the lot.

    Saved 2 pages in pages.
    """)
}

const newco = """
  title: Mill, draft 1
  party: Newco
  party: Seller
  owes: Seller -> Newco: Convey the mill.
  owes: Newco -> Seller: Pay $3,800,000 at closing.
  """

const falcon = """
  title: Mill, draft 2
  renamed: Newco -> Falcon Holdings LLC
  party: Seller
  owes: Seller -> Falcon Holdings LLC: Convey the mill.
  owes: Falcon Holdings LLC -> Seller: Pay $3,800,000 at closing.
  """

test "a change of name alone changes no obligation" with scenarios {
  expect_key([newco, falcon], """
    Mill, draft 2

    changes
    since Mill, draft 1
    parties renamed ne

    parties
    ne Falcon Holdings LLC
      on sheet 1
    ne was
      Newco
    se Seller
      on sheet 1

    lines
    an arrow points to the party that is owed
    solid means unchanged

    obligations
    1 se to ne unchanged sheet 1
      Convey the mill.
    2 ne to se unchanged sheet 1
      Pay $3,800,000 at closing.

    Saved 2 pages in pages.
    """)
}

test "wording that mentions a new name has changed" with scenarios {
  first = """
    party: Newco
    party: Seller
    party: Lender
    owes: Seller -> Newco: Convey the mill to Newco.
    owes: Lender -> Newco: Lend $3,000,000.
    """
  second = """
    renamed: LENDER -> First Bank
    party: Seller
    renamed: newco -> Falcon
    owes: First Bank -> Falcon: Lend $3,000,000.
    owes: Seller -> falcon: Convey the mill to Falcon.
    """
  expect_key([first, second], """
    changes
    changed 1
    parties renamed ne le

    parties
    ne Falcon
      on sheet 1
    ne was
      Newco
    se Seller
      on sheet 1
    le First Bank
      on sheet 1
    le was
      Lender

    lines
    an arrow points to the party that is owed
    solid means unchanged
    dashed means changed

    obligations
    1 se to ne changed sheet 1
      Convey the mill to Falcon.
    1 was
      Convey the mill to Newco.
    2 le to ne unchanged sheet 1
      Lend $3,000,000.

    Saved 2 pages in pages.
    """)
}

test "a later draft lists a renamed party by its new name, and keeps its key" with scenarios {
  third = """
    title: Mill, draft 3
    party: Seller
    party: Falcon Holdings LLC
    owes: Seller -> Falcon Holdings LLC: Convey the mill.
    owes: Falcon Holdings LLC -> Seller: Pay $3,600,000 at closing.
    """
  expect_key([newco, falcon, third], """
    Mill, draft 3

    changes
    since Mill, draft 2
    changed 2

    parties
    ne Falcon Holdings LLC
      on sheet 1
    se Seller
      on sheet 1

    lines
    an arrow points to the party that is owed
    solid means unchanged
    dashed means changed

    obligations
    1 se to ne unchanged sheet 1
      Convey the mill.
    2 ne to se changed sheet 1
      Pay $3,600,000 at closing.
    2 was
      Pay $3,800,000 at closing.

    Saved 2 pages in pages.
    """)
}

test "a party can be renamed again" with scenarios {
  third = """
    party: Seller
    party: Nell Evans
    renamed: Falcon Holdings LLC -> Falcon Inc.
    owes: Seller -> Falcon Inc.: Convey the mill.
    """
  expect_key([newco, falcon, third], """
    changes
    since Mill, draft 2
    removed 2
    parties added nl
    parties renamed ne

    parties
    ne Falcon Inc.
      on sheet 1
    ne was
      Falcon Holdings LLC
    se Seller
      on sheet 1
    nl Nell Evans
      on sheet 1

    lines
    an arrow points to the party that is owed
    solid means unchanged
    dotted means removed

    obligations
    1 se to ne unchanged sheet 1
      Convey the mill.
    2 ne to se removed sheet 1
      Pay $3,800,000 at closing.

    Saved 2 pages in pages.
    """)
}

test "with no earlier draft, a renamed party is keyed by its new name" with scenarios {
  expect_key([falcon], """
    Mill, draft 2

    parties
    fh Falcon Holdings LLC
      on sheet 1
    se Seller
      on sheet 1

    lines
    an arrow points to the party that is owed
    solid means unchanged

    obligations
    1 se to fh unchanged sheet 1
      Convey the mill.
    2 fh to se unchanged sheet 1
      Pay $3,800,000 at closing.

    Saved 2 pages in pages.
    """)
}

test "a renaming that only changes the case isn't a change" with scenarios {
  second = """
    title: Mill, draft 2
    renamed: Newco -> NewCo
    party: Seller
    owes: Seller -> Newco: Convey the mill.
    owes: Newco -> Seller: Pay $3,800,000 at closing.
    """
  expect_key([newco, second], """
    Mill, draft 2

    changes
    since Mill, draft 1
    none

    parties
    ne NewCo
      on sheet 1
    se Seller
      on sheet 1

    lines
    an arrow points to the party that is owed
    solid means unchanged

    obligations
    1 se to ne unchanged sheet 1
      Convey the mill.
    2 ne to se unchanged sheet 1
      Pay $3,800,000 at closing.

    Saved 2 pages in pages.
    """)
}

test "a mistake in a renaming names that file and line, and nothing is saved" with scenarios {
  unlisted = falcon.replace("Newco", "Oldco")
  mistake = "draft2.txt, line 2: Oldco isn't listed as a party in the draft just before"
  with_tool(() => {
    expect run_drafts([newco, unlisted]) == refused(1, mistake)
    expect run_drafts([newco, unlisted, newco]) == refused(1, mistake)
    expect run_drafts([newco, falcon.replace("Newco -> Falcon Holdings LLC", "Newco")])
      == refused(1, "draft2.txt, line 2: expected renamed: OLD NAME -> NEW NAME")
    expect run_drafts([newco, "{falcon}\nrenamed: Newco -> Hawk"])
      == refused(1, "draft2.txt, line 6: Newco is renamed twice")
    expect read_file("pages/key-1.svg") is none
  })
}

fn pages_from(texts: [Str]) -> List<Text> {
  outcome = run_drafts(texts)
  expect outcome.stdout.ends_with(saved_two)
  ["key-1", "sheet-1"].map(name => read_file("pages/{name}.svg") else panic("it was saved"))
}

test "a renaming in the oldest draft, or of the case, gives the pages of party:" with scenarios {
  listed = falcon.replace("renamed: Newco ->", "party:")
  recased = falcon.replace("Newco", "FALCON holdings LLC")
  with_tool(() => {
    expect pages_from([falcon]) == pages_from([listed])
    expect pages_from([falcon, listed]) == pages_from([listed, listed])
    expect pages_from([listed, recased]) == pages_from([listed, listed])
  })
}

test "a letter that's added to the table for a later draft moves no key" with scenarios {
  first = "party: Ørsted\nparty: Rasmussen Shipping\nowes: Ørsted -> Rasmussen Shipping: Pay $500."
  second = "{first}\nowes: Rasmussen Shipping -> Ørsted: Deliver to Helsingør."
  parties = on_one_sheet(["rs Ørsted", "ra Rasmussen Shipping"])
  with_tool(() => {
    expect printed_for(first, "{english_text}\nØ 6-246").starts_with(parties)
    write_file("table", "{english_text}\nØ 6-246\nø 246")
    expect run_drafts([first, second]).stdout
      == "changes\nadded 2\n\n{parties}solid means unchanged\nzigzag means added\n\nobligations\n"
        + "1 rs to ra unchanged sheet 1\n  Pay $500.\n"
        + "2 ra to rs added sheet 1\n  Deliver to Helsingør.\n{saved_two}"
  })
}

test "a key drops accents and skips other letters, even those in the table" with scenarios {
  deal = """
    party: Ås Økonomi
    party: Ø
    party: Émile
    owes: Ås Økonomi -> Ø: Pay $500.
    owes: Émile -> Ø: Sign.
    """
  with_tool(() => {
    expect printed_for(deal, "{english_text}\nø 246\nå 16")
      == on_one_sheet(["ak Ås Økonomi", "aa Ø", "em Émile"])
        + "solid means unchanged\n\nobligations\n1 ak to aa unchanged sheet 1\n  Pay $500.\n"
        + "2 em to aa unchanged sheet 1\n  Sign.\n{saved_two}"
  })
}

const sections = """
  party: Buyer
  party: Seller
  owes: Buyer -> Seller: See § 4a or § 4A
  owes: Buyer -> Seller: See § 4.1
  """

test "a table with which § 4a or § 4A would feel like § 4.1 is refused" with scenarios {
  capital_46 = english_text.replace("capital 6", "capital 46")
  harm = "could feel like more of the number"
  with_tool(() => {
    write_file("deal", sections)
    write_file("one", english_text.replace("letter 56", "letter 256"))
    write_file("other", capital_46.replace(". 256", ". 46"))
    expect run_command("deal -b one -o pages")
      == refused(1, "one: with this letter sign, the a of 1a {harm}")
    expect run_command("deal -b other -o pages")
      == refused(1, "other: with this capital sign, the A of 1A {harm}")
    expect read_file("pages/key-1.svg") is none
    expect printed_for(sections, capital_46).ends_with("  See § 4.1\n{saved_two}")
  })
}

// The print of each line of braille on the key's pages.
fn key_lines() -> List<Text> {
  key = ["1", "2"].filter_map(number => read_file("pages/key-{number}.svg")).join("")
  key.lines()
    .filter_map(line => line.strip_prefix(`<g class="braille"><title>`))
    .map(rest => { "{rest.trim_suffix("</title>")}" })
}

test "the amounts in a long word stay whole" with scenarios {
  (paper, wording, amounts) = each(
    ("braille", "Pay $250,000,$250,000,$250,000,$250,000,$250,000.", "$250,000"),
    ("braille", "Pay principal-plus-accrued-interest-at-3/4%.", "3/4%"),
    ("braille", "Pay HK$1,200,000/HK$1,300,000/HK$1,400,000.", "HK$1,300,000 HK$1,400,000"),
    ("braille", "Pay $250m/$300m/$350m/$400m/$450m/$500m.", "$400m $450m $500m"),
    ("braille", "Pay 5-1/4%/6-1/4%/7-1/4%/8-3/4%.", "7-1/4% 8-3/4%"),
    ("a4", "Rates of 10.25%,11.25%,12.25%,13.25%.", "12.25% 13.25%"),
    ("a4", "Pay principal-and-interest-at-12½%.", "12½%"),
    ("a4", "........................$3,600,000", "$3,600,000"),
    ("a4", "Pay 5-1/4%/6-1/4%/7-1/4%/8-3/4%.", "5-1/4% 6-1/4% 7-1/4% 8-3/4%"),
  )
  with_tool(() => {
    write_file("deal", "{two_parties}owes: Buyer -> Seller: {wording}")
    write_file("table", fractions_text)
    expect run_command("deal -b table -o pages --paper {paper}").stdout.contains("  {wording}\n")
    for amount in amounts.words() {
      expect key_lines().sum(line => line.count(amount)) == wording.count(amount)
    }
  })
}

test "long words and fractions are printed as they were written" with scenarios {
  (paper, page_count, wordings) = each(
    (
      "braille",
      3,
      """
        Pay $250,000,$250,000,$250,000,$250,000,$250,000.
        Pay principal-plus-accrued-interest-at-3/4%.
        Pay HK$1,200,000/HK$1,300,000/HK$1,400,000.
        Pay $250m/$300m/$350m/$400m/$450m/$500m.
        """,
    ),
    (
      "a4",
      3,
      """
        Rates of 10.25%,11.25%,12.25%,13.25%.
        Pay principal-and-interest-at-12½%.
        ........................$3,600,000
        Pay 5-1/4%/6-1/4%/7-1/4%/8-3/4%.
        """,
    ),
    ("tabloid", 2, "Pay 12½c a share.\nConvey 2½ha, at 12½% a m²a."),
  )
  var deal = "{two_parties}", printed = on_one_sheet(["bu Buyer", "se Seller"])
  printed.add("solid means unchanged\n\nobligations\n")
  for at, wording in wordings.lines() {
    deal.add("owes: Buyer -> Seller: {wording}\n")
    printed.add("{at + 1} bu to se unchanged sheet 1\n  {wording}\n")
  }

  with_tool(() => {
    write_file("deal", deal)
    write_file("table", fractions_text)
    expect run_command("deal -b table -o pages --paper {paper}")
      == CommandResult { exit_code: 0, stdout: "{printed}\nSaved {page_count} pages in pages.\n" }
  })
}
