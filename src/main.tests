// These tests run the real main on a simulated machine.
import server/scenarios {
  CommandResult, check_all_or_nothing, main_host, read_file, run_command, write_file,
}
import ./pages { Paper }
import ./samples { english_text, fractions_text, unsigned_text }

const small = "party: Ann\nparty: Bob\nchanged: Ann -> Bob: Pay $5.\n"

// A box has room for six lines, so these need a second sheet.
const crowded = small + "added: Ann -> Bob: Pay.\n".repeat(6)

fn with_tool(scene: fn()) { scenarios.run(main, autostart: false, scene) }

// Saves the drafts, oldest first, as draft1.txt and so on, and the table as table.txt. Returns the
// command that draws the last draft into the folder `pages`.
fn command_for(drafts: [Str], table: Str = english_text, paper: Paper = :braille) -> Text {
  write_file("table.txt", table)
  var earlier = ""
  for at, text in drafts {
    write_file("draft{at + 1}.txt", text)
    if at > 0 { earlier.add(" --after draft{at}.txt") }
  }

  "draft{drafts.size}.txt{earlier} --braille table.txt --out pages --paper {paper.name}"
}

// Every test runs a deal this way, unless it's about the command line itself.
fn draw(drafts: [Str], table: Str = english_text, paper: Paper = :braille) -> CommandResult {
  run_command(command_for(drafts, table, paper))
}

// A run that prints this key, which has no new line at its end, and saves this many pages.
fn saved(page_count: Int, key: Str) -> CommandResult {
  CommandResult { exit_code: 0, stdout: "{key}\n\nSaved {page_count} pages in pages.\n" }
}

// The text of each file in `pages`, in reading order.
fn saved_pages() -> List<Text> {
  names = main_host().edit_disk(disk => disk.files.keys())
  names.filter(name => name.starts_with("pages/")).sorted().filter_map(name => read_file(name))
}

fn refused(exit_code: u8, message: Str) -> CommandResult {
  CommandResult { exit_code, stderr: "deal-diagrams: {message}\n" }
}

test "it saves the pages and prints the key" with scenarios {
  with_tool(() => {
    outcome = draw([small], paper: :a4)
    expect outcome.exit_code == 0 and outcome.stdout.starts_with("parties\nan Ann\n  on sheet 1\n")
    expect outcome.stdout.ends_with(
      "1 an to bo changed sheet 1\n  Pay $5.\n\nSaved 2 pages in pages.\n"
    )
    expect read_file("pages/key-1.svg") is some(key) and key.contains("<title>key 1 of 1</title>")
    expect read_file("pages/sheet-1.svg") is some(sheet) and sheet.contains("width=\"210mm\"")
  })
}

// The printed key as far as its textures, for parties that are all on the first sheet.
fn on_one_sheet(parties: [Str]) -> Text {
  entries = parties.map(party => "{party}\n  on sheet 1\n").join("")
  "parties\n{entries}\nlines\nan arrow points to the party that is owed"
}

test "a leading point is printed as it was written" with scenarios {
  terms = "Issue stock, par value $.01, at .5% (.25) under No.5 and 2.1."
  parties = "party: Buyer\nparty: Seller"
  start = on_one_sheet(["bu Buyer", "se Seller"])
  with_tool(() => {
    deal = "title: Sale at $.50\n{parties}\nunchanged: Seller -> Buyer: {terms}"
    expect draw([deal]) == saved(2, """
      Sale at $.50

      {start}
      solid means unchanged

      obligations
      1 se to bu unchanged sheet 1
        {terms}
      """)

    half = "{parties}\nchanged: Buyer -> Seller: Pay .5 of the price."
    expect draw([half], unsigned_text) == saved(2, """
      {start}
      dashed means changed

      obligations
      1 bu to se changed sheet 1
        Pay .5 of the price.
      """)
  })
}

test "no page of an earlier draft is left behind" with scenarios {
  with_tool(() => {
    expect draw([crowded]).exit_code == 0
    expect read_file("pages/sheet-2.svg") is not none
    expect draw([small]).exit_code == 0
    expect read_file("pages/sheet-2.svg") is none
  })
}

test "pages that were saved with no style for printing are still replaced" with scenarios {
  with_tool(() => {
    expect draw([small]).exit_code == 0
    write_file(
      "pages/sheet-2.svg",
      """
        <svg xmlns="http://www.w3.org/2000/svg" width="210mm" height="297mm" viewBox="0 0 210 297" stroke-linecap="round">
        <title>sheet 2 of 2</title>
        <g><title>sheet 2 of 2</title>
        <g class="braille"><title>sheet 2 of 2</title>
        <circle cx="13.25" cy="15.75" r="0.75"/>
        </g>
        </g>
        </svg>

        """,
    )
    expect draw([small]).exit_code == 0
    expect read_file("pages/sheet-2.svg") is none
  })
}

test "a folder with other files in it is left alone" with scenarios {
  with_tool(() => {
    expect draw([small]).exit_code == 0
    write_file("pages/notes.txt", "mine")
    expect draw([crowded])
      == refused(3, "pages holds notes.txt, which isn't a page, so it wasn't replaced")
    expect read_file("pages/notes.txt") == "mine" and read_file("pages/sheet-2.svg") is none
  })
}

test "whatever fails, the folder has the old pages or the new ones" with scenarios {
  with_tool(() => {
    expect draw([crowded]).exit_code == 0
    check_all_or_nothing(command_for([small]))
  })
}

test "a mistake is reported with its file, and nothing is saved" with scenarios {
  bad = "party: Ann\nadded: Ann -> Cy: Pay."
  with_tool(() => {
    expect draw([bad])
      == refused(1, "draft1.txt, line 2: Cy isn't listed as a party above this line")
    expect draw([small], table: bad) == refused(
      1,
      "table.txt, line 1: expected dots from 1 to 6, such as 4-234, or six-dot braille",
    )
    expect draw(["party: Peña"]) == refused(1, "draft1.txt: the braille table lacks ñ (U+00F1)")
    expect saved_pages().is_empty()
  })
}

test "the options have short names, and the paper is braille paper unless it's given"
    with scenarios {
  with_tool(() => {
    write_file("deal", small)
    write_file("table", english_text)
    expect run_command("deal -b table -o pages").exit_code == 0
    expect saved_pages().map(page => page.contains("width=\"292.1mm\"")) == [true, true]
  })
}

test "a missing file or an unknown paper is refused, and nothing is saved" with scenarios {
  missing = refused(2, "x: no such file or folder")
  with_tool(() => {
    write_file("deal", small)
    write_file("table", english_text)
    expect run_command("x -b table -o pages") == missing
    expect run_command("deal --after x -b table -o pages") == missing
    expect run_command("deal -b table -o pages --paper a9").exit_code == 2
    expect saved_pages().is_empty()
  })
}

test "somebody's own drawing isn't taken for a page because of its name" with scenarios {
  with_tool(() => {
    expect draw([small]).exit_code == 0
    write_file("pages/sheet-3.svg", "<svg>my drawing</svg>")
    expect draw([small])
      == refused(3, "pages holds sheet-3.svg, which isn't a page, so it wasn't replaced")
    expect read_file("pages/sheet-3.svg") == "<svg>my drawing</svg>"
  })
}

table OtherFile | text: Str {
  empty         | ""
  deal          | "party: Ann\nparty: Bob\n"
  drawing       | "<svg xmlns=\"http://www.w3.org/2000/svg\" width=\"210mm\">\n<g/>\n<g/>\n</svg>\n"
  same_title    | "<svg>\n<title>sheet 1 of 1</title>\n<g>\n<g>\n</g>\n</g>\n</svg>\n"
  other_braille | "<?xml version=\"1.0\"?>\n<svg>\n<g>\n<g class=\"braille\"><title>a</title>\n"
}

test "no run loses a file that it didn't write, whatever that's called" with scenarios {
  name = each("key-1.svg", "sheet-1.svg", "sheet-2024.svg", ".hidden")
  text = each(OtherFile.all).text
  with_tool(() => {
    expect draw([small]).exit_code == 0
    write_file("pages/{name}", text)
    expect draw([crowded]).exit_code == 3
    expect read_file("pages/{name}") == text
  })
}

test "a table that puts the number sign into a digit is refused" with scenarios {
  var in_every_digit = english_text.replace("number 3456", "")
  for digit in 0..10 {
    in_every_digit = in_every_digit.replace("\n{digit} ", "\n{digit} 3456-")
  }

  advice = "has to be one cell, so give any number sign in the number entry"
  in_one_digit = english_text.replace("7 1245", "7 3456-1245")
  deal = "party: Buyer\nparty: Seller\nunchanged: Buyer -> Seller: Pay under § 4a."
  with_tool(() => {
    expect draw([deal], in_every_digit) == refused(1, "table.txt: the digit 0 {advice}")
    expect draw([deal], in_one_digit) == refused(1, "table.txt: the digit 7 {advice}")
    expect saved_pages().is_empty()
  })
}

test "a party whose key would feel like to or on takes its next choice" with scenarios {
  with_tool(() => {
    owner = """
      party: The Owner
      party: General Contractor
      party: The Hospital
      unchanged: The Owner -> General Contractor: Pay monthly.
      """
    owner_parties = on_one_sheet(["th The Owner", "gc General Contractor", "te The Hospital"])
    expect draw([owner]) == saved(2, """
      {owner_parties}
      solid means unchanged

      obligations
      1 th to gc unchanged sheet 1
        Pay monthly.
      """)

    olive = """
      party: Olive Nash
      party: Tom Olsen
      party: Ann Noble
      party: Olive Fox
      added: Olive Nash -> Tom Olsen: Pay rent.
      """
    olive_parties = on_one_sheet(["ol Olive Nash", "tm Tom Olsen", "an Ann Noble", "of Olive Fox"])
    expect draw([olive]) == saved(2, """
      {olive_parties}
      zigzag means added

      obligations
      1 ol to tm added sheet 1
        Pay rent.
      """)

    danish = "party: Tønder\nparty: Buyer\nunchanged: Tønder -> Buyer: Ship the goods."
    danish_parties = on_one_sheet(["tn Tønder", "bu Buyer"])
    expect draw([danish], "{english_text}\nø 135") == saved(2, """
      {danish_parties}
      solid means unchanged

      obligations
      1 tn to bu unchanged sheet 1
        Ship the goods.
      """)
  })
}

const two_parties = "party: Buyer\nparty: Seller\n"

test "a mistake in any draft names that file and line, and nothing is saved" with scenarios {
  good = "{two_parties}owes: Buyer -> Seller: Pay $100.\n"
  bad = "{two_parties}owes: Buyer -> Bank: Pay $90.\n"
  unlisted = "line 3: Bank isn't listed as a party above this line"
  marked = "{two_parties}unchanged: Buyer -> Seller: Pay $90.\n"
  use_owes = "line 3: only the oldest draft may have revision marks, so use owes: in place of"
  with_tool(() => {
    expect draw([bad, good, good]) == refused(1, "draft1.txt, {unlisted}")
    expect draw([good, bad, good]) == refused(1, "draft2.txt, {unlisted}")
    expect draw([good, good, bad]) == refused(1, "draft3.txt, {unlisted}")
    expect draw([marked, marked]) == refused(1, "draft2.txt, {use_owes} unchanged:")
    expect draw([good, marked, good]) == refused(1, "draft2.txt, {use_owes} unchanged:")
    expect draw(["", good]) == refused(1, "draft1.txt: it lists no parties")
    expect saved_pages().is_empty()
  })
}

test "the table needs just the characters that are shown, and their file is named" with scenarios {
  plain = "{two_parties}owes: Buyer -> Seller: Pay $5.\n"
  foreign = each(
    "title: ¥\n{plain}",
    "{plain}party: ¥",
    "{plain}owes: Seller -> Buyer: ¥",
    "{two_parties}owes: Buyer -> Seller: Pay ¥5.",
  )
  lacks = "the braille table lacks ¥ (U+00A5)"
  with_tool(() => {
    expect draw([plain, plain, foreign]) == refused(1, "draft3.txt: {lacks}")
    expect draw([plain, foreign, foreign]) == refused(1, "draft3.txt: {lacks}")
    expect draw([plain, foreign, plain]) == refused(1, "draft2.txt: {lacks}")
    expect draw([foreign, plain, plain]).exit_code == 0
  })
}

test "an old name needs braille only while it's shown, and as it's shown" with scenarios {
  (foreign, renamed) = ("party: Aßen", "renamed: Assen -> Cy")
  with_tool(() => {
    expect draw([foreign, renamed]) == refused(1, "draft1.txt: the braille table lacks ß (U+00DF)")
    expect draw(["party: Ann", "renamed: Ann -> ¥"])
      == refused(1, "draft2.txt: the braille table lacks ¥ (U+00A5)")
    expect draw([foreign, renamed, "party: Cy"]).exit_code == 0
    expect draw([foreign, "renamed: Aßen -> Assen"]).exit_code == 0
    expect draw(["party: Assen", "renamed: Aßen -> Cy"]).exit_code == 0
    expect draw(["renamed: Aßen -> Cy"]).exit_code == 0
  })
}

test "with no earlier draft, owes is drawn as unchanged, beside marked lines" with scenarios {
  first = """
    party: Buyer
    party: Seller
    owes: Seller -> Buyer: Convey the mill.
    added: Buyer -> Seller: Pay $100.
    """
  with_tool(() => {
    expect draw([first], paper: :tabloid) == saved(2, """
      parties
      bu Buyer
        on sheet 1
      se Seller
        on sheet 1

      lines
      an arrow points to the party that is owed
      solid means unchanged
      zigzag means added

      obligations
      1 se to bu unchanged sheet 1
        Convey the mill.
      2 bu to se added sheet 1
        Pay $100.
      """)
  })
}

test "a new party and new lines at the top take no key or number from the others" with scenarios {
  first = """
    title: Mill draft 1
    party: Buyer
    party: Seller
    owes: Seller -> Buyer: Convey the mill.
    owes: Buyer -> Seller: Pay $380 at closing.
    owes: Seller -> Buyer: Not compete.
    """
  second = """
    title: Mill draft 2
    party: Bank Union
    party: Buyer
    party: Seller
    owes: Bank Union -> Buyer: Lend $300.
    owes: Buyer -> Bank Union: Repay the loan.
    owes: Seller -> Buyer: Convey the mill.
    owes: Buyer -> Seller: Pay $360 at closing.
    """
  with_tool(() => {
    expect draw([first, second], paper: :tabloid) == saved(3, """
      Mill draft 2

      changes
      since Mill draft 1
      changed 2
      added 4 5
      removed 3
      parties added ba

      parties
      bu Buyer
        on sheet 1
      se Seller
        on sheet 1
      ba Bank Union
        on sheet 1

      lines
      an arrow points to the party that is owed
      solid means unchanged
      dashed means changed
      zigzag means added
      dotted means removed

      obligations
      1 se to bu unchanged sheet 1
        Convey the mill.
      2 bu to se changed sheet 1
        Pay $360 at closing.
      2 was
        Pay $380 at closing.
      3 se to bu removed sheet 1
        Not compete.
      4 ba to bu added sheet 1
        Lend $300.
      5 bu to ba added sheet 1
        Repay the loan.
      """)
  })
}

test "order, case and spacing aren't changes" with scenarios {
  first = """
    party: Buyer
    party: Seller
    owes: Seller -> Buyer: Convey the mill.
    owes: Buyer -> Seller: Pay $100.
    """
  second = """
    party: Seller
    party: BUYER
    owes: Buyer -> Seller: Pay   $100.
    owes: Seller -> Buyer: Convey the mill.
    """
  with_tool(() => {
    expect draw([first, second], paper: :tabloid) == saved(2, """
      changes
      none

      parties
      bu BUYER
        on sheet 1
      se Seller
        on sheet 1

      lines
      an arrow points to the party that is owed
      solid means unchanged

      obligations
      1 se to bu unchanged sheet 1
        Convey the mill.
      2 bu to se unchanged sheet 1
        Pay $100.
      """)
  })
}

test "the closest wording is taken for the change, and a tie goes to the lowest number"
    with scenarios {
  first = """
    party: Buyer
    party: Seller
    owes: Buyer -> Seller: Pay the price of $380 at closing.
    owes: Seller -> Buyer: Give notice.
    owes: Seller -> Buyer: Give notice.
    """
  second = """
    party: Buyer
    party: Seller
    owes: Buyer -> Seller: Pay the tax at closing.
    owes: Buyer -> Seller: Pay the price of $360 at closing.
    owes: Seller -> Buyer: Give access.
    """
  with_tool(() => {
    expect draw([first, second], paper: :tabloid) == saved(2, """
      changes
      changed 1 2
      added 4
      removed 3

      parties
      bu Buyer
        on sheet 1
      se Seller
        on sheet 1

      lines
      an arrow points to the party that is owed
      dashed means changed
      zigzag means added
      dotted means removed

      obligations
      1 bu to se changed sheet 1
        Pay the price of $360 at closing.
      1 was
        Pay the price of $380 at closing.
      2 se to bu changed sheet 1
        Give access.
      2 was
        Give notice.
      3 se to bu removed sheet 1
        Give notice.
      4 bu to se added sheet 1
        Pay the tax at closing.
      """)
  })
}

test "a party that returns has its old key, and its obligation gets a new number" with scenarios {
  first = """
    title: First
    party: Buyer
    party: Seller
    party: Dana Reyes
    party: Escrow Agent
    owes: Buyer -> Seller: Pay $100.
    owes: Dana Reyes -> Buyer: Not compete.
    owes: Escrow Agent -> Seller: Release the deposit.
    """
  second = """
    title: Second
    party: Buyer
    party: Seller
    owes: Buyer -> Seller: Pay $90.
    """
  third = """
    title: Third
    party: Ed Adams
    party: Dana Reyes
    party: Buyer
    party: Seller
    owes: Dana Reyes -> Buyer: Not compete.
    owes: Buyer -> Seller: Pay $90.
    """
  with_tool(() => {
    expect draw([first, second, third], paper: :tabloid) == saved(2, """
      Third

      changes
      since Second
      added 4
      parties added dr ed

      parties
      bu Buyer
        on sheet 1
      se Seller
        on sheet 1
      dr Dana Reyes
        on sheet 1
      ed Ed Adams
        on sheet 1

      lines
      an arrow points to the party that is owed
      solid means unchanged
      zigzag means added

      obligations
      1 bu to se unchanged sheet 1
        Pay $90.
      4 dr to bu added sheet 1
        Not compete.
      """)
  })
}

test "the oldest draft's marks only say what's gone, which needs no braille" with scenarios {
  first = """
    party: Buyer
    party: Seller
    party: City
    changed: Buyer -> Seller: Clean the lot.
    added: City -> Buyer: Issue a permit.
    removed: Seller -> Buyer: Pay ¥500.
    """
  second = """
    party: Buyer
    party: Seller
    owes: Seller -> Buyer: Clean the lot.
    """
  with_tool(() => {
    expect draw([first, second], paper: :tabloid) == saved(2, """
      changes
      added 4
      removed 1 2
      parties removed ci

      parties
      bu Buyer
        on sheet 1
      se Seller
        on sheet 1
      ci City
        on sheet 1

      lines
      an arrow points to the party that is owed
      zigzag means added
      dotted means removed

      obligations
      1 bu to se removed sheet 1
        Clean the lot.
      2 ci to bu removed sheet 1
        Issue a permit.
      4 se to bu added sheet 1
        Clean the lot.
      """)
  })
}

const newco = """
  title: Mill, draft 1
  party: Newco
  party: Seller
  owes: Seller -> Newco: Convey the mill.
  owes: Newco -> Seller: Pay $3,800,000 at closing.
  """

const falcon = """
  title: Mill, draft 2
  renamed: Newco -> Falcon Holdings LLC
  party: Seller
  owes: Seller -> Falcon Holdings LLC: Convey the mill.
  owes: Falcon Holdings LLC -> Seller: Pay $3,800,000 at closing.
  """

test "a change of name alone changes no obligation" with scenarios {
  with_tool(() => {
    expect draw([newco, falcon], paper: :tabloid) == saved(2, """
      Mill, draft 2

      changes
      since Mill, draft 1
      parties renamed ne

      parties
      ne Falcon Holdings LLC
        on sheet 1
      ne was
        Newco
      se Seller
        on sheet 1

      lines
      an arrow points to the party that is owed
      solid means unchanged

      obligations
      1 se to ne unchanged sheet 1
        Convey the mill.
      2 ne to se unchanged sheet 1
        Pay $3,800,000 at closing.
      """)
  })
}

test "wording that mentions a new name has changed" with scenarios {
  first = """
    party: Newco
    party: Seller
    party: Lender
    owes: Seller -> Newco: Convey the mill to Newco.
    owes: Lender -> Newco: Lend $3,000,000.
    """
  second = """
    renamed: LENDER -> First Bank
    party: Seller
    renamed: newco -> Falcon
    owes: First Bank -> Falcon: Lend $3,000,000.
    owes: Seller -> falcon: Convey the mill to Falcon.
    """
  with_tool(() => {
    expect draw([first, second], paper: :tabloid) == saved(2, """
      changes
      changed 1
      parties renamed ne le

      parties
      ne Falcon
        on sheet 1
      ne was
        Newco
      se Seller
        on sheet 1
      le First Bank
        on sheet 1
      le was
        Lender

      lines
      an arrow points to the party that is owed
      solid means unchanged
      dashed means changed

      obligations
      1 se to ne changed sheet 1
        Convey the mill to Falcon.
      1 was
        Convey the mill to Newco.
      2 le to ne unchanged sheet 1
        Lend $3,000,000.
      """)
  })
}

test "a later draft lists a renamed party by its new name, and keeps its key" with scenarios {
  third = """
    title: Mill, draft 3
    party: Seller
    party: Falcon Holdings LLC
    owes: Seller -> Falcon Holdings LLC: Convey the mill.
    owes: Falcon Holdings LLC -> Seller: Pay $3,600,000 at closing.
    """
  with_tool(() => {
    expect draw([newco, falcon, third], paper: :tabloid) == saved(2, """
      Mill, draft 3

      changes
      since Mill, draft 2
      changed 2

      parties
      ne Falcon Holdings LLC
        on sheet 1
      se Seller
        on sheet 1

      lines
      an arrow points to the party that is owed
      solid means unchanged
      dashed means changed

      obligations
      1 se to ne unchanged sheet 1
        Convey the mill.
      2 ne to se changed sheet 1
        Pay $3,600,000 at closing.
      2 was
        Pay $3,800,000 at closing.
      """)
  })
}

test "a party can be renamed again" with scenarios {
  third = """
    party: Seller
    party: Nell Evans
    renamed: Falcon Holdings LLC -> Falcon Inc.
    owes: Seller -> Falcon Inc.: Convey the mill.
    """
  with_tool(() => {
    expect draw([newco, falcon, third], paper: :tabloid) == saved(2, """
      changes
      since Mill, draft 2
      removed 2
      parties added nl
      parties renamed ne

      parties
      ne Falcon Inc.
        on sheet 1
      ne was
        Falcon Holdings LLC
      se Seller
        on sheet 1
      nl Nell Evans
        on sheet 1

      lines
      an arrow points to the party that is owed
      solid means unchanged
      dotted means removed

      obligations
      1 se to ne unchanged sheet 1
        Convey the mill.
      2 ne to se removed sheet 1
        Pay $3,800,000 at closing.
      """)
  })
}

test "with no earlier draft, a renamed party is keyed by its new name" with scenarios {
  with_tool(() => {
    expect draw([falcon], paper: :tabloid) == saved(2, """
      Mill, draft 2

      parties
      fh Falcon Holdings LLC
        on sheet 1
      se Seller
        on sheet 1

      lines
      an arrow points to the party that is owed
      solid means unchanged

      obligations
      1 se to fh unchanged sheet 1
        Convey the mill.
      2 fh to se unchanged sheet 1
        Pay $3,800,000 at closing.
      """)
  })
}

test "a renaming that only changes the case isn't a change" with scenarios {
  second = """
    title: Mill, draft 2
    renamed: Newco -> NewCo
    party: Seller
    owes: Seller -> Newco: Convey the mill.
    owes: Newco -> Seller: Pay $3,800,000 at closing.
    """
  with_tool(() => {
    expect draw([newco, second], paper: :tabloid) == saved(2, """
      Mill, draft 2

      changes
      since Mill, draft 1
      none

      parties
      ne NewCo
        on sheet 1
      se Seller
        on sheet 1

      lines
      an arrow points to the party that is owed
      solid means unchanged

      obligations
      1 se to ne unchanged sheet 1
        Convey the mill.
      2 ne to se unchanged sheet 1
        Pay $3,800,000 at closing.
      """)
  })
}

test "a mistake in a renaming names that file and line, and nothing is saved" with scenarios {
  unlisted = falcon.replace("Newco", "Oldco")
  mistake = "draft2.txt, line 2: Oldco isn't listed as a party in the draft just before"
  with_tool(() => {
    expect draw([newco, unlisted]) == refused(1, mistake)
    expect draw([newco, unlisted, newco]) == refused(1, mistake)
    expect draw([newco, falcon.replace("Newco -> Falcon Holdings LLC", "Newco")])
      == refused(1, "draft2.txt, line 2: expected renamed: OLD NAME -> NEW NAME")
    expect draw([newco, "{falcon}\nrenamed: Newco -> Hawk"])
      == refused(1, "draft2.txt, line 6: Newco is renamed twice")
    expect saved_pages().is_empty()
  })
}

test "a renaming in the oldest draft, or of the case, gives the pages of party:" with scenarios {
  listed: Str = falcon.replace("renamed: Newco ->", "party:")
  recased: Str = falcon.replace("Newco", "FALCON holdings LLC")
  (with_renaming, without) = each(
    ([falcon][..], [listed][..]),
    ([falcon, listed][..], [listed, listed][..]),
    ([listed, recased][..], [listed, listed][..]),
  )
  with_tool(() => {
    expect draw(without, paper: :tabloid).exit_code == 0
    expected = saved_pages()
    expect draw(with_renaming, paper: :tabloid).exit_code == 0
    expect saved_pages() == expected and expected.size == 2
  })
}

test "a letter that's added to the table for a later draft moves no key" with scenarios {
  first = "party: Ørsted\nparty: Rasmussen Shipping\nowes: Ørsted -> Rasmussen Shipping: Pay $500."
  second = "{first}\nowes: Rasmussen Shipping -> Ørsted: Deliver to Helsingør."
  parties = on_one_sheet(["rs Ørsted", "ra Rasmussen Shipping"])
  with_tool(() => {
    before = draw([first], "{english_text}\nØ 6-246")
    expect before.exit_code == 0 and before.stdout.starts_with(parties)
    expect draw([first, second], "{english_text}\nØ 6-246\nø 246", :tabloid) == saved(2, """
      changes
      added 2

      {parties}
      solid means unchanged
      zigzag means added

      obligations
      1 rs to ra unchanged sheet 1
        Pay $500.
      2 ra to rs added sheet 1
        Deliver to Helsingør.
      """)
  })
}

test "a key drops accents and skips other letters, even those in the table" with scenarios {
  deal = """
    party: Ås Økonomi
    party: Ø
    party: Émile
    owes: Ås Økonomi -> Ø: Pay $500.
    owes: Émile -> Ø: Sign.
    """
  with_tool(() => {
    parties = on_one_sheet(["ak Ås Økonomi", "aa Ø", "em Émile"])
    expect draw([deal], "{english_text}\nø 246\nå 16") == saved(2, """
      {parties}
      solid means unchanged

      obligations
      1 ak to aa unchanged sheet 1
        Pay $500.
      2 em to aa unchanged sheet 1
        Sign.
      """)
  })
}

const sections = """
  party: Buyer
  party: Seller
  owes: Buyer -> Seller: See § 4a or § 4A
  owes: Buyer -> Seller: See § 4.1
  """

test "a table with which § 4a or § 4A would feel like § 4.1 is refused" with scenarios {
  capital_46 = english_text.replace("capital 6", "capital 46")
  harm = "could feel like more of the number"
  with_tool(() => {
    expect draw([sections], english_text.replace("letter 56", "letter 256"))
      == refused(1, "table.txt: with this letter sign, the a of 1a {harm}")
    expect draw([sections], capital_46.replace(". 256", ". 46"))
      == refused(1, "table.txt: with this capital sign, the A of 1A {harm}")
    expect saved_pages().is_empty()

    accepted = draw([sections], capital_46)
    expect accepted.exit_code == 0
    expect accepted.stdout.ends_with("  See § 4.1\n\nSaved 2 pages in pages.\n")
  })
}

// The print of each line of braille on the key's pages.
fn key_lines() -> List<Text> {
  key = saved_pages().filter(page => page.contains("<title>key ")).join("")
  key.lines()
    .filter_map(line => line.strip_prefix(`<g class="braille"><title>`))
    .map(rest => { "{rest.trim_suffix("</title>")}" })
}

// Each has a word that's longer than a line of its paper, and amounts near where that line ends.
table Wording | paper: Paper | text: Str                                      | amounts: Str {
  commas      | :braille     | "Pay $250,000,$250,000,$250,000,$250,000,$250,000." | "$250,000"
  fraction    | :braille     | "Pay principal-plus-accrued-interest-at-3/4%." | "3/4%"
  prefixes    | :braille     | "Pay HK$1,200,000/HK$1,300,000/HK$1,400,000."  | "HK$1,300,000 HK$1,400,000"
  suffixes    | :braille     | "Pay $250m/$300m/$350m/$400m/$450m/$500m."     | "$400m $450m $500m"
  rates       | :a4          | "Rates of 10.25%,11.25%,12.25%,13.25%."        | "12.25% 13.25%"
  half        | :a4          | "Pay principal-and-interest-at-12½%."          | "12½%"
  leader      | :a4          | "........................$3,600,000"           | "$3,600,000"
  mixed       | :a4          | "Pay 5-1/4%/6-1/4%/7-1/4%/8-3/4%."             | "5-1/4% 6-1/4% 7-1/4% 8-3/4%"
}

// A deal in which Buyer owes Seller each of these, and its printed key.
fn owing(texts: [Str]) -> (Text, Text) {
  var deal = "{two_parties}", key = on_one_sheet(["bu Buyer", "se Seller"])
  key.add("\nsolid means unchanged\n\nobligations")
  for at, text in texts {
    deal.add("owes: Buyer -> Seller: {text}\n")
    key.add("\n{at + 1} bu to se unchanged sheet 1\n  {text}")
  }

  (deal, key)
}

test "the amounts in a long word stay whole" with scenarios {
  wording = each(Wording.all)
  paper = each(Paper.braille, Paper.a4)
  (deal, key) = owing([wording.text])
  with_tool(() => {
    expect draw([deal], fractions_text, paper) == saved(2, key)
    for amount in wording.amounts.words() {
      expect key_lines().sum(line => line.count(amount)) == wording.text.count(amount)
    }
  })
}

test "long words are printed as they were written" with scenarios {
  paper = each(Paper.braille, Paper.a4)
  (deal, key) = owing(Wording.all.filter(row => row.paper == paper).map(row => row.text))
  with_tool(() => { expect draw([deal], fractions_text, paper) == saved(3, key) })
}

test "fractions are printed as they were written" with scenarios {
  (deal, key) = owing(["Pay 12½c a share.", "Convey 2½ha, at 12½% a m²a."])
  with_tool(() => {
    expect draw([deal], fractions_text, :tabloid) == saved(2, key)
  })
}
