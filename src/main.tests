// These tests run the real main on a simulated machine. This file has the command line and the
// reporting of mistakes, and its helpers serve runs/, which has a file for each other subject.
import server/scenarios { CommandResult, main_host, read_file, run_command, write_file }
import ./pages { Paper }
import ./samples { english_text }

pub const small = "party: Ann\nparty: Bob\nchanged: Ann -> Bob: Pay $5.\n"
pub const two_parties = "party: Buyer\nparty: Seller\n"

pub fn with_tool(scene: fn()) { scenarios.run(main, autostart: false, scene) }

// Saves the drafts, oldest first, as draft1.txt and so on, and the table as table.txt. Returns the
// command that draws the last draft into the folder `pages`.
pub fn command_for(drafts: [Str], table: Str = english_text, paper: Paper = :braille) -> Text {
  write_file("table.txt", table)
  var earlier = ""
  for at, text in drafts {
    write_file("draft{at + 1}.txt", text)
    if at > 0 { earlier.add(" --after draft{at}.txt") }
  }

  "draft{drafts.size}.txt{earlier} --braille table.txt --out pages --paper {paper.name}"
}

// Every test runs a deal this way, unless it's about the command line itself.
pub fn draw(drafts: [Str], table: Str = english_text, paper: Paper = :braille) -> CommandResult {
  run_command(command_for(drafts, table, paper))
}

// A run that prints this key, which has no new line at its end, and saves this many pages.
pub fn saved(page_count: Int, key: Str) -> CommandResult {
  CommandResult { exit_code: 0, stdout: "{key}\n\nSaved {page_count} pages in pages.\n" }
}

// The text of each file in `pages`, in reading order.
pub fn saved_pages() -> List<Text> {
  names = main_host().edit_disk(disk => disk.files.keys())
  names.filter(name => name.starts_with("pages/")).sorted().filter_map(name => read_file(name))
}

pub fn refused(exit_code: u8, message: Str) -> CommandResult {
  CommandResult { exit_code, stderr: "deal-diagrams: {message}\n" }
}

// The printed key as far as its textures, for parties that are all on the first sheet.
pub fn on_one_sheet(parties: [Str]) -> Text {
  entries = parties.map(party => "{party}\n  on sheet 1\n").join("")
  "parties\n{entries}\nlines\nan arrow points to the party that is owed"
}

test "it saves the pages and prints the key" with scenarios {
  with_tool(() => {
    outcome = draw([small], paper: :a4)
    expect outcome.exit_code == 0 and outcome.stdout.starts_with("parties\nan Ann\n  on sheet 1\n")
    expect outcome.stdout.ends_with(
      "1 an to bo changed sheet 1\n  Pay $5.\n\nSaved 2 pages in pages.\n"
    )
    expect read_file("pages/key-1.svg") is some(key) and key.contains("<title>key 1 of 1</title>")
    expect read_file("pages/sheet-1.svg") is some(sheet) and sheet.contains("width=\"210mm\"")
  })
}

test "the options have short names, and the paper is braille paper unless it's given"
    with scenarios {
  with_tool(() => {
    write_file("deal", small)
    write_file("table", english_text)
    expect run_command("deal -b table -o pages").exit_code == 0
    expect saved_pages().map(page => page.contains("width=\"292.1mm\"")) == [true, true]
  })
}

test "a missing file or an unknown paper is refused, and nothing is saved" with scenarios {
  missing = refused(2, "x: no such file or folder")
  with_tool(() => {
    write_file("deal", small)
    write_file("table", english_text)
    expect run_command("x -b table -o pages") == missing
    expect run_command("deal --after x -b table -o pages") == missing
    expect run_command("deal -b table -o pages --paper a9").exit_code == 2
    expect saved_pages().is_empty()
  })
}

test "a mistake is reported with its file, and nothing is saved" with scenarios {
  bad = "party: Ann\nadded: Ann -> Cy: Pay."
  with_tool(() => {
    expect draw([bad])
      == refused(1, "draft1.txt, line 2: Cy isn't listed as a party above this line")
    expect draw([small], table: bad) == refused(
      1,
      "table.txt, line 1: expected dots from 1 to 6, such as 4-234, or six-dot braille",
    )
    expect draw(["party: Peña"]) == refused(1, "draft1.txt: the braille table lacks ñ (U+00F1)")
    expect saved_pages().is_empty()
  })
}

test "a mistake in any draft names that file and line, and nothing is saved" with scenarios {
  good = "{two_parties}owes: Buyer -> Seller: Pay $100.\n"
  bad = "{two_parties}owes: Buyer -> Bank: Pay $90.\n"
  unlisted = "line 3: Bank isn't listed as a party above this line"
  marked = "{two_parties}unchanged: Buyer -> Seller: Pay $90.\n"
  use_owes = "line 3: only the oldest draft may have revision marks, so use owes: in place of"
  with_tool(() => {
    expect draw([bad, good, good]) == refused(1, "draft1.txt, {unlisted}")
    expect draw([good, bad, good]) == refused(1, "draft2.txt, {unlisted}")
    expect draw([good, good, bad]) == refused(1, "draft3.txt, {unlisted}")
    expect draw([marked, marked]) == refused(1, "draft2.txt, {use_owes} unchanged:")
    expect draw([good, marked, good]) == refused(1, "draft2.txt, {use_owes} unchanged:")
    expect draw(["", good]) == refused(1, "draft1.txt: it lists no parties")
    expect saved_pages().is_empty()
  })
}
