// What becomes of the --out folder. test/access.py tries access control lists, on a real disk.
import server/scenarios { check_all_or_nothing, read_file, write_file }
import /src/main { command_for, draw, refused, saved_pages, small, two_parties, with_tool }

// A box has room for six lines, so these need a second sheet.
const crowded = small + "added: Ann -> Bob: Pay.\n".repeat(6)

test "no page of an earlier draft is left behind" with scenarios {
  with_tool(() => {
    expect draw([crowded]).exit_code == 0
    expect read_file("pages/sheet-2.svg") is not none
    expect draw([small]).exit_code == 0
    expect read_file("pages/sheet-2.svg") is none
  })
}

test "pages that were saved with no style for printing are still replaced" with scenarios {
  with_tool(() => {
    expect draw([small]).exit_code == 0
    write_file(
      "pages/sheet-2.svg",
      """
        <svg xmlns="http://www.w3.org/2000/svg" width="210mm" height="297mm" viewBox="0 0 210 297" stroke-linecap="round">
        <title>sheet 2 of 2</title>
        <g><title>sheet 2 of 2</title>
        <g class="braille"><title>sheet 2 of 2</title>
        <circle cx="13.25" cy="15.75" r="0.75"/>
        </g>
        </g>
        </svg>

        """,
    )
    expect draw([small]).exit_code == 0
    expect read_file("pages/sheet-2.svg") is none
  })
}

test "whatever fails, the folder has the old pages or the new ones" with scenarios {
  with_tool(() => {
    expect draw([crowded]).exit_code == 0
    check_all_or_nothing(command_for([small]))
  })
}

test "a folder with other files in it is left alone" with scenarios {
  with_tool(() => {
    expect draw([small]).exit_code == 0
    write_file("pages/notes.txt", "mine")
    expect draw([crowded])
      == refused(3, "pages holds notes.txt, which isn't a page, so it wasn't replaced")
    expect read_file("pages/notes.txt") == "mine" and read_file("pages/sheet-2.svg") is none
  })
}

test "somebody's own drawing isn't taken for a page because of its name" with scenarios {
  with_tool(() => {
    expect draw([small]).exit_code == 0
    write_file("pages/sheet-3.svg", "<svg>my drawing</svg>")
    expect draw([small])
      == refused(3, "pages holds sheet-3.svg, which isn't a page, so it wasn't replaced")
    expect read_file("pages/sheet-3.svg") == "<svg>my drawing</svg>"
  })
}

test "a folder with only a drawing in it is left as it was" with scenarios {
  drawing = "<svg>my drawing</svg>\n"
  with_tool(() => {
    write_file("pages/sheet-1.svg", drawing)
    expect draw(["{two_parties}owes: Buyer -> Seller: Pay $5.\n"], paper: :tabloid)
      == refused(3, "pages holds sheet-1.svg, which isn't a page, so it wasn't replaced")
    expect saved_pages() == [drawing]
  })
}

table OtherFile | text: Str {
  empty         | ""
  deal          | "party: Ann\nparty: Bob\n"
  drawing       | "<svg xmlns=\"http://www.w3.org/2000/svg\" width=\"210mm\">\n<g/>\n<g/>\n</svg>\n"
  same_title    | "<svg>\n<title>sheet 1 of 1</title>\n<g>\n<g>\n</g>\n</g>\n</svg>\n"
  other_braille | "<?xml version=\"1.0\"?>\n<svg>\n<g>\n<g class=\"braille\"><title>a</title>\n"
}

test "no run loses a file that it didn't write, whatever that's called" with scenarios {
  name = each("key-1.svg", "sheet-1.svg", "sheet-2024.svg", ".hidden")
  text = each(OtherFile.all).text
  with_tool(() => {
    expect draw([small]).exit_code == 0
    write_file("pages/{name}", text)
    expect draw([crowded]).exit_code == 3
    expect read_file("pages/{name}") == text
  })
}
