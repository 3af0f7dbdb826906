// Puts the whole set of pages together: the key, and then the diagrams.
import ./braille
import ./deals { Deal }
import ./diagrams
import ./geometry { Point }
import ./keys
import ./layout
import ./legend
import ./marks
import ./pages { Figure, Page, Paper, is_readable_body }
import ./source { Mistake }

// The names sort in reading order too.
type Part = key | sheet

pub data Leaf { file_name: Text, page: Page }

pub data Booklet { leaves: List<Leaf>, printed_key: Text }

pub fn make(deal: Deal, table: braille.Table, paper: Paper) -> Booklet {
  missing = table.missing_from(deal.wording())
  if not missing.is_empty() {
    fail Mistake { message: "the braille table lacks {braille.describe(missing)}" }
  }

  party_keys = keys.invent(deal.parties, table)
  sheets = layout.lay_out(deal, paper, diagrams.label_widths(deal, table))
  key = legend.entries(deal, party_keys, sheets)

  key_pages: List<List<Figure>> = legend.figures(key, table, paper).map(figure => [figure])
  sheet_pages = sheets.map(sheet => diagrams.figures(sheet, deal, party_keys, table))
  Booklet {
    leaves: numbered(:key, key_pages, table, paper) + numbered(:sheet, sheet_pages, table, paper),
    printed_key: legend.printed(key),
  }
}

// Gives each page a heading such as "sheet 2 of 3", so that a missing page is noticed.
fn numbered(part: Part, bodies: [List<Figure>], table: braille.Table, paper: Paper) -> List<Leaf> {
  proved require every body in bodies { is_readable_body(paper, body) }

  var leaves = List<Leaf>()
  for index, body in bodies {
    title = "{part.name} {index + 1} of {bodies.size}"
    file_name = "{part.name}-{(index + 1).zero_pad("{bodies.size}".size)}.svg"
    leaves.push(Leaf { file_name, page: headed(title, body, table, paper) })
  }

  leaves
}

fn headed(title: Str, body: [Figure], table: braille.Table, paper: Paper) -> Page {
  proved require is_readable_body(paper, body)

  area = paper.printable()
  mark = marks.write(title, Point { x: area.left, y: area.top }, table)
  if not area.covers(mark.bounds()) {
    fail Mistake { message: "the heading \"{title}\" is too wide for the paper" }
  }

  heading = Figure { role: :text, description: title, marks: [mark] }
  Page.new(paper, title, [heading] + body)
}

// Returns true for a name that one of our pages could have.
pub fn is_page_name(name: Str) -> Bool {
  stem = name.strip_suffix(".svg") else return false
  (part, some(number)) = stem.cut('-') else return false
  Part.from_name(part) is not none and number.parse_digits(10) is not none
}
