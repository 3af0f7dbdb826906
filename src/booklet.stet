// Puts the whole set of pages together: the key, and then the diagrams.
import ./braille
import ./deals { Deal }
import ./diagrams
import ./drafts { History }
import ./geometry { Point }
import ./keys { Key }
import ./layout
import ./legend { Entry }
import ./marks
import ./pages { Figure, Page, Paper, is_readable_body }
import ./sheets { Sheet }
import ./source { Mistake }
import ./typesetting

// The names sort in reading order too.
type Part = key | sheet

pub data Leaf { file_name: Text, page: Page }

// The leaves are what's saved. The rest is what they were made from.
pub data Booklet {
  leaves: List<Leaf>,
  party_keys: List<Key>,
  sheets: List<Sheet>,
  key: List<Entry>,
}

spec fn Leaf.has_heading(self, part: Part, number: Int, count: Int, table: braille.Table) -> Bool {
  heading = @page.figures.first() else return false
  [:writing(writing)] = heading.marks else return false
  writing.print == "{part.name} {number} of {count}" and table.spells(writing.print, writing.cells)
}

// What's below the heading.
spec fn Leaf.body(self) -> [Figure] { @page.figures[min(1, @page.figures.size)..] }

spec fn spell_out(leaves: [Leaf], key: [Entry], table: braille.Table) -> Bool {
  leaves.flat_map(leaf => typesetting.in_figures(leaf.body())) == typesetting.in_entries(key)
    and every at, leaf in leaves {
      leaf.has_heading(:key, at + 1, leaves.size, table) and every figure in leaf.body() {
        every mark in figure.marks { mark.is_spelled_by(table) }
      }
    }
}

// The key's pages come first, and then there's a page for each sheet, under its own number.
spec fn Booklet.has_every_page(self, deal: Deal, table: braille.Table) -> Bool {
  key_count = @leaves.size - @sheets.size
  key_count >= 0 and spell_out(@leaves[..key_count], @key, table) and every at, sheet in @sheets {
    @leaves[key_count + at].has_heading(:sheet, at + 1, @sheets.size, table)
      and diagrams.shows(@leaves[key_count + at].body(), sheet, deal, @party_keys, table)
  }
}

// The characters that would be shown, and that the table has no braille for.
pub data MissingBraille { characters: List<Char> }

pub fn make(history: History, paper: Paper) -> Booklet {
  claim if succeeds { result.party_keys == history.party_keys() }
  claim if succeeds {
    result.party_keys.size == history.deal().parties.size and keys.are_distinct(result.party_keys)
  }

  claim if succeeds {
    every key in result.party_keys {
      history.roster.table.spells(key.print, key.cells)
        and not keys.feels_like_a_word(key, history.roster.table)
    }
  }

  claim if succeeds {
    every party in 0..history.deal().parties.size { layout.has_box(result.sheets, party) }
  }

  claim if succeeds {
    every n in 0..history.deal().obligations.size { layout.times_drawn(result.sheets, n) == 1 }
  }

  claim if succeeds {
    legend.tells_all(result.key, history.deal(), result.party_keys, result.sheets)
  }

  claim if succeeds { result.has_every_page(history.deal(), history.roster.table) }
  claim if succeeds {
    every leaf in result.leaves { leaf.page.paper == paper }
  }

  deal = history.deal()
  table = history.roster.table
  missing = table.missing_from(deal.wording())
  if not missing.is_empty() { fail MissingBraille { characters: missing } }

  party_keys = history.party_keys()
  sheets = layout.lay_out(deal, paper, diagrams.label_widths(deal, table))
  key = legend.entries(deal, party_keys, sheets)

  key_figures = typesetting.figures(key, table, paper)
  key_pages: List<List<Figure>> = key_figures.map(figure => [figure])
  sheet_pages = sheets.map(sheet => diagrams.figures(sheet, deal, party_keys, table))
  key_leaves = numbered(:key, key_pages, table, paper)
  proof flat_map_same(
    key_leaves,
    leaf => typesetting.in_figures(leaf.body()),
    key_figures,
    figure => typesetting.in_marks(figure.marks),
  )
  prove spell_out(key_leaves, key, table)
  leaves = key_leaves + numbered(:sheet, sheet_pages, table, paper)
  Booklet { leaves, party_keys, sheets, key }
}

// Gives each page a heading such as "sheet 2 of 3", so that a missing page is noticed.
fn numbered(part: Part, bodies: [List<Figure>], table: braille.Table, paper: Paper) -> List<Leaf> {
  proved require every body in bodies { is_readable_body(paper, body) }
  claim if succeeds {
    result.size == bodies.size and every at, leaf in result {
      leaf.has_heading(part, at + 1, bodies.size, table)
        and leaf.body() == bodies[at]
        and leaf.page.paper == paper
    }
  }

  var leaves = List<Leaf>()
  for index, body in bodies {
    title = "{part.name} {index + 1} of {bodies.size}"
    file_name = "{part.name}-{(index + 1).zero_pad("{bodies.size}".size)}.svg"
    leaves.push(Leaf { file_name, page: headed(title, body, table, paper) })
  }

  leaves
}

fn headed(title: Str, body: [Figure], table: braille.Table, paper: Paper) -> Page {
  proved require is_readable_body(paper, body)

  area = paper.printable()
  mark = marks.write(title, Point { x: area.left, y: area.top }, table)
  if not area.covers(mark.bounds()) {
    fail Mistake { message: "the heading \"{title}\" is too wide for the paper" }
  }

  heading = Figure { role: :text, description: title, marks: [mark] }
  Page.new(paper, title, [heading] + body)
}

// Returns true for a name that one of our pages could have.
pub fn is_page_name(name: Str) -> Bool {
  stem = name.strip_suffix(".svg") else return false
  (part, some(number)) = stem.cut('-') else return false
  Part.from_name(part) is not none and number.parse_digits(10) is not none
}
