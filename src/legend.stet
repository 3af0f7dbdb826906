// The key that comes before the diagrams. Its own words use only a to z and 0 to 9, which every
// table has.
import ./braille
import ./deals { Deal, Revision }
import ./diagrams { number_of }
import ./geometry { Point }
import ./keys { Key }
import ./marks { Mark, arrow_length, braille_height, cell_pitch, line_pitch }
import ./pages { Figure, Paper }
import ./sheets { Sheet }
import ./textures
import ./wrapping

// An entry's first line starts at the margin, and its other lines are indented.
pub type Entry = heading(Text) | item(head: Text, detail: Text) | sample(Revision)

pub fn entries(deal: Deal, party_keys: [Key], sheets: [Sheet]) -> List<Entry> {
  var party_sheets = List.filled(deal.parties.size, List<Text>()), line_sheets = Map<Size, Int>()
  for index, sheet in sheets {
    for party, _ in sheet.boxes { party_sheets[party].push("{index + 1}") }
    for line in sheet.lines { line_sheets[line.obligation] = index + 1 }
  }

  var found = List<Entry>()
  if deal.title is some(title) { found.push(:item(title, "")) }
  found.push(:heading("parties"))
  for party, name in deal.parties {
    noun = if party_sheets[party].size == 1 { "sheet" } else { "sheets" }
    found.push(
      :item("{party_keys[party].print} {name}", "on {noun} {party_sheets[party].join(" ")}")
    )
  }

  if deal.obligations.is_empty() { return found }

  found.push(:heading("lines"))
  found.push(:item("an arrow points to the party that is owed", ""))
  for revision in Revision.all {
    if deal.obligations.any(each => each.revision == revision) { found.push(:sample(revision)) }
  }

  found.push(:heading("obligations"))
  for n, obligation in deal.obligations {
    ends = "{party_keys[obligation.from].print} to {party_keys[obligation.to].print}"
    head = "{number_of(n)} {ends} {obligation.revision.name} sheet {line_sheets[n]}"
    found.push(:item(head, obligation.text))
  }

  found
}

// The same key in print, for the assistant or a screen reader.
pub fn printed(key: [Entry]) -> Text {
  lines = key.map(entry => match entry {
    :heading(text) => "\n{text}\n"
    :item(head, detail) => if detail.is_empty() { "{head}\n" } else { "{head}\n  {detail}\n" }
    :sample(revision) => "{textures.name(revision)} means {revision.name}\n"
  })

  lines.join("").trim_start()
}

type Row = blank | text(indent: Int, print: Text) | texture(Revision)

const indent_cells = 2

// Returns a figure for each page of the key.
pub fn figures(key: [Entry], table: braille.Table, paper: Paper) -> List<Figure> {
  body = paper.body()
  width = marks.cells_in(body.right - body.left) - indent_cells
  height = (body.bottom - body.top - braille_height) / line_pitch + 1
  paginate(blocks(key, table, width), height).map(rows => {
    var shapes = List<Mark>()
    for index, row in rows {
      shapes.append(draw(row, Point { x: body.left, y: body.top + index * line_pitch }, table))
    }

    Figure { role: :text, description: "key", marks: shapes }
  })
}

// Returns the runs of rows that belong on one page. A heading stays with the entry after it, and
// the samples stay together, to be compared.
fn blocks(key: [Entry], table: braille.Table, width: Int) -> List<List<Row>> {
  var found = List<List<Row>>()
  for index, entry in key {
    rows: List<Row> = match entry {
      :heading(text) => [:blank, :text(0, text)]
      :item(head, detail) => {
        lines = wrapping.wrap(head, table, width) + wrapping.wrap(detail, table, width)
        List.filled_by(
          lines.size,
          at => Row.text(if at == 0 { 0 } else { indent_cells }, lines[at]),
        )
      }
      :sample(revision) => [:blank, :texture(revision)]
    }

    if index > 0 and (entry is :sample(_) or key[index - 1] is :heading(_)) {
      found[found.size - 1].append(rows)
    } else {
      found.push(rows)
    }
  }

  found
}

// A block is only split if it's longer than a page.
fn paginate(row_blocks: [List<Row>], height: Int) -> List<List<Row>> {
  var full = List<List<Row>>(), page = List<Row>()
  for block in row_blocks {
    if block.size <= height < page.size + block.size { full.push(replace(edit page, [])) }
    for row in block {
      if page.size == height { full.push(replace(edit page, [])) }
      if row is not :blank or not page.is_empty() { page.push(row) }
    }
  }

  full + [page]
}

const sample_length = 600

fn draw(row: Row, corner: Point, table: braille.Table) -> List<Mark> {
  match row {
    :blank => []
    :text(indent, print) => [marks.write(print, corner.moved(:east, indent * cell_pitch), table)]
    :texture(revision) => {
      // An arrowhead is a little taller than braille, and the blank row above it has room for that.
      start = corner.moved(:east, cell_pitch / 2).moved(:south, braille_height / 3)
      tip = start.moved(:east, sample_length)
      name = marks.write(revision.name, corner.moved(:east, sample_length + 2 * cell_pitch), table)
      textures.run(revision, start, tip.moved(:east, -arrow_length))
        + [Mark.arrowhead(tip, :east), name]
    }
  }
}
