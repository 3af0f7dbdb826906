// Sets the key's entries in rows of braille, and shares the rows among pages.
import ./braille
import ./deals { Revision }
import ./geometry { Point, Rect }
import ./legend { Entry }
import ./marks { Mark, arrow_length, braille_height, cell_pitch, line_pitch }
import ./pages { Figure, Paper, spares_braille }
import ./source { Mistake }
import ./textures
import ./wrapping { all_unspaced, unspaced }

type Row = blank | text(indent: Int, print: Text) | texture(Revision)

// In lines of braille. An arrowhead is a little taller than braille, so a sample takes two.
fn Row.height(self) -> Int {
  if self is :texture(_) { 2 } else { 1 }
}

const indent_cells = 2

// These are the characters, other than spaces, that each stage of the key has.
pub spec fn in_entries(key: [Entry]) -> List<u8> { key.flat_map(entry => in_entry(entry)) }

spec fn in_entry(entry: Entry) -> List<u8> {
  match entry {
    :heading(text) => unspaced(text)
    :item(head, detail) => unspaced(head) + unspaced(detail)
    :sample(revision) => unspaced(revision.name)
  }
}

spec fn in_blocks(row_blocks: [List<Row>]) -> List<u8> {
  row_blocks.flat_map(rows => in_rows(rows))
}

spec fn in_rows(rows: [Row]) -> List<u8> { rows.flat_map(row => in_row(row)) }

spec fn in_row(row: Row) -> List<u8> {
  match row {
    :blank => []
    :text(_, print) => unspaced(print)
    :texture(revision) => unspaced(revision.name)
  }
}

pub spec fn in_figures(drawn: [Figure]) -> List<u8> {
  drawn.flat_map(figure => in_marks(figure.marks))
}

pub spec fn in_marks(shapes: [Mark]) -> List<u8> { shapes.flat_map(mark => in_mark(mark)) }

spec fn in_mark(mark: Mark) -> List<u8> {
  if mark is :writing(writing) { unspaced(writing.print) } else { [] }
}

spec fn Row.fits(self, table: braille.Table, width: Int) -> Bool {
  :text(indent, print) = self else return true
  0 <= indent <= indent_cells and wrapping.fits(print, table, width)
}

spec fn all_fit(rows: [Row], table: braille.Table, width: Int) -> Bool {
  every row in rows { row.fits(table, width) }
}

// Returns a figure for each page of the key.
pub fn figures(key: [Entry], table: braille.Table, paper: Paper) -> List<Figure> {
  // No character is lost, repeated or moved.
  claim if succeeds { in_figures(result) == in_entries(key) }
  claim if succeeds {
    every figure in result { is_key_page(figure, table, paper) }
  }

  body = paper.body()
  width = marks.cells_in(body.right - body.left) - indent_cells
  height = (body.bottom - body.top - braille_height) / line_pitch + 1
  page_rows = paginate(blocks(key, table, width), height)
  var drawn = List<Figure>()
  for at, rows in page_rows {
    invariant in_figures(drawn) == in_blocks(page_rows[..at])

    prove all_fit(rows, table, width)
    drawn.push(Figure { role: :text, description: "key", marks: draw_rows(rows, body, table) })
  }

  drawn
}

pub spec fn is_key_page(figure: Figure, table: braille.Table, paper: Paper) -> Bool {
  figure.is_sound(paper)
    and figure.is_within(paper.body())
    and every mark in figure.marks { mark.is_spelled_by(table) }
}

// Returns the runs of rows that belong on one page. A heading stays with the entry after it, and
// the samples stay together, to be compared.
fn blocks(key: [Entry], table: braille.Table, width: Int) -> List<List<Row>> {
  claim if succeeds { in_blocks(result) == in_entries(key) }
  claim if succeeds {
    every rows in result { all_fit(rows, table, width) }
  }

  var found = List<List<Row>>(), block = List<Row>()
  for index, entry in key {
    invariant in_blocks(found) + in_rows(block) == in_entries(key[..index])

    continues = index == 0 or entry is :sample(_) or key[index - 1] is :heading(_)
    if not continues { found.push(replace(edit block, [])) }
    block.append(rows_of(entry, table, width))
  }

  found + [block]
}

fn rows_of(entry: Entry, table: braille.Table, width: Int) -> List<Row> {
  claim if succeeds {
    in_rows(result) == in_entry(entry) and all_fit(result, table, width)
  }

  match entry {
    :heading(text) => [Row.blank] + indented(wrapping.wrap(text, table, width))
    :item(head, detail) =>
      indented(wrapping.wrap(head, table, width) + wrapping.wrap(detail, table, width))
    :sample(revision) => [:texture(revision)]
  }
}

fn indented(lines: [Text]) -> List<Row> {
  claim in_rows(result) == all_unspaced(lines)

  rows =
    List.filled_by(lines.size, at => Row.text(if at == 0 { 0 } else { indent_cells }, lines[at]))
  proof flat_map_same(rows, row => in_row(row), lines, line => unspaced(line))
  rows
}

spec fn height_of(rows: [Row]) -> Int { rows.sum(row => row.height()) }

// A block is only split if it's longer than a page.
fn paginate(row_blocks: [List<Row>], height: Int) -> List<List<Row>> {
  require height >= 2
  claim in_blocks(result) == in_blocks(row_blocks)
  claim every rows in result { height_of(rows) <= height }
  claim every rows in result { are_among(rows, row_blocks) }

  var full = List<List<Row>>(), page = List<Row>()
  for index, block in row_blocks {
    invariant in_blocks(full) + in_rows(page) == in_blocks(row_blocks[..index])
    invariant height_of(page) <= height and every rows in full { height_of(rows) <= height }
    invariant are_among(page, row_blocks) and every rows in full { are_among(rows, row_blocks) }

    needed = block.sum(row => row.height())
    if needed <= height { make_room(edit full, edit page, height - needed) }
    for at, row in block {
      invariant in_blocks(full) + in_rows(page)
        == in_blocks(row_blocks[..index]) + in_rows(block[..at])
      invariant height_of(page) <= height and every rows in full { height_of(rows) <= height }
      invariant are_among(page, row_blocks) and every rows in full { are_among(rows, row_blocks) }

      make_room(edit full, edit page, height - row.height())
      if row is not :blank or not page.is_empty() { page.push(row) }
    }
  }

  full + [page]
}

spec fn are_among(rows: [Row], row_blocks: [List<Row>]) -> Bool {
  every row in rows {
    any block in row_blocks { block.has(row) }
  }
}

// Starts a new page if this one is already more than `most` lines high.
fn make_room(edit full: List<List<Row>>, edit page: List<Row>, most: Size) {
  claim in_blocks(full) + in_rows(page) == in_blocks(old full) + in_rows(old page)
  claim height_of(page) <= most

  if page.sum(row => row.height()) > most { full.push(replace(edit page, [])) }
}

// A row of `width` cells fits across the area, even when it's indented.
spec fn width_in(area: Rect) -> Int {
  (area.right - area.left - marks.braille_width(indent_cells)).floor_div(cell_pitch)
}

// The marks are spelled right, clear of each other, and on the area's lines from `first` up to
// `end`.
spec fn fill_lines(shapes: [Mark], area: Rect, first: Int, end: Int, table: braille.Table) -> Bool {
  spares_braille(shapes) and every mark in shapes {
    mark.is_spelled_by(table)
      and area.left <= mark.bounds().left
      and mark.bounds().right <= area.right
      and area.top + first * line_pitch <= mark.bounds().top
      and mark.bounds().bottom <= area.top + (end - 1) * line_pitch + braille_height
  }
}

fn draw_rows(rows: [Row], area: Rect, table: braille.Table) -> List<Mark> {
  proved require all_fit(rows, table, width_in(area))
  claim if succeeds { in_marks(result) == in_rows(rows) }
  claim if succeeds { fill_lines(result, area, 0, height_of(rows), table) }

  var shapes = List<Mark>(), line = 0
  for at, row in rows {
    invariant line >= 0 and line == height_of(rows[..at])
    invariant fill_lines(shapes, area, 0, line, table)

    shapes.append(draw(row, area, line, table))
    line += row.height()
  }

  shapes
}

const sample_length = 600

// Draws a row that starts on one of the area's lines.
fn draw(row: Row, area: Rect, line: Int, table: braille.Table) -> List<Mark> {
  proved require row.fits(table, width_in(area))
  claim if succeeds { in_marks(result) == in_row(row) }
  claim if succeeds { fill_lines(result, area, line, line + row.height(), table) }

  corner = Point { x: area.left, y: area.top + (line + row.height() - 1) * line_pitch }
  match row {
    :blank => []
    :text(indent, print) => [marks.write(print, corner.moved(:east, indent * cell_pitch), table)]
    :texture(revision) => {
      name = marks.write(revision.name, corner.moved(:east, sample_length + 2 * cell_pitch), table)
      if name.bounds().right > area.right {
        fail Mistake { message: "the word \"{revision.name}\" is too wide for the paper" }
      }

      start = corner.moved(:east, cell_pitch / 2).moved(:south, braille_height / 3)
      tip = start.moved(:east, sample_length)
      shaft = textures.run(revision, start, tip.moved(:east, -arrow_length))
      proof ink_says_nothing(shaft)
      shaft + [Mark.arrowhead(tip, :east), name]
    }
  }
}

proof fn ink_says_nothing(shapes: [Mark]) {
  require every mark in shapes { not mark.is_braille() }
  claim in_marks(shapes).size == 0
}
