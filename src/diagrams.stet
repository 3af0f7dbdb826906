// Turns a laid-out sheet into raised figures.
part proofs/diagrams

import ./braille
import ./courses { Course, line_reach }
import ./deals { Deal, Obligation, Revision }
import ./geometry { Point, Rect, between, fingertip }
import ./grids { Seat }
import ./keys { Key }
import ./marks { Mark, Writing, arrow_length, braille_height, braille_width }
import ./pages {
  Figure, Paper, braille_clearance, is_readable_body, leave_room, leave_braille_room,
  spares_braille,
}
import ./routes { Route }
import ./sheets { Line, Sheet }
import ./textures

const outline_radius = 8

pub spec fn is_label_width(width: Int, obligation: Obligation, table: braille.Table) -> Bool {
  print = obligation.label()
  table.translate(print) returns _ and width == braille_width(table.translate(print).size)
}

pub fn label_widths(deal: Deal, table: braille.Table) -> List<Int> {
  claim result.size == deal.obligations.size
  claim every n in 0..result.size { is_label_width(result[n], deal.obligations[n], table) }

  deal.obligations.map(obligation => braille_width(table.translate(obligation.label()).size))
}

pub spec fn has_room_for_number(line: Line, deal: Deal, table: braille.Table) -> Bool {
  obligation = deal.obligations.get(line.obligation) else return false
  print = obligation.label()
  table.translate(print) returns _
    and routes.holds_braille(line.route.label, braille_width(table.translate(print).size))
}

// The figures are the sheet's boxes and then its lines, and nothing else.
pub spec fn shows(
  drawn: [Figure],
  sheet: Sheet,
  deal: Deal,
  party_keys: [Key],
  table: braille.Table,
) -> Bool {
  boxes = sheet.boxes.entry_list()
  drawn.size == boxes.size + sheet.lines.size
    and (every at, box in boxes { is_box(drawn[at], box.key, box.value, party_keys) })
    and every at, line in sheet.lines { is_line(drawn[boxes.size + at], line, deal, table) }
}

// Four sides, and the party's own key.
spec fn is_box(figure: Figure, party: Size, seat: Seat, party_keys: [Key]) -> Bool {
  key = party_keys.get(party) else return false
  [:stroke(a, b, _), :stroke(c, d, _), :stroke(e, f, _), :stroke(g, h, _), :writing(name)] =
    figure.marks else return false
  figure.role == :party(party, seat.outline())
    and (b, d, f, h) == (c, e, g, a)
    and between(a, e).grown(outline_radius) == seat.outline()
    and name.cells == key.cells
}

// An arrow, and the obligation's own number.
spec fn is_line(figure: Figure, line: Line, deal: Deal, table: braille.Table) -> Bool {
  obligation = deal.obligations.get(line.obligation) else return false
  some(:writing(number)) = figure.marks.last() else return false
  figure.role == :line(obligation.from, obligation.to, line.route.course)
    and is_arrow(figure.marks[..figure.marks.size - 1], line.route.course, obligation.revision)
    and table.spells(obligation.label(), number.cells)
}

// A shaft in the revision's texture, which leaves out no leg, and then the arrowhead.
spec fn is_arrow(shapes: [Mark], course: Course, revision: Revision) -> Bool {
  if shapes.last() != course.arrowhead() { return false }
  shaft = shapes[..shapes.size - 1]
  (every mark in shaft { textures.has_texture(mark, revision) })
    and every leg in course.legs { inks(shaft, leg.from) }
}

spec fn inks(shapes: [Mark], point: Point) -> Bool {
  any mark in shapes { mark.bounds().has(point) }
}

pub fn figures(sheet: Sheet, deal: Deal, party_keys: [Key], table: braille.Table) -> List<Figure> {
  proved require every line in sheet.lines { has_room_for_number(line, deal, table) }
  proved require every key in party_keys { key.cells.size <= keys.longest }
  proved require every line in sheet.lines { line.has_parties_from(deal) }
  claim is_readable_body(sheet.paper, result)
  claim shows(result, sheet, deal, party_keys, table)

  boxes = sheet.boxes.map((party, seat) => box_figure(party, seat, deal, party_keys))
  drawn = boxes + sheet.lines.map(line => line_figure(line, deal, table))
  proof sheet_is_readable(sheet, drawn)
  drawn
}

fn box_figure(party: Size, seat: Seat, deal: Deal, party_keys: [Key]) -> Figure {
  proved require every key in party_keys { key.cells.size <= keys.longest }
  claim is_box(result, party, seat, party_keys)
  claim keeps_to_outline(result, party, seat.outline())

  key = party_keys[party]
  frame = seat.outline().grown(-outline_radius)
  corners = [
    Point { x: frame.left, y: frame.top },
    Point { x: frame.right, y: frame.top },
    Point { x: frame.right, y: frame.bottom },
    Point { x: frame.left, y: frame.bottom },
  ]
  sides =
    List.filled_by(4, side => Mark.stroke(corners[side], corners[(side + 1) % 4], outline_radius))

  corner =
    frame.center().moved(:west, braille_width(key.cells.size) / 2).moved(:north, braille_height / 2)
  Figure {
    role: :party(party, seat.outline()),
    description: deal.parties[party],
    marks: sides + [Mark.writing(Writing { corner, cells: key.cells, print: key.print })],
  }
}

fn line_figure(line: Line, deal: Deal, table: braille.Table) -> Figure {
  proved require has_room_for_number(line, deal, table),
    line.is_sound(),
    line.has_parties_from(deal)
  claim is_line(result, line, deal, table)
  claim keeps_to_route(result, line)

  obligation = deal.obligations[line.obligation]
  print = obligation.label()
  corner = Point { x: line.route.label.left, y: line.route.label.top }
  label = marks.write(print, corner, table)
  Figure {
    role: :line(line.from, line.to, line.route.course),
    description: "{print} {obligation.revision.name}: {obligation.text}",
    marks: arrow_along(line.route.course, obligation.revision) + [label],
  }
}

fn arrow_along(course: Course, revision: Revision) -> List<Mark> {
  claim is_arrow(result, course, revision)
  claim if course.is_simple() {
    every mark in result { not mark.is_braille() and course.covers(mark.bounds()) }
  }

  var shapes = List<Mark>()
  for at, leg in course.legs[..course.legs.size - 1] {
    invariant every done in 0..at { inks(shapes, course.legs[done].from) }
    invariant every mark in shapes { textures.has_texture(mark, revision) }
    invariant every mark in shapes { not mark.is_braille() and course.covers(mark.bounds()) }

    shapes.append(textures.run(revision, leg.from, leg.to))
  }

  last = course.last_leg()
  shapes.append(textures.run(revision, last.from, last.to.moved(last.heading(), -arrow_length)))
  shapes.push(course.arrowhead())
  shapes
}
