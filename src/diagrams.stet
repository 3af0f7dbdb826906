// Turns a laid-out sheet into raised figures.
part proofs/diagrams

import ./braille
import ./courses { Course, line_reach }
import ./deals { Deal, Revision }
import ./geometry { Point, Rect, fingertip }
import ./grids { Seat }
import ./keys { Key }
import ./marks { Mark, Writing, arrow_length, braille_height, braille_width }
import ./pages {
  Figure, Paper, braille_clearance, is_readable_body, leave_room, leave_braille_room,
  spares_braille,
}
import ./routes { Route }
import ./sheets { Line, Sheet }
import ./textures

const outline_radius = 8

// Obligations are numbered from 1, in the deal's order.
pub fn number_of(obligation: Size) -> Text { "{obligation + 1}" }

pub spec fn is_label_width(width: Int, obligation: Size, table: braille.Table) -> Bool {
  print = number_of(obligation)
  table.translate(print) returns _ and width == braille_width(table.translate(print).size)
}

pub fn label_widths(deal: Deal, table: braille.Table) -> List<Int> {
  claim result.size == deal.obligations.size
  claim every n in 0..result.size { is_label_width(result[n], n, table) }

  List.filled_by(deal.obligations.size, n => braille_width(table.translate(number_of(n)).size))
}

pub spec fn has_room_for_number(line: Line, table: braille.Table) -> Bool {
  print = number_of(line.obligation)
  table.translate(print) returns _
    and routes.holds_braille(line.route.label, braille_width(table.translate(print).size))
}

pub fn figures(sheet: Sheet, deal: Deal, party_keys: [Key], table: braille.Table) -> List<Figure> {
  proved require every line in sheet.lines { has_room_for_number(line, table) }
  proved require every key in party_keys { key.cells.size <= keys.longest }
  claim is_readable_body(sheet.paper, result)

  boxes = sheet.boxes.map((party, seat) => box_figure(party, seat, deal, party_keys[party]))
  drawn = boxes + sheet.lines.map(line => line_figure(line, deal, table))
  proof sheet_is_readable(sheet, drawn)
  drawn
}

fn box_figure(party: Size, seat: Seat, deal: Deal, key: Key) -> Figure {
  claim if key.cells.size <= keys.longest { keeps_to_outline(result, party, seat.outline()) }

  frame = seat.outline().grown(-outline_radius)
  corners = [
    Point { x: frame.left, y: frame.top },
    Point { x: frame.right, y: frame.top },
    Point { x: frame.right, y: frame.bottom },
    Point { x: frame.left, y: frame.bottom },
  ]
  sides =
    List.filled_by(4, side => Mark.stroke(corners[side], corners[(side + 1) % 4], outline_radius))

  corner =
    frame.center().moved(:west, braille_width(key.cells.size) / 2).moved(:north, braille_height / 2)
  Figure {
    role: :party(party, seat.outline()),
    description: deal.parties[party],
    marks: sides + [Mark.writing(Writing { corner, cells: key.cells, print: key.print })],
  }
}

fn line_figure(line: Line, deal: Deal, table: braille.Table) -> Figure {
  claim if has_room_for_number(line, table) and line.is_sound() { keeps_to_route(result, line) }

  obligation = deal.obligations[line.obligation]
  print = number_of(line.obligation)
  corner = Point { x: line.route.label.left, y: line.route.label.top }
  label = marks.write(print, corner, table)
  Figure {
    role: :line(line.from, line.to, line.route.course),
    description: "{print} {obligation.revision.name}: {obligation.text}",
    marks: arrow_along(line.route.course, obligation.revision) + [label],
  }
}

fn arrow_along(course: Course, revision: Revision) -> List<Mark> {
  claim if course.is_simple() {
    every mark in result { not mark.is_braille() and course.covers(mark.bounds()) }
  }

  var shapes = List<Mark>()
  for leg in course.legs[..course.legs.size - 1] {
    invariant every mark in shapes { not mark.is_braille() and course.covers(mark.bounds()) }

    shapes.append(textures.run(revision, leg.from, leg.to))
  }

  last = course.last_leg()
  shapes.append(textures.run(revision, last.from, last.to.moved(last.heading(), -arrow_length)))
  shapes.push(course.arrowhead())
  shapes
}
