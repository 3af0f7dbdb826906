// Turns a laid-out sheet into raised figures.
import ./braille
import ./courses { Course }
import ./deals { Deal, Revision }
import ./geometry { Point }
import ./grids { Seat }
import ./keys { Key }
import ./marks { Mark, Writing, arrow_length, braille_height, braille_width }
import ./pages { Figure }
import ./sheets { Line, Sheet }
import ./textures

const outline_radius = 8

// Obligations are numbered from 1, in the deal's order.
pub fn number_of(obligation: Size) -> Text { "{obligation + 1}" }

pub fn label_widths(deal: Deal, table: braille.Table) -> List<Int> {
  List.filled_by(deal.obligations.size, n => braille_width(table.translate(number_of(n)).size))
}

pub fn figures(sheet: Sheet, deal: Deal, party_keys: [Key], table: braille.Table) -> List<Figure> {
  boxes = sheet.boxes.map((party, seat) => {
    Figure {
      role: :party(party, seat.outline()),
      description: deal.parties[party],
      marks: box(seat, party_keys[party]),
    }
  })

  boxes + sheet.lines.map(line => line_figure(line, deal, table))
}

fn box(seat: Seat, key: Key) -> List<Mark> {
  frame = seat.outline().grown(-outline_radius)
  corners = [
    Point { x: frame.left, y: frame.top },
    Point { x: frame.right, y: frame.top },
    Point { x: frame.right, y: frame.bottom },
    Point { x: frame.left, y: frame.bottom },
  ]
  sides =
    List.filled_by(4, side => Mark.stroke(corners[side], corners[(side + 1) % 4], outline_radius))

  corner =
    frame.center().moved(:west, braille_width(key.cells.size) / 2).moved(:north, braille_height / 2)
  sides + [Mark.writing(Writing { corner, cells: key.cells, print: key.print })]
}

fn line_figure(line: Line, deal: Deal, table: braille.Table) -> Figure {
  obligation = deal.obligations[line.obligation]
  print = number_of(line.obligation)
  corner = Point { x: line.route.label.left, y: line.route.label.top }
  label = marks.write(print, corner, table)
  Figure {
    role: :line(obligation.from, obligation.to, line.route.course),
    description: "{print} {obligation.revision.name}: {obligation.text}",
    marks: arrow_along(line.route.course, obligation.revision) + [label],
  }
}

fn arrow_along(course: Course, revision: Revision) -> List<Mark> {
  var shapes = List<Mark>()
  for leg in course.legs[..course.legs.size - 1] {
    shapes.append(textures.run(revision, leg.from, leg.to))
  }

  last = course.last_leg()
  shapes.append(textures.run(revision, last.from, last.to.moved(last.heading(), -arrow_length)))
  shapes.push(course.arrowhead())
  shapes
}
