// Turns a laid-out sheet into raised figures.
import ./deals { Deal, Revision }
import ./geometry { Point }
import ./grids { Seat, reach }
import ./keys { Key }
import ./layout { Line, Sheet }
import ./marks { Mark, Writing, arrow_length, braille_height, braille_width }
import ./pages { Figure }
import ./braille
import ./routes
import ./textures

const outline_radius = 8

// Obligations are numbered from 1, in the deal's order.
pub fn number_of(obligation: Size) -> Text { "{obligation + 1}" }

pub fn label_widths(deal: Deal, table: braille.Table) -> List<Int> {
  List.filled_by(deal.obligations.size, n => braille_width(table.translate(number_of(n)).size))
}

pub fn figures(sheet: Sheet, deal: Deal, party_keys: [Key], table: braille.Table) -> List<Figure> {
  boxes = sheet.boxes.map((party, seat) => {
    Figure {
      role: :party(party),
      description: deal.parties[party],
      marks: box(seat, party_keys[party]),
    }
  })

  boxes + sheet.lines.map(line => line_figure(line, deal, table))
}

fn box(seat: Seat, key: Key) -> List<Mark> {
  frame = seat.outline().grown(-outline_radius)
  corners = [
    Point { x: frame.left, y: frame.top },
    Point { x: frame.right, y: frame.top },
    Point { x: frame.right, y: frame.bottom },
    Point { x: frame.left, y: frame.bottom },
  ]
  sides =
    List.filled_by(4, side => Mark.stroke(corners[side], corners[(side + 1) % 4], outline_radius))

  corner =
    frame.center().moved(:west, braille_width(key.cells.size) / 2).moved(:north, braille_height / 2)
  sides + [Mark.writing(Writing { corner, cells: key.cells, print: key.print })]
}

fn line_figure(line: Line, deal: Deal, table: braille.Table) -> Figure {
  obligation = deal.obligations[line.obligation]
  print = number_of(line.obligation)
  corner = Point { x: line.route.label.left, y: line.route.label.top }
  label = marks.write(print, corner, table)
  Figure {
    role: :line(obligation.from, obligation.to),
    description: "{print} {obligation.revision.name}: {obligation.text}",
    marks: arrow_through(line.route.nodes, obligation.revision) + [label],
  }
}

// The line starts on the outline of its first box, and ends in an arrowhead.
fn arrow_through(nodes: [Point], revision: Revision) -> List<Mark> {
  (tip, heading) = routes.arrow(nodes)
  var shapes = List<Mark>(), start = nodes[0].moved(nodes[0].direction_to(nodes[1]), reach)
  for index in 1..nodes.size - 1 {
    node = nodes[index]
    if nodes[index - 1].direction_to(node) != node.direction_to(nodes[index + 1]) {
      shapes.append(textures.run(revision, start, node))
      start = node
    }
  }

  shapes.append(textures.run(revision, start, tip.moved(heading, -arrow_length)))
  shapes.push(:arrowhead(tip, heading))
  shapes
}
