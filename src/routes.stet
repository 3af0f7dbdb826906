// Finds a way for one line through the free nodes of a grid, and a place for its number.
import ./courses { Course, Leg, arrow_gap, line_reach }
import ./geometry { Direction, Point, Rect, between, clockwise, opposite }
import ./grids { Grid, Ground, Seat, pitch, reach }
import ./marks { Mark, braille_height }

// A finger follows a long straight line more easily than a short one with corners.
const turn_cost = 5

table step_cost(ground: Ground) -> Int? {
  :open              => 2
  :doorstep          => 4
  :doorway or :taken => none
}

// The shortest path often has no room beside it for a number, where a longer one has.
const path_attempts = 4

// Between a line's texture and its number. It's well under a fingertip, so that the number plainly
// belongs to this line and no other.
const label_gap = 40

// `nodes` run from a node of one box to a node of the other. `label` is the place for the number.
pub data Route { nodes: List<Point>, course: Course, label: Rect }

// Returns the tip and the heading of the arrowhead that ends a line through these nodes.
fn arrow(nodes: [Point]) -> (Point, Direction) {
  end = nodes[nodes.size - 1]
  heading = nodes[nodes.size - 2].direction_to(end)
  (end.moved(heading, -reach - arrow_gap), heading)
}

// The line starts on the outline of its first box, and has a leg for each straight run of nodes.
fn course_of(nodes: [Point]) -> Course {
  var legs = List<Leg>(), start = nodes[0].moved(nodes[0].direction_to(nodes[1]), reach)
  for index in 1..nodes.size - 1 {
    node = nodes[index]
    if nodes[index - 1].direction_to(node) != node.direction_to(nodes[index + 1]) {
      legs.push(Leg { from: start, to: node })
      start = node
    }
  }

  (tip, _) = arrow(nodes)
  Course { legs: legs + [Leg { from: start, to: tip }] }
}

// Which way into a box wins when two are equally good. The middle of a side leaves the corners for
// lines to other parties, and a corner leaves room for a second line alongside.
pub type Preference = middle | corner

pub spec fn holds_braille(label: Rect, width: Int) -> Bool {
  label.right - label.left == width and label.bottom - label.top == braille_height
}

// Finds a route and takes its nodes, or leaves the grid alone if there's no room for one.
pub fn add(
  edit grid: Grid,
  from: Seat,
  to: Seat,
  label_width: Int,
  preference: Preference = :middle,
) -> Route? {
  claim if result is some(route) { holds_braille(route.label, label_width) }

  var untried = copy grid
  for _ in 0..path_attempts {
    nodes = try cheapest_path(untried, from, to, preference)
    if place_label(grid, nodes, label_width) is some(label) {
      grid.occupy(nodes)
      grid.occupy(grid.nodes_near(label))
      return Route { nodes, course: course_of(nodes), label }
    }

    untried.occupy(nodes[1..nodes.size - 1])
  }

  none
}

// A node that the search has reached. `previous` is a position in the list of settled visits.
data Visit { node: Point, heading: Direction, cost: Int, previous: Size? }

fn is_cheaper(a: Visit, b: Visit) -> Bool { a.cost < b.cost }

// Dijkstra's search. It runs backward, from a straight start of two steps, which keeps corners away
// from the arrowhead.
fn cheapest_path(grid: Grid, from: Seat, to: Seat, preference: Preference) -> List<Point>? {
  var settled = List<Visit>(), frontier = Heap<Visit>()
  var is_settled = List.filled(grid.node_count() * Direction.all.size, false)
  for door in to.doors() {
    if grid.ground_at(door.node) is :taken or grid.ground_at(door.step()) is :taken { continue }
    is_middle = door.node.x == to.outline().center().x
    cost = if is_middle == (preference is :middle) { 0 } else { 1 }
    settled.push(Visit { node: door.node, heading: door.outward, cost, previous: none })
    settled.push(Visit {
      node: door.step(),
      heading: door.outward,
      cost,
      previous: settled.size - 1,
    })

    if advance(grid, settled, door.outward, from) is some(next) { frontier.push(next, is_cheaper) }
  }

  while frontier.pop(is_cheaper) is some(visit) {
    index = grid.index_of(visit.node) else panic("the search stays on the grid")
    if replace(edit is_settled[index * Direction.all.size + Int(visit.heading)], true) { continue }
    settled.push(visit)
    if from.outline().has(visit.node) { return trace_back(settled) }

    for heading in [visit.heading, clockwise(visit.heading), opposite(clockwise(visit.heading))] {
      if advance(grid, settled, heading, from) is some(next) { frontier.push(next, is_cheaper) }
    }
  }

  none
}

// Takes one step from the visit that was settled last, onto a free node or into the goal's box.
fn advance(grid: Grid, settled: [Visit], heading: Direction, goal: Seat) -> Visit? {
  previous = settled.size - 1
  visit = settled[previous]
  node = visit.node.moved(heading, pitch)
  ground = grid.ground_at(node)
  step = if ground is :doorway and goal.outline().has(node) { 0 } else { try step_cost(ground) }
  turn = if heading == visit.heading { 0 } else { turn_cost }
  Visit { node, heading, cost: visit.cost + step + turn, previous }
}

// Returns none for a path that loops back over its own straight start.
fn trace_back(settled: [Visit]) -> List<Point>? {
  var nodes = List<Point>(), position: Size? = settled.size - 1
  while position is some(at) {
    if nodes.has(settled[at].node) { return none }
    nodes.push(settled[at].node)
    position = settled[at].previous
  }

  nodes
}

// Picks the place beside the line that takes least room from other lines, and then the one nearest
// to its middle.
fn place_label(grid: Grid, nodes: [Point], width: Int) -> Rect? {
  claim if result is some(label) { holds_braille(label, width) }

  middle = nodes[(nodes.size - 1) / 2]
  priced = label_places(nodes, width).filter_map(place => {
    (try label_cost(grid, nodes, place), place.center().distance_to(middle), place)
  })

  (_, _, best) = try priced.min_by(((cost, distance, _)) => (cost, distance))
  best
}

// Returns the places on both sides of the line, at each quarter of a step.
fn label_places(nodes: [Point], width: Int) -> List<Rect> {
  claim every place in result { holds_braille(place, width) }

  offset = line_reach + label_gap
  var places = List<Rect>()
  for index in 1..nodes.size {
    heading = nodes[index - 1].direction_to(nodes[index])
    for quarter in 1..=4 {
      Point { x, y } = nodes[index - 1].moved(heading, quarter * pitch / 4)
      corners = if heading.dy == 0 {
        [(x - width / 2, y - offset - braille_height), (x - width / 2, y + offset)]
      } else {
        [(x + offset, y - braille_height / 2), (x - offset - width, y - braille_height / 2)]
      }

      for (left, top) in corners {
        places.push(Rect { left, top, right: left + width, bottom: top + braille_height })
      }
    }
  }

  places
}

// Returns none if the label would be too near to its arrowhead, its own line or anything else.
fn label_cost(grid: Grid, nodes: [Point], label: Rect) -> Int? {
  (tip, heading) = arrow(nodes)
  if not label.is_apart_from(Mark.arrowhead(tip, heading).bounds(), label_gap) { return none }

  var cost = 0
  for node in grid.nodes_near(label) {
    node_cost = try step_cost(grid.ground_at(node))
    if nodes.has(node) { continue }

    // Straight lines run along the rows and columns of the boxes, so those are best kept free.
    cost += if grid.is_in_line_with_seats(node) { 3 * node_cost } else { node_cost }
  }

  for index in 1..nodes.size {
    texture = between(nodes[index - 1], nodes[index]).grown(line_reach)
    if not label.is_apart_from(texture, label_gap) { return none }
  }

  cost
}
