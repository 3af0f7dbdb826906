// The grid that a sheet is laid out on. Each node belongs to one thing at most, whose ink stays
// within `reach` of its nodes and the steps between them. That leaves a fingertip between things.
import ./geometry { Direction, Point, Rect, fingertip }
import ./pages { Paper }

pub const reach = 40
pub const pitch = fingertip + 2 * reach

// The sizes in nodes of a box, and of the lanes between boxes.
const box_columns = 3
const box_rows = 2
const lane_nodes = 3

pub type Ground =
  | open
  | doorstep  // A free node beside a box. Whatever takes it also blocks a way in or out.
  | doorway   // A box's own node. It serves one line, since two at one corner would be too close.
  | taken

pub type Grid { origin: Point, columns: Int, rows: Int, ground: List<Ground> }

// The grid fills the paper below its heading.
pub fn Grid.new(paper: Paper) -> Grid {
  area = paper.body().grown(-reach)
  width = area.right - area.left
  columns = width / pitch + 1
  rows = (area.bottom - area.top) / pitch + 1
  origin = Point { x: area.left + width % pitch / 2, y: area.top }
  Grid { origin, columns, rows, ground: List.filled(columns * rows, Ground.open) }
}

pub fn Grid.node_count(self) -> Size { @ground.size }

fn Grid.node(self, column: Int, row: Int) -> Point {
  Point { x: @origin.x + column * pitch, y: @origin.y + row * pitch }
}

// Returns none if the node is off the grid.
pub fn Grid.index_of(self, node: Point) -> Size? {
  column = (node.x - @origin.x).floor_div(pitch)
  row = (node.y - @origin.y).floor_div(pitch)
  if 0 <= column < @columns and 0 <= row < @rows { row * @columns + column } else { none }
}

// What's off the grid counts as taken.
pub fn Grid.ground_at(self, node: Point) -> Ground {
  index = @index_of(node) else return :taken
  @ground[index]
}

fn Grid.set(edit self, node: Point, ground: Ground) {
  index = @index_of(node) else panic("only nodes on the grid are used")
  @ground[index] = ground
}

pub fn Grid.occupy(edit self, nodes: [Point]) {
  for node in nodes { @set(node, :taken) }
}

// Returns the nodes, on the grid or off it, whose ink could come within a fingertip of an area.
pub fn Grid.nodes_near(self, area: Rect) -> List<Point> {
  zone = area.grown(reach + fingertip - 1)
  var nodes = List<Point>()
  for row in (zone.top - @origin.y).ceil_div(pitch)..=(zone.bottom - @origin.y).floor_div(pitch) {
    for column in (zone.left - @origin.x).ceil_div(pitch)..=(zone.right - @origin.x).floor_div(
      pitch
    ) {
      nodes.push(@node(column, row))
    }
  }

  nodes
}

// One of the few places where a party's box may stand. `corner` is its top left node.
pub data Seat { corner: Point }

// Returns the seats in reading order.
pub fn Grid.seats(self) -> List<Seat> {
  seat_offsets(@rows, box_rows).flat_map(row => {
    seat_offsets(@columns, box_columns).map(column => Seat { corner: @node(column, row) })
  })
}

fn seat_offsets(nodes: Int, box_nodes: Int) -> List<Int> {
  period = box_nodes + lane_nodes
  count = (nodes + lane_nodes) / period
  spare = (nodes + lane_nodes) % period
  List.filled_by(count, index => spare / 2 + index * period)
}

// Returns true if a row or a column of the seats passes through the node.
pub fn Grid.is_in_line_with_seats(self, node: Point) -> Bool {
  column = (node.x - @origin.x) / pitch
  row = (node.y - @origin.y) / pitch
  seat_offsets(@columns, box_columns).any(first => first <= column < first + box_columns)
    or seat_offsets(@rows, box_rows).any(first => first <= row < first + box_rows)
}

fn Seat.node(self, column: Int, row: Int) -> Point {
  @corner.moved(:east, column * pitch).moved(:south, row * pitch)
}

// The outside of the box.
pub fn Seat.outline(self) -> Rect {
  Rect {
    left: @corner.x - reach,
    top: @corner.y - reach,
    right: @corner.x + (box_columns - 1) * pitch + reach,
    bottom: @corner.y + (box_rows - 1) * pitch + reach,
  }
}

// A way in or out of a box, from one of its own nodes.
pub data Door { node: Point, outward: Direction }

pub fn Door.step(self) -> Point { @node.moved(@outward, pitch) }

pub fn Seat.doors(self) -> List<Door> {
  var doors = List<Door>()
  for column in 0..box_columns {
    doors.push(Door { node: @node(column, 0), outward: :north })
    doors.push(Door { node: @node(column, box_rows - 1), outward: :south })
  }

  for row in 0..box_rows {
    doors.push(Door { node: @node(0, row), outward: :west })
    doors.push(Door { node: @node(box_columns - 1, row), outward: :east })
  }

  doors
}

pub fn Grid.add_box(edit self, seat: Seat) {
  for door in seat.doors() {
    @set(door.node, :doorway)
    if @ground_at(door.step()) is :open { @set(door.step(), :doorstep) }
  }
}

test "smaller paper has fewer seats, and not smaller ones" {
  expect Paper.all.map(paper => Grid.new(paper).seats().size) == [9, 6, 10, 6, 12]
}

test "a box is near its own six nodes alone" {
  var grid = Grid.new(each(Paper.all))
  for seat in grid.seats() {
    nodes = grid.nodes_near(seat.outline())
    expect nodes.size == 6 and nodes.all(node => grid.ground_at(node) is :open)
    expect grid.nodes_near(seat.outline().grown(1)).size == 20
    grid.add_box(seat)
    expect nodes.all(node => grid.ground_at(node) is :doorway)
  }
}
