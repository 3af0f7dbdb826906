// The shapes that can be raised on a page.
import ./braille { Cell }
import ./geometry { Direction, Point, Rect, between, clockwise, opposite }

// Braille has one size. A mark has no scale, so nothing can shrink it.
pub const dot_diameter = 15
const dot_pitch = 25
pub const cell_pitch = 60
pub const line_pitch = 100
pub const braille_height = 2 * dot_pitch + dot_diameter

pub const arrow_length = 90
const arrow_half_width = 40

// `corner` is the top left of the first cell, and `print` is what the cells say.
pub data Writing { corner: Point, cells: List<Cell>, print: Text }

pub type Mark =
  | writing(Writing)
  | stroke(from: Point, to: Point, radius: Size)  // Its ends are round.
  | bead(center: Point, radius: Size)
  | arrowhead(tip: Point, heading: Direction)

pub fn write(print: Str, corner: Point, table: braille.Table) -> Mark {
  :writing(Writing { corner, cells: table.translate(print), print })
}

// Any braille in the mark is the table's translation of its print.
pub spec fn Mark.is_spelled_by(self, table: braille.Table) -> Bool {
  if self is :writing(writing) { table.spells(writing.print, writing.cells) } else { true }
}

pub fn braille_width(cell_count: Int) -> Int {
  (cell_count - 1) * cell_pitch + dot_pitch + dot_diameter
}

// The most cells that fit in a width.
pub fn cells_in(width: Int) -> Int { (width - braille_width(1)).floor_div(cell_pitch) + 1 }

// Dots 1, 2 and 3 run down the left of a cell, and 4, 5 and 6 down its right.
pub type Dot = Int where 1 <= it <= 6

// Returns the top left of the square that a dot fills.
fn dot_corner(corner: Point, cell_index: Size, dot: Dot) -> Point {
  Point {
    x: corner.x + cell_index * cell_pitch + (dot - 1) / 3 * dot_pitch,
    y: corner.y + (dot - 1) % 3 * dot_pitch,
  }
}

// Dots of one cell are at least 2.5 mm apart, and dots of different cells at least 3.5 mm.
pub proof fn dots_keep_their_distance(corner: Point, i: Size, a: Dot, j: Size, b: Dot) {
  claim if a != b {
    (dot_corner(corner, i, a).x - dot_corner(corner, i, b).x).abs() >= 25
      or (dot_corner(corner, i, a).y - dot_corner(corner, i, b).y).abs() >= 25
  }

  claim if i < j {
    dot_corner(corner, j, b).x - dot_corner(corner, i, a).x >= 35
  }
}

// Returns the top left of each raised dot.
pub fn Writing.dots(self) -> List<Point> {
  var dots = List<Point>()
  for index, cell in @cells {
    for dot in 1..=6 {
      if ((cell >> (dot - 1)) & 1) == 1 { dots.push(dot_corner(@corner, index, dot)) }
    }
  }

  dots
}

fn Writing.bounds(self) -> Rect {
  Point { x, y } = @corner
  Rect { left: x, top: y, right: x + braille_width(@cells.size), bottom: y + braille_height }
}

// Clearances are measured from a mark's bounds, so no part of a dot may stick out of them.
pub proof fn dots_stay_in_bounds(writing: Writing, index: Size, dot: Dot) {
  require index < writing.cells.size
  claim writing.bounds().left <= dot_corner(writing.corner, index, dot).x
  claim writing.bounds().top <= dot_corner(writing.corner, index, dot).y
  claim dot_corner(writing.corner, index, dot).x + dot_diameter <= writing.bounds().right
  claim dot_corner(writing.corner, index, dot).y + dot_diameter <= writing.bounds().bottom
}

// Returns the two corners of an arrowhead that aren't its tip.
pub fn barbs(tip: Point, heading: Direction) -> (Point, Point) {
  base = tip.moved(heading, -arrow_length)
  side = clockwise(heading)
  (base.moved(side, arrow_half_width), base.moved(side, -arrow_half_width))
}

pub fn Mark.is_braille(self) -> Bool { self is :writing(_) }

// A rectangle that holds all of the mark's ink.
pub fn Mark.bounds(self) -> Rect {
  match self {
    :writing(writing) => writing.bounds()
    :stroke(from, to, radius) => between(from, to).grown(radius)
    :bead(center, radius) => between(center, center).grown(radius)
    :arrowhead(tip, heading) => Rect {
      left: tip.x - arrow_extent(heading, :west),
      top: tip.y - arrow_extent(heading, :north),
      right: tip.x + arrow_extent(heading, :east),
      bottom: tip.y + arrow_extent(heading, :south),
    }
  }
}

// How far an arrowhead reaches from its tip, toward one side.
fn arrow_extent(heading: Direction, side: Direction) -> Int {
  if side == heading {
    0
  } else if side == opposite(heading) {
    arrow_length
  } else {
    arrow_half_width
  }
}

test "the dots of a cell are where a reader expects them" {
  writing = Writing { corner: Point { x: 100, y: 200 }, cells: [0b000101, 0b110000], print: "" }
  expect writing.dots().map(dot => (dot.x, dot.y))
    == [(100, 200), (100, 250), (185, 225), (185, 250)]
}

test "an arrowhead's bounds hold its three corners" (heading: Direction) {
  tip = Point { x: 5, y: 7 }
  (one, other) = barbs(tip, heading)
  expect [tip, one, other].all(corner => Mark.arrowhead(tip, heading).bounds().has(corner))
}

test "a width holds as many cells as fit" (width: u16) {
  expect braille_width(cells_in(width)) <= width < braille_width(cells_in(width) + 1)
}
