// Every length in the program is in tenths of a millimeter, from the page's top left corner.

// The clear paper between separate things.
pub const fingertip = 100

// This is far beyond any paper. It's only there so that measuring can't overflow.
type Coordinate = Int where -(1 << 60) <= it <= 1 << 60

pub data Point { x: Coordinate, y: Coordinate }

pub fn Point.moved(self, direction: Direction, length: Int) -> Point {
  Point { x: @x + direction.dx * length, y: @y + direction.dy * length }
}

// The distance along rows and columns.
pub fn Point.distance_to(self, other: Point) -> Int { (@x - other.x).abs() + (@y - other.y).abs() }

pub fn Point.direction_to(self, other: Point) -> Direction {
  require (@x == other.x) != (@y == other.y)

  if other.x > @x {
    :east
  } else if other.x < @x {
    :west
  } else if other.y > @y {
    :south
  } else {
    :north
  }
}

pub table Direction | dx: Int | dy: Int {
  east              | 1       | 0
  south             | 0       | 1
  west              | -1      | 0
  north             | 0       | -1
}

pub table clockwise(direction: Direction) -> Direction {
  :east  => :south
  :south => :west
  :west  => :north
  :north => :east
}

pub fn opposite(direction: Direction) -> Direction { clockwise(clockwise(direction)) }

pub data Rect { left: Int, top: Int, right: Int, bottom: Int }

// The smallest rectangle that holds both points.
pub fn between(a: Point, b: Point) -> Rect {
  Rect { left: min(a.x, b.x), top: min(a.y, b.y), right: max(a.x, b.x), bottom: max(a.y, b.y) }
}

pub fn Rect.grown(self, length: Int) -> Rect {
  Rect {
    left: @left - length,
    top: @top - length,
    right: @right + length,
    bottom: @bottom + length,
  }
}

pub fn Rect.center(self) -> Point { Point { x: (@left + @right) / 2, y: (@top + @bottom) / 2 } }

pub fn Rect.has(self, point: Point) -> Bool {
  @left <= point.x <= @right and @top <= point.y <= @bottom
}

pub fn Rect.covers(self, other: Rect) -> Bool {
  @left <= other.left and other.right <= @right and @top <= other.top and other.bottom <= @bottom
}

// Returns true if the point is straight out from one side, and exactly `gap` from it.
pub fn Rect.faces(self, point: Point, side: Direction, gap: Int) -> Bool {
  match side {
    :east => point.x - gap == @right and @top <= point.y <= @bottom
    :south => point.y - gap == @bottom and @left <= point.x <= @right
    :west => point.x + gap == @left and @top <= point.y <= @bottom
    :north => point.y + gap == @top and @left <= point.x <= @right
  }
}

// Returns true if a strip of paper `gap` wide runs between the two.
pub fn Rect.is_apart_from(self, other: Rect, gap: Int) -> Bool {
  i128(other.left) - @right >= gap
    or i128(@left) - other.right >= gap
    or i128(other.top) - @bottom >= gap
    or i128(@top) - other.bottom >= gap
}

// No point of one is within `gap` of any point of the other, even on a diagonal.
pub proof fn apart_means_far(a: Rect, b: Rect, gap: Size, p: Point, q: Point) {
  require a.has(p) and b.has(q)
  claim if a.is_apart_from(b, gap) { (p.x - q.x).abs() >= gap or (p.y - q.y).abs() >= gap }
}
