// Draws a line in the texture of its revision.
import ./deals { Revision }
import ./geometry { Point, clockwise }
import ./marks { Mark }

pub table name(revision: Revision) -> Str {
  :unchanged => "solid"
  :changed   => "dashed"
  :added     => "zigzag"
  :removed   => "dotted"
}

// Draws a straight run along a row or a column. Both ends are always inked, so that a finger
// doesn't lose the line at a corner.
pub fn run(revision: Revision, from: Point, to: Point) -> List<Mark> {
  match revision {
    :unchanged => [:stroke(from, to, 6)]
    :changed => dashes(from, to)
    :added => zigzag(from, to)
    :removed => beads(from, to)
  }
}

// Cuts the run into a whole number of equal parts, each as near to `length` as it can be.
fn part_count(total: Int, length: Int) -> Int { max((total + length / 2) / length, 1) }

fn dashes(from: Point, to: Point) -> List<Mark> {
  radius = 10
  gap = 40 + 2 * radius  // The round ends reach into it.
  heading = from.direction_to(to)
  total = from.distance_to(to) + gap
  count = part_count(total, 130)
  List.filled_by(count, index => {
    start = from.moved(heading, total * index / count)
    Mark.stroke(start, from.moved(heading, total * (index + 1) / count - gap), radius)
  })
}

fn zigzag(from: Point, to: Point) -> List<Mark> {
  heading = from.direction_to(to)
  total = from.distance_to(to)
  count = part_count(total, 35)
  peaks = List.filled_by(count, index => {
    swing = if index % 2 == 0 { 15 } else { -15 }
    from.moved(heading, total * (2 * index + 1) / (2 * count)).moved(clockwise(heading), swing)
  })

  points = [from] + peaks + [to]
  List.filled_by(count + 1, index => Mark.stroke(points[index], points[index + 1], 5))
}

// Beads are much larger and further apart than braille dots, so that they aren't read as cells.
fn beads(from: Point, to: Point) -> List<Mark> {
  heading = from.direction_to(to)
  total = from.distance_to(to)
  count = part_count(total, 60)
  List.filled_by(count + 1, index => Mark.bead(from.moved(heading, total * index / count), 14))
}
