// Draws a line in the texture of its revision.
import ./courses { line_reach }
import ./deals { Revision }
import ./geometry { Point, between, clockwise }
import ./marks { Mark }

pub table name(revision: Revision) -> Str {
  :unchanged => "solid"
  :changed   => "dashed"
  :added     => "zigzag"
  :removed   => "dotted"
}

// Each revision has a shape or a thickness of its own.
pub spec fn has_texture(mark: Mark, revision: Revision) -> Bool {
  match revision {
    :unchanged => mark is :stroke(_, _, 6)
    :changed => mark is :stroke(_, _, 10)
    :added => mark is :stroke(_, _, 5)
    :removed => mark is :bead(_, 14)
  }
}

spec fn stays_on(mark: Mark, from: Point, to: Point) -> Bool {
  between(from, to).grown(line_reach).covers(mark.bounds())
}

// Both ends are always inked, so that a finger doesn't lose the line at a corner.
spec fn inks_ends(shapes: [Mark], from: Point, to: Point) -> Bool {
  shapes.size > 0 and shapes[0].bounds().has(from) and shapes[shapes.size - 1].bounds().has(to)
}

// Draws a straight run along a row or a column.
pub fn run(revision: Revision, from: Point, to: Point) -> List<Mark> {
  claim every mark in result { has_texture(mark, revision) and stays_on(mark, from, to) }
  claim inks_ends(result, from, to)

  match revision {
    :unchanged => [:stroke(from, to, 6)]
    :changed => dashes(from, to)
    :added => zigzag(from, to)
    :removed => beads(from, to)
  }
}

// Cuts the run into a whole number of equal parts, each as near to `length` as it can be.
fn part_count(total: Int, length: Int) -> Int { max((total + length / 2) / length, 1) }

// The length of the first few of `count` equal parts.
fn share(total: Int, parts: Int, count: Int) -> Int {
  require total >= 0 and 0 <= parts <= count and count > 0
  claim 0 <= result <= total
  claim if parts == 0 { result == 0 } else { result >= total / count }
  claim if parts == count { result == total } else { result <= total - total / count }

  total * parts / count
}

fn dashes(from: Point, to: Point) -> List<Mark> {
  claim every mark in result { has_texture(mark, :changed) and stays_on(mark, from, to) }
  claim inks_ends(result, from, to)

  radius = 10
  gap = 40 + 2 * radius  // The round ends reach into it.
  heading = from.direction_to(to)
  total = from.distance_to(to) + gap
  count = part_count(total, 130)
  prove total / count >= gap
  List.filled_by(count, index => {
    start = from.moved(heading, share(total, index, count))
    Mark.stroke(start, from.moved(heading, share(total, index + 1, count) - gap), radius)
  })
}

fn zigzag(from: Point, to: Point) -> List<Mark> {
  claim every mark in result { has_texture(mark, :added) and stays_on(mark, from, to) }
  claim inks_ends(result, from, to)

  heading = from.direction_to(to)
  total = from.distance_to(to)
  count = part_count(total, 35)
  peaks = List.filled_by(count, index => {
    swing = if index % 2 == 0 { 15 } else { -15 }
    from.moved(heading, share(total, 2 * index + 1, 2 * count)).moved(clockwise(heading), swing)
  })

  points = [from] + peaks + [to]
  List.filled_by(count + 1, index => Mark.stroke(points[index], points[index + 1], 5))
}

// Beads are much larger and further apart than braille dots, so that they aren't read as cells.
fn beads(from: Point, to: Point) -> List<Mark> {
  claim every mark in result { has_texture(mark, :removed) and stays_on(mark, from, to) }
  claim inks_ends(result, from, to)

  heading = from.direction_to(to)
  total = from.distance_to(to)
  count = part_count(total, 60)
  List.filled_by(count + 1, index => Mark.bead(from.moved(heading, share(total, index, count)), 14))
}
